// Finds which way a contour runs.

import ./contour { Contour, Point, max_coordinate }

// Twice the area of the polygon through all the points. It's positive if they go counterclockwise.
pub spec fn exact_area(points: [Point]) -> Int {
  if points.is_empty() {
    0
  } else {
    swept_area(points) + cross(points[points.size - 1], points[0])
  }
}

// The same, without the edge from the last point back to the first.
pub spec fn swept_area(points: [Point]) -> Int {
  if points.size < 2 { return 0 }
  swept_area(points[..points.size - 1]) + cross(points[points.size - 2], points[points.size - 1])
}

pub spec fn cross(p: Point, q: Point) -> Int { Int(p.x) * Int(q.y) - Int(p.y) * Int(q.x) }

// 1 is counterclockwise, -1 is clockwise, and 0 is no direction at all.
pub type Direction = Int where -1 <= it <= 1

pub fn direction_of(contour: Contour) -> Direction {
  spec area = exact_area(contour.points)

  claim never panics
  claim terminates
  claim result == if contour.is_open or area == 0 { 0 } else if area > 0 { 1 } else { -1 }

  points = contour.points
  if contour.is_open or points.is_empty() { return 0 }

  var total = edge_area(points[points.size - 1], points[0])
  for at in 1..points.size { total += edge_area(points[at - 1], points[at]) }

  if total > 0 { 1 } else if total < 0 { -1 } else { 0 }
}

const max_edge_area = 2 * max_coordinate * max_coordinate

fn edge_area(p: Point, q: Point) -> i128 {
  claim result == cross(p, q) and -max_edge_area <= result <= max_edge_area

  i128(Int(p.x) * Int(q.y) - Int(p.y) * Int(q.x))
}

// A contour and the way that it was drawn, which it keeps even when it's flattened.
pub data Directed { contour: Contour, direction: Direction }

pub fn directed(contour: Contour) -> Directed {
  claim never panics
  claim terminates
  claim result.contour == contour and result.direction == direction_of(contour)

  Directed { contour, direction: direction_of(contour) }
}

// True if the two have the same point count and opposite directions.
pub fn Directed.runs_against(self, other: Directed) -> Bool {
  @contour.points.size == other.contour.points.size
    and @direction != 0
    and @direction == -other.direction
}

pub fn reversed(contour: Contour) -> Contour {
  claim never panics
  claim terminates
  claim result.is_open == contour.is_open and result.points == contour.points.reversed()

  Contour { ..contour, points: contour.points.reversed() }
}

// The contour as it would be if it ran its partner's way.
pub spec fn Directed.following(self, partner: Directed) -> Contour {
  if @runs_against(partner) { reversed(@contour) } else { @contour }
}
