// Finds which way a contour runs.

import ./contour { Contour, Point, max_coordinate }

// 120 times the area that the lines and curves enclose, which is a whole number. It's positive if
// they go counterclockwise. It's that of the polygon through all the points, less the corners that
// the curves cut off.
pub spec fn exact_area(points: [Point]) -> Int {
  range_list(0, points.size).sum(at => edge_area_at(points, at) - corner_cut_at(points, at))
}

pub spec fn edge_area_at(points: [Point], at: Int) -> Int {
  if not (0 <= at < points.size) { return 0 }
  next = after(points, at)
  edge_area(points[before(points, at)], points[at], points[next], points[after(points, next)])
}

pub spec fn corner_cut_at(points: [Point], at: Int) -> Int {
  if not (0 <= at < points.size) { return 0 }
  corner_cut(points[before(points, at)], points[at], points[after(points, at)])
}

// 1 is counterclockwise, -1 is clockwise, and 0 is no direction at all.
pub type Direction = Int where -1 <= it <= 1

pub fn direction_of(contour: Contour) -> Direction {
  spec area = exact_area(contour.points)

  claim never panics
  claim terminates
  claim result == if contour.is_open or area == 0 { 0 } else if area > 0 { 1 } else { -1 }

  points = contour.points
  if contour.is_open or points.is_empty() { return 0 }

  var total: i128 = 0
  for at, point in points {
    (previous, next) = (points[before(points, at)], after(points, at))
    total += edge_area(previous, point, points[next], points[after(points, next)])
      - corner_cut(previous, point, points[next])
  }

  if total > 0 { 1 } else if total < 0 { -1 } else { 0 }
}

fn before(points: [Point], at: Size) -> Size {
  proved require at < points.size

  if at > 0 { at - 1 } else { points.size - 1 }
}

fn after(points: [Point], at: Size) -> Size {
  proved require at < points.size

  if at + 1 < points.size { at + 1 } else { 0 }
}

// What the polygon's edge from `b` to `c` adds to the area. If they're a cubic curve's two
// off-curve points, that's less the two corners that it cuts off.
fn edge_area(a: Point, b: Point, c: Point, d: Point) -> i128 {
  claim -300 * max_cross <= result <= 300 * max_cross
  claim if b.kind is not :cubic or c.kind is not :cubic { result == 60 * (b.x * c.y - b.y * c.x) }

  straight = 60 * i128(Int(b.x) * Int(c.y) - Int(b.y) * Int(c.x))
  if (a.kind, b.kind, c.kind, d.kind) is not (:on_curve, :cubic, :cubic, :on_curve) {
    return straight
  }

  straight - 24 * (cross(a, b, b, c) + cross(b, c, c, d)) - 6 * cross(a, b, c, d)
}

// What a quadratic curve cuts off the corner at `b`, which is a third of the triangle that `b`
// makes with the curve's ends. An end that's implied is halfway to the next point, so it halves
// that.
fn corner_cut(a: Point, b: Point, c: Point) -> i128 {
  claim -20 * max_cross <= result <= 20 * max_cross
  claim if b.kind is :on_curve { result == 0 }

  weight: i128 = match (a.kind, b.kind, c.kind) {
    (:quadratic, :quadratic, :quadratic) => 5
    (:quadratic, :quadratic, _) | (_, :quadratic, :quadratic) => 10
    (_, :quadratic, _) | (:on_curve, :cubic, :on_curve) => 20
    else => return 0
  }

  weight * cross(a, b, b, c)
}

const max_cross: i128 = 8 * max_coordinate * max_coordinate

// The cross product of the step from `a` to `b` with the one from `c` to `d`.
fn cross(a: Point, b: Point, c: Point, d: Point) -> i128 {
  claim -max_cross <= result <= max_cross

  i128((Int(b.x) - a.x) * (Int(d.y) - c.y) - (Int(b.y) - a.y) * (Int(d.x) - c.x))
}

// A contour and the way that it was drawn, which it keeps even when it's flattened.
pub data Directed { contour: Contour, direction: Direction }

pub fn directed(contour: Contour) -> Directed {
  claim never panics
  claim terminates
  claim result.contour == contour and result.direction == direction_of(contour)

  Directed { contour, direction: direction_of(contour) }
}

// True if the two have the same point count and opposite directions.
pub fn Directed.runs_against(self, other: Directed) -> Bool {
  @contour.points.size == other.contour.points.size
    and @direction != 0
    and @direction == -other.direction
}

pub fn reversed(contour: Contour) -> Contour {
  claim never panics
  claim terminates
  claim result.is_open == contour.is_open and result.points == contour.points.reversed()

  Contour { ..contour, points: contour.points.reversed() }
}

// The contour as it would be if it ran its partner's way.
pub spec fn Directed.following(self, partner: Directed) -> Contour {
  if @runs_against(partner) { reversed(@contour) } else { @contour }
}
