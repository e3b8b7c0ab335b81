// Finds which way a contour runs.

import ./contour { Contour, Point }

// Twice the area of the polygon through all the points. It's positive if they go counterclockwise.
pub spec fn exact_area(points: [Point]) -> Int {
  if points.is_empty() {
    0
  } else {
    swept_area(points) + cross(points[points.size - 1], points[0])
  }
}

// The same, without the edge from the last point back to the first.
pub spec fn swept_area(points: [Point]) -> Int {
  if points.size < 2 { return 0 }
  swept_area(points[..points.size - 1]) + cross(points[points.size - 2], points[points.size - 1])
}

pub spec fn cross(p: Point, q: Point) -> Int { Int(p.x) * Int(q.y) - Int(p.y) * Int(q.x) }
