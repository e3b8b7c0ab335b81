import ./contour { Coordinate, PointKind }
import ./shapes { cubic, cubic_crescent, off, on, quadratic_crescent, started_at }

// A slow model of a contour's area. It cuts the contour into its lines and curves, and integrates
// x dy along each, which isn't how the library finds an area. The result is 480 times the area.
fn integrated_area(contour: Contour) -> i128 {
  nodes = nodes_of(contour.points)
  first = nodes.find_where(node => node.is_on_curve) else return 0

  var total: i128 = 0, segment: List<Node> = [nodes[first]]
  for node in nodes[first + 1..] + nodes[..first + 1] {
    segment.push(node)
    if not node.is_on_curve { continue }
    for i, a in coefficients(segment.map(control => control.x)) {
      for j, b in coefficients(segment.map(control => control.y)) {
        if j > 0 { total += a * b * i128(120 * j / (i + j)) }
      }
    }

    segment = [node]
  }

  total
}

// A point in half units, so that one that's midway between two others is exact.
data Node { x: i128, y: i128, is_on_curve: Bool }

// The points, with those that are implied.
fn nodes_of(points: [Point]) -> List<Node> {
  var nodes = List<Node>()
  for at, p in points {
    is_on_curve = p.kind is :on_curve or (p.kind is :cubic and not is_in_short_curve(points, at))
    nodes.push(Node { x: 2 * i128(p.x), y: 2 * i128(p.y), is_on_curve })

    q = points[(at + 1) % points.size]
    if p.kind is :quadratic and q.kind is :quadratic {
      nodes.push(Node { x: i128(p.x) + q.x, y: i128(p.y) + q.y, is_on_curve: true })
    }
  }

  nodes
}

// True if the point is one of just one or two cubic ones between two that are on the curve.
fn is_in_short_curve(points: [Point], at: Size) -> Bool {
  onward = points[at + 1..] + points[..at]
  ahead = onward.find_where(p => p.kind is not :cubic) else return false
  behind = onward.reversed().find_where(p => p.kind is not :cubic) else return false
  ahead + behind <= 1
    and onward[ahead].kind is :on_curve
    and onward.reversed()[behind].kind is :on_curve
}

// A Bézier curve's polynomial, from its constant term up.
fn coefficients(controls: [i128]) -> List<i128> {
  match controls {
    [a, b] => [a, b - a]
    [a, b, c] => [a, 2 * (b - a), a - 2 * b + c]
    [a, b, c, d] => [a, 3 * (b - a), 3 * (a - 2 * b + c), d - 3 * c + 3 * b - a]
    else => panic("a segment has at most two off-curve points")
  }
}

pub fn area_sign(contour: Contour) -> Int {
  area = integrated_area(contour)
  if area > 0 { 1 } else if area < 0 { -1 } else { 0 }
}

// With so few places, the area is often zero or nearly so.
type Step = i32 where -2 <= it <= 2

// A line if it has no off-curve points.
data Segment { controls: List<(Step, Step)>, is_cubic: Bool, end: (Step, Step)? }
  where controls.size <= 4

fn scaled(place: (Step, Step), unit: i32, kind: PointKind) -> Point {
  Point { x: Coordinate(place.0 * unit), y: Coordinate(place.1 * unit), kind }
}

test "a closed contour's direction is the sign of the area that its lines and curves enclose" (
  segments: List<Segment>,
  start: u8,
) {
  unit = each<i32>(1, max_coordinate / 2)
  points = segments.flat_map(segment => {
    segment.controls.map(at => scaled(at, unit, if segment.is_cubic { :cubic } else { :quadratic }))
      + if segment.end is some(at) { [scaled(at, unit, :on_curve)] } else { List<Point>() }
  })

  drawn = started_at(Contour { points }, Int(start) % (points.size + 1))
  expect direction_of(drawn) == area_sign(drawn)
}

test "the model gives the areas that were worked out by hand" {
  expect integrated_area(cubic_crescent(220)) == 480 * 19_820
  expect integrated_area(cubic_crescent(100)) == 480 * 71_660
  expect integrated_area(quadratic_crescent(350)) == 480 * 40_000 / 3
  expect integrated_area(quadratic_crescent(200)) == 480 * 160_000 / 3
  expect integrated_area(quadratic_crescent(400)) == 0

  // With no on-curve point, it's five sixths of the square.
  expect integrated_area(Contour { points: [off(0, 0), off(6, 0), off(6, 6), off(0, 6)] })
    == 480 * 30

  // One cubic point gives two thirds of its triangle, and three give all of their polygon.
  expect integrated_area(Contour { points: [on(0, 0), cubic(6, 0), on(6, 6)] }) == 480 * 12
  expect integrated_area(Contour { points: [on(0, 0), cubic(6, 0), cubic(6, 6), cubic(0, 6)] })
    == 480 * 36
}
