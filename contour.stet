// Finds where a contour should start, so that its points pair up with those of a reference.

pub const max_coordinate = 1_000_000_000

// The most points in a contour, and contours or components in a glyph. It lets any sum of distances
// fit an i128.
pub const max_count = 1_000_000_000

// A position in whole font units. The range lets the square of any distance fit in an Int.
pub type Coordinate = i32 where -max_coordinate <= it <= max_coordinate

// A point that's off the curve is a control point of either a cubic or a quadratic one.
pub type PointKind = on_curve | cubic | quadratic

pub data Point { x: Coordinate, y: Coordinate, kind: PointKind }

// An open contour has two ends, so its start point can't be moved.
pub data Contour { points: List<Point>, is_open: Bool = false } where points.size <= max_count

// A start point for a contour, and how far its points then are from the reference's.
pub data Alignment { rotation: Size, distance: i128 }

// The contour with only the heights of its points, which slanting it doesn't change.
pub fn flattened(contour: Contour) -> Contour {
  claim never panics
  claim terminates
  claim result.is_open == contour.is_open and result.points.size == contour.points.size
  claim every i, point in contour.points { result.points[i] == Point { ..point, x: 0 } }

  Contour { ..contour, points: contour.points.map(point => Point { ..point, x: 0 }) }
}

// The contour with just one kind of off-curve point.
pub fn all_quadratic(contour: Contour) -> Contour {
  claim never panics
  claim terminates
  claim result.is_open == contour.is_open and result.points.size == contour.points.size
  claim every i, point in contour.points {
    result.points[i].kind == if point.kind is :on_curve { :on_curve } else { :quadratic }
  }

  points =
    contour.points.map(p => if p.kind is :cubic { Point { ..p, kind: :quadratic } } else { p })
  Contour { ..contour, points }
}

// The points after the first `rotation` of them have been moved to the end.
pub spec fn rotated(points: [Point], rotation: Int) -> [Point] {
  if 0 <= rotation <= points.size { points[rotation..] + points[..rotation] } else { points }
}

pub spec fn same_sequence(a: [Point], b: [Point]) -> Bool {
  a.size == b.size and every i in 0..a.size { a[i].kind == b[i].kind }
}

// True if the contour can be given this rotation, and then has the reference's sequence.
pub spec fn fits(reference: Contour, contour: Contour, rotation: Int) -> Bool {
  reference.is_open == contour.is_open
    and (rotation == 0 or (not contour.is_open and 0 < rotation < contour.points.size))
    and same_sequence(reference.points, rotated(contour.points, rotation))
}

// True if some start gives the contour the reference's sequence. An empty one has just the start 0.
pub spec fn can_fit(reference: Contour, contour: Contour) -> Bool {
  any rotation in 0..contour.points.size + 1 { fits(reference, contour, rotation) }
}

pub proof fn flattening_keeps_fit(reference: Contour, contour: Contour, rotation: Int) {
  claim fits(flattened(reference), flattened(contour), rotation)
    == fits(reference, contour, rotation)
}

// The sum of the squared distances between the points that are paired. Moving or enlarging a whole
// contour doesn't change which of its rotations has the least.
pub spec fn distance(a: [Point], b: [Point]) -> Int {
  claim 0 <= result <= a.size * 8 * max_coordinate * max_coordinate

  p = a.last() else return 0
  q = b.last() else return 0
  dx = Int(p.x) - Int(q.x)
  dy = Int(p.y) - Int(q.y)
  distance(a[..a.size - 1], b[..b.size - 1]) + dx * dx + dy * dy
}

pub spec fn distance_at(reference: Contour, contour: Contour, rotation: Int) -> Int {
  distance(reference.points, rotated(contour.points, rotation))
}

// True if the rotation gives the reference's sequence, and no other that does is closer.
pub spec fn is_closest_start(reference: Contour, contour: Contour, rotation: Int) -> Bool {
  fits(reference, contour, rotation) and every other in 0..contour.points.size {
    not fits(reference, contour, other)
      or distance_at(reference, contour, rotation) <= distance_at(reference, contour, other)
  }
}

// The most that a slant may bring another start closer by. Slanting a shape also turns it a little,
// which mustn't be taken for a wrong start where points are close together. An eighth allows a
// circle to be slanted by 35 degrees.
pub spec fn exact_tolerance(reference: Contour, contour: Contour) -> Int {
  min(exact_spread(reference.points), exact_spread(contour.points)) / 8
}

// The sum of the squared distances from the points to their center, which is their mean in whole
// units.
pub spec fn exact_spread(points: [Point]) -> Int {
  claim result >= 0

  if points.is_empty() { return 0 }
  x = points.sum(p => Int(p.x)) / points.size
  y = points.sum(p => Int(p.y)) / points.size
  points.sum(p => (p.x - x) * (p.x - x) + (p.y - y) * (p.y - y))
}

// True if the contour has the reference's sequence as it stands, and no other start that has it too
// is better.
pub spec fn starts_right(reference: Contour, contour: Contour) -> Bool {
  fits(reference, contour, 0) and every other in 0..contour.points.size {
    not fits(reference, contour, other)
      or (gain(reference, contour, other) <= exact_tolerance(reference, contour)
        and not is_closer_without_slant(reference, contour, other))
  }
}

// How much closer the rotation brings the points.
pub spec fn gain(reference: Contour, contour: Contour, rotation: Int) -> Int {
  distance_at(reference, contour, 0) - distance_at(reference, contour, rotation)
}

// True if the rotation brings the points closer, and a slant isn't why. A slant only moves points
// sideways, so it leaves their heights best matched as they stand.
pub spec fn is_closer_without_slant(reference: Contour, contour: Contour, rotation: Int) -> Bool {
  gain(reference, contour, rotation) > 0
    and gain(flattened(reference), flattened(contour), rotation) >= 0
}

// Returns 0 if the contour starts in the right place, and otherwise the rotation that fixes it, or
// none if there isn't one.
pub fn needed_rotation(reference: Contour, contour: Contour) -> Size? {
  claim never panics
  claim terminates
  claim (result == 0) == starts_right(reference, contour)
  claim if result is some(rotation) { fits(reference, contour, rotation) }
  claim if result is some(rotation) and rotation > 0 {
    is_closest_start(reference, contour, rotation)
  }

  claim every rotation in 0..contour.points.size + 1 {
    result is not none or not fits(reference, contour, rotation)
  }

  best = try align(reference, contour)
  if best.rotation == 0 { return 0 }

  now = measure_rotated(reference.points, contour.points, 0) else return best.rotation
  is_slant = now - best.distance <= tolerance(reference, contour)
    and not has_closer_start_without_slant(reference, contour)
  if is_slant { 0 } else { best.rotation }
}

fn has_closer_start_without_slant(reference: Contour, contour: Contour) -> Bool {
  proved require fits(reference, contour, 0) and not contour.is_open

  claim result == any other in 0..contour.points.size {
    fits(reference, contour, other) and is_closer_without_slant(reference, contour, other)
  }

  (flat_reference, flat) = (flattened(reference), flattened(contour))
  for rotation in 1..contour.points.size {
    if gain_of(reference, contour, rotation) is some(whole)
        and whole > 0
        and gain_of(flat_reference, flat, rotation) is some(in_height)
        and in_height >= 0 {
      return true
    }
  }

  false
}

fn gain_of(reference: Contour, contour: Contour, rotation: Size) -> i128? {
  proved require fits(reference, contour, 0)
    and not contour.is_open
    and rotation < contour.points.size

  claim (result is not none) == fits(reference, contour, rotation)
  claim if result is some(found) { found == gain(reference, contour, rotation) }

  after = try measure_rotated(reference.points, contour.points, rotation)
  (try measure_rotated(reference.points, contour.points, 0)) - after
}

fn tolerance(reference: Contour, contour: Contour) -> i128 {
  claim result >= 0
  claim result == exact_tolerance(reference, contour)

  min(spread(reference.points), spread(contour.points)) / 8
}

fn spread(points: [Point]) -> i128 {
  require points.size <= max_count

  claim result >= 0
  claim result == exact_spread(points)

  if points.is_empty() { return 0 }
  center_x = mean(points.sum(p => Int(p.x)), points.size)
  center_y = mean(points.sum(p => Int(p.y)), points.size)

  var total: i128 = 0
  for p in points {
    (dx, dy) = (Int(p.x) - center_x, Int(p.y) - center_y)
    total += i128(dx * dx + dy * dy)
  }

  total
}

fn mean(total: Int, count: Size) -> Coordinate {
  proved require count > 0 and -max_coordinate * count <= total <= max_coordinate * count
  claim result == total / count

  Coordinate(total / count)
}

// Returns the rotation that gives the contour the reference's sequence of on-curve, cubic and
// quadratic points, or none if there isn't one. If several do, as for a rectangle, it's the one
// that brings the points closest to the reference's, and the smallest of those that tie.
pub fn align(reference: Contour, contour: Contour) -> Alignment? {
  claim if result is some(best) {
    fits(reference, contour, best.rotation)
      and best.distance == distance_at(reference, contour, best.rotation)
  }

  claim every other in 0..contour.points.size + 1 {
    if fits(reference, contour, other) {
      result is some(best)
        and best.distance <= distance_at(reference, contour, other)
        and (best.rotation <= other or best.distance < distance_at(reference, contour, other))
    }
  }

  size = contour.points.size
  if size != reference.points.size or contour.is_open != reference.is_open { return none }

  var best: Alignment? = none
  for rotation in 0..(if contour.is_open or size == 0 { 1 } else { size }) {
    found = measure_rotated(reference.points, contour.points, rotation) else continue
    if best is some(so_far) and so_far.distance <= found { continue }
    best = Alignment { rotation, distance: found }
  }

  best
}

pub fn fits_as_it_stands(reference: Contour, contour: Contour) -> Bool {
  claim never panics
  claim terminates
  claim result == fits(reference, contour, 0)

  contour.points.size == reference.points.size
    and contour.is_open == reference.is_open
    and measure_rotated(reference.points, contour.points, 0) is not none
}

// This is quicker than `align`, since it stops at the first start that fits.
pub fn has_fitting_start(reference: Contour, contour: Contour) -> Bool {
  claim never panics
  claim terminates
  claim result == can_fit(reference, contour)

  size = contour.points.size
  if size != reference.points.size or contour.is_open != reference.is_open { return false }

  for rotation in 0..(if contour.is_open or size == 0 { 1 } else { size }) {
    if measure_rotated(reference.points, contour.points, rotation) is not none { return true }
  }

  false
}

// Returns the distance from the reference to the rotated points, or none if their sequences differ.
fn measure_rotated(reference: [Point], points: [Point], rotation: Size) -> i128? {
  require reference.size == points.size, rotation <= points.size

  claim (result is not none) == same_sequence(reference, rotated(points, rotation))
  claim if result is some(total) { total == distance(reference, rotated(points, rotation)) }

  var total: i128 = 0
  for i, p in reference {
    invariant same_sequence(reference[..i], rotated(points, rotation)[..i])
    invariant total == distance(reference[..i], rotated(points, rotation)[..i])

    at = i + rotation
    q = points[if at < points.size { at } else { at - points.size }]
    if p.kind != q.kind { return none }

    dx = Int(p.x) - Int(q.x)
    dy = Int(p.y) - Int(q.y)
    total += i128(dx * dx + dy * dy)
  }

  total
}
