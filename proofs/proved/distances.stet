// Lemmas on the distance between two contours' points, from each start.

part of proved

proof fn distance_to_itself_is_zero(points: [Point]) {
  claim distance(points, points) == 0

  if points.size > 0 { distance_to_itself_is_zero(points[..points.size - 1]) }
}

proof fn only_a_copy_has_no_distance(a: [Point], b: [Point]) {
  require a.size == b.size
  claim if distance(a, b) == 0 {
    every i in 0..a.size { a[i].x == b[i].x and a[i].y == b[i].y }
  }

  if a.size > 0 {
    only_a_copy_has_no_distance(a[..a.size - 1], b[..b.size - 1])
  }
}

proof fn distance_is_symmetric(a: [Point], b: [Point]) {
  claim distance(a, b) == distance(b, a)

  if a.size > 0 and b.size > 0 { distance_is_symmetric(a[..a.size - 1], b[..b.size - 1]) }
}

proof fn distance_adds_up(a: [Point], b: [Point], c: [Point], d: [Point]) {
  require a.size == c.size, b.size == d.size
  claim distance(a + b, c + d) == distance(a, c) + distance(b, d)

  if b.size > 0 { distance_adds_up(a, b[..b.size - 1], c, d[..d.size - 1]) }
}

proof fn distance_to_reversed_is_symmetric(a: [Point], b: [Point]) {
  require a.size == b.size
  claim distance(a, b.reversed()) == distance(b, a.reversed())

  if a.is_empty() { return }
  last = a.size - 1
  distance_to_reversed_is_symmetric(a[..last], b[1..])
  prove b.reversed()[..last] == b[1..].reversed()
  distance_adds_up(b[..1], b[1..], a[last..], a[..last].reversed())
}

proof fn halves_can_swap(a: [Point], b: [Point], c: [Point], d: [Point]) {
  require a.size == c.size, b.size == d.size, same_sequence(a + b, c + d)
  claim same_sequence(d + c, b + a)
  claim distance(d + c, b + a) == distance(a + b, c + d)

  distance_adds_up(a, b, c, d)
  distance_is_symmetric(a, c)
}

// Rotating one contour forward pairs the same points as rotating the other one back.
proof fn opposite_rotation_fits(a: Contour, b: Contour, rotation: Int) {
  spec back = if rotation == 0 { 0 } else { a.points.size - rotation }

  claim if fits(a, b, rotation) {
    fits(b, a, back) and distance_at(b, a, back) == distance_at(a, b, rotation)
  }

  if not fits(a, b, rotation) { return }
  if rotation == 0 {
    distance_is_symmetric(a.points, b.points)
  } else {
    halves_can_swap(a.points[..back], a.points[back..], b.points[rotation..], b.points[..rotation])
  }
}

// Reversing and then rotating one contour pairs the same points as doing that to the other.
proof fn either_can_be_reversed(a: Contour, b: Contour, rotation: Int) {
  require fits(a, reversed(b), rotation)

  claim fits(b, reversed(a), rotation)
  claim distance_at(b, reversed(a), rotation) == distance_at(a, reversed(b), rotation)

  cut = a.points.size - rotation
  (a1, a2, b1, b2) = (a.points[..cut], a.points[cut..], b.points[..cut], b.points[cut..])
  prove rotated(reversed(a).points, rotation) == a1.reversed() + a2.reversed()
  prove rotated(reversed(b).points, rotation) == b1.reversed() + b2.reversed()
  distance_adds_up(a1, a2, b1.reversed(), b2.reversed())
  distance_adds_up(b1, b2, a1.reversed(), a2.reversed())

  // Each of the two pieces is paired with the other contour's same piece, backward.
  distance_to_reversed_is_symmetric(a1, b1)
  distance_to_reversed_is_symmetric(a2, b2)
}

proof fn starts_right_in_reverse(a: Contour, b: Contour) {
  require starts_right(a, b)
  claim starts_right(b, a)

  opposite_rotation_fits(a, b, 0)
  flattening_keeps_fit(a, b, 0)
  opposite_rotation_fits(flattened(a), flattened(b), 0)
  prove every rotation in 0..a.points.size {
    not fits(b, a, rotation)
      or (gain(b, a, rotation) <= exact_tolerance(b, a)
        and not is_closer_without_slant(b, a, rotation))
  } by {
    opposite_rotation_fits(b, a, rotation)
    flattening_keeps_fit(b, a, rotation)
    opposite_rotation_fits(flattened(b), flattened(a), rotation)
  }
}

proof fn turned_rectangle_is_further(a: [Point], b: [Point], turn: Int) {
  require is_rectangle(a), is_rectangle(b)
  require b[2].x - b[0].x >= a[2].x - a[0].x, b[2].y - b[0].y >= a[2].y - a[0].y
  claim if 0 < turn < 4 {
    distance(a, rotated(b, turn)) > distance(a, b) + exact_spread(a) / 8
  }

  if not (0 < turn < 4) { return }
  (width, height) = (a[2].x - a[0].x, a[2].y - a[0].y)
  (bold_width, bold_height) = (b[2].x - b[0].x, b[2].y - b[0].y)
  distance_of_four(a, b)
  distance_of_four(a, rotated(b, turn))
  prove width * bold_width >= width * width >= 1 and height * bold_height >= height * height >= 1
  prove distance(a, rotated(b, turn)) - distance(a, b)
    >= 2 * (width * bold_width + height * bold_height)

  spread_of_rectangle(a)
}

proof fn distance_of_four(a: [Point], b: [Point]) {
  require a.size == 4, b.size == 4
  claim distance(a, b) == gap(a[0], b[0]) + gap(a[1], b[1]) + gap(a[2], b[2]) + gap(a[3], b[3])
}

spec fn gap(p: Point, q: Point) -> Int { (p.x - q.x) * (p.x - q.x) + (p.y - q.y) * (p.y - q.y) }

proof fn spread_of_rectangle(a: [Point]) {
  require is_rectangle(a)

  spec (width, height) = (a[2].x - a[0].x, a[2].y - a[0].y)
  claim exact_spread(a) <= width * width + height * height + 2

  prove a == [a[0], a[1], a[2], a[3]]
  x = a.sum(p => Int(p.x)) / a.size
  y = a.sum(p => Int(p.y)) / a.size
  (off_x, off_y) = (a[0].x + a[2].x - 2 * x, a[0].y + a[2].y - 2 * y)
  prove -1 <= off_x <= 1 and -1 <= off_y <= 1
  prove exact_spread(a) == width * width + height * height + off_x * off_x + off_y * off_y
}
