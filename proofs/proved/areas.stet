// Lemmas on the area of a contour, whose sign is its direction.

part of proved

proof fn rectangle_has_an_area(a: [Point]) {
  require is_rectangle(a)
  claim exact_area(a) > 0

  prove range_list(0, 4) == [0, 1, 2, 3]
  prove exact_area(a) == 120 * (a[2].x - a[0].x) * (a[2].y - a[0].y)
}

proof fn start_keeps_area(points: [Point], start: Int) {
  claim exact_area(rotated(points, start)) == exact_area(points)

  if not (0 < start < points.size) { return }
  (size, moved) = (points.size, rotated(points, start))

  // Each point adds what it did before, since it has the same neighbors.
  sum_in_another_order(
    size,
    at => wrapped(at + start, size),
    at => edge_area_at(moved, at) - corner_cut_at(moved, at),
    at => edge_area_at(points, at) - corner_cut_at(points, at),
  )
}

proof fn reversing_negates_area(points: [Point]) {
  claim exact_area(points.reversed()) == -exact_area(points)

  (size, back) = (points.size, points.reversed())
  prove every at in 0..size {
    edge_area_at(back, at) == -edge_area_at(points, wrapped(2 * size - 2 - at, size))
  }

  prove every at in 0..size {
    corner_cut_at(back, at) == -corner_cut_at(points, size - 1 - at)
  }

  sum_in_another_order(
    size,
    at => wrapped(2 * size - 2 - at, size),
    at => edge_area_at(back, at),
    at => -edge_area_at(points, at),
  )
  sum_in_another_order(
    size,
    at => size - 1 - at,
    at => corner_cut_at(back, at),
    at => -corner_cut_at(points, at),
  )
}

spec fn wrapped(at: Int, size: Int) -> Int {
  if at < size { at } else { at - size }
}

proof fn sum_in_another_order(
  size: Int,
  move: fn(Int) -> Int,
  f: fn(Int) -> Int,
  g: fn(Int) -> Int,
) {
  spec all = range_list(0, size)

  require size >= 0, all.all_distinct(move)
  require every at in 0..size { 0 <= move(at) < size and f(at) == g(move(at)) }

  claim all.sum(f) == all.sum(g)

  moved = all.map(move)
  pigeonhole_in_range(all, at => at, 0, size)
  pigeonhole_in_range(moved, at => at, 0, size)
  prove every at in all {
    moved.has(at) and moved.count_of(at) == 1 and all.count_of(at) == 1
  }

  prove is_permutation(moved, all)
  permutation_sum(moved, all, g)
  sum_same(all, f, at => g(move(at)))
}
