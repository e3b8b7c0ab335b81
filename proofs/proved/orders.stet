// Why contours are in order with themselves, and whichever master is the reference.

part of proved

proof fn in_order_with_themselves(contours: [Directed]) {
  claim is_in_order(contours, contours)

  prove every drawn in contours {
    pair_cost(drawn, drawn) == 0 and pair_cost(heights(drawn), heights(drawn)) == 0
  } by {
    distance_to_itself_is_zero(drawn.contour.points)
    distance_to_itself_is_zero(heights(drawn).contour.points)
    prove fits(drawn.contour, drawn.contour, 0)
      and fits(heights(drawn).contour, heights(drawn).contour, 0)
  }
}

proof fn in_order_in_reverse(a: [Directed], b: [Directed]) {
  require is_in_order(a, b), a.size <= max_count
  claim is_in_order(b, a)

  prove every i in 0..a.size { pair_cost(a[i], b[i]) == pair_cost(b[i], a[i]) } by {
    cost_is_symmetric(a[i], b[i])
  }

  // Each of the two ways of being in order also holds in reverse.
  uncrossed_in_reverse(a.map(heights), b.map(heights), uneven_row)
  if no_order_is_closer(a, b) { no_order_is_closer_in_reverse(a, b) }
}

proof fn uncrossed_in_reverse(a: [Directed], b: [Directed], margin: Margin) {
  claim if is_uncrossed(a, b, margin) { is_uncrossed(b, a, margin) }

  if not is_uncrossed(a, b, margin) { return }
  prove every j in 0..a.size {
    every i in 0..j { not is_crossed(b[i], b[j], a[i], a[j], margin) }
  } by {
    cost_is_symmetric(a[i], b[i])
  }
}

proof fn no_order_is_closer_in_reverse(a: [Directed], b: [Directed]) {
  require no_order_is_closer(a, b), a.size <= max_count
  claim no_order_is_closer(b, a)

  prove every other: List<Size> {
    if is_fitting_order(b, a, other) {
      order_cost(b, a, positions(other.size)) <= order_cost(b, a, other)
    }
  } by {
    unmoved = positions(other.size)
    back = unmoved.map(at => other.find(at) else 0)
    assignment.assignments_are_permutations(other, unmoved)
    opposite_order_fits(a, b, other, back)
    opposite_order_fits(a, b, unmoved, unmoved)
  }
}

// Putting one glyph's contours in an order pairs the same ones as putting the other's in `back`.
proof fn opposite_order_fits(a: [Directed], b: [Directed], order: [Size], back: [Size]) {
  require a.size <= max_count, a.size == b.size, order.size == a.size, back.size == a.size
  require order.all_distinct(at => at), every at in order { at < a.size }
  require every at in 0..back.size { back[at] < order.size and order[back[at]] == at }

  claim order_cost(a, b, back) == order_cost(b, a, order)
  claim if is_fitting_order(b, a, order) { is_fitting_order(a, b, back) }

  rows = range_list(0, order.size)
  prove every at in rows {
    pair_cost(a[at], b[back[at]]) == pair_cost(b[back[at]], a[at])
  } by {
    cost_is_symmetric(a[at], b[back[at]])
  }

  prove back.all_distinct(at => at)
  back_rows = rows.map(at => Int(back[at]))
  pigeonhole_in_range(rows, at => at, 0, order.size)
  pigeonhole_in_range(back_rows, at => at, 0, order.size)
  prove every i in rows {
    back_rows.has(i) and back_rows.count_of(i) == 1 and rows.count_of(i) == 1
  }

  prove is_permutation(back_rows, rows)
  permutation_sum(back_rows, rows, i => cost_at(b, a, order, i))
  sum_same(rows, at => cost_at(a, b, back, at), at => cost_at(b, a, order, back[at]))
}

proof fn cost_is_symmetric(a: Directed, b: Directed) {
  claim pair_cost(a, b) == pair_cost(b, a)

  (p, q) = (a.contour, b.contour)
  if b.runs_against(a) {
    if align(p, reversed(q)) is some(best) { either_can_be_reversed(p, q, best.rotation) }
    if align(q, reversed(p)) is some(best) { either_can_be_reversed(q, p, best.rotation) }
  } else {
    if align(p, q) is some(best) { opposite_rotation_fits(p, q, best.rotation) }
    if align(q, p) is some(best) { opposite_rotation_fits(q, p, best.rotation) }
  }
}
