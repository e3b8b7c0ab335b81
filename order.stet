// Works out which of a glyph's contours stands for each of the reference's. Each is measured as if
// it ran its partner's way.

part proofs/order

import ./assignment { Cost, Costs }
import ./contour { align, can_fit, flattened, has_fitting_start, max_count }
import ./direction { Directed, reversed }
import ./permutation { is_unmoved, names_each_once, positions }

// This is more than any two distances add up to, so fitting always counts before being close.
pub const cost_of_no_fit: i128 = 1 << 124

pub spec fn can_pair(reference: Directed, contour: Directed) -> Bool {
  can_fit(reference.contour, contour.following(reference))
}

fn has_pairing(reference: Directed, contour: Directed) -> Bool {
  claim never panics
  claim terminates
  claim result == can_pair(reference, contour)

  if contour.runs_against(reference) {
    has_fitting_start(reference.contour, reversed(contour.contour))
  } else {
    has_fitting_start(reference.contour, contour.contour)
  }
}

pub fn heights(drawn: Directed) -> Directed {
  Directed { ..drawn, contour: flattened(drawn.contour) }
}

// How far apart two contours are, from the best start point.
pub fn pair_cost(reference: Directed, contour: Directed) -> i128 {
  spec aligned = align(reference.contour, contour.following(reference))

  claim never panics
  claim result == cost_of_no_fit or 0 <= result < cost_of_no_fit / 2
  claim (result == cost_of_no_fit) == (aligned is none)
  claim (result < cost_of_no_fit) == can_pair(reference, contour)
  claim if aligned is some(best) { result == best.distance }

  if contour.runs_against(reference) {
    align(reference.contour, reversed(contour.contour))?.distance else cost_of_no_fit
  } else {
    align(reference.contour, contour.contour)?.distance else cost_of_no_fit
  }
}

// A row that was drawn by hand is a little uneven. This is what each point gains by a swap, if one
// contour is 10 units above another in one master, and as far below it in the other.
pub const uneven_row = 2 * 10 * 10

// How much a swap may gain for each point, and still not count.
pub type Margin = Int where 0 <= it <= uneven_row

// True if `a` and `b`, which are paired with `first` and `second`, would be better off swapped.
pub spec fn is_crossed(
  first: Directed,
  second: Directed,
  a: Directed,
  b: Directed,
  margin: Margin,
) -> Bool {
  pair_cost(first, b)
      + pair_cost(second, a)
      + margin * min(first.contour.points.size, a.contour.points.size)
    < pair_cost(first, a) + pair_cost(second, b)
}

// True if no two contours would be better off in each other's places.
pub spec fn is_uncrossed(reference: [Directed], contours: [Directed], margin: Margin) -> Bool {
  reference.size == contours.size and every j in 0..contours.size {
    every i in 0..j {
      not is_crossed(reference[i], reference[j], contours[i], contours[j], margin)
    }
  }
}

// True if the contours are uncrossed, and so are their heights. A slant only moves points sideways,
// so it leaves them so.
pub spec fn keeps_rows(reference: [Directed], contours: [Directed]) -> Bool {
  is_uncrossed(reference, contours, 0)
    and is_uncrossed(reference.map(heights), contours.map(heights), uneven_row)
}

// Being uncrossed isn't enough, since a ring of dots that have each moved one place is. Being in
// the closest order of all is too much to ask, since a slanted grid of dots isn't.
pub spec fn is_in_order(reference: [Directed], contours: [Directed]) -> Bool {
  fits_in_place(reference, contours)
    and (keeps_rows(reference, contours)
      or (is_uncrossed(reference, contours, 0) and no_order_is_closer(reference, contours)))
}

// Contours that don't fit can be uncrossed, though they would fit in another order. That's because
// one with no direction can fit two that don't fit each other.
pub spec fn fits_in_place(reference: [Directed], contours: [Directed]) -> Bool {
  reference.size == contours.size
    and every i in 0..contours.size { can_pair(reference[i], contours[i]) }
}

pub spec fn no_order_is_closer(reference: [Directed], contours: [Directed]) -> Bool {
  every other: List<Size> {
    not is_fitting_order(reference, contours, other)
      or order_cost(reference, contours, positions(other.size))
        <= order_cost(reference, contours, other)
  }
}

// True if the order names each contour once, and each then has a start that fits its partner.
pub spec fn is_fitting_order(reference: [Directed], contours: [Directed], order: [Size]) -> Bool {
  names_each_once(order, contours.size)
    and order.size == reference.size
    and every i, at in order { at < contours.size and can_pair(reference[i], contours[at]) }
}

// True if the order either keeps the rows, or is at least as close as `other`.
pub spec fn is_as_good_as(
  reference: [Directed],
  contours: [Directed],
  order: [Size],
  other: [Size],
) -> Bool {
  order_cost(reference, contours, order) <= order_cost(reference, contours, other)
    or ((every at in order { at < contours.size })
      and keeps_rows(reference, order.map(at => contours[at])))
}

pub spec fn order_cost(reference: [Directed], contours: [Directed], order: [Size]) -> Int {
  range_list(0, order.size).sum(i => cost_at(reference, contours, order, i))
}

pub spec fn cost_at(reference: [Directed], contours: [Directed], order: [Size], i: Int) -> Int {
  partner = reference.get(i) else return 0
  at = order.get(i) else return 0
  contour = contours.get(at) else return 0
  pair_cost(partner, contour)
}

// Returns the position of the contour to pair with each of the reference's. Contours only move if
// that lets all of them fit. Otherwise one that has gained a point could be mistaken for a
// neighbor with that many, and be offered a rotation.
pub fn pair_up(reference: [Directed], contours: [Directed]) -> List<Size> {
  require reference.size == contours.size, contours.size <= max_count

  claim never panics
  claim terminates
  claim is_permutation(result, positions(contours.size))
  claim result.size == contours.size and every at in result { at < contours.size }
  claim is_unmoved(result) or is_fitting_order(reference, contours, result)
  claim if is_in_order(reference, contours) { is_unmoved(result) }
  claim if is_unmoved(result) and is_fitting_order(reference, contours, result) {
    is_in_order(reference, contours)
  }

  // Contours that have been put in the order are left there.
  claim if is_fitting_order(reference, contours, result) {
    is_in_order(reference, result.map(at => contours[at]))
  }

  // An order that fits is found whenever there is one.
  claim every other: List<Size> {
    if is_fitting_order(reference, contours, other) {
      is_fitting_order(reference, contours, result)
        and (is_unmoved(result) or is_as_good_as(reference, contours, result, other))
    }
  }

  unmoved = positions(contours.size)
  misfit = unmoved.first_where(at => not has_pairing(reference[at], contours[at]))
  if misfit is some(at) and fits_nowhere(reference, contours, at) { return unmoved }

  could_stay = misfit is none and not has_crossed_pair(reference, contours, 0)
  if could_stay and not has_crossed_heights(reference, contours) { return unmoved }

  // Swapping crossed pairs isn't enough, since on a grid that can come to rest in a wrong order.
  costs = cost_table(reference, contours)
  prove every other: List<Size> {
    is_fitting_order(reference, contours, other) == assignment.is_assignment(costs, other)
      and (not is_fitting_order(reference, contours, other)
        or order_cost(reference, contours, other) == assignment.total_cost(costs, other))
  }

  order = assignment.cheapest(costs) else return unmoved
  if could_stay and assignment.add_up(costs, order) == assignment.add_up(costs, unmoved) {
    return unmoved
  }

  proof assignment.assignments_are_permutations(order, unmoved)
  proof closest_order_is_in_order(reference, contours, costs, order)

  // On a slanted grid, the closest order would move dots that are where they were drawn.
  order_by_rows(reference, contours) else order
}

// The same for a glyph that's taken as drawn, whose contours may be meant to cross. So where they
// lie has no say, and they move no further in the file than they must to fit.
pub fn pair_as_drawn(reference: [Directed], contours: [Directed]) -> List<Size> {
  require reference.size == contours.size, contours.size <= max_count

  claim never panics
  claim terminates
  claim result.size == contours.size and every at in result { at < contours.size }
  claim is_unmoved(result) or is_fitting_order(reference, contours, result)
  claim if fits_in_place(reference, contours) { is_unmoved(result) }
  claim keeps_crossings(reference, contours, result)

  // An order that fits is found whenever there is one.
  claim every other: List<Size> {
    if is_fitting_order(reference, contours, other) {
      is_fitting_order(reference, contours, result)
    }
  }

  unmoved = positions(contours.size)
  misfit =
    unmoved.first_where(at => not has_pairing(reference[at], contours[at])) else return unmoved
  if fits_nowhere(reference, contours, misfit) { return unmoved }

  costs = move_table(reference, contours)
  order = assignment.cheapest(costs) else return unmoved
  proof least_moves_keep_crossings(reference, contours, costs, order)
  order
}

// True if any two contours that would fit each other's partners stay in the order they were drawn.
pub spec fn keeps_crossings(reference: [Directed], contours: [Directed], order: [Size]) -> Bool {
  order.size == reference.size
    and (every at in order { at < contours.size })
    and every j in 0..order.size {
      every i in 0..j {
        order[i] < order[j]
          or not can_pair(reference[i], contours[order[j]])
          or not can_pair(reference[j], contours[order[i]])
      }
    }
}

// A move costs the square of its length, so two contours never pass each other if they needn't.
fn move_table(reference: [Directed], contours: [Directed]) -> Costs {
  proved require reference.size == contours.size and contours.size <= max_count

  claim never panics
  claim terminates
  claim is_move_table(reference, contours, result)

  List.filled_by(reference.size, i => List.filled_by(contours.size, at => {
    if has_pairing(reference[i], contours[at]) { Cost((i - at) * (i - at)) } else { none }
  }))
}

// This saves the search for an order in the usual case, where a contour has gained or lost a point.
fn fits_nowhere(reference: [Directed], contours: [Directed], at: Size) -> Bool {
  proved require at < contours.size and contours.size <= max_count

  claim never panics
  claim terminates
  claim every other: List<Size> {
    not (result and is_fitting_order(reference, contours, other))
  }

  if reference.any(partner => has_pairing(partner, contours[at])) { return false }

  prove every other: List<Size> { not is_fitting_order(reference, contours, other) } by {
    if is_fitting_order(reference, contours, other) {
      pigeonhole_in_range(other, position => position, 0, other.size)
    }
  }

  true
}

// Pairs the contours row by row. Returns none unless they then fit, and keep their rows.
fn order_by_rows(reference: [Directed], contours: [Directed]) -> List<Size>? {
  proved require reference.size == contours.size and contours.size <= max_count

  claim never panics
  claim terminates
  claim if result is some(order) {
    is_permutation(order, positions(contours.size))
      and is_fitting_order(reference, contours, order)
      and keeps_rows(reference, order.map(at => contours[at]))
  }

  (partners, sorted) = (sort_by_rows(reference), sort_by_rows(contours))
  pairs = List.filled_by(contours.size, rank => (partners[rank], sorted[rank]))
  proof permutation_map(pairs.sorted(), pairs, ((_, at)) => at)
  prove pairs.map(((_, at)) => at) == sorted
  order = pairs.sorted().map(((_, at)) => at)
  proof permutation_distinct(order, positions(contours.size), at => at)

  for i, at in order {
    if not has_pairing(reference[i], contours[at]) { return none }
  }

  moved = order.map(at => contours[at])
  if has_crossed_pair(reference, moved, 0) or has_crossed_heights(reference, moved) { return none }
  order
}

// Returns the contours' positions, sorted by point count, then by top edge, then from left to
// right.
fn sort_by_rows(contours: [Directed]) -> List<Size> {
  claim never panics
  claim terminates
  claim is_permutation(result, positions(contours.size))

  keys = positions(contours.size).map(at => {
    points = contours[at].contour.points
    (points.size, points.map(p => p.y).max() else 0, points.sum(p => Int(p.x)), at)
  })

  proof permutation_map(keys.sorted(), keys, ((_, _, _, at)) => at)
  prove keys.map(((_, _, _, at)) => at) == positions(contours.size)
  keys.sorted().map(((_, _, _, at)) => at)
}

fn cost_table(reference: [Directed], contours: [Directed]) -> Costs {
  proved require reference.size == contours.size and contours.size <= max_count

  claim never panics
  claim terminates
  claim is_cost_table(reference, contours, result)

  reference.map(partner => contours.map(contour => cost_if_fits(partner, contour)))
}

fn cost_if_fits(reference: Directed, contour: Directed) -> Cost? {
  claim never panics
  claim terminates
  claim (result is not none) == can_pair(reference, contour)
  claim if result is some(cost) { cost == pair_cost(reference, contour) }

  cost = pair_cost(reference, contour)
  if cost == cost_of_no_fit { none } else { Cost(cost) }
}

fn has_crossed_pair(reference: [Directed], contours: [Directed], margin: Margin) -> Bool {
  require reference.size == contours.size

  claim result == not is_uncrossed(reference, contours, margin)

  // A contour is only measured in its own place if it could be swapped, and then just once.
  var in_place = List<i128?>.filled(contours.size, none)
  for j in 0..contours.size {
    invariant holds_own_costs(reference, contours, in_place)

    for i in 0..j {
      invariant every k in 0..i {
        not is_crossed(reference[k], reference[j], contours[k], contours[j], margin)
      }

      swapped = pair_cost(reference[i], contours[j]) + pair_cost(reference[j], contours[i])
      if swapped == 2 * cost_of_no_fit { continue }

      first = in_place[i] else pair_cost(reference[i], contours[i])
      second = in_place[j] else pair_cost(reference[j], contours[j])
      in_place[i] = first
      in_place[j] = second

      count = min(reference[i].contour.points.size, contours[i].contour.points.size)
      if swapped + i128(margin * count) < first + second { return true }
    }
  }

  false
}

fn has_crossed_heights(reference: [Directed], contours: [Directed]) -> Bool {
  require reference.size == contours.size

  claim result == not is_uncrossed(reference.map(heights), contours.map(heights), uneven_row)

  has_crossed_pair(reference.map(heights), contours.map(heights), uneven_row)
}
