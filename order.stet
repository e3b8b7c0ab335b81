// Works out which of a glyph's contours stands for each of the reference's.

import ./contour { Contour, align }

// This is more than any two distances add up to, so fitting always counts before being close.
pub const cost_of_no_fit: i128 = 1 << 124

// How far apart two contours are, from the best start point.
pub fn pair_cost(reference: Contour, contour: Contour) -> i128 {
  claim never panics
  claim result == cost_of_no_fit or 0 <= result < cost_of_no_fit / 2
  claim (result == cost_of_no_fit) == (align(reference, contour) is none)

  align(reference, contour)?.distance else cost_of_no_fit
}

// True if `a` and `b`, which are paired with `first` and `second`, would be better off swapped.
pub spec fn is_crossed(first: Contour, second: Contour, a: Contour, b: Contour) -> Bool {
  pair_cost(first, b) + pair_cost(second, a) < pair_cost(first, a) + pair_cost(second, b)
}

// True if no two contours would be better off in each other's places.
pub spec fn is_in_order(reference: [Contour], contours: [Contour]) -> Bool {
  reference.size == contours.size and every j in 0..contours.size {
    every i in 0..j {
      not is_crossed(reference[i], reference[j], contours[i], contours[j])
    }
  }
}

// Returns the position of the contour to pair with each of the reference's. Contours only move if
// that lets all of them fit. Otherwise one that has gained a point could be mistaken for a
// neighbor with that many, and be offered a rotation.
pub fn pair_up(reference: [Contour], contours: [Contour]) -> List<Size> {
  require reference.size == contours.size

  claim is_permutation(result, positions(contours.size))
  claim result.size == contours.size and every at in result { at < contours.size }
  claim is_unmoved(result) or all_fit(reference, contours, result)
  claim if is_in_order(reference, contours) { is_unmoved(result) }
  claim if is_unmoved(result) and all_fit(reference, contours, result) {
    is_in_order(reference, contours)
  }

  unmoved = positions(contours.size)
  var order = unmoved
  while uncross(reference, contours, edit order) {
    invariant order.size == contours.size and every at in order { at < contours.size }
    invariant is_permutation(order, unmoved)
    invariant if is_in_order(reference, contours) { order == unmoved }
    invariant if all_fit(reference, contours, unmoved) { all_fit(reference, contours, order) }
  }

  for i, at in order {
    if pair_cost(reference[i], contours[at]) == cost_of_no_fit { return unmoved }
  }

  order
}

// Goes through the pairs of contours once, and swaps those that are crossed. Returns whether any
// were. Each swap lowers the total cost, so this can't keep returning true.
fn uncross(reference: [Contour], contours: [Contour], edit order: List<Size>) -> Bool {
  require reference.size == order.size, every at in order { at < contours.size }

  claim order.size == reference.size and every at in order { at < contours.size }
  claim is_permutation(order, old order)
  claim result == not is_uncrossed(reference, contours, old order, order.size)
  claim result or order == old order
  claim if all_fit(reference, contours, old order) { all_fit(reference, contours, order) }

  var has_swapped = false
  for j in 0..order.size {
    invariant has_swapped == not is_uncrossed(reference, contours, old order, j)
    invariant has_swapped or order == old order
    invariant if all_fit(reference, contours, old order) { all_fit(reference, contours, order) }

    for i in 0..j {
      invariant has_swapped or order == old order
      invariant has_swapped
        != (is_uncrossed(reference, contours, old order, j) and every k in 0..i {
          not is_crossed(
            reference[k],
            reference[j],
            contours[(old order)[k]],
            contours[(old order)[j]],
          )
        })

      invariant if all_fit(reference, contours, old order) { all_fit(reference, contours, order) }

      if should_swap(reference[i], reference[j], contours[order[i]], contours[order[j]]) {
        order.swap(i, j)
        has_swapped = true
      }
    }
  }

  has_swapped
}

// True if none of the first `count` contours in this order are crossed.
spec fn is_uncrossed(reference: [Contour], contours: [Contour], order: [Size], count: Int) -> Bool {
  every j in 0..count {
    every i in 0..j {
      not is_crossed(reference[i], reference[j], contours[order[i]], contours[order[j]])
    }
  }
}

fn should_swap(first: Contour, second: Contour, a: Contour, b: Contour) -> Bool {
  claim result == is_crossed(first, second, a, b)

  swapped = pair_cost(first, b) + pair_cost(second, a)

  // This saves measuring a long contour again for each short one beside it.
  if swapped == 2 * cost_of_no_fit { return false }
  swapped < pair_cost(first, a) + pair_cost(second, b)
}

// True if each contour, in this order, has the sequence of its partner once it's rotated.
pub spec fn all_fit(reference: [Contour], contours: [Contour], order: [Size]) -> Bool {
  every i in 0..order.size { pair_cost(reference[i], contours[order[i]]) < cost_of_no_fit }
}

pub fn is_unmoved(order: [Size]) -> Bool {
  claim result == every i in 0..order.size { order[i] == i }

  order == positions(order.size)
}

fn positions(count: Size) -> List<Size> { List.filled_by(count, at => at) }
