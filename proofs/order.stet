// Why pair_up is right, given that the solver is.

part of order

spec fn is_cost_table(reference: [Contour], contours: [Contour], costs: Costs) -> Bool {
  assignment.is_square(costs)
    and costs.size == reference.size
    and costs.size == contours.size
    and every i in 0..costs.size {
      every at in 0..costs.size {
        assignment.is_allowed(costs, i, at) == can_fit(reference[i], contours[at])
          and (not assignment.is_allowed(costs, i, at)
            or assignment.cost_of(costs, i, at) == pair_cost(reference[i], contours[at]))
      }
    }
}

proof fn cheapest_order_moves_something(
  reference: [Contour],
  contours: [Contour],
  costs: Costs,
  order: [Size],
) {
  require is_cost_table(reference, contours, costs)
  require assignment.is_assignment(costs, order), not assignment.has_better_swap(costs, order)

  claim is_uncrossed(reference, contours, 0) or any i in 0..order.size { order[i] != i }
}

// If this contour didn't fit, each contour that fits its partner would have to fit where it stands,
// or the two would be crossed. So there would be too few of those for `order` to give out.
proof fn uncrossed_contour_fits(reference: [Contour], contours: [Contour], order: [Size], i: Int) {
  require is_uncrossed(reference, contours, 0), is_fitting_order(reference, contours, order)
  require 0 <= i < contours.size

  claim can_fit(reference[i], contours[i])

  if can_fit(reference[i], contours[i]) { return }
  alike = range_list(0, contours.size).filter(at => can_fit(reference[i], contours[at]))
  prove every at in 0..contours.size { alike.has(at) == can_fit(reference[i], contours[at]) }
  prove every at in alike {
    0 <= at < contours.size and can_fit(reference[i], contours[order[at]])
  } by {
    prove 0 <= at < contours.size and at != i
    prove not is_crossed(reference[i], reference[at], contours[i], contours[at], 0)
    prove can_fit(reference[at], contours[at])
    fitting_carries_over(reference[i], contours[at], reference[at], contours[order[at]])
  }

  prove (alike + [i]).all_distinct(at => at)
  pigeonhole(alike + [i], at => Int(order.get(at) else 0), alike)
}

// Two references that one contour fits have the same sequence, so any other fits both or neither.
proof fn fitting_carries_over(a: Contour, common: Contour, b: Contour, other: Contour) {
  require can_fit(a, common), can_fit(b, common), can_fit(b, other)

  claim can_fit(a, other)

  size = a.points.size
  to_a = align(a, common)?.rotation else return
  to_b = align(b, common)?.rotation else return
  from_b = align(b, other)?.rotation else return
  if size == 0 or a.is_open { return }

  step = wrapped(to_a + size - to_b, size)
  rotation = wrapped(step + from_b, size)
  prove every i in 0..size {
    a.points[i].is_on_curve == rotated(other.points, rotation)[i].is_on_curve
  } by {
    j = wrapped(i + step, size)
    prove rotated(common.points, to_a)[i] == rotated(common.points, to_b)[j]
  }
}

spec fn wrapped(position: Int, size: Int) -> Int {
  if position < size { position } else { position - size }
}
