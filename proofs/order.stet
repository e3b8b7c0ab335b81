// Why pair_up and pair_as_drawn are right, given that the solver is.

part of order

spec fn is_cost_table(reference: [Directed], contours: [Directed], costs: Costs) -> Bool {
  assignment.is_square(costs)
    and costs.size == reference.size
    and costs.size == contours.size
    and every i in 0..costs.size {
      every at in 0..costs.size {
        assignment.is_allowed(costs, i, at) == can_pair(reference[i], contours[at])
          and (not assignment.is_allowed(costs, i, at)
            or assignment.cost_of(costs, i, at) == pair_cost(reference[i], contours[at]))
      }
    }
}

spec fn is_move_table(reference: [Directed], contours: [Directed], costs: Costs) -> Bool {
  assignment.is_square(costs)
    and costs.size == reference.size
    and costs.size == contours.size
    and every i in 0..costs.size {
      every at in 0..costs.size {
        assignment.is_allowed(costs, i, at) == can_pair(reference[i], contours[at])
          and (not assignment.is_allowed(costs, i, at)
            or assignment.cost_of(costs, i, at) == (i - at) * (i - at))
      }
    }
}

spec fn holds_own_costs(reference: [Directed], contours: [Directed], costs: [i128?]) -> Bool {
  costs.size == reference.size and costs.size == contours.size and every i in 0..costs.size {
    if costs[i] is some(cost) { cost == pair_cost(reference[i], contours[i]) } else { true }
  }
}

proof fn closest_order_is_in_order(
  reference: [Directed],
  contours: [Directed],
  costs: Costs,
  order: [Size],
) {
  require is_cost_table(reference, contours, costs), is_fitting_order(reference, contours, order)
  require not assignment.has_better_swap(costs, order)
  require every other: List<Size> {
    not is_fitting_order(reference, contours, other)
      or order_cost(reference, contours, order) <= order_cost(reference, contours, other)
  }

  spec moved = order.map(at => contours[at])
  claim is_in_order(reference, moved)

  prove is_uncrossed(reference, moved, 0)
  prove every other: List<Size> {
    if is_fitting_order(reference, moved, other) {
      order_cost(reference, moved, positions(other.size)) <= order_cost(reference, moved, other)
    }
  } by {
    orders_combine(reference, contours, order, other, other.map(at => order[at]))
    orders_combine(reference, contours, order, positions(other.size), order)
  }
}

// Putting contours in the order `first`, and then in the order `second`, puts them in `both`.
proof fn orders_combine(
  reference: [Directed],
  contours: [Directed],
  first: [Size],
  second: [Size],
  both: [Size],
) {
  require is_fitting_order(reference, contours, first)
  require second.size == first.size, both.size == first.size
  require every i, at in second { at < first.size and both[i] == first[at] }

  spec moved = first.map(at => contours[at])
  claim order_cost(reference, moved, second) == order_cost(reference, contours, both)
  claim if is_fitting_order(reference, moved, second) {
    is_fitting_order(reference, contours, both)
  }
}

proof fn least_moves_keep_crossings(
  reference: [Directed],
  contours: [Directed],
  costs: Costs,
  order: [Size],
) {
  require is_move_table(reference, contours, costs), is_fitting_order(reference, contours, order)
  require not assignment.has_better_swap(costs, order)

  claim keeps_crossings(reference, contours, order)

  prove every j in 0..order.size {
    every i in 0..j {
      order[i] < order[j]
        or not can_pair(reference[i], contours[order[j]])
        or not can_pair(reference[j], contours[order[i]])
    }
  } by {
    passing_costs_more(i, j, order[i], order[j])
  }
}

proof fn passing_costs_more(i: Int, j: Int, a: Int, b: Int) {
  claim if i < j and b < a {
    (i - b) * (i - b) + (j - a) * (j - a) < (i - a) * (i - a) + (j - b) * (j - b)
  }
}
