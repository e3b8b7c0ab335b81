// Why pair_up is right, given that the solver is.

part of order

spec fn is_cost_table(reference: [Directed], contours: [Directed], costs: Costs) -> Bool {
  assignment.is_square(costs)
    and costs.size == reference.size
    and costs.size == contours.size
    and every i in 0..costs.size {
      every at in 0..costs.size {
        assignment.is_allowed(costs, i, at) == can_pair(reference[i], contours[at])
          and (not assignment.is_allowed(costs, i, at)
            or assignment.cost_of(costs, i, at) == pair_cost(reference[i], contours[at]))
      }
    }
}

spec fn holds_own_costs(reference: [Directed], contours: [Directed], costs: [i128?]) -> Bool {
  costs.size == reference.size and costs.size == contours.size and every i in 0..costs.size {
    if costs[i] is some(cost) { cost == pair_cost(reference[i], contours[i]) } else { true }
  }
}
