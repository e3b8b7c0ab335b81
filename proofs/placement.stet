// Why pairing each group's uses by themselves puts all the components in order.

part of placement

// The positions of the components that are in the group.
spec fn positions_of(components: [Component], group: Group) -> [Int] {
  claim every at in result {
    0 <= at < components.size and group_of(components[at]) == group
  }

  claim every at in 0..components.size { group_of(components[at]) != group or result.has(at) }
  claim every j in 0..result.size {
    every i in 0..j { result[i] < result[j] }
  }

  claim result.size == groups(components).count_of(group)

  last = components.last() else return []
  earlier = positions_of(components[..components.size - 1], group)
  if group_of(last) == group { earlier + [components.size - 1] } else { earlier }
}

spec fn is_index_of(components: [Component], index: Map<Group, List<Size>>) -> Bool {
  every group: Group {
    if index.get(group) is some(found) {
      found.size > 0 and found == positions_of(components, group)
    } else {
      positions_of(components, group).is_empty()
    }
  }
}

// True if `chosen` puts the group's uses in order, and leaves them alone if they already are.
spec fn is_good_choice(
  reference: [Component],
  components: [Component],
  group: Group,
  chosen: [Size],
) -> Bool {
  chosen.all_distinct(at => at)
    and (every at in chosen { at < components.size and group_of(components[at]) == group })
    and one_group_is_in_order(reference, group, chosen.map(at => as_contour(components[at])))
    and (chosen == positions_of(components, group)
      or not one_group_is_in_order(reference, group, places_of(components, group)))
}

spec fn is_settled(
  reference: [Component],
  components: [Component],
  order: [Size],
  group: Group,
) -> Bool {
  opaque

  order.size == reference.size
    and is_good_choice(
      reference,
      components,
      group,
      positions_of(reference, group).map(at => order[at]),
    )
}

proof fn places_are_at_positions(components: [Component], group: Group) {
  claim places_of(components, group)
    == positions_of(components, group).map(at => as_contour(components[at]))

  if components.size > 0 {
    places_are_at_positions(components[..components.size - 1], group)
  }
}

proof fn positions_follow_groups(a: [Component], b: [Component], group: Group) {
  require a.size == b.size, every i in 0..a.size { group_of(a[i]) == group_of(b[i]) }
  claim positions_of(a, group) == positions_of(b, group)

  if a.size > 0 {
    positions_follow_groups(a[..a.size - 1], b[..b.size - 1], group)
  }
}

proof fn equal_places_agree(
  reference: [Component],
  group: Group,
  places: [Directed],
  expected: [Directed],
  found: [Directed],
) {
  require expected == places_of(reference, group), found == places
  claim one_group_is_in_order(reference, group, places) == is_in_order(expected, found)
}

proof fn any_two_places_fit(a: Component, b: Component) {
  claim can_pair(as_contour(a), as_contour(b))
}

proof fn settling_keeps_others(
  reference: [Component],
  components: [Component],
  group: Group,
  chosen: [Size],
  before: [Size],
  after: [Size],
) {
  spec partners = positions_of(reference, group)

  require before.size == reference.size, after.size == reference.size
  require chosen.size == partners.size, is_good_choice(reference, components, group, chosen)
  require every rank, partner in partners { after[partner] == chosen[rank] }
  require every i in 0..after.size { partners.has(i) or after[i] == before[i] }

  claim is_settled(reference, components, after, group)
  claim every other: Group {
    if is_settled(reference, components, before, other) {
      is_settled(reference, components, after, other)
    }
  }

  prove every other: Group {
    other == group
      or positions_of(reference, other).map(at => after[at])
        == positions_of(reference, other).map(at => before[at])
  }
}

proof fn settled_groups_are_in_order(
  reference: [Component],
  components: [Component],
  order: [Size],
) {
  require order.size == reference.size,
    components.size == reference.size,
    components.size <= max_count
  require every component in reference {
    is_settled(reference, components, order, group_of(component))
  }

  claim names_each_once(order, components.size)
  claim all_groups_are_in_order(reference, order.map(at => components[at]))
  claim all_groups_are_in_order(reference, components) == is_unmoved(order)

  prove every i, at in order {
    at < components.size and group_of(components[at]) == group_of(reference[i])
  } by {
    settled_use(reference, components, order, i, i)
  }

  prove every j in 0..order.size {
    every i in 0..j { order[i] != order[j] }
  } by {
    settled_use(reference, components, order, i, j)
  }

  moved = order.map(at => components[at])
  prove every group: Group {
    one_group_is_in_order(reference, group, places_of(moved, group))
  } by {
    settled_uses_are_in_order(reference, components, order, moved, group)
  }

  prove if all_groups_are_in_order(reference, components) {
    every i in 0..order.size { order[i] == i }
  } by {
    prove every i in 0..order.size { order[i] == i } by {
      ordered_use_stays(reference, components, order, i)
    }
  }
}

proof fn settled_use(
  reference: [Component],
  components: [Component],
  order: [Size],
  i: Int,
  j: Int,
) {
  require 0 <= i <= j < reference.size, order.size == reference.size
  require is_settled(reference, components, order, group_of(reference[i]))

  claim order[i] < components.size and group_of(components[order[i]]) == group_of(reference[i])
  claim if i < j and group_of(reference[j]) == group_of(reference[i]) { order[i] != order[j] }

  partners = positions_of(reference, group_of(reference[i]))
  chosen = partners.map(at => order[at])
  prove chosen[partners.find(i) else 0] == order[i]
}

proof fn settled_uses_are_in_order(
  reference: [Component],
  components: [Component],
  order: [Size],
  moved: [Component],
  group: Group,
) {
  require order.size == reference.size, moved.size == reference.size
  require every i, at in order {
    at < components.size
      and moved[i] == components[at]
      and group_of(moved[i]) == group_of(reference[i])
  }

  require every component in reference {
    is_settled(reference, components, order, group_of(component))
  }

  claim one_group_is_in_order(reference, group, places_of(moved, group))

  partners = positions_of(reference, group)
  positions_follow_groups(reference, moved, group)
  places_are_at_positions(moved, group)
  if partners.is_empty() { return }
  prove is_settled(reference, components, order, group_of(reference[partners[0]]))
  prove places_of(moved, group)
    == partners.map(at => order[at]).map(at => as_contour(components[at]))
}

proof fn ordered_use_stays(reference: [Component], components: [Component], order: [Size], i: Int) {
  require 0 <= i < reference.size,
    order.size == reference.size,
    reference.size <= max_count,
    components.size == reference.size
  require all_groups_are_in_order(reference, components),
    is_settled(reference, components, order, group_of(reference[i]))

  claim order[i] == i

  positions_follow_groups(reference, components, group_of(reference[i]))
}

pub proof fn uses_keep_their_order(a: [Component], b: [Component], i: Int, j: Int) {
  require a.size <= max_count, b.size <= max_count, all_groups_are_in_order(a, b)
  require 0 <= i < j < b.size, group_of(b[i]) == group_of(b[j])

  claim not is_crossed(as_contour(a[i]), as_contour(a[j]), as_contour(b[i]), as_contour(b[j]), 0)

  group = group_of(b[i])
  positions_follow_groups(a, b, group)
  places_are_at_positions(a, group)
  places_are_at_positions(b, group)
  (first, second) = (positions_of(b, group).find(i) else 0, positions_of(b, group).find(j) else 0)
  (expected, found) = (places_of(a, group), places_of(b, group))
  prove first < second
  prove not is_crossed(expected[first], expected[second], found[first], found[second], 0)
}

pub proof fn evenness_is_mutual(a: [Component], b: [Component]) {
  claim every base: Text { faces_evenly(a, b, base) == faces_evenly(b, a, base) }
}

proof fn paired_groups_agree(
  a: [Component],
  b: [Component],
  expected: [Component],
  found: [Component],
) {
  require is_permutation(bases(a), bases(b))
  require expected == as_paired(a, b), found == as_paired(b, a)

  claim is_permutation(groups(expected), groups(found))

  evenness_is_mutual(a, b)
  prove every group: Group {
    groups(expected).count_of(group) == groups(found).count_of(group)
  } by {
    permutation_count_of(bases(a), bases(b), group.base)
    size_of_paired_group(a, expected, group, faces_evenly(a, b, group.base))
    size_of_paired_group(b, found, group, faces_evenly(a, b, group.base))
  }
}

proof fn size_of_paired_group(
  drawn: [Component],
  paired: [Component],
  group: Group,
  is_even: Bool,
) {
  require paired.size == drawn.size
  require every i, own in drawn {
    paired[i].base == own.base
      and (own.base != group.base
        or paired[i].facing == if is_even { own.facing } else { Facing {} })
  }

  claim groups(paired).count_of(group)
    == if is_even {
      groups(drawn).count_of(group)
    } else if group.facing == Facing {} {
      drawn.map(own => own.base).count_of(group.base)
    } else {
      0
    }

  if drawn.size > 0 {
    size_of_paired_group(drawn[..drawn.size - 1], paired[..drawn.size - 1], group, is_even)
  }
}

// Putting the components in an order doesn't change how many face each way.
proof fn ordered_groups_order_the_components(
  a: [Component],
  b: [Component],
  expected: [Component],
  found: [Component],
  order: [Size],
) {
  require expected == as_paired(a, b), found == as_paired(b, a), b.size <= max_count
  require names_each_once(order, b.size),
    all_groups_are_in_order(expected, order.map(at => found[at]))

  claim puts_components_in_order(a, b, order)
  claim components_are_in_order(a, b) == all_groups_are_in_order(expected, found)

  moved = order.map(at => b[at])
  order_keeps_group_sizes(b, moved, order)
  prove every base: Text { faces_evenly(a, moved, base) == faces_evenly(a, b, base) }
  evenness_is_mutual(a, b)
  evenness_is_mutual(a, moved)

  // So the moved components fall into the same groups as before.
  prove as_paired(a, moved) == expected and as_paired(moved, a) == order.map(at => found[at])
}

proof fn order_keeps_group_sizes(drawn: [Component], moved: [Component], order: [Size]) {
  require drawn.size <= max_count, names_each_once(order, drawn.size), moved.size == drawn.size
  require every i, at in order { moved[i] == drawn[at] }

  claim every group: Group {
    groups(moved).count_of(group) == groups(drawn).count_of(group)
  }

  order_permutes(groups(drawn), groups(moved), order)
}

proof fn order_permutes(all: [Group], moved: [Group], order: [Size]) {
  require all.size <= max_count, names_each_once(order, all.size), moved.size == all.size
  require every i, at in order { moved[i] == all[at] }

  claim every group: Group { moved.count_of(group) == all.count_of(group) }

  (unmoved, taken) = (range_list(0, all.size), order.map(at => Int(at)))
  pigeonhole_in_range(unmoved, at => at, 0, all.size)
  pigeonhole_in_range(taken, at => at, 0, all.size)
  prove every at in unmoved {
    taken.has(at) and taken.count_of(at) == 1 and unmoved.count_of(at) == 1
  }

  prove is_permutation(taken, unmoved)

  // The positions are a permutation, and so are the groups that are found at them.
  permutation_map(taken, unmoved, at => all[at])
  prove taken.map(at => all[at]) == moved
}
