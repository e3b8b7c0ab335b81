// Why pairing each group's uses by themselves puts all the components in order.

part of placement

spec fn is_tally_of(all: [Group], counts: Map<Group, Int>) -> Bool {
  every group: Group {
    counts.get(group) == if all.has(group) { all.count_of(group) } else { none }
  }
}

// The positions of the uses that are in the group.
spec fn positions_of(uses: [Use], group: Group) -> [Int] {
  claim every at in result { 0 <= at < uses.size and uses[at].group == group }

  claim every at in 0..uses.size { uses[at].group != group or result.has(at) }
  claim every j in 0..result.size {
    every i in 0..j { result[i] < result[j] }
  }

  claim result.size == groups(uses).count_of(group)

  last = uses.last() else return []
  earlier = positions_of(uses[..uses.size - 1], group)
  if last.group == group { earlier + [uses.size - 1] } else { earlier }
}

spec fn is_index_of(uses: [Use], index: Map<Group, List<Size>>) -> Bool {
  every group: Group {
    if index.get(group) is some(found) {
      found.size > 0 and found == positions_of(uses, group)
    } else {
      positions_of(uses, group).is_empty()
    }
  }
}

// True if `chosen` puts the group's uses in order, and leaves them alone if they already are.
spec fn is_good_choice(reference: [Use], uses: [Use], group: Group, chosen: [Size]) -> Bool {
  chosen.all_distinct(at => at)
    and (every at in chosen { at < uses.size and uses[at].group == group })
    and one_group_is_in_order(reference, group, chosen.map(at => as_contour(uses[at])))
    and (chosen == positions_of(uses, group)
      or not one_group_is_in_order(reference, group, places_of(uses, group)))
}

spec fn is_settled(reference: [Use], uses: [Use], order: [Size], group: Group) -> Bool {
  opaque

  order.size == reference.size
    and is_good_choice(reference, uses, group, positions_of(reference, group).map(at => order[at]))
}

proof fn places_are_at_positions(uses: [Use], group: Group) {
  claim places_of(uses, group) == positions_of(uses, group).map(at => as_contour(uses[at]))

  if uses.size > 0 { places_are_at_positions(uses[..uses.size - 1], group) }
}

proof fn positions_follow_groups(a: [Use], b: [Use], group: Group) {
  require a.size == b.size, every i in 0..a.size { a[i].group == b[i].group }
  claim positions_of(a, group) == positions_of(b, group)

  if a.size > 0 {
    positions_follow_groups(a[..a.size - 1], b[..b.size - 1], group)
  }
}

proof fn equal_places_agree(
  reference: [Use],
  group: Group,
  places: [Directed],
  expected: [Directed],
  found: [Directed],
) {
  require expected == places_of(reference, group), found == places
  claim one_group_is_in_order(reference, group, places) == is_in_order(expected, found)
}

proof fn any_two_places_fit(a: Use, b: Use) { claim can_pair(as_contour(a), as_contour(b)) }

proof fn settling_keeps_others(
  reference: [Use],
  uses: [Use],
  group: Group,
  chosen: [Size],
  before: [Size],
  after: [Size],
) {
  spec partners = positions_of(reference, group)

  require before.size == reference.size, after.size == reference.size
  require chosen.size == partners.size, is_good_choice(reference, uses, group, chosen)
  require every rank, partner in partners { after[partner] == chosen[rank] }
  require every i in 0..after.size { partners.has(i) or after[i] == before[i] }

  claim is_settled(reference, uses, after, group)
  claim every other: Group {
    if is_settled(reference, uses, before, other) { is_settled(reference, uses, after, other) }
  }

  prove every other: Group {
    other == group
      or positions_of(reference, other).map(at => after[at])
        == positions_of(reference, other).map(at => before[at])
  }
}

proof fn settled_groups_are_in_order(reference: [Use], uses: [Use], order: [Size]) {
  require order.size == reference.size, uses.size == reference.size, uses.size <= max_count
  require every use in reference { is_settled(reference, uses, order, use.group) }

  claim names_each_once(order, uses.size)
  claim all_groups_are_in_order(reference, order.map(at => uses[at]))
  claim all_groups_are_in_order(reference, uses) == is_unmoved(order)

  prove every i, at in order { at < uses.size and uses[at].group == reference[i].group } by {
    settled_use(reference, uses, order, i, i)
  }

  prove every j in 0..order.size {
    every i in 0..j { order[i] != order[j] }
  } by {
    settled_use(reference, uses, order, i, j)
  }

  moved = order.map(at => uses[at])
  prove every group: Group {
    one_group_is_in_order(reference, group, places_of(moved, group))
  } by {
    settled_uses_are_in_order(reference, uses, order, moved, group)
  }

  prove if all_groups_are_in_order(reference, uses) {
    every i in 0..order.size { order[i] == i }
  } by {
    prove every i in 0..order.size { order[i] == i } by {
      ordered_use_stays(reference, uses, order, i)
    }
  }
}

proof fn settled_use(reference: [Use], uses: [Use], order: [Size], i: Int, j: Int) {
  require 0 <= i <= j < reference.size, order.size == reference.size
  require is_settled(reference, uses, order, reference[i].group)

  claim order[i] < uses.size and uses[order[i]].group == reference[i].group
  claim if i < j and reference[j].group == reference[i].group { order[i] != order[j] }
}

proof fn settled_uses_are_in_order(
  reference: [Use],
  uses: [Use],
  order: [Size],
  moved: [Use],
  group: Group,
) {
  require order.size == reference.size, moved.size == reference.size
  require every i, at in order {
    at < uses.size and moved[i] == uses[at] and moved[i].group == reference[i].group
  }

  require every use in reference { is_settled(reference, uses, order, use.group) }

  claim one_group_is_in_order(reference, group, places_of(moved, group))

  partners = positions_of(reference, group)
  positions_follow_groups(reference, moved, group)
  places_are_at_positions(moved, group)
  if partners.is_empty() { return }
  prove places_of(moved, group) == partners.map(at => order[at]).map(at => as_contour(uses[at]))
}

proof fn ordered_use_stays(reference: [Use], uses: [Use], order: [Size], i: Int) {
  require 0 <= i < reference.size,
    order.size == reference.size,
    reference.size <= max_count,
    uses.size == reference.size
  require all_groups_are_in_order(reference, uses),
    is_settled(reference, uses, order, reference[i].group)

  claim order[i] == i

  positions_follow_groups(reference, uses, reference[i].group)
}

pub proof fn uses_keep_their_order(a: [Use], b: [Use], i: Int, j: Int) {
  require a.size <= max_count, b.size <= max_count, all_groups_are_in_order(a, b)
  require 0 <= i < j < b.size, b[i].group == b[j].group

  claim not is_crossed(as_contour(a[i]), as_contour(a[j]), as_contour(b[i]), as_contour(b[j]), 0)

  group = b[i].group
  positions_follow_groups(a, b, group)
  places_are_at_positions(a, group)
  places_are_at_positions(b, group)
}

pub proof fn evenness_is_mutual(a: [Component], b: [Component]) {
  claim every base: Text { faces_evenly(a, b, base) == faces_evenly(b, a, base) }
}

proof fn paired_groups_agree(a: [Component], b: [Component], expected: [Use], found: [Use]) {
  require is_permutation(bases(a), bases(b))
  require expected == as_paired(a, b), found == as_paired(b, a)

  claim is_permutation(groups(expected), groups(found))

  evenness_is_mutual(a, b)
  prove every group: Group {
    groups(expected).count_of(group) == groups(found).count_of(group)
  } by {
    permutation_count_of(bases(a), bases(b), group.base)
    size_of_paired_group(a, expected, group, faces_evenly(a, b, group.base))
    size_of_paired_group(b, found, group, faces_evenly(a, b, group.base))
  }
}

proof fn size_of_paired_group(drawn: [Component], paired: [Use], group: Group, is_even: Bool) {
  require paired.size == drawn.size
  require every i, own in drawn {
    paired[i].group.base == own.base
      and (own.base != group.base
        or paired[i].group.facing == if is_even { own.facing } else { none })
  }

  claim groups(paired).count_of(group)
    == if is_even {
      facing_groups(drawn).count_of(group)
    } else if group.facing is none {
      drawn.map(own => own.base).count_of(group.base)
    } else {
      0
    }

  claim group.facing is not none or facing_groups(drawn).count_of(group) == 0

  if drawn.size > 0 {
    size_of_paired_group(drawn[..drawn.size - 1], paired[..drawn.size - 1], group, is_even)
  }
}

// Putting the components in an order doesn't change how many face each way.
proof fn ordered_groups_order_the_components(
  a: [Component],
  b: [Component],
  expected: [Use],
  found: [Use],
  order: [Size],
) {
  require expected == as_paired(a, b), found == as_paired(b, a), b.size <= max_count
  require names_each_once(order, b.size),
    all_groups_are_in_order(expected, order.map(at => found[at]))

  claim puts_components_in_order(a, b, order)
  claim components_are_in_order(a, b) == all_groups_are_in_order(expected, found)

  moved = order.map(at => b[at])
  order_keeps_group_sizes(b, moved, order)
  prove every base: Text { faces_evenly(a, moved, base) == faces_evenly(a, b, base) }

  // So the moved components fall into the same groups as before.
  prove as_paired(a, moved) == expected and as_paired(moved, a) == order.map(at => found[at])
}

proof fn order_keeps_group_sizes(drawn: [Component], moved: [Component], order: [Size]) {
  require drawn.size <= max_count, names_each_once(order, drawn.size), moved.size == drawn.size
  require every i, at in order { moved[i] == drawn[at] }

  claim every group: Group {
    facing_groups(moved).count_of(group) == facing_groups(drawn).count_of(group)
  }

  order_permutes(facing_groups(drawn), facing_groups(moved), order)
}

proof fn order_permutes(all: [Group], moved: [Group], order: [Size]) {
  require all.size <= max_count, names_each_once(order, all.size), moved.size == all.size
  require every i, at in order { moved[i] == all[at] }

  claim every group: Group { moved.count_of(group) == all.count_of(group) }

  (unmoved, taken) = (range_list(0, all.size), order.map(at => Int(at)))
  pigeonhole_in_range(unmoved, at => at, 0, all.size)
  pigeonhole_in_range(taken, at => at, 0, all.size)
  prove every at in unmoved {
    taken.has(at) and taken.count_of(at) == 1 and unmoved.count_of(at) == 1
  }

  prove is_permutation(taken, unmoved)

  // The positions are a permutation, and so are the groups that are found at them.
  permutation_map(taken, unmoved, at => all[at])
  prove taken.map(at => all[at]) == moved
}
