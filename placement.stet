// Works out which of a glyph's components stands for each of the reference's.

part proofs/placement

import ./component { Component, Facing, bases }
import ./contour { Contour, Coordinate, Point, fits, max_count }
import ./direction { Directed }
import ./order { can_pair, is_crossed, is_in_order, is_uncrossed, pair_up }
import ./permutation { is_unmoved, names_each_once, positions }

// The uses of one glyph that are paired among themselves. They're those that face this way, or all
// of them if `facing` is none.
pub data Group { base: Text, facing: Facing? }

// All that counts in pairing a component.
pub data Use { group: Group, x: Coordinate, y: Coordinate }

fn facing_group(component: Component) -> Group {
  claim never panics
  claim terminates

  Group { base: component.base, facing: component.facing }
}

pub spec fn facing_groups(components: [Component]) -> [Group] { components.map(facing_group) }

// True if the two use the glyph `base` as many times as each other, facing each way.
pub spec fn faces_evenly(a: [Component], b: [Component], base: Text) -> Bool {
  opaque

  every facing: Facing {
    facing_groups(a).count_of(Group { base, facing })
      == facing_groups(b).count_of(Group { base, facing })
  }
}

// The components as they're paired with `others`. A glyph's uses are only told apart by their
// facing if they face evenly.
pub spec fn as_paired(components: [Component], others: [Component]) -> [Use] {
  claim result.size == components.size
    and every at, own in components { result[at].group.base == own.base }

  components.map(own => {
    facing: Facing? = if faces_evenly(components, others, own.base) { own.facing } else { none }
    Use { group: Group { base: own.base, facing }, x: own.x, y: own.y }
  })
}

pub spec fn groups(uses: [Use]) -> [Group] { uses.map(use => use.group) }

// A contour of one point at the use's place.
pub fn as_contour(use: Use) -> Directed {
  claim never panics
  claim terminates

  point = Point { x: use.x, y: use.y, kind: :on_curve }
  Directed { contour: Contour { points: [point] }, direction: 0 }
}

pub spec fn places_of(uses: [Use], group: Group) -> [Directed] {
  uses.filter(use => use.group == group).map(as_contour)
}

// True if these places for the group's uses are in order, by the rules for contours.
pub spec fn one_group_is_in_order(reference: [Use], group: Group, places: [Directed]) -> Bool {
  opaque

  claim if result { is_uncrossed(places_of(reference, group), places, 0) }

  is_in_order(places_of(reference, group), places)
}

// True if the groups come as the reference's do, and each one's uses are in order.
pub spec fn all_groups_are_in_order(reference: [Use], uses: [Use]) -> Bool {
  opaque

  claim if result {
    uses.size == reference.size and every at, use in uses { use.group == reference[at].group }
  }

  groups(uses) == groups(reference) and every group: Group {
    one_group_is_in_order(reference, group, places_of(uses, group))
  }
}

// True if the names come as the reference's do, and the uses that are paired together are in order.
pub spec fn components_are_in_order(reference: [Component], components: [Component]) -> Bool {
  opaque

  claim if result { bases(components) == bases(reference) }

  all_groups_are_in_order(as_paired(reference, components), as_paired(components, reference))
}

// True if the order names each component once, and they're in order once they're put in it.
pub spec fn puts_components_in_order(
  reference: [Component],
  components: [Component],
  order: [Size],
) -> Bool {
  names_each_once(order, components.size)
    and components_are_in_order(reference, order.map(at => components[at]))
}

// Returns the position of the component to pair with each of the reference's, or none if their
// names or the numbers of them differ.
pub fn pair_components(reference: [Component], components: [Component]) -> List<Size>? {
  require components.size <= max_count

  claim never panics
  claim terminates
  claim (result is not none) == is_permutation(bases(reference), bases(components))
  claim if result is some(order) { puts_components_in_order(reference, components, order) }
  claim components_are_in_order(reference, components)
    == (result is some(order) and is_unmoved(order))

  if not has_same_bases(reference, components) { return none }

  uneven = unevenly_faced(reference, components)
  expected = reference.map(own => as_use(own, is_even: not uneven.has(own.base)))
  found = components.map(own => as_use(own, is_even: not uneven.has(own.base)))
  proof paired_groups_agree(reference, components, expected, found)
  order = pair_groups(expected, found)
  proof ordered_groups_order_the_components(reference, components, expected, found, order)
  order
}

fn as_use(component: Component, is_even: Bool) -> Use {
  claim never panics
  claim terminates

  group = if is_even {
    facing_group(component)
  } else {
    Group { base: component.base, facing: none }
  }

  Use { group, x: component.x, y: component.y }
}

fn has_same_bases(reference: [Component], components: [Component]) -> Bool {
  claim never panics
  claim terminates
  claim result == is_permutation(bases(reference), bases(components))

  (expected, found) = (bases(reference).sorted(), bases(components).sorted())
  expected == found
}

// Returns the glyphs that the two don't use as many times as each other, facing each way.
fn unevenly_faced(a: [Component], b: [Component]) -> Set<Text> {
  require a.size <= max_count, b.size <= max_count

  claim never panics
  claim terminates
  claim every base: Text { result.has(base) == not faces_evenly(a, b, base) }

  (first, second) = (count_by_facing(a), count_by_facing(b))
  differing = (first.keys() + second.keys()).filter(group => first.get(group) != second.get(group))
  prove every group: Group {
    differing.has(group) == (facing_groups(a).count_of(group) != facing_groups(b).count_of(group))
  }

  prove every group in differing { not faces_evenly(a, b, group.base) }

  Set.of(differing.map(group => group.base))
}

fn count_by_facing(components: [Component]) -> Map<Group, Int> {
  require components.size <= max_count

  claim never panics
  claim terminates
  claim is_tally_of(facing_groups(components), result)

  var counts = Map<Group, Int>()
  for at, component in components {
    invariant counts.size <= at and is_tally_of(facing_groups(components[..at]), counts)

    counts.increment(facing_group(component))
  }

  counts
}

fn pair_groups(reference: [Use], uses: [Use]) -> List<Size> {
  proved require is_permutation(groups(reference), groups(uses))
  proved require reference.size == uses.size and uses.size <= max_count

  claim never panics
  claim terminates
  claim names_each_once(result, uses.size)
  claim all_groups_are_in_order(reference, result.map(at => uses[at]))
  claim all_groups_are_in_order(reference, uses) == is_unmoved(result)

  (expected, found) = (positions_by_group(reference), positions_by_group(uses))
  var order = positions(uses.size)
  for group, partners in expected {
    invariant order.size == reference.size
    invariant every other, _ in expected {
      _rest.has(other) or is_settled(reference, uses, order, other)
    }

    spec before = order
    proof permutation_count_of(groups(reference), groups(uses), group)
    chosen = pair_uses(reference, uses, proof_only(group), partners, found[group])
    place_at(edit order, partners, chosen)
    proof settling_keeps_others(reference, uses, group, chosen, before, order)
  }

  // Each of the reference's uses is in one of the groups that have just been settled.
  prove every use in reference { expected.has(use.group) }
  proof settled_groups_are_in_order(reference, uses, order)
  order
}

fn positions_by_group(uses: [Use]) -> Map<Group, List<Size>> {
  require uses.size <= max_count

  claim never panics
  claim terminates
  claim is_index_of(uses, result)

  var index = Map<Group, List<Size>>()
  for at, use in uses {
    invariant index.size <= at and is_index_of(uses[..at], index)

    index.get_or_insert(use.group, []).push(at)
  }

  index
}

// Returns the candidates, which are the positions of one group's uses, in their partners' order.
fn pair_uses(
  reference: [Use],
  uses: [Use],
  group: ProofOnly<Group>,
  partners: [Size],
  candidates: [Size],
) -> List<Size> {
  proved require partners == positions_of(reference, group)
    and candidates == positions_of(uses, group)
  proved require partners.size == candidates.size and uses.size <= max_count

  claim never panics
  claim terminates
  claim result.size == partners.size and is_good_choice(reference, uses, group, result)

  expected = partners.map(at => as_contour(reference[at]))
  found = candidates.map(at => as_contour(uses[at]))
  moves = pair_up(expected, found)
  proof places_are_at_positions(reference, group)
  proof permutation_distinct(moves, positions(found.size), at => at)
  prove every i, rank in moves { can_pair(expected[i], found[rank]) } by {
    any_two_places_fit(reference[partners[i]], uses[candidates[rank]])
  }

  chosen = moves.map(rank => candidates[rank])
  proof equal_places_agree(reference, group, places_of(uses, group), expected, found)
  proof equal_places_agree(
    reference,
    group,
    chosen.map(at => as_contour(uses[at])),
    expected,
    moves.map(rank => found[rank]),
  )
  chosen
}

fn place_at(edit order: [Size], partners: [Size], chosen: [Size]) {
  proved require chosen.size == partners.size and partners.all_distinct(at => at)
  proved require every partner in partners { partner < order.size }

  claim never panics
  claim terminates
  claim every rank, partner in partners { order[partner] == chosen[rank] }
  claim every i in 0..order.size { partners.has(i) or order[i] == (old order)[i] }

  for rank, partner in partners { order[partner] = chosen[rank] }
}
