// Works out which of a glyph's components stands for each of the reference's.

part proofs/placement

import ./component { Component, Facing, bases }
import ./contour { Contour, Coordinate, Point, fits, max_count }
import ./direction { Directed }
import ./order { can_pair, is_crossed, is_in_order, is_uncrossed, pair_up }
import ./permutation { is_unmoved, names_each_once, positions }

// The uses of one glyph that face alike.
pub data Group { base: Text, facing: Facing }

pub fn group_of(component: Component) -> Group {
  claim never panics
  claim terminates

  Group { base: component.base, facing: component.facing }
}

pub spec fn groups(components: [Component]) -> [Group] {
  components.map(component => group_of(component))
}

// True if the two use the glyph `base` as many times as each other, facing each way.
pub spec fn faces_evenly(a: [Component], b: [Component], base: Text) -> Bool {
  opaque

  every facing: Facing {
    groups(a).count_of(Group { base, facing }) == groups(b).count_of(Group { base, facing })
  }
}

// The components as they're paired with `others`. If a glyph's uses don't face evenly, they all
// count as upright, which puts them in one group.
pub spec fn as_paired(components: [Component], others: [Component]) -> [Component] {
  claim result.size == components.size
    and every at, own in components { result[at].base == own.base }

  components.map(own => if faces_evenly(components, others, own.base) { own } else { upright(own) })
}

fn upright(component: Component) -> Component {
  claim never panics
  claim terminates

  Component { ..component, facing: Facing {} }
}

// A contour of one point at the component's place.
pub fn as_contour(component: Component) -> Directed {
  claim never panics
  claim terminates

  point = Point { x: component.x, y: component.y, kind: :on_curve }
  Directed { contour: Contour { points: [point] }, direction: 0 }
}

pub spec fn places_of(components: [Component], group: Group) -> [Directed] {
  components.filter(component => group_of(component) == group).map(as_contour)
}

// True if these places for the group's uses are in order, by the rules for contours.
pub spec fn one_group_is_in_order(
  reference: [Component],
  group: Group,
  places: [Directed],
) -> Bool {
  opaque

  claim if result { is_uncrossed(places_of(reference, group), places, 0) }

  is_in_order(places_of(reference, group), places)
}

// True if the groups come as the reference's do, and each one's uses are in order.
pub spec fn all_groups_are_in_order(reference: [Component], components: [Component]) -> Bool {
  opaque

  claim if result {
    components.size == reference.size and every at, own in components {
      own.base == reference[at].base and own.facing == reference[at].facing
    }
  }

  groups(components) == groups(reference) and every group: Group {
    one_group_is_in_order(reference, group, places_of(components, group))
  }
}

// True if the names come as the reference's do, and the uses that are paired together are in order.
pub spec fn components_are_in_order(reference: [Component], components: [Component]) -> Bool {
  opaque

  claim if result { bases(components) == bases(reference) }

  all_groups_are_in_order(as_paired(reference, components), as_paired(components, reference))
}

// True if the order names each component once, and they're in order once they're put in it.
pub spec fn puts_components_in_order(
  reference: [Component],
  components: [Component],
  order: [Size],
) -> Bool {
  names_each_once(order, components.size)
    and components_are_in_order(reference, order.map(at => components[at]))
}

// Returns the position of the component to pair with each of the reference's, or none if their
// names or the numbers of them differ.
pub fn pair_components(reference: [Component], components: [Component]) -> List<Size>? {
  require components.size <= max_count

  claim never panics
  claim terminates
  claim (result is not none) == is_permutation(bases(reference), bases(components))
  claim if result is some(order) { puts_components_in_order(reference, components, order) }
  claim components_are_in_order(reference, components)
    == (result is some(order) and is_unmoved(order))

  if not has_same_bases(reference, components) { return none }

  uneven = unevenly_faced(reference, components)
  expected = reference.map(own => if uneven.has(own.base) { upright(own) } else { own })
  found = components.map(own => if uneven.has(own.base) { upright(own) } else { own })
  proof paired_groups_agree(reference, components, expected, found)
  order = pair_groups(expected, found)
  proof ordered_groups_order_the_components(reference, components, expected, found, order)
  order
}

fn has_same_bases(reference: [Component], components: [Component]) -> Bool {
  claim never panics
  claim terminates
  claim result == is_permutation(bases(reference), bases(components))

  (expected, found) = (bases(reference).sorted(), bases(components).sorted())
  expected == found
}

// Returns the glyphs that the two don't use as many times as each other, facing each way.
fn unevenly_faced(a: [Component], b: [Component]) -> Set<Text> {
  require a.size <= max_count, b.size <= max_count

  claim never panics
  claim terminates
  claim every base: Text { result.has(base) == not faces_evenly(a, b, base) }

  (first, second) = (positions_by_group(a), positions_by_group(b))
  differing = (first.keys() + second.keys()).filter(
    group => first.get(group)?.size != second.get(group)?.size
  )
  prove every group: Group { (first.get(group)?.size else 0) == groups(a).count_of(group) }
  prove every group: Group {
    (second.get(group)?.size else 0) == groups(b).count_of(group)
  }

  prove every group: Group {
    differing.has(group) == (groups(a).count_of(group) != groups(b).count_of(group))
  }

  prove every group in differing { not faces_evenly(a, b, group.base) } by {
    prove group == Group { base: group.base, facing: group.facing }
  }

  Set.of(differing.map(group => group.base))
}

fn pair_groups(reference: [Component], components: [Component]) -> List<Size> {
  proved require is_permutation(groups(reference), groups(components))
  proved require reference.size == components.size and components.size <= max_count

  claim never panics
  claim terminates
  claim names_each_once(result, components.size)
  claim all_groups_are_in_order(reference, result.map(at => components[at]))
  claim all_groups_are_in_order(reference, components) == is_unmoved(result)

  (expected, found) = (positions_by_group(reference), positions_by_group(components))
  var order = positions(components.size)
  for group, partners in expected {
    invariant order.size == reference.size
    invariant every other, _ in expected {
      _rest.has(other) or is_settled(reference, components, order, other)
    }

    spec before = order
    proof permutation_count_of(groups(reference), groups(components), group)
    chosen = pair_uses(reference, components, proof_only(group), partners, found[group])
    place_at(edit order, partners, chosen)
    proof settling_keeps_others(reference, components, group, chosen, before, order)
  }

  // Each of the reference's components is in one of the groups that have just been settled.
  prove every component in reference { expected.has(group_of(component)) }
  proof settled_groups_are_in_order(reference, components, order)
  order
}

fn positions_by_group(components: [Component]) -> Map<Group, List<Size>> {
  require components.size <= max_count

  claim never panics
  claim terminates
  claim is_index_of(components, result)

  var index = Map<Group, List<Size>>()
  for at, component in components {
    invariant index.size <= at and is_index_of(components[..at], index)

    index.get_or_insert(group_of(component), []).push(at)
  }

  index
}

// Returns the candidates, which are the positions of one group's uses, in their partners' order.
fn pair_uses(
  reference: [Component],
  components: [Component],
  group: ProofOnly<Group>,
  partners: [Size],
  candidates: [Size],
) -> List<Size> {
  proved require partners == positions_of(reference, group)
    and candidates == positions_of(components, group)
  proved require partners.size == candidates.size and components.size <= max_count

  claim never panics
  claim terminates
  claim result.size == partners.size and is_good_choice(reference, components, group, result)

  expected = partners.map(at => as_contour(reference[at]))
  found = candidates.map(at => as_contour(components[at]))
  moves = pair_up(expected, found)
  proof places_are_at_positions(reference, group)
  proof permutation_distinct(moves, positions(found.size), at => at)
  prove every i, rank in moves { can_pair(expected[i], found[rank]) } by {
    any_two_places_fit(reference[partners[i]], components[candidates[rank]])
  }

  chosen = moves.map(rank => candidates[rank])
  proof equal_places_agree(reference, group, places_of(components, group), expected, found)
  proof equal_places_agree(
    reference,
    group,
    chosen.map(at => as_contour(components[at])),
    expected,
    moves.map(rank => found[rank]),
  )
  chosen
}

fn place_at(edit order: [Size], partners: [Size], chosen: [Size]) {
  proved require chosen.size == partners.size and partners.all_distinct(at => at)
  proved require every partner in partners { partner < order.size }

  claim never panics
  claim terminates
  claim every rank, partner in partners { order[partner] == chosen[rank] }
  claim every i in 0..order.size { partners.has(i) or order[i] == (old order)[i] }

  for rank, partner in partners { order[partner] = chosen[rank] }
}
