// Works out which of a glyph's components stands for each of the reference's.

part proofs/placement

import ./contour { Contour, Coordinate, Point, fits, max_count }
import ./direction { Directed }
import ./mirroring { Facing, Mirroring }
import ./order { can_pair, is_crossed, is_in_order, is_uncrossed, is_unmoved, pair_up, positions }

// One use of the glyph `base` as part of another. Its place is just its offset.
pub data Component {
  base: Text,
  x: Coordinate = 0,
  y: Coordinate = 0,
  mirroring: Mirroring = :unmirrored,
  facing: Facing = Facing {},
}

// True if one is mirrored and the other unmirrored.
pub fn is_flipped(reference: Component, component: Component) -> Bool {
  spec both = [reference.mirroring, component.mirroring]

  claim result == (both.has(:mirrored) and both.has(:unmirrored))

  (reference.mirroring, component.mirroring) is (:mirrored, :unmirrored) | (:unmirrored, :mirrored)
}

pub fn bases(components: [Component]) -> List<Text> {
  claim never panics
  claim terminates
  claim result.size == components.size and every at, base in result { base == components[at].base }

  components.map(component => component.base)
}

// True if the two use the glyph `base` as many times as each other, facing each way.
pub spec fn faces_evenly(a: [Component], b: [Component], base: Text) -> Bool {
  every facing: Facing { uses_facing(a, base, facing) == uses_facing(b, base, facing) }
}

spec fn uses_facing(components: [Component], base: Text, facing: Facing) -> Int {
  components.count(component => component.base == base and component.facing == facing)
}

// A contour of one point at the component's place.
pub fn as_contour(component: Component) -> Directed {
  claim never panics
  claim terminates

  point = Point { x: component.x, y: component.y, kind: :on_curve }
  Directed { contour: Contour { points: [point] }, direction: 0 }
}

pub spec fn places_of(components: [Component], base: Text) -> [Directed] {
  components.filter(component => component.base == base).map(as_contour)
}

// True if these places for the uses of `base` are in order, by the rules for contours.
pub spec fn is_in_place(reference: [Component], base: Text, places: [Directed]) -> Bool {
  opaque

  claim if result { is_uncrossed(places_of(reference, base), places, 0) }

  is_in_order(places_of(reference, base), places)
}

// True if the names come as the reference's do, and each glyph's uses are in order.
pub spec fn is_arranged(reference: [Component], components: [Component]) -> Bool {
  opaque

  claim if result { bases(components) == bases(reference) }

  bases(components) == bases(reference)
    and every base: Text { is_in_place(reference, base, places_of(components, base)) }
}

// True if the order names each component once, and they're arranged once they're put in it.
pub spec fn arranges(reference: [Component], components: [Component], order: [Size]) -> Bool {
  order.size == components.size
    and order.all_distinct(at => at)
    and (every at in order { at < components.size })
    and is_arranged(reference, order.map(at => components[at]))
}

// Returns the position of the component to pair with each of the reference's, or none if their
// names or the numbers of them differ.
pub fn pair_components(reference: [Component], components: [Component]) -> List<Size>? {
  require components.size <= max_count

  claim never panics
  claim terminates
  claim (result is not none) == is_permutation(bases(reference), bases(components))
  claim if result is some(order) { arranges(reference, components, order) }
  claim is_arranged(reference, components) == (result is some(order) and is_unmoved(order))

  if not has_same_bases(reference, components) { return none }

  (expected, found) = (positions_by_base(reference), positions_by_base(components))
  var order = positions(components.size)
  for base, partners in expected {
    invariant order.size == reference.size
    invariant every other, _ in expected {
      _rest.has(other) or is_settled(reference, components, order, other)
    }

    spec before = order
    proof permutation_count_of(bases(reference), bases(components), base)
    chosen = pair_uses(reference, components, proof_only(base), partners, found[base])
    place_at(edit order, partners, chosen)
    proof settling_keeps_others(reference, components, base, chosen, before, order)
  }

  // Each of the reference's components is in one of the groups that have just been settled.
  prove every component in reference { expected.has(component.base) }
  proof settled_order_arranges(reference, components, order)
  order
}

fn has_same_bases(reference: [Component], components: [Component]) -> Bool {
  claim never panics
  claim terminates
  claim result == is_permutation(bases(reference), bases(components))

  (expected, found) = (bases(reference).sorted(), bases(components).sorted())
  expected == found
}

fn positions_by_base(components: [Component]) -> Map<Text, List<Size>> {
  require components.size <= max_count

  claim never panics
  claim terminates
  claim is_index_of(components, result)

  var index = Map<Text, List<Size>>()
  for at, component in components {
    invariant index.size <= at and is_index_of(components[..at], index)

    index.get_or_insert(component.base, []).push(at)
  }

  index
}

// Returns the candidates, which are the positions of one glyph's uses, in their partners' order.
fn pair_uses(
  reference: [Component],
  components: [Component],
  base: ProofOnly<Text>,
  partners: [Size],
  candidates: [Size],
) -> List<Size> {
  proved require partners == positions_of(reference, base)
    and candidates == positions_of(components, base)
  proved require partners.size == candidates.size and components.size <= max_count

  claim never panics
  claim terminates
  claim result.size == partners.size and is_good_choice(reference, components, base, result)

  expected = partners.map(at => as_contour(reference[at]))
  found = candidates.map(at => as_contour(components[at]))
  moves = pair_up(expected, found)
  proof places_are_at_positions(reference, base)
  proof places_are_at_positions(components, base)
  proof permutation_distinct(moves, positions(found.size), at => at)
  prove every i, rank in moves { can_pair(expected[i], found[rank]) } by {
    any_two_places_fit(reference[partners[i]], components[candidates[rank]])
  }

  chosen = moves.map(rank => candidates[rank])
  proof equal_places_agree(reference, base, places_of(components, base), expected, found)
  proof equal_places_agree(
    reference,
    base,
    chosen.map(at => as_contour(components[at])),
    expected,
    moves.map(rank => found[rank]),
  )
  chosen
}

fn place_at(edit order: [Size], partners: [Size], chosen: [Size]) {
  proved require chosen.size == partners.size and partners.all_distinct(at => at)
  proved require every partner in partners { partner < order.size }

  claim never panics
  claim terminates
  claim every rank, partner in partners { order[partner] == chosen[rank] }
  claim every i in 0..order.size { partners.has(i) or order[i] == (old order)[i] }

  for rank, partner in partners { order[partner] = chosen[rank] }
}
