// Works out which of a glyph's components stands for each of the reference's.

import ./contour { Contour, Coordinate, Point, max_count }
import ./direction { Directed }
import ./mirroring { Mirroring }
import ./order { is_in_order, is_unmoved, pair_up, positions }

// One use of the glyph `base` as part of another. Its place is just its offset.
pub data Component {
  base: Text,
  x: Coordinate = 0,
  y: Coordinate = 0,
  mirroring: Mirroring = :unmirrored,
}

// True if one is mirrored and the other unmirrored.
pub fn is_flipped(reference: Component, component: Component) -> Bool {
  (reference.mirroring, component.mirroring) is (:mirrored, :unmirrored) | (:unmirrored, :mirrored)
}

pub fn bases(components: [Component]) -> List<Text> {
  claim never panics
  claim terminates
  claim result.size == components.size and every at, base in result { base == components[at].base }

  components.map(component => component.base)
}

// A contour of one point at the component's place.
pub fn as_contour(component: Component) -> Directed {
  claim never panics
  claim terminates

  point = Point { x: component.x, y: component.y, kind: :on_curve }
  Directed { contour: Contour { points: [point] }, direction: 0 }
}

pub spec fn places_of(components: [Component], base: Text) -> [Directed] {
  components.filter(component => component.base == base).map(as_contour)
}

// True if the names come as the reference's do, and each glyph's uses are in order as contours.
pub spec fn is_arranged(reference: [Component], components: [Component]) -> Bool {
  bases(components) == bases(reference) and every base: Text {
    is_in_order(places_of(reference, base), places_of(components, base))
  }
}

// True if the order names each component once, and they're arranged once they're put in it.
pub spec fn arranges(reference: [Component], components: [Component], order: [Size]) -> Bool {
  order.size == components.size
    and order.all_distinct(at => at)
    and (every at in order { at < components.size })
    and is_arranged(reference, order.map(at => components[at]))
}

// Returns the position of the component to pair with each of the reference's, or none if their
// names or the numbers of them differ.
pub fn pair_components(reference: [Component], components: [Component]) -> List<Size>? {
  require components.size <= max_count

  claim never panics
  claim terminates
  claim (result is not none) == is_permutation(bases(reference), bases(components))
  claim if result is some(order) { arranges(reference, components, order) }
  claim is_arranged(reference, components) == (result is some(order) and is_unmoved(order))

  if bases(reference).sorted() != bases(components).sorted() { return none }

  found = positions_by_base(components)
  var order = positions(components.size)
  for base, partners in positions_by_base(reference) {
    candidates = found[base]
    moves = pair_up(places_at(reference, partners), places_at(components, candidates))
    for rank, partner in partners { order[partner] = candidates[moves[rank]] }
  }

  order
}

fn positions_by_base(components: [Component]) -> Map<Text, List<Size>> {
  positions(components.size).group_by(at => components[at].base)
}

fn places_at(components: [Component], chosen: [Size]) -> List<Directed> {
  chosen.map(at => as_contour(components[at]))
}
