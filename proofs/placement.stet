// Why pairing each glyph's uses by themselves arranges all the components.

part of placement

// The positions of the components that are uses of `base`.
spec fn positions_of(components: [Component], base: Text) -> [Int] {
  claim every at in result { 0 <= at < components.size and components[at].base == base }
  claim every at in 0..components.size { components[at].base != base or result.has(at) }
  claim every j in 0..result.size {
    every i in 0..j { result[i] < result[j] }
  }

  claim result.size == components.map(component => component.base).count_of(base)

  last = components.last() else return []
  earlier = positions_of(components[..components.size - 1], base)
  if last.base == base { earlier + [components.size - 1] } else { earlier }
}

spec fn is_index_of(components: [Component], index: Map<Text, List<Size>>) -> Bool {
  every base: Text {
    if index.get(base) is some(found) {
      found.size > 0 and found == positions_of(components, base)
    } else {
      positions_of(components, base).is_empty()
    }
  }
}

// True if `chosen` puts the uses of `base` in order, and leaves them alone if they already are.
spec fn is_good_choice(
  reference: [Component],
  components: [Component],
  base: Text,
  chosen: [Size],
) -> Bool {
  chosen.all_distinct(at => at)
    and (every at in chosen { at < components.size and components[at].base == base })
    and is_in_place(reference, base, chosen.map(at => as_contour(components[at])))
    and (chosen == positions_of(components, base)
      or not is_in_place(reference, base, places_of(components, base)))
}

spec fn is_settled(
  reference: [Component],
  components: [Component],
  order: [Size],
  base: Text,
) -> Bool {
  opaque

  order.size == reference.size
    and is_good_choice(
      reference,
      components,
      base,
      positions_of(reference, base).map(at => order[at]),
    )
}

proof fn places_are_at_positions(components: [Component], base: Text) {
  claim places_of(components, base)
    == positions_of(components, base).map(at => as_contour(components[at]))

  if components.size > 0 {
    places_are_at_positions(components[..components.size - 1], base)
  }
}

proof fn positions_follow_bases(a: [Component], b: [Component], base: Text) {
  require a.size == b.size, every i in 0..a.size { a[i].base == b[i].base }
  claim positions_of(a, base) == positions_of(b, base)

  if a.size > 0 {
    positions_follow_bases(a[..a.size - 1], b[..b.size - 1], base)
  }
}

proof fn equal_places_agree(
  reference: [Component],
  base: Text,
  places: [Directed],
  expected: [Directed],
  found: [Directed],
) {
  require expected == places_of(reference, base), found == places
  claim is_in_place(reference, base, places) == is_in_order(expected, found)
}

proof fn any_two_places_fit(a: Component, b: Component) {
  claim can_pair(as_contour(a), as_contour(b))
}

proof fn settling_keeps_others(
  reference: [Component],
  components: [Component],
  base: Text,
  chosen: [Size],
  before: [Size],
  after: [Size],
) {
  spec partners = positions_of(reference, base)

  require before.size == reference.size, after.size == reference.size
  require chosen.size == partners.size, is_good_choice(reference, components, base, chosen)
  require every rank, partner in partners { after[partner] == chosen[rank] }
  require every i in 0..after.size { partners.has(i) or after[i] == before[i] }

  claim is_settled(reference, components, after, base)
  claim every other: Text {
    if is_settled(reference, components, before, other) {
      is_settled(reference, components, after, other)
    }
  }

  prove every other: Text {
    other == base
      or positions_of(reference, other).map(at => after[at])
        == positions_of(reference, other).map(at => before[at])
  }
}

proof fn settled_order_arranges(reference: [Component], components: [Component], order: [Size]) {
  require order.size == reference.size,
    components.size == reference.size,
    components.size <= max_count
  require every component in reference { is_settled(reference, components, order, component.base) }

  claim arranges(reference, components, order)
  claim is_arranged(reference, components) == is_unmoved(order)

  prove every i, at in order {
    at < components.size and components[at].base == reference[i].base
  } by {
    settled_use(reference, components, order, i, i)
  }

  prove every j in 0..order.size {
    every i in 0..j { order[i] != order[j] }
  } by {
    settled_use(reference, components, order, i, j)
  }

  moved = order.map(at => components[at])
  prove every base: Text { is_in_place(reference, base, places_of(moved, base)) } by {
    settled_uses_are_in_order(reference, components, order, moved, base)
  }

  prove if is_arranged(reference, components) {
    every i in 0..order.size { order[i] == i }
  } by {
    prove every i in 0..order.size { order[i] == i } by {
      arranged_use_stays(reference, components, order, i)
    }
  }
}

proof fn settled_use(
  reference: [Component],
  components: [Component],
  order: [Size],
  i: Int,
  j: Int,
) {
  require 0 <= i <= j < reference.size, order.size == reference.size
  require is_settled(reference, components, order, reference[i].base)

  claim order[i] < components.size and components[order[i]].base == reference[i].base
  claim if i < j and reference[j].base == reference[i].base { order[i] != order[j] }

  partners = positions_of(reference, reference[i].base)
  chosen = partners.map(at => order[at])
  prove chosen[partners.find(i) else 0] == order[i]
}

proof fn settled_uses_are_in_order(
  reference: [Component],
  components: [Component],
  order: [Size],
  moved: [Component],
  base: Text,
) {
  require order.size == reference.size, moved.size == reference.size
  require every i, at in order {
    at < components.size and moved[i] == components[at] and moved[i].base == reference[i].base
  }

  require every component in reference { is_settled(reference, components, order, component.base) }

  claim is_in_place(reference, base, places_of(moved, base))

  partners = positions_of(reference, base)
  positions_follow_bases(reference, moved, base)
  places_are_at_positions(reference, base)
  places_are_at_positions(moved, base)
  if partners.is_empty() { return }
  prove is_settled(reference, components, order, reference[partners[0]].base)
  prove places_of(moved, base)
    == partners.map(at => order[at]).map(at => as_contour(components[at]))
}

proof fn arranged_use_stays(
  reference: [Component],
  components: [Component],
  order: [Size],
  i: Int,
) {
  require 0 <= i < reference.size,
    order.size == reference.size,
    reference.size <= max_count,
    components.size == reference.size
  require is_arranged(reference, components),
    is_settled(reference, components, order, reference[i].base)

  claim order[i] == i

  positions_follow_bases(reference, components, reference[i].base)
}

pub proof fn uses_keep_their_order(a: [Component], b: [Component], i: Int, j: Int) {
  require a.size <= max_count, b.size <= max_count, is_arranged(a, b)
  require 0 <= i < j < b.size, b[i].base == b[j].base

  claim not is_crossed(as_contour(a[i]), as_contour(a[j]), as_contour(b[i]), as_contour(b[j]), 0)

  base = b[i].base
  positions_follow_bases(a, b, base)
  places_are_at_positions(a, base)
  places_are_at_positions(b, base)
  (first, second) = (positions_of(b, base).find(i) else 0, positions_of(b, base).find(j) else 0)
  (expected, found) = (places_of(a, base), places_of(b, base))
  prove first < second
  prove not is_crossed(expected[first], expected[second], found[first], found[second], 0)
}
