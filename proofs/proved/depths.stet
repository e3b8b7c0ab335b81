// Lemmas that follow a glyph down through all that it's built from.

part of proved

proof fn ring_has_no_end(masters: [Master], ring: [Text], at: Int, depth: Int, as_drawn: AsDrawn) {
  require is_ring(masters, ring), 0 <= at < ring.size
  decreases max(depth, 0)

  claim not matches_down_to(masters, ring[at], depth, as_drawn)

  next = if at + 1 < ring.size { at + 1 } else { 0 }
  if depth > 0 { ring_has_no_end(masters, ring, next, depth - 1, as_drawn) }
}

proof fn glyph_matches_in_reverse(
  forward: [Master],
  back: [Master],
  name: Text,
  depth: Int,
  as_drawn: AsDrawn,
) {
  require is_swapped(forward, back)
  decreases max(depth, 0)

  claim if matches_down_to(forward, name, depth, as_drawn) {
    matches_down_to(back, name, depth, as_drawn)
  }

  if not matches_down_to(forward, name, depth, as_drawn) { return }
  outlines_match_in_reverse(forward, back, name, as_drawn)
  prove every component in components_of(back, 0, name) {
    depth > 0 and matches_down_to(back, component, depth - 1, as_drawn)
  } by {
    glyph_matches_in_reverse(forward, back, component, depth - 1, as_drawn)
  }
}

proof fn outlines_match_in_reverse(
  forward: [Master],
  back: [Master],
  name: Text,
  as_drawn: AsDrawn,
) {
  require is_swapped(forward, back), outlines_match(forward, name, as_drawn)

  claim outlines_match(back, name, as_drawn)
  claim components_of(back, 0, name) == components_of(forward, 0, name)

  first = forward[0].get(name) else return
  second = forward[1].get(name) else return
  interpolates_in_reverse(first, second, as_drawn.has(name))
}

spec fn is_swapped(forward: [Master], back: [Master]) -> Bool {
  forward.size == 2
    and back.size == 2
    and identical(forward[0], back[1])
    and identical(forward[1], back[0])
}

proof fn listed_glyph_matches_as_deep(
  masters: [Master],
  name: Text,
  depth: Int,
  fewer: AsDrawn,
  more: AsDrawn,
) {
  require every listed in fewer { more.has(listed) }
  decreases max(depth, 0)

  claim if matches_down_to(masters, name, depth, fewer) {
    matches_down_to(masters, name, depth, more)
  }

  if not matches_down_to(masters, name, depth, fewer) { return }
  prove every component in components_of(masters, 0, name) {
    depth > 0 and matches_down_to(masters, component, depth - 1, more)
  } by {
    listed_glyph_matches_as_deep(masters, component, depth - 1, fewer, more)
  }
}
