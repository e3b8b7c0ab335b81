// Lemmas on the outlines that a repair plans for the copies.

part of proved

spec fn are_copies(masters: [Master], copies: [Master], as_drawn: AsDrawn) -> Bool {
  copies.size == masters.size and every at in 0..masters.size {
    every name: Text {
      copies[at].get(name) == copied_outline(masters, at, name, as_drawn)
    }
  }
}

spec fn is_reference(masters: [Master], at: Int, name: Text) -> Bool {
  0 <= at < masters.size and masters[at].has(name) and every i in 0..at { not masters[i].has(name) }
}

spec fn matches_its_reference(masters: [Master], at: Size, name: Text) -> Bool {
  masters.get(at)?.get(name) is some(outline) and every first in 0..masters.size {
    if is_reference(masters, first, name) {
      interpolates(masters[first][name], outline, is_as_drawn: false)
    }
  }
}

// A glyph's reference is never mended, so each copy is compared with what its master was.
proof fn copies_keep_the_reference(
  masters: [Master],
  copies: [Master],
  at: Size,
  name: Text,
  as_drawn: AsDrawn,
) {
  require are_copies(masters, copies, as_drawn), at < masters.size

  claim mend_in(copies, at, name, as_drawn) is none
  claim if mend_in(masters, at, name, as_drawn) is not none {
    matches_its_reference(copies, at, name)
  }

  prove every i in 0..masters.size { copies[i].has(name) == masters[i].has(name) }

  first = masters[..at].find_where(master => master.has(name)) else return
  prove copies[..at].find_where(master => master.has(name)) == first
  prove copies[first].get(name) == masters[first].get(name)
}

proof fn copy_matches_as_deep(
  masters: [Master],
  copies: [Master],
  name: Text,
  depth: Int,
  as_drawn: AsDrawn,
) {
  require are_copies(masters, copies, as_drawn)
  decreases max(depth, 0)

  claim if matches_down_to(masters, name, depth, as_drawn) {
    matches_down_to(copies, name, depth, as_drawn)
  }

  if not matches_down_to(masters, name, depth, as_drawn) { return }
  prove every component in components_of(copies, 0, name) {
    depth > 0 and matches_down_to(copies, component, depth - 1, as_drawn)
  } by {
    copy_matches_as_deep(masters, copies, component, depth - 1, as_drawn)
  }
}
