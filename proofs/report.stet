// Why the glyphs that get a rank are the compatible ones.

part of report

// True if `parts` has the components of just those glyphs whose outlines match.
spec fn holds_the_matching(masters: [Master], parts: Parts, as_drawn: AsDrawn) -> Bool {
  every name: Text {
    if parts.get(name) is some(components) {
      outlines_match(masters, name, as_drawn) and components == components_of(masters, 0, name)
    } else {
      not outlines_match(masters, name, as_drawn)
    }
  }
}

proof fn just_compatible_glyphs_are_ranked(
  masters: [Master],
  parts: Parts,
  ranks: Ranks,
  as_drawn: AsDrawn,
) {
  require holds_the_matching(masters, parts, as_drawn),
    is_sound(parts, ranks),
    is_complete(parts, ranks)

  claim every name: Text { ranks.has(name) == is_compatible(masters, name, as_drawn) }

  prove every name, rank in ranks { matches_down_to(masters, name, rank, as_drawn) } by {
    ranked_glyphs_match(masters, parts, ranks, name, rank, as_drawn)
  }

  prove every name: Text {
    every depth: Size {
      if matches_down_to(masters, name, depth, as_drawn) { ranks.has(name) }
    }
  } by {
    matching_glyphs_are_ranked(masters, parts, ranks, name, depth, as_drawn)
  }
}

proof fn ranked_glyphs_match(
  masters: [Master],
  parts: Parts,
  ranks: Ranks,
  name: Text,
  depth: Int,
  as_drawn: AsDrawn,
) {
  require holds_the_matching(masters, parts, as_drawn), is_sound(parts, ranks)
  require ranks.has(name), ranks[name] <= depth
  decreases depth

  claim matches_down_to(masters, name, depth, as_drawn)

  prove every component in components_of(masters, 0, name) {
    depth > 0 and matches_down_to(masters, component, depth - 1, as_drawn)
  } by {
    ranked_glyphs_match(masters, parts, ranks, component, depth - 1, as_drawn)
  }
}

proof fn matching_glyphs_are_ranked(
  masters: [Master],
  parts: Parts,
  ranks: Ranks,
  name: Text,
  depth: Int,
  as_drawn: AsDrawn,
) {
  require holds_the_matching(masters, parts, as_drawn), is_complete(parts, ranks)
  decreases max(depth, 0)

  claim if matches_down_to(masters, name, depth, as_drawn) { ranks.has(name) }

  if not matches_down_to(masters, name, depth, as_drawn) { return }
  prove every component in components_of(masters, 0, name) { ranks.has(component) } by {
    matching_glyphs_are_ranked(masters, parts, ranks, component, depth - 1, as_drawn)
  }
}
