// What stays true while the glyphs are being ranked.

part of ranking

spec fn is_consistent(
  parts: Parts,
  ranks: Ranks,
  fresh: [Text],
  awaited: Map<Text, Set<Text>>,
) -> Bool {
  is_sound(parts, ranks)
    and (every _, rank in ranks { rank < ranks.size })
    and (every name in fresh { ranks.has(name) })
    and is_waiting(parts, ranks, awaited)
}

// True if each glyph in `awaited` has no rank, and waits for some of its own components, among
// which are all that have none.
spec fn is_waiting(parts: Parts, ranks: Ranks, awaited: Map<Text, Set<Text>>) -> Bool {
  every name, lacking in awaited {
    parts.get(name) is some(components)
      and not ranks.has(name)
      and not lacking.is_empty()
      and (every component in lacking { components.has(component) })
      and every component in components { lacking.has(component) or ranks.has(component) }
  }
}
