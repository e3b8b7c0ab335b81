// Works out which glyphs can be built, given the components that each is built from.

part proofs/ranking

// The names of each glyph's components.
pub type Parts = Map<Text, List<Text>>

// A number for each glyph that can be built, which is higher than those of its components.
pub type Ranks = Map<Text, Size>

// True if each ranked glyph is one of `parts`, and is only built from glyphs of a lower rank.
pub spec fn is_sound(parts: Parts, ranks: Ranks) -> Bool {
  every name, rank in ranks {
    parts.get(name) is some(components)
      and every component in components { ranks.get(component) is some(lower) and lower < rank }
  }
}

// True if a glyph is only left out because one of its components is.
pub spec fn is_complete(parts: Parts, ranks: Ranks) -> Bool {
  every name, components in parts {
    ranks.has(name) or any component in components { not ranks.has(component) }
  }
}

// Ranks each glyph once all its components have been. So it leaves out one that leads back to
// itself, or to a name that `parts` lacks. It takes linear time, however deep the glyphs go.
pub fn rank_buildable(parts: Parts) -> Ranks {
  claim never panics
  claim terminates
  claim is_sound(parts, result) and is_complete(parts, result)

  users = users_of(parts)

  // `awaited` has the components that each unranked glyph is still waiting for, and `fresh` has the
  // ranked glyphs that haven't been crossed off there yet.
  var ranks = Ranks(), fresh = List<Text>(), awaited = Map<Text, Set<Text>>()
  for name, components in parts {
    invariant is_consistent(parts, ranks, fresh, awaited)
    invariant every other, _ in ranks { not _rest.has(other) and fresh.has(other) }
    invariant every other, _ in awaited { not _rest.has(other) }
    invariant every other, _ in parts { _rest.has(other) or ranks.has(other) or awaited.has(other) }

    if components.is_empty() {
      ranks[name] = ranks.size
      fresh.push(name)
    } else {
      awaited[name] = Set.of(components)
    }
  }

  while fresh.pop() is some(component) {
    decreases fresh.size + awaited.size
    invariant is_consistent(parts, ranks, fresh, awaited)
    invariant every other, _ in parts { ranks.has(other) or awaited.has(other) }
    invariant every _, lacking in awaited {
      every other in lacking { not ranks.has(other) or fresh.has(other) }
    }

    spec left = fresh.size + awaited.size
    names = users.get(component) else continue
    for at, name in names {
      invariant fresh.size + awaited.size == left and ranks.has(component)
      invariant is_consistent(parts, ranks, fresh, awaited)
      invariant every other, _ in parts { ranks.has(other) or awaited.has(other) }
      invariant every user, lacking in awaited {
        every other in lacking {
          not ranks.has(other) or fresh.has(other) or (other == component and names[at..].has(user))
        }
      }

      edit lacking = awaited.get(name) else continue
      lacking.swap_remove(component)
      if not lacking.is_empty() { continue }

      _ = awaited.swap_remove(name)
      ranks[name] = ranks.size
      fresh.push(name)
    }
  }

  ranks
}

// Returns the glyphs that each component is used in.
fn users_of(parts: Parts) -> Map<Text, List<Text>> {
  claim every name, components in parts {
    every component in components { result.get(component) is some(names) and names.has(name) }
  }

  var users = Map<Text, List<Text>>()
  for name, components in parts {
    for component in components { users.get_or_insert(component, []).push(name) }
  }

  users
}

// Returns the components that have no rank, once each and in the order of their first use.
pub fn unranked(components: [Text], ranks: Ranks) -> List<Text> {
  claim never panics
  claim terminates
  claim every name: Text {
    result.has(name) == (components.has(name) and not ranks.has(name))
  }

  claim is_by_first_use(result, components)

  var found = List<Text>(), seen = Set<Text>()
  for at, name in components {
    invariant every other: Text { seen.has(other) == components[..at].has(other) }

    if seen.add(name) and not ranks.has(name) { found.push(name) }
  }

  found
}

pub spec fn is_by_first_use(names: [Text], components: [Text]) -> Bool {
  every j in 0..names.size {
    every i in 0..j {
      components.find(names[i]) is some(first)
        and components.find(names[j]) is some(second)
        and first < second
    }
  }
}
