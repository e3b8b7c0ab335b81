// Compares every glyph across a font's masters.

part proofs/report

import ./component { bases }
import ./mismatch { Mismatch }
import ./ranking { Parts, Ranks, is_by_first_use, is_complete, is_sound, rank_buildable, unranked }
import ./glyph { Outline, compare, interpolates }

// A master's outlines, by the name of the glyph.
pub type Master = Map<Text, Outline>

// The names of the glyphs whose contours are meant to turn, and to cross each other.
pub type AsDrawn = Set<Text>

// Each glyph of any master is in one of the two lists, and both are sorted by name.
pub data Report { compatible: List<Text>, incompatible: List<IncompatibleGlyph> }

// Masters are numbered from 0, in the order that they were given.
pub data IncompatibleGlyph {
  name: Text,
  // The master that the others were compared with, which is the first that has the glyph.
  reference: Size,
  // The masters that differ from it, in the order that they were given.
  masters: List<MasterMismatches>,
  // Its own components that are incompatible or that no master has, once each, in the order that
  // the reference first uses them. If these are its only fault, `masters` is empty.
  faulty_components: List<Text> = [],
}

pub data MasterMismatches { master: Size, mismatches: List<Mismatch> }

pub spec fn is_in_any(masters: [Master], name: Text) -> Bool {
  any master in masters { master.has(name) }
}

// True if every master has the glyph, and it interpolates with the first master's.
pub spec fn outlines_match(masters: [Master], name: Text, as_drawn: AsDrawn) -> Bool {
  masters.size > 0 and masters[0].get(name) is some(reference) and every at in 1..masters.size {
    masters[at].get(name) is some(outline) and interpolates(reference, outline, as_drawn.has(name))
  }
}

// True if the glyph's outlines match, and so do those of all that it's built from. Its components
// have to come to an end, so it can't lead back to itself.
pub spec fn is_compatible(masters: [Master], name: Text, as_drawn: AsDrawn) -> Bool {
  any depth: Size { matches_down_to(masters, name, depth, as_drawn) }
}

pub spec fn matches_down_to(masters: [Master], name: Text, depth: Int, as_drawn: AsDrawn) -> Bool {
  decreases max(depth, 0)

  claim if result { outlines_match(masters, name, as_drawn) }

  outlines_match(masters, name, as_drawn) and every component in components_of(masters, 0, name) {
    depth > 0 and matches_down_to(masters, component, depth - 1, as_drawn)
  }
}

pub spec fn components_of(masters: [Master], at: Int, name: Text) -> [Text] {
  outline = masters.get(at)?.get(name) else return []
  bases(outline.components)
}

// True if the glyph names just those of its reference's components that aren't compatible.
spec fn blames_the_right_components(
  masters: [Master],
  glyph: IncompatibleGlyph,
  as_drawn: AsDrawn,
) -> Bool {
  components = components_of(masters, glyph.reference, glyph.name)
  is_by_first_use(glyph.faulty_components, components) and every name: Text {
    glyph.faulty_components.has(name)
      == (components.has(name) and not is_compatible(masters, name, as_drawn))
  }
}

// True if the glyph's reference is the first master that has it, and it lists each master that
// differs from that one once, in order, with just that master's mismatches. It carries the claims
// of `compare` over to the report.
spec fn is_accurate(masters: [Master], glyph: IncompatibleGlyph, as_drawn: AsDrawn) -> Bool {
  reference = masters.get(glyph.reference)?.get(glyph.name) else return false
  (every at in 0..glyph.reference { not masters[at].has(glyph.name) })
    and (every j in 0..glyph.masters.size {
      every i in 0..j { glyph.masters[i].master < glyph.masters[j].master }
    })
    and (every listed in glyph.masters {
      listed.master < masters.size
        and listed.master != glyph.reference
        and not listed.mismatches.is_empty()
        and listed.mismatches
          == mismatches_in(masters[listed.master], glyph.name, reference, as_drawn)
    })
    and every at in 0..masters.size {
      at == glyph.reference
        or mismatches_in(masters[at], glyph.name, reference, as_drawn).is_empty()
        or glyph.masters.any(listed => listed.master == at)
    }
}

pub fn compare_masters(masters: [Master], as_drawn: AsDrawn = AsDrawn()) -> Report {
  claim never panics
  claim terminates
  claim every name: Text {
    result.compatible.count_of(name) + result.incompatible.count(glyph => glyph.name == name)
      == if is_in_any(masters, name) { 1 } else { 0 }
  }

  claim every name in result.compatible { is_compatible(masters, name, as_drawn) }
  claim every glyph in result.incompatible { not is_compatible(masters, glyph.name, as_drawn) }
  claim every glyph in result.incompatible { is_accurate(masters, glyph, as_drawn) }
  claim every glyph in result.incompatible { blames_the_right_components(masters, glyph, as_drawn) }
  claim every glyph in result.incompatible {
    not glyph.masters.is_empty() or not glyph.faulty_components.is_empty()
  }

  claim result.compatible.is_sorted()
  claim every i in 1..result.incompatible.size {
    result.incompatible[i - 1].name <= result.incompatible[i].name
  }

  names = glyph_names(masters)
  (entries, parts) = check_glyphs(masters, names, as_drawn)
  ranks = rank_buildable(parts)
  proof just_compatible_glyphs_are_ranked(masters, parts, ranks, as_drawn)

  var compatible = List<Text>(), incompatible = List<IncompatibleGlyph>()
  for at, name in names {
    invariant every other: Text {
      compatible.count_of(other) + incompatible.count(glyph => glyph.name == other)
        == names[..at].count_of(other)
    }

    invariant if compatible.last() is some(last) { at > 0 and last <= names[at - 1] }
    invariant if incompatible.last() is some(last) { at > 0 and last.name <= names[at - 1] }

    if ranks.has(name) {
      compatible.push(name)
    } else {
      components = bases(masters[entries[at].reference][name].components)
      glyph = IncompatibleGlyph { ..entries[at], faulty_components: unranked(components, ranks) }
      prove is_accurate(masters, glyph, as_drawn)
      prove blames_the_right_components(masters, glyph, as_drawn)
      prove if glyph.masters.is_empty() { glyph.reference == 0 }
      prove if glyph.masters.is_empty() {
        any component in components_of(masters, 0, name) { glyph.faulty_components.has(component) }
      }

      incompatible.push(glyph)
    }
  }

  Report { compatible, incompatible }
}

pub fn glyph_names(masters: [Master]) -> List<Text> {
  claim every name: Text { result.has(name) == is_in_any(masters, name) }
  claim every name: Text { result.count_of(name) <= 1 }
  claim result.is_sorted()

  var names = Set<Text>()
  for at, master in masters {
    invariant every name: Text { names.has(name) == is_in_any(masters[..at], name) }

    names.extend(master.keys())
  }

  names.keys().sorted()
}

// Returns an entry for each glyph, and the components of those whose outlines match.
fn check_glyphs(
  masters: [Master],
  names: [Text],
  as_drawn: AsDrawn,
) -> (List<IncompatibleGlyph>, Parts) {
  proved require every name: Text { names.has(name) == is_in_any(masters, name) }

  claim result.0.size == names.size and holds_the_matching(masters, result.1, as_drawn)
  claim every at, entry in result.0 {
    entry.name == names[at]
      and entry.reference < masters.size
      and masters[entry.reference].has(entry.name)
      and entry.masters.is_empty() == outlines_match(masters, entry.name, as_drawn)
      and is_accurate(masters, entry, as_drawn)
  }

  var entries = List<IncompatibleGlyph>(), parts = Parts()
  for at, name in names {
    invariant every other, components in parts {
      outlines_match(masters, other, as_drawn) and components == components_of(masters, 0, other)
    }

    invariant every i in 0..at {
      parts.has(names[i]) or not outlines_match(masters, names[i], as_drawn)
    }

    entry = check_glyph(masters, name, as_drawn)
    if entry.masters.is_empty() {
      parts[name] = bases(masters[entry.reference][name].components)
    }

    entries.push(entry)
  }

  (entries, parts)
}

// Returns the entry that the glyph would have, without looking into its components.
fn check_glyph(masters: [Master], name: Text, as_drawn: AsDrawn) -> IncompatibleGlyph {
  proved require is_in_any(masters, name)

  claim result.masters.is_empty() == outlines_match(masters, name, as_drawn)
  claim result.name == name and is_accurate(masters, result, as_drawn)

  reference = masters.find_where(master => master.has(name)) else panic("some master has the glyph")
  outline = masters[reference][name]

  var differing = List<MasterMismatches>()
  for at, master in masters {
    invariant differing.is_empty() == every other in 0..at {
      other == reference
        or (masters[other].get(name) is some(drawn)
          and interpolates(outline, drawn, as_drawn.has(name)))
    }

    if at == reference { continue }
    mismatches = mismatches_in(master, name, outline, as_drawn)
    if not mismatches.is_empty() { differing.push(MasterMismatches { master: at, mismatches }) }
  }

  IncompatibleGlyph { name, reference, masters: differing }
}

fn mismatches_in(
  master: Master,
  name: Text,
  reference: Outline,
  as_drawn: AsDrawn,
) -> List<Mismatch> {
  claim result.is_empty()
    == (master.get(name) is some(outline) and interpolates(reference, outline, as_drawn.has(name)))

  claim if master.get(name) is some(outline) {
    result == compare(reference, outline, as_drawn.has(name))
  } else {
    result == [:missing]
  }

  outline = master.get(name) else return [:missing]
  compare(reference, outline, as_drawn.has(name))
}
