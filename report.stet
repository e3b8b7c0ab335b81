// Compares every glyph across a font's masters.

import ./glyph { Mismatch, Outline, compare, interpolates }

// A master's outlines, by the name of the glyph.
pub type Master = Map<Text, Outline>

// Each glyph of any master is in one of the two lists, and both are sorted by name.
pub data Report { compatible: List<Text>, incompatible: List<IncompatibleGlyph> }

// Masters are numbered from 0, in the order that they were given.
pub data IncompatibleGlyph {
  name: Text,
  // The master that the others were compared with, which is the first that has the glyph.
  reference: Size,
  // The masters that differ from it, in the order that they were given.
  masters: List<MasterMismatches>,
}

pub data MasterMismatches { master: Size, mismatches: List<Mismatch> }

pub spec fn is_in_any(masters: [Master], name: Text) -> Bool {
  any master in masters { master.has(name) }
}

// True if every master has the glyph, and it interpolates with the first master's.
pub spec fn is_compatible(masters: [Master], name: Text) -> Bool {
  masters.size > 0 and masters[0].get(name) is some(reference) and every at in 1..masters.size {
    masters[at].get(name) is some(outline) and interpolates(reference, outline)
  }
}

// True if the glyph's reference is the first master that has it, and it lists each master that
// differs from that one once, in order, with just that master's mismatches. It carries the claims
// of `compare` over to the report.
spec fn is_accurate(masters: [Master], glyph: IncompatibleGlyph) -> Bool {
  reference = masters.get(glyph.reference)?.get(glyph.name) else return false
  (every at in 0..glyph.reference { not masters[at].has(glyph.name) })
    and not glyph.masters.is_empty()
    and (every j in 0..glyph.masters.size {
      every i in 0..j { glyph.masters[i].master < glyph.masters[j].master }
    })
    and (every listed in glyph.masters {
      listed.master < masters.size
        and listed.master != glyph.reference
        and not listed.mismatches.is_empty()
        and listed.mismatches == mismatches_in(masters[listed.master], glyph.name, reference)
    })
    and every at in 0..masters.size {
      at == glyph.reference
        or mismatches_in(masters[at], glyph.name, reference).is_empty()
        or glyph.masters.any(listed => listed.master == at)
    }
}

pub fn compare_masters(masters: [Master]) -> Report {
  claim never panics
  claim terminates
  claim every name: Text {
    result.compatible.count_of(name) + result.incompatible.count(glyph => glyph.name == name)
      == if is_in_any(masters, name) { 1 } else { 0 }
  }

  claim every name in result.compatible { is_compatible(masters, name) }
  claim every glyph in result.incompatible { not is_compatible(masters, glyph.name) }
  claim every glyph in result.incompatible { is_accurate(masters, glyph) }
  claim result.compatible.is_sorted()
  claim every i in 1..result.incompatible.size {
    result.incompatible[i - 1].name <= result.incompatible[i].name
  }

  names = glyph_names(masters)
  var compatible = List<Text>(), incompatible = List<IncompatibleGlyph>()
  for at, name in names {
    invariant every other: Text {
      compatible.count_of(other) + incompatible.count(glyph => glyph.name == other)
        == names[..at].count_of(other)
    }

    invariant if compatible.last() is some(last) { at > 0 and last <= names[at - 1] }
    invariant if incompatible.last() is some(last) { at > 0 and last.name <= names[at - 1] }

    if check_glyph(masters, name) is some(glyph) {
      incompatible.push(glyph)
    } else {
      compatible.push(name)
    }
  }

  Report { compatible, incompatible }
}

fn glyph_names(masters: [Master]) -> List<Text> {
  claim every name: Text { result.has(name) == is_in_any(masters, name) }
  claim every name: Text { result.count_of(name) <= 1 }
  claim result.is_sorted()

  var names = Set<Text>()
  for at, master in masters {
    invariant every name: Text { names.has(name) == is_in_any(masters[..at], name) }

    names.extend(master.keys())
  }

  names.keys().sorted()
}

// Returns none if the glyph is compatible.
fn check_glyph(masters: [Master], name: Text) -> IncompatibleGlyph? {
  proved require is_in_any(masters, name)

  claim (result is none) == is_compatible(masters, name)
  claim if result is some(glyph) { glyph.name == name and is_accurate(masters, glyph) }

  reference = masters.find_where(master => master.has(name)) else panic("some master has the glyph")
  outline = masters[reference][name]

  var differing = List<MasterMismatches>()
  for at, master in masters {
    if at == reference { continue }
    mismatches = mismatches_in(master, name, outline)
    if not mismatches.is_empty() { differing.push(MasterMismatches { master: at, mismatches }) }
  }

  if differing.is_empty() { return none }
  IncompatibleGlyph { name, reference, masters: differing }
}

fn mismatches_in(master: Master, name: Text, reference: Outline) -> List<Mismatch> {
  claim result.is_empty()
    == (master.get(name) is some(outline) and interpolates(reference, outline))

  claim if master.get(name) is some(outline) {
    result == compare(reference, outline)
  } else {
    result == [:missing]
  }

  outline = master.get(name) else return [:missing]
  compare(reference, outline)
}
