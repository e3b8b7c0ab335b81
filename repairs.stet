// Mends every glyph across a font's masters.

import ./glyph { Mismatch }
import ./mending { Mended, mend }
import ./report { Master, glyph_names }

// One master's glyph that was repaired. `mended` are its mismatches, numbered and ordered as the
// check gave them. A reversed contour's rotation comes just after its direction, and counts from
// the reversed contour.
pub data Repair { name: Text, master: Size, mended: List<Mismatch> }

// `copies` has each master's outlines once they're mended. `repairs` is sorted by name, and then by
// master.
pub data Plan { copies: List<Master>, repairs: List<Repair> }

pub fn plan_repairs(masters: [Master]) -> Plan {
  var copies = copy masters, repairs = List<Repair>()
  for name in glyph_names(masters) {
    for at in 0..masters.size {
      mended = mend_in(masters, at, name) else continue
      copies[at][name] = mended.outline
      repairs.push(Repair { name, master: at, mended: mended.mismatches })
    }
  }

  Plan { copies, repairs }
}

// The glyph's reference is the first master that has it, so that one is never mended.
fn mend_in(masters: [Master], at: Size, name: Text) -> Mended? {
  require at < masters.size

  reference = try masters[..at].find_where(master => master.has(name))
  mend(masters[reference][name], try masters[at].get(name))
}
