// Mends every glyph across a font's masters.

import ./glyph { Outline }
import ./mending { Mended, mend }
import ./mismatch { Mismatch }
import ./report { AsDrawn, Master, glyph_names }

// One master's glyph that was repaired. `mended` are its mismatches, numbered and ordered as the
// check gave them. A reversed contour's rotation comes just after its direction, and counts from
// the reversed contour.
pub data Repair { name: Text, master: Size, mended: List<Mismatch> }

// `copies` has each master's outlines once they're mended. `repairs` is sorted by name, and then by
// master.
pub data Plan { copies: List<Master>, repairs: List<Repair> }

// One master's share of a plan: its outlines once they're mended, and the mismatches that were
// mended, by the name of the glyph.
pub data PlannedCopy { outlines: read Master, mends: Map<Text, List<Mismatch>> }

pub fn Plan.copy_of(self, master: Size) -> PlannedCopy {
  require master < @copies.size

  mends = Map.of(@repairs.filter(r => r.master == master), r => (r.name, r.mended))
  PlannedCopy { outlines: @copies[master], mends }
}

// The outline that a master's copy should have for the glyph.
pub spec fn copied_outline(masters: [Master], at: Size, name: Text, as_drawn: AsDrawn) -> Outline? {
  master = masters.get(at) else return none
  if mend_in(masters, at, name, as_drawn) is some(mended) {
    mended.outline
  } else {
    master.get(name)
  }
}

pub spec fn is_made(masters: [Master], repair: Repair, as_drawn: AsDrawn) -> Bool {
  repair.master < masters.size
    and mend_in(masters, repair.master, repair.name, as_drawn) is some(mended)
    and mended.mismatches == repair.mended
}

pub fn plan_repairs(masters: [Master], as_drawn: AsDrawn = AsDrawn()) -> Plan {
  claim never panics
  claim terminates
  claim result.copies.size == masters.size and every at in 0..masters.size {
    every name: Text {
      result.copies[at].get(name) == copied_outline(masters, at, name, as_drawn)
    }
  }

  claim every repair in result.repairs { is_made(masters, repair, as_drawn) }

  // Each glyph that's changed is among the repairs.
  claim every at in 0..masters.size {
    every name: Text {
      result.copies[at].get(name) == masters[at].get(name) or has_repair(result.repairs, at, name)
    }
  }

  var copies = copy masters, repairs = List<Repair>()
  names = glyph_names(masters)
  for done, name in names {
    for at in 0..masters.size {
      invariant copies.size == masters.size and every i in 0..masters.size {
        every other: Text {
          is_done(
            masters,
            copies,
            repairs,
            i,
            other,
            names[..done].has(other) or (other == name and i < at),
            as_drawn,
          )
        }
      }

      mended = mend_in(masters, at, name, as_drawn) else continue
      copies[at][name] = mended.outline
      repairs.push(Repair { name, master: at, mended: mended.mismatches })
    }
  }

  Plan { copies, repairs }
}

pub spec fn has_repair(repairs: [Repair], master: Int, name: Text) -> Bool {
  any repair in repairs { repair.master == master and repair.name == name }
}

spec fn is_done(
  masters: [Master],
  copies: [Master],
  repairs: [Repair],
  at: Size,
  name: Text,
  is_reached: Bool,
  as_drawn: AsDrawn,
) -> Bool {
  at < masters.size
    and at < copies.size
    and copies[at].get(name)
      == (if is_reached {
        copied_outline(masters, at, name, as_drawn)
      } else {
        masters[at].get(name)
      })
    and (copies[at].get(name) == masters[at].get(name) or has_repair(repairs, at, name))
}

// The glyph's reference is the first master that has it, so that one is never mended. Nor is a
// glyph that's taken as drawn.
pub fn mend_in(masters: [Master], at: Size, name: Text, as_drawn: AsDrawn) -> Mended? {
  require at < masters.size

  claim never panics
  claim terminates

  if as_drawn.has(name) { return none }

  reference = try masters[..at].find_where(master => master.has(name))
  mend(masters[reference][name], try masters[at].get(name))
}
