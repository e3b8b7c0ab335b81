// Checks that the glyphs of a font's masters can be interpolated, and writes repaired copies.

must be proved
must not panic

import ./as_drawn { UnknownGlyph, holds_just, known_names }
import ./copy_error { CopyError }
import ./destination { survey }
import ./folder { ReadError, read_master }
import ./repairs { Repair, plan_repairs }
import ./report { AsDrawn, Master, Report, compare_masters }
import ./working_folder { WorkingFolder }
import ./writing { write_copies }

// Reads each master's .glif files, and compares every glyph across the masters. A folder is either
// a UFO or a folder of .glif files. The first one is the reference that the others should match.
export fn check_masters(folders: [Text]) waits -> Report fails ReadError {
  claim never uses files except [files.read]
  claim if folders.is_empty() { fails :no_masters }

  // It only fails if there's nothing to check, or if a master can't be read.
  claim succeeds == (not folders.is_empty() and read_master never failed)

  claim if succeeds { is_report_on(folders, [], result) }

  compare_masters(read_masters(folders))
}

// The same check, except that the contours of the glyphs named in `as_drawn` may turn and cross
// each other. They still need the reference's directions and sequences of points.
export fn check_masters_as_drawn(folders: [Text], as_drawn: [Text]) waits -> Report
    fails ReadError | UnknownGlyph {
  claim never uses files except [files.read]
  claim if folders.is_empty() { fails ReadError.no_masters }
  claim succeeds
    == (not folders.is_empty() and read_master never failed and known_names never failed)
  claim if succeeds { is_report_on(folders, as_drawn, result) }
  claim before known_names(masters, names) { were_read(folders, masters) and names == as_drawn }

  masters = read_masters(folders)
  compare_masters(masters, known_names(masters, as_drawn))
}

// True if the report is the comparison of just these folders' masters, with just this list.
spec fn is_report_on(folders: [Text], names: [Text], report: Report) -> Bool {
  last compare_masters(compared, listed) returned made
    and made == report
    and were_read(folders, compared)
    and holds_just(listed, names)
}

// `repairs` is sorted by the glyph's name, and then by master. `report` is the one that checking
// the copies would give.
pub data Repaired { repairs: List<Repair>, report: Report }

// Makes the folder `destination`, with a copy of each master's folder in it. A glyph is repaired
// there if following the check's suggestions leaves it with no mismatch. The masters aren't
// changed, and the destination appears whole or not at all. If it's relative, that's to the working
// folder that the call begins to run in.
export fn repair_masters(folders: [Text], destination: Str) waits -> Repaired
    fails ReadError | CopyError {
  claim never uses files except [files.read, write_copies]
  claim write_copies.calls.size <= 1
  claim if succeeds { is_repair_of(folders, [], result) }

  working = WorkingFolder.now()
  write_repaired(folders, read_masters(folders), destination, working, AsDrawn())
}

// The same repair, except that the glyphs named in `as_drawn` are copied as they are, whatever is
// wrong with them. The report is the one that checking the copies with that list would give.
export fn repair_masters_as_drawn(
  folders: [Text],
  destination: Str,
  as_drawn: [Text],
) waits -> Repaired fails ReadError | UnknownGlyph | CopyError {
  claim never uses files except [files.read, write_copies]
  claim write_copies.calls.size <= 1
  claim if succeeds { is_repair_of(folders, as_drawn, result) }

  // An unknown name comes after any error in reading the masters, and before any about the copies.
  claim before known_names(masters, names) { were_read(folders, masters) and names == as_drawn }
  claim before survey(_, _, _) { known_names returned _ }

  working = WorkingFolder.now()
  masters = read_masters(folders)
  write_repaired(folders, masters, destination, working, known_names(masters, as_drawn))
}

// True if what's planned is for just these folders' masters, with just this list, and it's what is
// written and returned.
spec fn is_repair_of(folders: [Text], names: [Text], repaired: Repaired) -> Bool {
  last plan_repairs(given, spared) returned planned
    and were_read(folders, given)
    and holds_just(spared, names)
    and repaired.repairs == planned.repairs
    and (last write_copies(_, written) returned _ and identical(written, planned))
    and (last compare_masters(compared, listed) returned made
      and identical(compared, planned.copies)
      and holds_just(listed, names)
      and made == repaired.report)
}

fn write_repaired(
  folders: [Text],
  masters: [Master],
  destination: Str,
  working: WorkingFolder,
  as_drawn: AsDrawn,
) -> Repaired {
  proved require masters.size == folders.size

  place = survey(folders, destination, working)
  plan = plan_repairs(masters, as_drawn)
  report = compare_masters(plan.copies, as_drawn)
  write_copies(place, plan)
  Repaired { repairs: plan.repairs, report }
}

fn read_masters(folders: [Text]) -> List<Master> fails ReadError {
  if folders.is_empty() { fail :no_masters }

  var masters = List<Master>()
  for done, folder in folders {
    invariant masters.size == done and every at in 0..done { was_read(folders[at], masters[at]) }

    masters.push(read_master(folder))
  }

  masters
}

spec fn were_read(folders: [Text], masters: [Master]) -> Bool {
  masters.size == folders.size
    and every at in 0..folders.size { was_read(folders[at], masters[at]) }
}

spec fn was_read(folder: Text, master: Master) -> Bool {
  any read_master(asked) returned found { asked == folder and identical(found, master) }
}
