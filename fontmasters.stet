// Checks that the glyphs of a font's masters can be interpolated.

must be proved
must not panic

import ./folder { ReadError, read_master }
import ./report { Master, Report, compare_masters }

// Reads each master's .glif files, and compares every glyph across the masters. A folder is either
// a UFO or a folder of .glif files. The first one is the reference that the others should match.
export fn check_masters(folders: [Text]) waits -> Report fails ReadError {
  claim never uses files except [files.read]
  claim if folders.is_empty() { fails :no_masters }

  // It only fails if there's nothing to check, or if a master can't be read.
  claim succeeds == (not folders.is_empty() and read_master never failed)

  // The report is the comparison of just these folders' masters, in this order.
  claim if succeeds {
    last compare_masters(compared) returned report
      and report == result
      and compared.size == folders.size
      and every at in 0..folders.size { was_read(folders[at], compared[at]) }
  }

  if folders.is_empty() { fail :no_masters }

  var masters = List<Master>()
  for done, folder in folders {
    invariant masters.size == done and every at in 0..done { was_read(folders[at], masters[at]) }

    masters.push(read_master(folder))
  }

  compare_masters(masters)
}

spec fn was_read(folder: Text, master: Master) -> Bool {
  any read_master(asked) returned found { asked == folder and identical(found, master) }
}
