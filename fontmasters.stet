// Checks that the glyphs of a font's masters can be interpolated.

must be proved
must not panic

import ./folder { ReadError, read_master }
import ./report { Report, compare_masters }

// Reads each master's .glif files, and compares every glyph across the masters. A folder is either
// a UFO or a folder of .glif files. The first one is the reference that the others should match.
export fn check_masters(folders: [Text]) waits -> Report fails ReadError {
  claim never uses files except [files.read]

  if folders.is_empty() { fail :no_masters }
  compare_masters(folders.map(folder => read_master(folder)))
}
