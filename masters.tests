// Masters on the fake disk, for the other tests to use.

import file_details
import system { FakeDisk }
import ./fontmasters { check_masters, check_masters_as_drawn }
import ./markup { glyph_file }

with Fs, Disk, FileInfo, FileControl = FakeDisk.new()

pub const two_masters: List<Text> = ["Light", "Bold"]

// Saves the glyph in a file that's named after it.
pub fn draw(folder: Str, name: Str, outline: Str) {
  Fs.write_file("{folder}/{name}.glif", glyph_file(name, outline))
}

pub fn draw_both(name: Str, light: Str, bold: Str) {
  draw("Light", name, light)
  draw("Bold", name, bold)
}

pub fn link(path: Str, target: Str) {
  file_details.make_symlink(system.any_path(target), system.any_path(path))
}

// Draws the glyph x in both masters, and returns what's said of Bold's.
pub fn advice(light: Str, bold: Str) -> List<Text> {
  draw_both("x", light, bold)
  glyph = check_masters(two_masters).incompatible.first() else return []
  glyph.masters[0].mismatches.map(mismatch => "{mismatch}")
}

// Returns each mismatch and faulty component of Light and Bold, if these glyphs are listed.
pub fn faults_with(as_drawn: [Text]) -> List<Text> {
  check_masters_as_drawn(two_masters, as_drawn).incompatible.flat_map(glyph => {
    glyph.masters.flat_map(differing => differing.mismatches.map(m => "{glyph.name}: {m}"))
      + glyph.faulty_components.map(component => "{glyph.name}: built from {component}")
  })
}
