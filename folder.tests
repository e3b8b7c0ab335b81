import system { FakeDisk }
import tasks

with Fs, Disk, FileInfo, FileControl = FakeDisk.new()

test "a master isn't returned if it's canceled after the folder was listed" {
  Fs.write_file("light/a.glif", "<glyph name='a'/>")
  expect tasks.cancel_when(() => read_glyphs("light", ["a.glif"]), () => {}) fails :canceled
}

test is_glyph_file {
  "a.glif"         => true
  "A_.GLIF"        => true
  ".notdef.glif"   => true
  "_notdef.glif"   => true
  "a._b.glif"      => true
  "._a.glif"       => false
  "a.glif~"        => false
  "a.glif.bak"     => false
  "aglif"          => false
  "contents.plist" => false
}
