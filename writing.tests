import system { FakeDisk }
import unix { FakeProcess }
import ./destination { survey }
import ./folder { read_master }
import ./repairs { plan_repairs }

with Fs, Disk, FileInfo, FileControl = FakeDisk.new(), Process = FakeProcess.new()

fn square(start: Size) -> Text {
  corners = ["x='0' y='0'", "x='90' y='0'", "x='90' y='90'", "x='0' y='90'"]
  points = (corners[start..] + corners[..start]).map(at => "<point {at} type='line'/>")
  "<glyph name='o'><outline><contour>{points.join("")}</contour></outline></glyph>"
}

fn save_masters() {
  Fs.write_file("Light/o.glif", square(0))
  Fs.write_file("Bold/o.glif", square(1))
  Fs.write_file("Bold/sub/o.glif", square(2))
  io.make_folders("Bold/empty")
}

// Writes the copies into `out`, and calls `meanwhile` once the masters have been compared.
fn repair(meanwhile: fn() fails io.Error) {
  folders: List<Text> = ["Light", "Bold"]
  plan = plan_repairs(folders.map(read_master))
  destination = survey(folders, "out")
  meanwhile()
  write_copies(destination, plan)
}

// Each path below the folder, with its bytes if it's a file.
fn held_by(folder: Path) -> List<(Text, List<u8>?)> {
  io.walk(folder, enter: _ => true).map(entry => {
    (entry.name, Fs.files.get("{folder.display()}/{entry.name}".trim_prefix("./")))
  })
}

fn is_whole() -> Bool {
  held_by("out") == [
    ("Bold", none),
    ("Bold/empty", none),
    ("Bold/o.glif", square(0).bytes),
    ("Bold/sub", none),
    ("Bold/sub/o.glif", square(2).bytes),
    ("Light", none),
    ("Light/o.glif", square(0).bytes),
  ]
}

test "the destination is all that's new" {
  save_masters()
  before = held_by(".")
  repair(() => {})
  expect is_whole()
  expect held_by(".").filter(((path, _)) => not path.starts_with("out")) == before
}

test "what's private stays so, and what's read-only can be edited in the copy" {
  save_masters()
  file_details.chmod("Bold/o.glif", 0o444)
  file_details.chmod("Bold/sub/o.glif", 0o700)
  file_details.chmod("Bold/sub", 0o550)
  repair(() => {})
  paths: List<Path> = ["out/Bold/o.glif", "out/Bold/sub/o.glif", "out/Bold/sub", "out"]
  expect paths.map(path => file_details.metadata(path, follow: false)?.mode)
    == [0o644, 0o700, 0o750, 0o755]
}

test "a glyph that's edited after it was compared is an error" {
  save_masters()
  path = each("Light/o.glif", "Bold/o.glif")
  edited = each<List<u8>>(square(3).into_bytes(), [], [0xff])
  expect repair(() => Fs.write_file(path, edited)) fails CopyError.changed(named) and named == path
  expect io.list_names(".") == ["Bold", "Light"]
}

test "a glyph file that's removed after it was compared is an error" {
  save_masters()
  Fs.write_file("Bold/a.glif", "<glyph name='a'/>")
  plan = plan_repairs([read_master("Bold")])
  io.remove("Bold/a.glif")
  expect write_copies(survey(["Bold"], "out"), plan) fails CopyError.changed("Bold")
}

test "a destination that appears meanwhile isn't replaced, even if it's empty" {
  save_masters()
  expect repair(() => io.make_folders("out")) fails CopyError.destination_exists("out")
  expect io.list_names(".") == ["Bold", "Light", "out"] and held_by("out").is_empty()
}

test "an error names the file that can't be read, or the copy that can't be written" {
  save_masters()
  before = held_by(".")
  expect repair(() => { Fs.denied = ["Bold/sub/o.glif"] }) fails ReadError.unreadable(
    "Bold/sub/o.glif",
    _,
  )

  Fs.denied = []
  (room, path) = each((1, "out/Bold/o.glif"), (2, "out/Bold/sub/o.glif"))
  Fs.free_bytes = room * square(0).size + 10
  expect repair(() => {}) fails CopyError.unwritable(named, _) and named == path
  expect held_by(".") == before
}
