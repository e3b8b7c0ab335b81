import system { FakeDisk, FakeLog }
import tasks
import ./destination { survey }
import ./folder { read_master }
import ./markup { contour, glyph_file, square }
import ./masters { two_masters }
import ./repairs { plan_repairs }
import ./working_folder { WorkingFolder }

with Fs, Disk, FileInfo, FileControl = FakeDisk.new()

fn o_file(start: Size) -> Text { glyph_file("o", contour(square(start))) }

fn save_masters() {
  Fs.write_file("Light/o.glif", o_file(0))
  Fs.write_file("Bold/o.glif", o_file(1))
  Fs.write_file("Bold/sub/o.glif", o_file(2))
  io.make_folders("Bold/empty")
}

// Writes the copies into `out`, and calls `meanwhile` once the masters have been compared.
fn repair(meanwhile: fn() fails io.Error) {
  plan = plan_repairs(two_masters.map(read_master))
  destination = survey(two_masters, "out", WorkingFolder.now())
  meanwhile()
  write_copies(destination, plan)
}

// Each path below the folder, with its bytes if it's a file.
fn held_by(folder: Path) -> List<(Text, List<u8>?)> {
  io.walk(folder, enter: _ => true).map(entry => {
    (entry.name, Fs.files.get("{folder.display()}/{entry.name}".trim_prefix("./")))
  })
}

fn is_whole() -> Bool {
  held_by("out") == [
    ("Bold", none),
    ("Bold/empty", none),
    ("Bold/o.glif", o_file(0).bytes),
    ("Bold/sub", none),
    ("Bold/sub/o.glif", o_file(2).bytes),
    ("Light", none),
    ("Light/o.glif", o_file(0).bytes),
  ]
}

test "the destination is all that's new" {
  save_masters()
  before = held_by(".")
  repair(() => {})
  expect is_whole()
  expect held_by(".").filter(((path, _)) => not path.starts_with("out")) == before
}

test "a repair works in a folder that has no path from the root" {
  save_masters()
  Disk.real_path.answer_next(:failed(:denied))
  repair(() => {})
  expect is_whole() and io.list_names(".") == ["Bold", "Light", "out"]
}

test "what's private stays so, and what's read-only can be edited in the copy" {
  save_masters()
  file_details.chmod("Bold/o.glif", 0o444)
  file_details.chmod("Bold/sub/o.glif", 0o700)
  file_details.chmod("Bold/sub", 0o550)
  repair(() => {})
  paths: List<Path> = ["out/Bold/o.glif", "out/Bold/sub/o.glif", "out/Bold/sub", "out"]
  expect paths.map(path => file_details.metadata(path, follow: false)?.mode)
    == [0o644, 0o700, 0o750, 0o755]
}

test "a glyph that's edited after it was compared is an error" {
  save_masters()
  path = each("Light/o.glif", "Bold/o.glif")
  edited = each<List<u8>>(o_file(3).into_bytes(), [], [0xff])
  expect repair(() => Fs.write_file(path, edited)) fails CopyError.changed(named) and named == path
  expect io.list_names(".") == ["Bold", "Light"]
}

test "a glyph file that's removed after it was compared is an error" {
  save_masters()
  Fs.write_file("Bold/a.glif", "<glyph name='a'/>")
  plan = plan_repairs([read_master("Bold")])
  io.remove("Bold/a.glif")
  expect write_copies(survey(["Bold"], "out", WorkingFolder.now()), plan) fails CopyError.changed(
    "Bold"
  )
}

test "a glyph that's added once the folders have been listed is an error" {
  save_masters()
  expect repair(() => Fs.write_file("Bold/a.glif", "<glyph name='a'/>")) fails CopyError.changed(
    "Bold"
  )
  expect io.list_names(".") == ["Bold", "Light"]
}

test "a glyph that's saved over another's file is an error" {
  save_masters()
  Fs.write_file("Bold/a.glif", "<glyph name='a'/>")
  expect repair(() => Fs.write_file("Bold/a.glif", o_file(1))) fails CopyError.changed("Bold")
  expect io.list_names(".") == ["Bold", "Light"]
}

test "a destination that appears meanwhile isn't replaced, even if it's empty" {
  save_masters()
  expect repair(() => io.make_folders("out")) fails CopyError.destination_exists("out")
  expect io.list_names(".") == ["Bold", "Light", "out"] and held_by("out").is_empty()
}

test "an error names the file that can't be read, or the copy that can't be written" {
  save_masters()
  before = held_by(".")
  expect repair(() => { Fs.denied = ["Bold/sub/o.glif"] }) fails ReadError.unreadable(
    "Bold/sub/o.glif",
    _,
  )

  Fs.denied = []
  (room, path) = each((1, "out/Bold/o.glif"), (2, "out/Bold/sub/o.glif"))
  Fs.free_bytes = room * o_file(0).size + 10
  expect repair(() => {}) fails CopyError.unwritable(named, _) and named == path
  expect held_by(".") == before
}

// These are more than writing the two masters takes, as the tests that use them check.
const most_calls = 150
const most_changes = 40

test "whichever call of the disk fails, the destination is whole or nothing is left" {
  save_masters()
  (before, at) = (held_by("."), each(0..=most_calls))
  repair(() => { Fs.failing_calls = [at] }) catch _ {
    expect Fs.failing_calls.is_empty() and held_by(".") == before
    return
  }

  if at == most_calls { expect not Fs.failing_calls.is_empty() }
  Fs.failing_calls = []
  expect is_whole()
}

test "whenever the power fails, the destination is whole or absent, and a later repair works" {
  save_masters()
  io.sync_tree(".")
  masters = held_by("Light") + held_by("Bold")
  changes = each(0..=most_changes)
  repair(() => { Disk.power_loss_after = changes }) catch _ {}
  if changes == most_changes { expect is_whole() and Disk.power_loss_after > 0 }
  Disk.restart(each(0..6))

  expect held_by("Light") + held_by("Bold") == masters
  if not io.exists("out") {
    repair(() => {})
  }

  expect is_whole()
}

test "a repair that's canceled leaves the whole destination or nothing" {
  save_masters()
  (before, delay) = (held_by("."), Duration.from_ms(each(0..100)))
  tasks.cancel_when(
    () => repair(() => {}),
    () => { _ = tasks.sleep(delay) },
  ) catch ReadError.canceled {
    expect held_by(".") == before
    return
  }

  expect is_whole() and io.list_names(".") == ["Bold", "Light", "out"]
}

// Returns how many of two repairs into one destination succeed, if they run at the same time.
fn race() -> Int {
  outcomes = tasks.map_index(2, _ => {
    repair(() => { _ = tasks.sleep(1ms) }) catch _ { return false }
    true
  })

  outcomes.count(has_succeeded => has_succeeded)
}

test "of two repairs into one destination, just one succeeds" {
  save_masters()
  expect race() == 1
  expect is_whole() and io.list_names(".") == ["Bold", "Light", "out"]
}

test "on a failing disk, two repairs only leave behind what it wouldn't let them remove"
    with Log = FakeLog.new() {
  save_masters()
  var successes = 0
  simulate(() => { successes = race() })

  expect successes == if io.exists("out") { 1 } else { 0 }
  expect not io.exists("out") or is_whole()
  for name in io.list_names(".") {
    expect name is "Bold" | "Light" | "out"
      or Log.lines.any(line => line.starts_with("couldn't remove") and line.contains(name))
  }
}
