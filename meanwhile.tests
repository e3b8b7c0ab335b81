// Repairs during which something else changes the disk, at each moment in turn.

import file_details
import io
import sim
import system { FakeDisk }
import tasks
import ./copy_error { CopyError }
import ./folder { ReadError, list, read_master }
import ./fontmasters { Repaired, check_masters, repair_masters }
import ./markup { contour, glyph_file, point }
import ./masters { two_masters }

with Fs, Disk, FileInfo, FileControl = FakeDisk.new()

fn triangle(name: Str, top: Int = 90) -> Text {
  glyph_file(name, contour([point(0, 0), point(90, 0), point(0, top)]))
}

// Each master's z.txt is the last of its files to be copied.
fn save_masters() {
  for master in two_masters {
    for name in ["a", "b"] { Fs.write_file("{master}/glyphs/{name}.glif", triangle(name)) }
    for name in ["metainfo.plist", "glyphs/z.txt"] { Fs.write_file("{master}/{name}", "") }
  }
}

type Outcome = repaired(Repaired) | unread(ReadError) | uncopied(CopyError)

// This is more than a repair takes, as `repair_during` checks.
const most_turns = 40

// Runs a repair, and makes the change once that has had any number of turns. If `is_dropped`, the
// repair is canceled just after the change.
fn repair_during(
  destination: Str,
  change: fn() fails io.Error,
  is_dropped: Bool = false,
) -> Outcome {
  sim.set_max_delay(0ms)
  turns = each(0..=most_turns)
  (_, outcome) = tasks.all(
    () => {
      pass(turns)
      if turns == most_turns { expect io.exists(system.any_path(destination)) }
      change()
    },
    () => {
      if not is_dropped { return outcome_of(destination) }
      tasks.cancel_when(() => outcome_of(destination), () => pass(turns))
    },
  )

  outcome
}

fn pass(turns: Int) {
  for _ in 0..turns { _ = tasks.sleep(0s) }
}

fn outcome_of(destination: Str) -> Outcome {
  Outcome.repaired(repair_masters(two_masters, destination)) catch e {
    match e {
      ReadError(error) => Outcome.unread(error)
      CopyError(error) => Outcome.uncopied(error)
    }
  }
}

type Save = added | removed | moved | duplicated | renamed | redrawn | damaged | spaced

fn save(kind: Save, master: Str, name: Str) {
  (path, other) = (Text("{master}/glyphs/{name}.glif"), Text("{master}/glyphs/new.glif"))
  match kind {
    :added => Fs.write_file(other, triangle("new"))
    :removed => io.remove(system.any_path(path))
    :moved => io.rename(system.any_path(path), system.any_path(other))
    :duplicated => Fs.write_file(path, triangle(if name == "a" { "b" } else { "a" }))
    :renamed => Fs.write_file(path, triangle("new"))
    :redrawn => Fs.write_file(path, triangle(name, top: 80))
    :damaged => Fs.write_file(path, "<glyph")
    :spaced => Fs.write_file(path, triangle(name) + "\n")
  }
}

test "whenever a glyph is saved, the copy has it and the report is true, or there's an error" {
  save_masters()
  (kind, master, name) = (each(Save.all), each("Light", "Bold"), each("a", "b"))
  var was_copied = false
  outcome = repair_during("out", () => {
    was_copied = Fs.files.any((path, _) => path.ends_with("/{master}/glyphs/z.txt"))
    save(kind, master, name)
  })

  :repaired(repaired) = outcome else {
    expect match outcome {
      :uncopied(:changed(path)) => kind is not :spaced and path.starts_with(master)
      :unread(:unreadable(_, _)) => kind is :removed | :moved
      :unread(:duplicate_glyph(_, _, _)) => kind is :duplicated
      :unread(:invalid_glyph(_, _, _)) => kind is :damaged
      else => false
    }

    expect io.list_names(".") == ["Bold", "Light"]
    return
  }

  expect repaired.report == check_masters(["out/Light", "out/Bold"])
  if was_copied { return }
  expect list("out/{master}/glyphs") == list("{master}/glyphs")
  expect read_master("out/{master}") == read_master(master)
}

// What happens to the folders that lead to site/build/out, or to the unfinished copies.
type Move =
  | parent_renamed
  | parent_replaced
  | parent_into_master
  | parent_linked_to_master
  | grandparent_replaced
  | copies_moved
  | copies_replaced

fn move(kind: Move) {
  hidden = io.list_names("site/build").first_where(name => name != "out")
  match kind {
    :parent_renamed => io.rename("site/build", "old")
    :parent_replaced => {
      io.rename("site/build", "old")
      io.make_folders("site/build")
    }
    :parent_into_master => io.rename("site/build", "Bold/old")
    :parent_linked_to_master => {
      io.rename("site/build", "old")
      file_details.make_symlink("../Bold", "site/build")
    }
    :grandparent_replaced => {
      io.rename("site", "old")
      io.make_folders("site/build")
    }
    :copies_moved | :copies_replaced => {
      path: Path = "site/build/{hidden else return}"
      io.rename(path, "old")
      if kind is :copies_replaced { io.make_folders(path) }
    }
  }
}

// Every file that isn't one of those that `save_masters` saved.
fn new_files() -> List<Text> {
  Fs.files.keys().filter(path => not path.starts_with("Light/") and not is_bold_own(path)).sorted()
}

fn is_bold_own(path: Str) -> Bool {
  path.starts_with("Bold/glyphs/") or path == "Bold/metainfo.plist"
}

test "whenever a folder is moved, the destination is whole where it was asked for, or nothing is left" {
  save_masters()
  io.make_folders("site/build")
  whole = Fs.files.keys().map(path => "site/build/out/{path}").sorted()
  kind = each(Move.all)
  outcome = repair_during("site/build/out", is_dropped: each(false, true), change: () => {
    if not io.exists("site/build/out") { move(kind) }
  })

  expect new_files() == if outcome is :repaired(_) { whole } else { [] }
  if kind is :copies_moved | :copies_replaced { expect not io.exists("old") }

  // The only hidden folder that may be left is the one that the test made.
  hidden = io.walk(".", enter: _ => true).count(entry => entry.name.contains(".unfinished-repair-"))
  expect hidden <= if kind is :copies_replaced { 1 } else { 0 }
}

test "a parent that can't be listed gets the whole destination, or has nothing left in it" {
  save_masters()
  io.make_folders("drop")
  file_details.chmod("drop", 0o300)
  is_full = each(false, true)
  if is_full { Fs.free_bytes = 200 }
  expect (outcome_of("drop/out") is :repaired(_)) == not is_full

  file_details.chmod("drop", 0o700)
  expect io.list_names("drop") == if is_full { [] } else { ["out"] }
}
