// Repairs during which something else changes the disk, at each moment in turn.

import io
import sim
import system { FakeDisk }
import tasks
import ./copy_error { CopyError }
import ./folder { ReadError, list, read_master }
import ./fontmasters { Repaired, check_masters, repair_masters }

with Fs, Disk, FileInfo, FileControl = FakeDisk.new()

fn triangle(name: Str, top: Int = 90) -> Text {
  points =
    ["x='0' y='0'", "x='90' y='0'", "x='0' y='{top}'"][..].map(at => "<point {at} type='line'/>")
  "<glyph name='{name}'><outline><contour>{points.join("")}</contour></outline></glyph>"
}

// Each master's z.txt is the last of its files to be copied.
fn save_masters() {
  for master in ["Light", "Bold"] {
    for name in ["a", "b"] { Fs.write_file("{master}/glyphs/{name}.glif", triangle(name)) }
    for name in ["metainfo.plist", "glyphs/z.txt"] { Fs.write_file("{master}/{name}", "") }
  }
}

type Outcome = repaired(Repaired) | unread(ReadError) | uncopied(CopyError)

// This is more than a repair takes, as `repair_during` checks.
const most_turns = 40

// Runs a repair, and makes the change once that has had any number of turns.
fn repair_during(destination: Str, change: fn() fails io.Error) -> Outcome {
  sim.set_max_delay(0ms)
  turns = each(0..=most_turns)
  (_, outcome) = tasks.all(
    () => {
      for _ in 0..turns { _ = tasks.sleep(0s) }
      if turns == most_turns { expect io.exists(system.any_path(destination)) }
      change()
    },
    () => {
      Outcome.repaired(repair_masters(["Light", "Bold"], destination)) catch e {
        match e {
          ReadError(error) => Outcome.unread(error)
          CopyError(error) => Outcome.uncopied(error)
        }
      }
    },
  )

  outcome
}

type Save = added | removed | moved | duplicated | renamed | redrawn | damaged | spaced

fn save(kind: Save, master: Str, name: Str) {
  (path, other) = (Text("{master}/glyphs/{name}.glif"), Text("{master}/glyphs/new.glif"))
  match kind {
    :added => Fs.write_file(other, triangle("new"))
    :removed => io.remove(system.any_path(path))
    :moved => io.rename(system.any_path(path), system.any_path(other))
    :duplicated => Fs.write_file(path, triangle(if name == "a" { "b" } else { "a" }))
    :renamed => Fs.write_file(path, triangle("new"))
    :redrawn => Fs.write_file(path, triangle(name, top: 80))
    :damaged => Fs.write_file(path, "<glyph")
    :spaced => Fs.write_file(path, triangle(name) + "\n")
  }
}

test "whenever a glyph is saved, the copy has it and the report is true, or there's an error" {
  save_masters()
  (kind, master, name) = (each(Save.all), each("Light", "Bold"), each("a", "b"))
  var was_copied = false
  outcome = repair_during("out", () => {
    was_copied = Fs.files.any((path, _) => path.ends_with("/{master}/glyphs/z.txt"))
    save(kind, master, name)
  })

  :repaired(repaired) = outcome else {
    expect match outcome {
      :uncopied(:changed(path)) => kind is not :spaced and path.starts_with(master)
      :unread(:unreadable(_, _)) => kind is :removed | :moved
      :unread(:duplicate_glyph(_, _, _)) => kind is :duplicated
      :unread(:invalid_glyph(_, _, _)) => kind is :damaged
      else => false
    }

    expect io.list_names(".") == ["Bold", "Light"]
    return
  }

  expect repaired.report == check_masters(["out/Light", "out/Bold"])
  if was_copied { return }
  expect list("out/{master}/glyphs") == list("{master}/glyphs")
  expect read_master("out/{master}") == read_master(master)
}
