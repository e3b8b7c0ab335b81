// Notices a master whose glyphs change between being compared and being copied.
//
// The copy has just the glyphs that were compared, because:
// 1. The master's listing has as many glyph files as there were glyphs (`Watch.start`).
// 2. Each of those files holds one of the glyphs, and gives its planned outline (`copy_text`).
// 3. No two of them hold the same glyph (`confirm_none_lost`).
//
// A glyph could still be saved behind the copying, and be missing from a copy whose list of
// contents names it. So once every master has been copied (`look_again`):
// 4. The master has the same glyph files as were listed.
// 5. Any that has been saved since holds the same glyph, and still gives its planned outline.

import file_details
import io
import system
import unix { Metadata }
import ./contents { Entry, open_original, path_in }
import ./copy_error { CopyError }
import ./destination { Source }
import ./folder { ReadError, fail_if_canceled, inside, is_glyph_file, layer_name, unreadable }
import ./repairs { PlannedCopy }
import ./rewrite { Copied, copy_glyph }

// Follows one master through its copying. `files` has the path below its folder that each glyph has
// been read from, by the glyph's name.
pub type Watch { source: read Source, planned: PlannedCopy, files: Map<Text, Text> = Map() }

pub fn Watch.start(source: Source, take planned: PlannedCopy) -> Watch fails CopyError {
  if source.entries.count(entry => entry.holds_glyph) != planned.outlines.size {
    fail CopyError.changed(source.folder)
  }

  Watch { source, planned }
}

// Reads a glyph file, which is open as `original`, and returns the text of its copy.
pub fn Watch.copy_text(edit self, entry: Entry, original: io.File) -> Text
    fails ReadError | CopyError {
  Copied { name, text } = read_as_planned(original, path_in(@source.folder, entry.below), @planned)
  @files[name] = entry.below
  text
}

// If two files now hold one glyph, another has been lost.
pub fn Watch.confirm_none_lost(self) fails CopyError {
  if @files.size != @planned.outlines.size { fail CopyError.changed(@source.folder) }
}

pub fn Watch.look_again(self) fails ReadError | CopyError {
  saved = saved_since(@source.folder, @source.entries) else fail CopyError.changed(@source.folder)
  for entry in saved {
    fail_if_canceled()

    path = path_in(@source.folder, entry.below)
    glyph = read_as_planned(open_original(path), path, @planned)
    if @files.get(glyph.name) != entry.below { fail CopyError.changed(path) }
  }
}

fn read_as_planned(original: io.File, path: Str, planned: PlannedCopy) -> Copied {
  bytes = original.read_all() catch e { fail unreadable(path, e) }
  source = bytes.utf8() else fail CopyError.changed(path)
  copy_glyph(source, planned) catch _ { fail CopyError.changed(path) }
}

// Returns the glyph files among `entries` that have been saved since they were listed, or none if
// the master no longer has just those glyph files.
fn saved_since(master: Str, entries: [Entry]) -> List<Entry>? fails ReadError {
  claim never uses files except [files.read]

  folder = path_in(master, layer_name(names_if_any(master)) else "")
  names = names_if_any(folder).filter(name => is_glyph_file(name))
  listed = entries.filter(entry => entry.holds_glyph)
  if names.size != listed.size { return none }

  var saved = List<Entry>()
  for at, entry in listed {
    fail_if_canceled()

    // All the glyph files are in one folder, and both of its listings are sorted by name. So if it
    // still has the same files, each is at the same position.
    path = path_in(master, entry.below)
    if path != inside(folder, names[at]) { return none }

    found = file_details.metadata(system.any_path(path), follow: true) catch e {
      fail unreadable(path, e)
    }

    now = Metadata { ..try found, accessed: entry.details.accessed }
    if now != entry.details { saved.push(entry) }
  }

  saved
}

fn names_if_any(folder: Str) -> List<Text> {
  io.list_names(system.any_path(folder)) catch e {
    if e.reason is :missing | :not_folder { return [] }
    fail unreadable(folder, e)
  }
}
