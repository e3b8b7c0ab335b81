// Writes the masters' copies. Nothing else in the library changes a file, apart from the hidden
// folder that it writes them in.

import file_details
import io
import system
import tasks
import unix { FileInfo }
import ./contents { Entry, path_in, saved_since }
import ./copy_error { CopyError }
import ./destination { Destination, Source }
import ./folder { ReadError, inside, unreadable }
import ./hidden_folder { HiddenFolder }
import ./repairs { Plan }
import ./report { Master }
import ./rewrite { Copied, Mends, copy_glyph }

// The copies are made in a new hidden folder beside the destination. Once they're whole, one rename
// gives it the destination's name.
pub fn write_copies(destination: Destination, plan: Plan) fails ReadError | CopyError {
  require plan.copies.size == destination.sources.size

  // It only makes what's new, and `remove` is only the cleanup of a folder that it made.
  claim never uses files except [
    files.read,
    FileInfo.open_parent,
    file_details.make_folder,
    io.Folder.open_to_edit,
    io.Folder.make_folders,
    io.Folder.create_new,
    io.File.add,
    io.File.close,
    io.Folder.sync_tree,
    io.rename_new,
    hidden_folder.remove,
  ]

  // The destination is the last thing that's made, once all the copies are on the disk.
  claim before io.rename_new(_, _, _) {
    Draft.copy_master never failed
      and Draft.copy_master.calls.size == destination.sources.size
      and confirm_glyphs never failed
      and confirm_glyphs.calls.size == destination.sources.size
      and io.Folder.sync_tree returned _
  }

  claim succeeds == (io.rename_new returned _)

  {
    hidden = HiddenFolder.make(destination)
    draft = Draft { folder: hidden.folder, destination: destination.written }
    var files = List<GlyphFiles>()
    for at, source in destination.sources {
      files.push(draft.copy_master(source, plan.copies[at], mends_of(plan, at)))
    }

    for at, source in destination.sources {
      confirm_glyphs(source, files[at], plan.copies[at], mends_of(plan, at))
    }

    draft.folder.sync_tree()
    hidden.keep_as(destination.path)
  } catch io.Error(e) {
    if e.reason is :exists { fail CopyError.destination_exists(destination.written) }
    fail_to_write(destination.written, e)
  }
}

fn mends_of(plan: Plan, master: Size) -> Mends {
  Map.of(plan.repairs.filter(r => r.master == master), r => (r.name, r.mended))
}

// The path below a master's folder that each glyph was copied from, by the glyph's name.
type GlyphFiles = Map<Text, Text>

// The folder that will become the destination. Errors name what's in it by the paths it will have.
type Draft { folder: read io.Folder, destination: Text }

fn Draft.copy_master(self, source: Source, planned: Master, mends: Mends) -> GlyphFiles {
  if source.entries.count(entry => entry.holds_glyph) != planned.size {
    fail CopyError.changed(source.folder)
  }

  var files = GlyphFiles()
  for entry in source.entries {
    fail_if_canceled()

    (from, to) = (path_in(source.folder, entry.below), path_in(source.name, entry.below))
    glyph = @copy_entry(entry, from, to, planned, mends) catch io.Error(e) {
      fail_to_write(inside(@destination, to), e)
    }

    if glyph is some(name) { files[name] = entry.below }
  }

  // If two files now hold one glyph, another has been lost.
  if files.size != planned.size { fail CopyError.changed(source.folder) }
  files
}

// Returns the name of the glyph that it holds, if any. A failure to write is an `io.Error`, and a
// failure to read never is.
fn Draft.copy_entry(
  self,
  entry: Entry,
  from: Str,
  to: Str,
  planned: Master,
  mends: Mends,
) -> Text? {
  // What's private stays so, but the copy of what's read-only can be edited and removed.
  permissions = entry.details.mode & 0o777
  if entry.details.kind is :folder {
    // A disk that ignores case would otherwise merge two folders.
    if @folder.exists(to) { fail @folder.error(to, :exists) }
    @folder.make_folders(to, mode: permissions | 0o700, durable: false)
    return none
  }

  original = open_original(from)
  file = @folder.create_new(to, replacing: none, mode: permissions | 0o600)
  var name: Text? = none
  if entry.holds_glyph {
    copied = read_as_planned(original, from, planned, mends)
    file.add(copied.text)
    name = copied.name
  } else {
    original.read_with(f: piece => {
      fail_if_canceled()
      file.add(piece) catch e { fail_to_write(inside(@destination, to), e) }
    }) catch io.Error(e) {
      fail unreadable(from, e)
    }
  }

  file.close()
  name
}

// A glyph that's saved once its folder has been listed, or its file copied, would be missing from
// the copy, though the copy's list of contents may name it.
fn confirm_glyphs(source: Source, files: GlyphFiles, planned: Master, mends: Mends) {
  saved = saved_since(source.folder, source.entries) else fail CopyError.changed(source.folder)
  for entry in saved {
    fail_if_canceled()

    from = path_in(source.folder, entry.below)
    glyph = read_as_planned(open_original(from), from, planned, mends)
    if files.get(glyph.name) != entry.below { fail CopyError.changed(from) }
  }
}

fn open_original(path: Str) -> io.File {
  file_details.open_regular_file(system.any_path(path)) catch e { fail unreadable(path, e) }
}

fn read_as_planned(original: io.File, path: Str, planned: Master, mends: Mends) -> Copied {
  bytes = original.read_all() catch e { fail unreadable(path, e) }
  source = bytes.utf8() else fail CopyError.changed(path)
  copy_glyph(source, planned, mends) catch _ { fail CopyError.changed(path) }
}

// Reads and writes block the caller's thread, so its executor gets a turn between them.
fn fail_if_canceled() {
  if not tasks.yield_now() { fail ReadError.canceled }
}

fn fail_to_write(path: Str, error: io.Error) -> never {
  if error.reason is :canceled { fail ReadError.canceled }
  fail CopyError.unwritable(path, reason: "{error.reason}")
}
