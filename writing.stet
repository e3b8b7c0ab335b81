// Writes the masters' copies. Nothing else in the library changes a file.

import file_details
import io
import system { FileId, OpenFile }
import tasks
import unix { FileInfo }
import ./contents { Entry, path_in, saved_since }
import ./copy_error { CopyError }
import ./destination { Destination, Source }
import ./folder { ReadError, inside, unreadable }
import ./repairs { Plan }
import ./report { Master }
import ./rewrite { Copied, Mends, copy_glyph }

// The copies are made in a new hidden folder beside the destination. Once they're whole, one rename
// gives it the destination's name.
pub fn write_copies(destination: Destination, plan: Plan) fails ReadError | CopyError {
  require plan.copies.size == destination.sources.size

  // It only makes what's new, and `remove` is only the cleanup of a folder that it made.
  claim never uses files except [
    files.read,
    FileInfo.open_parent,
    file_details.make_folder,
    io.Folder.open_to_edit,
    io.Folder.make_folders,
    io.Folder.create_new,
    io.File.add,
    io.File.close,
    io.Folder.sync_tree,
    io.rename_new,
    remove,
  ]

  // The destination is the last thing that's made, once all the copies are on the disk.
  claim before io.rename_new(_, _, _) {
    Draft.copy_master never failed
      and Draft.copy_master.calls.size == destination.sources.size
      and confirm_glyphs never failed
      and confirm_glyphs.calls.size == destination.sources.size
      and io.Folder.sync_tree returned _
  }

  claim succeeds == (io.rename_new returned _)

  {
    hidden = HiddenFolder.make(destination)
    draft = Draft { folder: hidden.folder, destination: destination.written }
    var files = List<GlyphFiles>()
    for at, source in destination.sources {
      files.push(draft.copy_master(source, plan.copies[at], mends_of(plan, at)))
    }

    for at, source in destination.sources {
      confirm_glyphs(source, files[at], plan.copies[at], mends_of(plan, at))
    }

    // Nothing is synced after the rename, since a failure then would leave the destination behind.
    draft.folder.sync_tree()
    from = system.any_path(hidden.path)
    if not is_at(hidden.folder.handle, hidden.path) { fail io.error(from, :missing) }
    io.rename_new(from, system.any_path(destination.path), durable: false)
    hidden.cancel_cleanup()
  } catch io.Error(e) {
    if e.reason is :exists { fail CopyError.destination_exists(destination.written) }
    fail_to_write(destination.written, e)
  }
}

// A folder that this call has made at `path`, and that's removed however the call ends. It's held
// open, so that it can be found if it's moved, or a folder above it is.
unique type HiddenFolder { path: Text, folder: io.Folder, id: FileId } cleanup discard(id, path)

fn HiddenFolder.make(destination: Destination) -> HiddenFolder {
  claim if succeeds {
    any file_details.make_folder(made, _, _) returned _ { made == system.any_path(result.path) }
  }

  name = ".unfinished-repair-{Random.below(1 << 60)}"
  path = system.any_path(inside(destination.parent, name))
  parent = match take FileInfo.open_parent(path, :read) {
    :ok(opened) => opened
    :failed(reason) => fail io.error(path, reason)
  }

  // Another folder in the parent's place could be inside a master.
  if not file_details.metadata_of(parent).is_same_file(destination.holder) {
    fail io.error(path, :missing)
  }

  file_details.make_folder(path, mode: 0o777, durable: false)
  folder = io.Folder.open_to_edit(path) catch e {
    if whereabouts(parent, destination.parent) is some(now) { remove(inside(now, name)) }
    fail e
  }

  id = folder.handle.id()
  HiddenFolder { path: inside(destination.parent, name), folder, id }
}

fn is_at(folder: OpenFile, path: Str) -> Bool {
  file_details.metadata(system.any_path(path), follow: false) is some(found)
    and found.is_same_file(file_details.metadata_of(folder))
}

// Returns none if the folder has been removed, and `first_path` if the system can't find it.
fn whereabouts(folder: OpenFile, first_path: Str) -> Text? {
  // Its path from the root may go through a folder that's closed to this user.
  if (is_at(folder, first_path) catch _ { false }) { return first_path }

  match FileInfo.real_path_of(folder) {
    :ok(path) => path
    :failed(:missing) => none
    :failed(_) => first_path
  }
}

// Removes the folder from wherever it has got to.
fn discard(folder: FileId, first_path: Str) {
  if whereabouts(folder, first_path) is some(path) { remove(path) }
}

// This mustn't wait, as `io.remove_tree` and `with_temp_folder_in` do. A dropped call only gets a
// few more turns, and 5 s for its waits, which isn't enough to remove a large family's copies.
fn remove(folder: Str) {
  path = system.any_path(folder)
  is_removed = file_details.with_parent(path, (parent, name) => {
    was_there = parent.exists(name)
    parent.remove_tree(name, durable: false)
    was_there
  }) catch _ {
    remove_from_inside(path) catch _ { false }
  }

  if not is_removed { Log.line("couldn't remove {path.display()}") }
}

// This works even if the parent can't be listed, but not once a dropped call's 5 s are up.
fn remove_from_inside(path: Path) -> Bool {
  if io.stat_no_follow(path)?.kind != :folder { return false }

  folder = io.Folder.open_to_edit(path)
  for name in folder.list_names() { folder.remove_tree(name, durable: false) }
  io.remove_folder_if_empty(path, durable: false)
}

fn mends_of(plan: Plan, master: Size) -> Mends {
  Map.of(plan.repairs.filter(r => r.master == master), r => (r.name, r.mended))
}

// The path below a master's folder that each glyph was copied from, by the glyph's name.
type GlyphFiles = Map<Text, Text>

// The folder that will become the destination. Errors name what's in it by the paths it will have.
type Draft { folder: read io.Folder, destination: Text }

fn Draft.copy_master(self, source: Source, planned: Master, mends: Mends) -> GlyphFiles {
  if source.entries.count(entry => entry.holds_glyph) != planned.size {
    fail CopyError.changed(source.folder)
  }

  var files = GlyphFiles()
  for entry in source.entries {
    fail_if_canceled()

    (from, to) = (path_in(source.folder, entry.below), path_in(source.name, entry.below))
    glyph = @copy_entry(entry, from, to, planned, mends) catch io.Error(e) {
      fail_to_write(inside(@destination, to), e)
    }

    if glyph is some(name) { files[name] = entry.below }
  }

  // If two files now hold one glyph, another has been lost.
  if files.size != planned.size { fail CopyError.changed(source.folder) }
  files
}

// Returns the name of the glyph that it holds, if any. A failure to write is an `io.Error`, and a
// failure to read never is.
fn Draft.copy_entry(
  self,
  entry: Entry,
  from: Str,
  to: Str,
  planned: Master,
  mends: Mends,
) -> Text? {
  // What's private stays so, but the copy of what's read-only can be edited and removed.
  permissions = entry.details.mode & 0o777
  if entry.details.kind is :folder {
    // A disk that ignores case would otherwise merge two folders.
    if @folder.exists(to) { fail @folder.error(to, :exists) }
    @folder.make_folders(to, mode: permissions | 0o700, durable: false)
    return none
  }

  original = open_original(from)
  file = @folder.create_new(to, replacing: none, mode: permissions | 0o600)
  var name: Text? = none
  if entry.holds_glyph {
    copied = read_as_planned(original, from, planned, mends)
    file.add(copied.text)
    name = copied.name
  } else {
    original.read_with(f: piece => {
      fail_if_canceled()
      file.add(piece) catch e { fail_to_write(inside(@destination, to), e) }
    }) catch io.Error(e) {
      fail unreadable(from, e)
    }
  }

  file.close()
  name
}

// A glyph that's saved once its folder has been listed, or its file copied, would be missing from
// the copy, though the copy's list of contents may name it.
fn confirm_glyphs(source: Source, files: GlyphFiles, planned: Master, mends: Mends) {
  saved = saved_since(source.folder, source.entries) else fail CopyError.changed(source.folder)
  for entry in saved {
    fail_if_canceled()

    from = path_in(source.folder, entry.below)
    glyph = read_as_planned(open_original(from), from, planned, mends)
    if files.get(glyph.name) != entry.below { fail CopyError.changed(from) }
  }
}

fn open_original(path: Str) -> io.File {
  file_details.open_regular_file(system.any_path(path)) catch e { fail unreadable(path, e) }
}

fn read_as_planned(original: io.File, path: Str, planned: Master, mends: Mends) -> Copied {
  bytes = original.read_all() catch e { fail unreadable(path, e) }
  source = bytes.utf8() else fail CopyError.changed(path)
  copy_glyph(source, planned, mends) catch _ { fail CopyError.changed(path) }
}

// Reads and writes block the caller's thread, so its executor gets a turn between them.
fn fail_if_canceled() {
  if not tasks.yield_now() { fail ReadError.canceled }
}

fn fail_to_write(path: Str, error: io.Error) -> never {
  if error.reason is :canceled { fail ReadError.canceled }
  fail CopyError.unwritable(path, reason: "{error.reason}")
}
