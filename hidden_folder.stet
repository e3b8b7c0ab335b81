// Looks after the hidden folder that a repair's copies are put together in, until it either becomes
// the destination or is removed.

import file_details
import io
import system { FileId, OpenFile }
import unix { FileInfo }
import ./destination { Destination }
import ./folder { inside }

// A folder that this call has made at `path`, and that's removed however the call ends. It's held
// open, so that it can be found if it's moved, or a folder above it is.
pub unique type HiddenFolder { path: Text, pub readonly folder: io.Folder, id: FileId }
  cleanup discard(id, path)

pub fn HiddenFolder.make(destination: Destination) -> HiddenFolder {
  claim if succeeds {
    any file_details.make_folder(made, _, _) returned _ { made == system.any_path(result.path) }
  }

  name = ".unfinished-repair-{Random.below(1 << 60)}"
  path = system.any_path(inside(destination.parent, name))
  parent = match take FileInfo.open_parent(path, :read) {
    :ok(opened) => opened
    :failed(reason) => fail io.error(path, reason)
  }

  // Another folder in the parent's place could be inside a master, so the real one counts as
  // missing.
  if not file_details.metadata_of(parent).is_same_file(destination.holder) {
    fail io.error(path, :missing)
  }

  file_details.make_folder(path, mode: 0o777, durable: false)
  folder = io.Folder.open_to_edit(path) catch e {
    if whereabouts(parent, destination.parent) is some(now) { remove(inside(now, name)) }
    fail e
  }

  id = folder.handle.id()
  HiddenFolder { path: inside(destination.parent, name), folder, id }
}

// Gives the folder its lasting name, unless something has that already. It's then no longer
// removed.
pub fn HiddenFolder.keep_as(take self, destination: Str) {
  // If the folder has been moved, the rename would take whatever else is now at its path. So this
  // gives the error that the rename would if nothing were there.
  from = system.any_path(@path)
  if not is_at(@folder.handle, @path) { fail io.error(from, :missing) }

  // Nothing is synced after the rename, since a failure then would leave the destination behind.
  io.rename_new(from, system.any_path(destination), durable: false)
  @cancel_cleanup()
}

fn is_at(folder: OpenFile, path: Str) -> Bool {
  file_details.metadata(system.any_path(path), follow: false) is some(found)
    and found.is_same_file(file_details.metadata_of(folder))
}

// Returns none if the folder has been removed, and `first_path` if the system can't find it.
fn whereabouts(folder: OpenFile, first_path: Str) -> Text? {
  // Its path from the root may go through a folder that's closed to this user.
  if (is_at(folder, first_path) catch _ { false }) { return first_path }

  match FileInfo.real_path_of(folder) {
    :ok(path) => path
    :failed(:missing) => none
    :failed(_) => first_path
  }
}

// Removes the folder from wherever it has got to.
fn discard(folder: FileId, first_path: Str) {
  if whereabouts(folder, first_path) is some(path) { remove(path) }
}

// This mustn't wait, as `io.remove_tree` and `with_temp_folder_in` do. A dropped call only gets a
// few more turns, and 5 s for its waits, which isn't enough to remove a large family's copies.
fn remove(folder: Str) {
  path = system.any_path(folder)
  is_removed = file_details.with_parent(path, (parent, name) => {
    was_there = parent.exists(name)
    parent.remove_tree(name, durable: false)
    was_there
  }) catch _ {
    remove_from_inside(path) catch _ { false }
  }

  if not is_removed { Log.line("couldn't remove {path.display()}") }
}

// This works even if the parent can't be listed, but not once a dropped call's 5 s are up.
fn remove_from_inside(path: Path) -> Bool {
  if io.stat_no_follow(path)?.kind != :folder { return false }

  folder = io.Folder.open_to_edit(path)
  for name in folder.list_names() { folder.remove_tree(name, durable: false) }
  io.remove_folder_if_empty(path, durable: false)
}
