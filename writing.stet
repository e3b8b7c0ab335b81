// Writes the masters' copies. Nothing else in the library changes a file, apart from the hidden
// folder that it writes them in.

import file_details
import io
import unix { FileInfo }
import ./contents { Entry, open_original, path_in }
import ./copy_error { CopyError }
import ./destination { Destination, Source }
import ./folder { ReadError, fail_if_canceled, inside, unreadable }
import ./hidden_folder { HiddenFolder }
import ./repairs { Plan, PlannedCopy }
import ./watch { Watch }

// The copies are made in a new hidden folder beside the destination. Once they're whole, one rename
// gives it the destination's name.
pub fn write_copies(destination: Destination, plan: Plan) fails ReadError | CopyError {
  require plan.copies.size == destination.sources.size

  // It only makes what's new, and `remove` is only the cleanup of a folder that it made.
  claim never uses files except [
    files.read,
    FileInfo.open_parent,
    file_details.make_folder,
    io.Folder.open_to_edit,
    io.Folder.make_folders,
    io.Folder.create_new,
    io.File.add,
    io.File.close,
    io.Folder.sync_tree,
    io.rename_new,
    hidden_folder.remove,
  ]

  // The destination is the last thing that's made, once all the copies are on the disk.
  claim before io.rename_new(_, _, _) {
    Draft.copy_master never failed
      and Draft.copy_master.calls.size == destination.sources.size
      and Watch.look_again never failed
      and Watch.look_again.calls.size == destination.sources.size
      and io.Folder.sync_tree returned _
  }

  claim succeeds == (io.rename_new returned _)

  {
    hidden = HiddenFolder.make(destination)
    draft = Draft { folder: hidden.folder, destination: destination.written }
    var watches = List<Watch>()
    for at, source in destination.sources {
      watches.push(draft.copy_master(source, plan.copy_of(at)))
    }

    for watch in watches { watch.look_again() }

    draft.folder.sync_tree()
    hidden.keep_as(destination.path)
  } catch io.Error(e) {
    if e.reason is :exists { fail CopyError.destination_exists(destination.written) }
    fail_to_write(destination.written, e)
  }
}

// The folder that will become the destination. Errors name what's in it by the paths it will have.
type Draft { folder: read io.Folder, destination: Text }

// Returns the watch on the master, for a second look once the others have been copied.
fn Draft.copy_master(self, source: Source, take planned: PlannedCopy) -> Watch {
  var watch = Watch.start(source, planned)
  for entry in source.entries {
    fail_if_canceled()

    (from, to) = (path_in(source.folder, entry.below), path_in(source.name, entry.below))
    @copy_entry(entry, from, to, edit watch) catch io.Error(e) {
      fail_to_write(inside(@destination, to), e)
    }
  }

  watch.confirm_none_lost()
  watch
}

// A failure to write is an `io.Error`, and a failure to read never is.
fn Draft.copy_entry(self, entry: Entry, from: Str, to: Str, edit watch: Watch) {
  // What's private stays so, but the copy of what's read-only can be edited and removed.
  permissions = entry.details.mode & 0o777
  if entry.details.kind is :folder {
    // A disk that ignores case would otherwise merge two folders.
    if @folder.exists(to) { fail @folder.error(to, :exists) }
    @folder.make_folders(to, mode: permissions | 0o700, durable: false)
    return
  }

  original = open_original(from)
  file = @folder.create_new(to, replacing: none, mode: permissions | 0o600)
  if entry.holds_glyph {
    file.add(watch.copy_text(entry, original))
  } else {
    original.read_with(f: piece => {
      fail_if_canceled()
      file.add(piece) catch e { fail_to_write(inside(@destination, to), e) }
    }) catch io.Error(e) {
      fail unreadable(from, e)
    }
  }

  file.close()
}

fn fail_to_write(path: Str, error: io.Error) -> never {
  if error.reason is :canceled { fail ReadError.canceled }
  fail CopyError.unwritable(path, reason: "{error.reason}")
}
