// Lists all that a master's folder holds, at any depth, with each link as what it leads to.

import file_details
import io
import system
import unix { Metadata }
import ./copy_error { CopyError }
import ./folder { ReadError, fail_if_canceled, inside, is_glyph_file, layer_name, list, unreadable }

// A file or a folder. `below` is its path from the master's folder, and is empty for that folder.
// `holds_glyph` is true of the files that the check reads.
pub data Entry { below: Text, details: Metadata, holds_glyph: Bool = false }

// A folder that's still to be listed. `link_folders` are the real paths of the folders whose links
// were followed to reach it.
data Unlisted { below: Text, link_folders: List<Text> }

// Each folder comes before what it holds, which is sorted by name.
pub fn list_contents(master: Str) -> List<Entry> fails ReadError | CopyError {
  claim never uses files except [files.read]

  layer = layer_name(list(master)) else ""
  var entries: List<Entry> = [Entry { below: "", details: look_up(master).details }]
  var unlisted: List<Unlisted> = [Unlisted { below: "", link_folders: [] }]
  while unlisted.pop() is some(folder) {
    folder_path = path_in(master, folder.below)
    for name in list(folder_path) {
      fail_if_canceled()

      path = inside(folder_path, name)
      below = if folder.below.is_empty() { name } else { inside(folder.below, name) }
      found = look_up(path)
      if found.details.kind is :folder {
        var link_folders = copy folder.link_folders
        if found.is_link {
          link_folders.push(real_path(folder_path))
          target = real_path(path)
          if link_folders.any(held => is_within(held, target)) {
            fail CopyError.circular_link(path)
          }
        }

        unlisted.push(Unlisted { below, link_folders })
      }

      holds_glyph = folder.below == layer and is_glyph_file(name)
      entries.push(Entry { below, details: found.details, holds_glyph })
    }
  }

  entries
}

pub fn path_in(folder: Str, below: Str) -> Text {
  if below.is_empty() { folder } else { inside(folder, below) }
}

// Opens one of a master's files, to read it.
pub fn open_original(path: Str) -> io.File {
  file_details.open_regular_file(system.any_path(path)) catch e { fail unreadable(path, e) }
}

// `details` are those of what a link leads to.
data Found { details: Metadata, is_link: Bool }

fn look_up(path: Str) -> Found {
  own = file_details.metadata(system.any_path(path), follow: false) catch e {
    fail unreadable(path, e)
  }

  var details = own else fail unreadable(path, io.error(system.any_path(path), :missing))
  is_link = details.kind is :link
  if is_link { details = follow_link(path) }
  if details.kind is not :file | :folder { fail CopyError.not_file_or_folder(path) }
  Found { details, is_link }
}

fn follow_link(path: Str) -> Metadata {
  target = file_details.metadata(system.any_path(path), follow: true) catch e {
    // This is the system's answer when links only lead to each other.
    if e.reason is :invalid { fail CopyError.circular_link(path) }
    fail unreadable(path, e)
  }

  target else fail CopyError.broken_link(path)
}

fn real_path(path: Str) -> Text {
  io.real_path(system.any_path(path)) catch e { fail unreadable(path, e) }
}

// Both are real paths. `io.is_within` can't be proved not to panic.
fn is_within(path: Str, folder: Str) -> Bool { inside(path, "").starts_with(inside(folder, "")) }
