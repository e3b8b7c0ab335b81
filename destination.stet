// Works out where each master's copy goes, and refuses a place that would do harm.

import file_details
import io
import system
import unix { Metadata }
import ./contents { Entry, list_contents }
import ./copy_error { CopyError }
import ./folder { ReadError }

// `path` didn't exist when it was looked at, and `parent` is the folder that will hold it.
pub data Destination { path: Text, parent: Text, sources: List<Source> }

// A master's folder, the name of its copy, and all that it holds.
pub data Source { folder: Text, name: Text, entries: List<Entry> }

pub fn survey(folders: [Text], destination: Str) -> Destination fails ReadError | CopyError {
  claim never uses files except [files.read]
  claim if succeeds { result.sources.size == folders.size }

  names = copy_names(folders)

  // With a slash at its end, a broken link or a file would seem not to be there.
  path = without_end_slashes(destination)
  if details_of(path, follow: false) is not none { fail CopyError.destination_exists(destination) }

  parent: Text = if path.cut_last('/') is (above, some(_)) { "{above}/" } else { "." }
  holder = details_of(parent, follow: true) else fail CopyError.no_parent(destination)

  var sources = List<Source>()
  for at, folder in folders {
    // The entries include every folder that the master's links lead to, at any depth.
    entries = list_contents(folder)
    if entries.any(entry => entry.details.is_same_file(holder)) {
      fail CopyError.inside_master(path: destination, master: folder)
    }

    sources.push(Source { folder, name: names[at], entries })
  }

  Destination { path, parent, sources }
}

fn copy_names(folders: [Text]) -> List<Text> {
  var names = List<Text>()
  for folder in folders {
    (start, last) = without_end_slashes(folder).cut_last('/')
    name = last else start
    if name is "" | "." | ".." { fail CopyError.no_name(folder) }
    if names.find(name) is some(first) {
      fail CopyError.same_name(first_master: folders[first], second_master: folder)
    }

    names.push(name)
  }

  names
}

// The root keeps its slash.
fn without_end_slashes(path: Str) -> Str {
  trimmed = path.trim_end_chars("/")
  if trimmed.is_empty() { path } else { trimmed }
}

fn details_of(path: Str, follow: Bool) -> Metadata? {
  file_details.metadata(system.any_path(path), follow) catch e {
    fail CopyError.unwritable(path, reason: "{e.reason}")
  }
}
