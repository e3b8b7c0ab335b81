// Works out where each master's copy goes, and refuses a place that would do harm.

import file_details
import io
import system
import unix { Metadata }
import ./contents { Entry, list_contents }
import ./copy_error { CopyError }
import ./folder { ReadError }
import ./working_folder { WorkingFolder }

// `path` didn't exist when it was looked at, and `parent` is the folder that will hold it. Both are
// as the call's first working folder had them. `holder` is the folder that `parent` led to, which
// is in no master. Errors give the path as it was `written`.
pub data Destination {
  written: Text,
  path: Text,
  parent: Text,
  holder: Metadata,
  sources: List<Source>,
}

// A master's folder, the name of its copy, and all that it holds.
pub data Source { folder: Text, name: Text, entries: List<Entry> }

// `working` is the working folder that the call began in.
pub fn survey(folders: [Text], destination: Str, working: WorkingFolder) -> Destination
    fails ReadError | CopyError {
  claim never uses files except [files.read]
  claim if succeeds { result.sources.size == folders.size }

  names = copy_names(folders)

  // With a slash at its end, a broken link or a file would seem not to be there.
  written = without_end_slashes(destination)
  if details_of(written, working, follow: false) is not none {
    fail CopyError.destination_exists(destination)
  }

  above: Text = if written.cut_last('/') is (start, some(_)) { "{start}/" } else { "." }
  holder = details_of(above, working, follow: true) else fail CopyError.no_parent(destination)
  (path, parent) = (resolve(written, working), resolve(above, working))

  var sources = List<Source>()
  for at, folder in folders {
    // The entries include every folder that the master's links lead to, at any depth.
    entries = list_contents(folder)
    if entries.any(entry => entry.details.is_same_file(holder)) {
      fail CopyError.inside_master(path: destination, master: folder)
    }

    // Otherwise they could be another folder's, and the destination might be inside the real one.
    if not working.still_applies_to(folder) { fail CopyError.changed(folder) }

    sources.push(Source { folder, name: names[at], entries })
  }

  Destination { written, path, parent, holder, sources }
}

fn copy_names(folders: [Text]) -> List<Text> {
  var names = List<Text>()
  for folder in folders {
    (start, last) = without_end_slashes(folder).cut_last('/')
    name = last else start
    if name is "" | "." | ".." { fail CopyError.no_name(folder) }
    if names.find(name) is some(first) {
      fail CopyError.same_name(first_master: folders[first], second_master: folder)
    }

    names.push(name)
  }

  names
}

// The root keeps its slash.
fn without_end_slashes(path: Str) -> Str {
  trimmed = path.trim_end_chars("/")
  if trimmed.is_empty() { path } else { trimmed }
}

fn resolve(path: Str, working: WorkingFolder) -> Text {
  working.resolve(path) else fail CopyError.unwritable(path, reason: "the working folder changed")
}

fn details_of(path: Str, working: WorkingFolder, follow: Bool) -> Metadata? {
  file_details.metadata(system.any_path(resolve(path, working)), follow) catch io.Error(e) {
    fail CopyError.unwritable(path, reason: "{e.reason}")
  }
}
