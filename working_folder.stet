// Remembers the working folder, which a caller may change while it awaits a call.

import io
import system
import ./folder { inside }

// `path` is none if the folder can't be reached from the root, as when a folder above it is closed
// to this user. Relative paths still work there, for as long as it's the working folder.
pub type WorkingFolder { identity: io.Stat?, path: Text? }

// This can't fail, since a call may have no relative path, or another error that comes first.
pub fn WorkingFolder.now() -> WorkingFolder {
  claim never uses files except [files.read]

  path: Text? = io.real_path(".") catch _ { none }
  identity = identity_of(".")
  is_reached = path is some(whole) and are_same(identity_of(whole), identity)
  WorkingFolder { identity, path: if is_reached { path } else { none } }
}

// Returns a path to the place that `path` named in this folder, or none if there's no longer one.
pub fn WorkingFolder.resolve(self, path: Str) -> Text? {
  if is_relative(path) and @path is some(whole) { return inside(whole, path) }
  if @still_applies_to(path) { path } else { none }
}

// False if the path is relative, and this is no longer the working folder.
pub fn WorkingFolder.still_applies_to(self, path: Str) -> Bool {
  not is_relative(path) or are_same(identity_of("."), @identity)
}

// An empty path names nothing, in any folder.
fn is_relative(path: Str) -> Bool { not path.is_empty() and not path.starts_with("/") }

fn identity_of(path: Str) -> io.Stat? {
  io.stat(system.any_path(path)) catch _ { none }
}

fn are_same(a: io.Stat?, b: io.Stat?) -> Bool {
  a is some(first) and b is some(second) and first.is_same_file(second)
}
