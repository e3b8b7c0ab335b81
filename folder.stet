// Reads a master from a folder of .glif files.

import io
import system
import tasks
import ./glif
import ./report { Master }

// Why the masters couldn't be checked. A report that left a file out could pass a broken font, so
// any of these ends the whole check.
pub type ReadError =
  | no_masters
  // The folder has no .glif files, so it's probably the wrong one.
  | no_glyphs(folder: Text)
  | unreadable(path: Text, reason: Text)
  | invalid_glyph(path: Text, line: Int, reason: Text)
  // Two files of one master hold a glyph of this name, and either could be the right one.
  | duplicate_glyph(name: Text, first_path: Text, second_path: Text)
  | canceled

pub ReadError is Shown {
  fn text(self) -> Text {
    match self {
      :no_masters => "no masters were given"
      :no_glyphs(folder) => "{folder}: the folder has no .glif files"
      :unreadable(path, reason) => "{path}: {reason}"
      :invalid_glyph(path, line, reason) => "{path}:{line}: {reason}"
      :duplicate_glyph(name, first, second) => "{first} and {second} both hold the glyph {name}"
      :canceled => "the check was canceled"
    }
  }
}

// `folder` either has the .glif files itself, or is a UFO, whose default layer is then read.
pub fn read_master(folder: Str) -> Master fails ReadError {
  // The master is what's in the glyph files of one listing, which is of the right folder.
  claim if succeeds {
    last read_glyphs(layer, names) returned master
      and identical(master, result)
      and (any list(listed) returned found { listed == layer and found == names })
      and any list(listed) returned found {
        listed == folder
          and layer == if found.has("metainfo.plist") { inside(folder, "glyphs") } else { folder }
      }
  }

  file_names = list(folder)
  layer = inside(folder, layer_name(file_names) else return read_glyphs(folder, file_names))
  read_glyphs(layer, list(layer))
}

// Returns the subfolder that has the glyph files, if a folder with these names is a UFO.
pub fn layer_name(file_names: [Text]) -> Text? {
  if file_names.has("metainfo.plist") { "glyphs" } else { none }
}

fn read_glyphs(folder: Str, file_names: [Text]) -> Master {
  // Each glyph file is read, and its outline is kept under its glyph's name.
  claim if succeeds {
    every file_name in file_names { is_kept(result, folder, file_name) }
  }

  // There's nothing else in the master.
  claim if succeeds {
    every name, outline in result {
      any read_glyph(_) returned glyph { glyph.name == name and glyph.outline == outline }
    }
  }

  claim before read_glyph(path) {
    any file_name in file_names {
      is_glyph_file(file_name) and path == inside(folder, file_name)
    }
  }

  // No file is lost by failing or by sharing a name with another.
  claim if succeeds {
    result.size == file_names.count(is_glyph_file) and result.size > 0
  }

  var master = Master(), path_of = Map<Text, Text>()
  for at, file_name in file_names {
    invariant every i in 0..at { is_kept(master, folder, file_names[i]) }
    invariant every name: Text { master.has(name) == path_of.has(name) }

    if not is_glyph_file(file_name) { continue }

    fail_if_canceled()

    path = inside(folder, file_name)
    glyph = read_glyph(path)
    if path_of.get(glyph.name) is some(first_path) {
      fail ReadError.duplicate_glyph(name: glyph.name, first_path, second_path: path)
    }

    path_of[glyph.name] = path
    master[glyph.name] = glyph.outline
  }

  if master.is_empty() { fail ReadError.no_glyphs(folder) }
  master
}

// True unless it's a glyph file whose outline the master doesn't have under that glyph's name.
spec fn is_kept(master: Master, folder: Str, file_name: Text) -> Bool {
  not is_glyph_file(file_name) or any read_glyph(path) returned glyph {
    path == inside(folder, file_name) and master.get(glyph.name) == glyph.outline
  }
}

// On some disks and in archives, macOS keeps a.glif's attributes in a file named ._a.glif.
pub fn is_glyph_file(file_name: Str) -> Bool {
  file_name.lower_ascii().ends_with(".glif") and not file_name.starts_with("._")
}

fn read_glyph(path: Str) -> glif.Glyph {
  claim if succeeds {
    any io.read_text(from, _) returned source {
      from == system.any_path(path) and glif.parse(source) returns glyph and glyph == result
    }
  }

  source = read_file(system.any_path(path)) catch e { fail unreadable(path, e) }
  glif.parse(source) catch e {
    fail ReadError.invalid_glyph(path, line: e.line, reason: e.reason)
  }
}

// Reading a pipe or a device, which a link could lead to, might never end.
fn read_file(path: Path) -> Text {
  if io.stat(path) is some(found) and found.kind is not :file { fail io.error(path, :not_file) }
  io.read_text(path)
}

pub fn list(folder: Str) -> List<Text> {
  claim if succeeds {
    any io.list_names(from) returned names { from == system.any_path(folder) and names == result }
  }

  io.list_names(system.any_path(folder)) catch e { fail unreadable(folder, e) }
}

pub fn inside(folder: Str, name: Str) -> Text { "{folder.trim_suffix("/")}/{name}" }

// Reads and writes block the caller's thread, so its executor gets a turn between them.
pub fn fail_if_canceled() {
  if not tasks.yield_now() { fail ReadError.canceled }
}

pub fn unreadable(path: Str, error: io.Error) -> ReadError {
  if error.reason is :canceled { :canceled } else { :unreadable(path, reason: "{error.reason}") }
}
