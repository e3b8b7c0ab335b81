import system { FakeDisk }
import ./masters { link }

with Fs, Disk, FileInfo, FileControl = FakeDisk.new()

fn refusal(destination: Str) -> Text {
  for folder in ["Light", "Bold"] { Fs.write_file("{folder}/sub/a.png", "") }
  _ = survey(["Light", "Bold"], destination, WorkingFolder.now()) catch e { return "{e}" }
  "accepted"
}

test "a copy is named by the last part of its master's path" {
  expect copy_names(["Light", "fonts/Bold.ufo/", "/a/../Black//", "./.hidden", "..."])
    == ["Light", "Bold.ufo", "Black", ".hidden", "..."]
}

test "a path that doesn't end in a name is refused" {
  folder = each<Text>("", "/", "//", ".", "./", "..", "Bold/.", "Bold/sub/../")
  expect copy_names(["Light", folder]) fails CopyError.no_name(named) and named == folder
}

test "two copies can't have one name" {
  expect copy_names(["a/glyphs", "Bold", "b/glyphs/"]) fails CopyError.same_name(
    "a/glyphs",
    "b/glyphs/",
  )
  expect copy_names(["Bold", "Bold"]) fails CopyError.same_name("Bold", "Bold")
}

test "a new name in a folder that's outside the masters is accepted" {
  io.make_folders("Bolder")
  link("link", "Bolder")
  expect refusal(each("out", "out//", "/out", "Bolder/out", "link/out", "Bold/../out"))
    == "accepted"
}

test "a destination that exists is refused, whatever it is" {
  io.make_folders("empty")
  Fs.write_file("file", "")
  link("broken", "gone")
  link("loop", "loop")
  path = each("empty", "file", "broken", "loop", "Bold", ".", "/") + each("", "/")
  expect refusal(path) == "{path}: the destination already exists"
}

test "a destination needs a folder to hold it" {
  Fs.write_file("file", "")
  link("broken", "gone")
  path = each("nowhere/out", "file/out", "broken/out", "nowhere/..", "nowhere/.")
  expect refusal(path) == "{path}: the folder that would hold the destination doesn't exist"
}

test "a destination inside a master is refused, whichever side has the link" {
  io.make_folders("Bold/sub")
  io.make_folders("shared/art")
  link("link", "Bold")
  link("Bold/sub/shared", "../../shared")
  path = each("Bold/out", "Bold/sub/out/", "link/out", "shared/out", "shared/art/out")
  expect refusal(path) == "{path}: the destination would be inside the master Bold"
}
