import system { FakeDisk }
import ./masters { link }

with Fs, Disk, FileInfo, FileControl = FakeDisk.new()

// Marks each folder with a slash, and each file that the check reads with a star.
fn listed(master: Str) -> List<Text> {
  list_contents(master)
    .map(entry => {
      mark = if entry.details.kind is :folder { "/" } else if entry.holds_glyph { "*" } else { "" }
      "{entry.below}{mark}"
    })
    .sorted()
}

fn refusal(master: Str) -> Text {
  _ = list_contents(master) catch e { return "{e}" }
  "accepted"
}

test "all is listed, and just the files that the check reads hold glyphs" {
  for name in ["a.glif", "._a.glif", "glyphs/b.glif", "glyphs/old/c.glif"] {
    Fs.write_file("bold/{name}", "")
  }

  io.make_folders("bold/empty")
  master = each("bold", "bold/", "./bold//")
  expect listed(master).join(" ")
    == "._a.glif / a.glif* empty/ glyphs/ glyphs/b.glif glyphs/old/ glyphs/old/c.glif"

  Fs.write_file("bold/metainfo.plist", "")
  expect listed(master).filter(name => name.ends_with("*")) == ["glyphs/b.glif*"]
}

test "a link is listed as what it leads to, however many others lead there" {
  Fs.write_file("bold/art/a.png", "")
  Fs.write_file("bol/o.glif", "")
  link("bold/o.glif", "../bol/o.glif")
  link("bold/one", "art")
  link("bold/two", "../bol")
  link("bol/back", "../bold/art")
  link("black", "bold")
  expect listed(each("bold", "black")).join(" ")
    == "/ art/ art/a.png o.glif* one/ one/a.png two/ two/back/ two/back/a.png two/o.glif"
}

test "a broken link is named" {
  Fs.write_file("bold/sub/a.png", "")
  link("bold/sub/link", each("gone", "a.png/gone"))
  expect refusal("bold") == "bold/sub/link: the link is broken"
}

test "a link that leads round in a circle is named" {
  Fs.write_file("fonts/bold/sub/a.png", "")
  link("fonts/bold/sub/link", each("link", ".", "..", "../..", "/"))
  expect refusal("fonts/bold") == "fonts/bold/sub/link: the link leads round in a circle"
}

test "a circle may run through several links, outside the master" {
  for folder in ["bold", "one", "two"] { Fs.write_file("{folder}/a.png", "") }
  link("bold/first", "../one")
  link("one/second", "../two")
  link("two/third", each("../one", "../bold"))
  expect refusal("bold") == "bold/first/second/third: the link leads round in a circle"
}

test "a pipe is named, and so is a link to one" {
  for folder in ["bold", "black"] { Fs.write_file("{folder}/a.png", "") }
  file_details.make_pipe("bold/pipe", 0o600)
  link("black/link", "../bold/pipe")
  expect refusal("bold") == "bold/pipe: it's neither a file nor a folder"
  expect refusal("black") == "black/link: it's neither a file nor a folder"
}

test "a folder that can't be read is named" {
  Fs.write_file("bold/sub/a.png", "")
  Fs.denied = ["bold/sub"]
  expect list_contents("bold") fails ReadError.unreadable("bold/sub", _)
}
