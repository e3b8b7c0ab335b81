// Whole calls: which files they read, what they refuse, and what a repair returns.

import system { FakeDisk }
import tasks
import ./markup { contour, glyph_file, points_of }
import ./masters { draw }
import ./mismatch { Mismatch }
import ./shapes { sequence }
import ./written { Name, Part, glif_of, outline_of }

with Fs, Disk, FileInfo, FileControl = FakeDisk.new()

// A contour with this sequence of on-curve and cubic points.
fn loop_of(letters: Str) -> Text { contour(points_of(sequence(letters))) }

fn refusal(folders: [Text]) -> Text {
  _ = check_masters(folders) catch e { return "{e}" }
  "accepted"
}

// ## What is read

test "glyphs are matched by their names, whatever their files are called" {
  Fs.write_file("light/A_.glif", glyph_file("A", loop_of("xcc")))
  draw("light", "b", loop_of("xcc"))
  Fs.write_file("bold/capital-a.GLIF", glyph_file("A", loop_of("xcc")))
  draw("bold", "b", loop_of("cxc"))

  report = check_masters(["light", "bold/"])
  expect report.compatible == ["A"]
  expect report.incompatible.map(glyph => glyph.name) == ["b"]
  expect report.incompatible[0].masters[0].mismatches
    == [:start_point(contour: 0, reference_contour: 0, rotation: 1)]
}

data WrittenGlyph { name: Name, parts: List<Part> } where parts.size <= 4

// `own` are the glyphs that differ from the family's, and `lacks` one that the master leaves out.
data WrittenMaster { own: List<WrittenGlyph>, lacks: Name?, is_ufo: Bool } where own.size <= 2

data WrittenFamily { glyphs: List<WrittenGlyph>, masters: List<WrittenMaster> }
  where glyphs.size <= 5 and 1 <= masters.size <= 4

test "what's compared is what the files hold, in the order that the folders were given" (
  family: WrittenFamily,
) {
  var folders = List<Text>(), masters = List<Master>()
  for at, written in family.masters {
    // Neither the folders nor the files are in the order of their names.
    folder = "master{9 - at}"
    layer = if written.is_ufo { "{folder}/glyphs" } else { folder }
    if written.is_ufo { Fs.write_file("{folder}/metainfo.plist", "") }
    Fs.write_file("{layer}/contents.plist", "")

    var master = Master()
    for glyph in family.glyphs + written.own {
      if written.lacks == glyph.name { continue }
      Fs.write_file("{layer}/{glyph.name.name}.glif", glif_of(glyph.name, glyph.parts))
      master[glyph.name.text] = outline_of(glyph.parts)
    }

    folders.push(folder)
    if master.is_empty() {
      expect check_masters(folders) fails :no_glyphs(_)
      return
    }

    expect read_master(folder) == master
    masters.push(master)
  }

  expect check_masters(folders) == compare_masters(masters)
}

test "only the glyph files of a UFO's default layer are read" {
  draw("Light.ufo/glyphs", "a", loop_of("xcc"))
  draw("Light.ufo/glyphs.background", "b", loop_of("xcc"))
  for name in ["metainfo.plist", "glyphs/contents.plist", "glyphs/._a.glif", "glyphs/a.glif~"] {
    Fs.write_file("Light.ufo/{name}", "not a glyph")
  }

  expect check_masters(["Light.ufo", "Light.ufo/glyphs"])
    == Report { compatible: ["a"], incompatible: [] }
}

test "a glyph with every element, and a point with every attribute, passes against its copy" {
  glif = """
    <glyph name='a' format='2'>
      <advance width='500'/><unicode hex='0061'/><note>A note</note><image fileName='a.png'/>
      <guideline y='500'/><anchor x='0' y='0' name='top'/>
      <outline>
        <contour><point x='0' y='0' type='line' smooth='yes' name='n' identifier='i'/></contour>
      </outline>
      <lib><contour><point tpye='own'/></contour></lib>
    </glyph>
    """

  for folder in ["light", "bold"] { Fs.write_file("{folder}/a.glif", glif) }
  expect check_masters(["light", "bold"]).compatible == ["a"]
}

test "a note's text, a lib's outline and a component with every attribute pass against a copy" {
  glif = """
    <glyph name='a'>
      <note>A note</note>
      <outline>
        <component base='b' xScale='1' xyScale='0' yxScale='0.2' yScale='0.75'
          xOffset='12.5' yOffset='-3' identifier='i'/>
      </outline>
      <lib><outline><contour/></outline></lib>
    </glyph>
    """

  for folder in ["light", "bold"] {
    Fs.write_file("{folder}/a.glif", glif)
    draw(folder, "b", loop_of("xcc"))
  }

  expect check_masters(["light", "bold"]).compatible == ["a", "b"]
}

// ## Wrong folders and damaged files

test "a wrong folder doesn't pass as a font with nothing to fix" {
  draw("fonts/light", "a", loop_of("xcc"))
  expect refusal([]) == "no masters were given"
  expect refusal(["fonts"]) == "fonts: the folder has no .glif files"
  expect refusal(["fonts/light", "fonts/blod"]) == "fonts/blod: no such file or folder"
  expect check_masters([each<Text>("", "fonts/light/a.glif")]) fails :unreadable(_, _)
}

test "a UFO without its default layer is refused, even if it has glyph files elsewhere" {
  draw("Light.ufo", "a", loop_of("xcc"))
  Fs.write_file("Light.ufo/metainfo.plist", "")
  expect refusal(["Light.ufo"]) == "Light.ufo/glyphs: no such file or folder"
}

test "a glyph file that's really a folder isn't passed over" {
  draw("light", "a", loop_of("xcc"))
  draw("light/b.glif", "b", loop_of("xcc"))
  expect check_masters(["light"]) fails :unreadable("light/b.glif", _)
}

test "two files for one glyph are refused" {
  draw("light", "a", loop_of("xcc"))
  Fs.write_file("light/a copy.glif", glyph_file("a", loop_of("xcc")))
  expect refusal(["light"]) == "light/a copy.glif and light/a.glif both hold the glyph a"
}

test "a damaged file is named" {
  draw("light", "a", loop_of("xcc"))
  Fs.write_file("light/b.glif", "<glyph name='b'>\n<outline>")
  expect refusal(["light"]) == "light/b.glif:2: the document ends too soon"

  Fs.write_file("light/b.glif", [0xff, 0xfe])
  expect check_masters(["light"]) fails :unreadable("light/b.glif", _)
}

test "a damaged file ends the check wherever it is, even in a glyph that no other master has" {
  folders: List<Text> = ["light", "regular", "bold"]
  for folder in folders {
    for name in ["b", "d"] { draw(folder, name, loop_of("xcc")) }
  }

  path = "{folders[each(0..3)]}/{each("a", "b", "c", "d", "e")}.glif"
  stray = "<point x='0' y='0' type='line'><foo/>stray</point>"
  Fs.write_file(path, "<glyph name='x'><outline><contour>{stray}</contour></outline></glyph>")
  expect refusal(folders) == "{path}:1: <foo> doesn't belong here"
}

test "a slip that every master shares is an error in the first one's file" {
  (content, reason) = each(
    ("<Outline><contour/></Outline>", "<Outline> doesn't belong here"),
    ("<contour><point x='0' y='0'/></contour>", "<contour> doesn't belong here"),
    (
      `<outline><contour><point x="0" y="0" tpye="line"/></contour></outline>`,
      "the attribute tpye doesn't belong on a point",
    ),
  )

  for folder in ["light", "bold"] {
    Fs.write_file("{folder}/a.glif", "<glyph name='a'>\n<advance/>\n{content}\n</glyph>")
  }

  expect refusal(["light", "bold"]) == "light/a.glif:3: {reason}"
}

test "a damaged component, or an element where only text belongs, is an error in the first file" {
  (content, reason) = each(
    (
      `<outline><component base="b" xOfset="4"/></outline>`,
      "the attribute xOfset doesn't belong on a component",
    ),
    (
      `<outline><component base="b" yOffset="abc"/></outline>`,
      "a component has no number for yOffset",
    ),
    (
      `<outline><component base="b" xScale="nan"/></outline>`,
      "a component has no number for xScale",
    ),
    (
      `<outline><component base="b" xOffset="1000000001"/></outline>`,
      "a component's xOffset isn't within 1000000000 units of the origin",
    ),
    ("<advance><outline/></advance>", "<outline> doesn't belong here"),
    ("<note>A <b/> note</note>", "<b> doesn't belong here"),
  )

  for folder in ["light", "bold"] {
    Fs.write_file("{folder}/a.glif", "<glyph name='a'>\n<unicode/>\n{content}\n</glyph>")
    draw(folder, "b", loop_of("xcc"))
  }

  expect refusal(["light", "bold"]) == "light/a.glif:3: {reason}"
}

// ## A failing disk, and a canceled call

test "a failing disk gives the whole report or none" {
  for name in ["a", "b", "c"] {
    draw("light", name, loop_of("xcc"))
    draw("bold", name, loop_of(if name == "b" { "xxcc" } else { "xcc" }))
  }

  whole = check_masters(["light", "bold"])
  simulate(() => {
    report = check_masters(["light", "bold"]) catch :unreadable(_, _) { return }
    expect report == whole
  })
}

test "a canceled check gives no report" {
  draw("light", "a", loop_of("xcc"))
  expect tasks.cancel_when(() => refusal(["light"]), () => {}) == "the check was canceled"
}

// ## Repairs

test "a repair returns what it mended, and the report on the copies, which need no more" {
  for (name, letters) in [("a", "xcc"), ("b", "cxc"), ("c", "xxcc")] {
    draw("fonts/light", name, loop_of("xcc"))
    draw("fonts/bold", name, loop_of(letters))
  }

  repaired = repair_masters(["fonts/light", "fonts/bold/"], "out")
  rotation = Mismatch.start_point(contour: 0, reference_contour: 0, rotation: 1)
  expect repaired.repairs == [Repair { name: "b", master: 1, mended: [rotation] }]
  expect repaired.report.compatible == ["a", "b"]
  expect repaired.report == check_masters(["out/light", "out/bold"])
  expect repair_masters(["out/light", "out/bold"], "again") == Repaired { ..repaired, repairs: [] }
}

test "a repair gives the check's error, whatever else is wrong" {
  draw("light", "a", loop_of("xcc"))
  Fs.write_file("bold/a.glif", "<glyph name='a'>")
  folders = each<List<Text>>([], ["light", "bold"], ["light", "black"], ["light", "."], [""])
  _ = repair_masters(folders, each("out", "light", "nowhere/out")) catch ReadError(e) {
    expect "{e}" == refusal(folders)
    return
  }

  expect false
}
