// Whole calls with a list of the glyphs that are meant to turn.

import io
import system { FakeDisk }
import ./folder { ReadError }
import ./fontmasters {
  Repaired, check_masters, check_masters_as_drawn, repair_masters, repair_masters_as_drawn,
}
import ./markup { contour, point, square, turned_back, use }
import ./masters { draw, draw_both, faults_with, two_masters }
import ./report { MasterMismatches, Report }

with Fs, Disk, FileInfo, FileControl = FakeDisk.new()

fn draw_spinner() { draw_both("spinner", contour(square()), contour(square(1))) }

fn draw_pair() {
  (left, right) = (use("spinner", 0, 0), use("spinner", 300, 0))
  draw_both("pair", left + right, right + left)
}

const turned_spinner = "spinner: contour 0 should start at its point 3"

// ## The check

test "a spinner passes if it's listed, once or twice, whichever master is named first" {
  draw_spinner()
  expect faults_with([]) == [turned_spinner]
  expect check_masters_as_drawn(two_masters, []) == check_masters(two_masters)

  as_drawn = each<List<Text>>(["spinner"], ["spinner", "spinner"])
  expect check_masters_as_drawn(each(two_masters, two_masters.reversed()), as_drawn)
    == Report { compatible: ["spinner"], incompatible: [] }
}

test "two dots may trade places and turn if they're listed" {
  draw_both(
    "dots",
    contour(square()) + contour(square(0, 300)),
    contour(square(2, 300)) + contour(square()),
  )
  expect faults_with([]) == [
    "dots: the contours should come in the order [1, 0]",
    "dots: contour 0 should start at its point 2",
  ]

  expect check_masters_as_drawn(two_masters, ["dots"])
    == Report { compatible: ["dots"], incompatible: [] }
}

test "a listed glyph is still reported if it's missing, has another point or runs the other way" {
  draw("Light", "spinner", contour(square()))
  draw_both("other", "", "")
  expect faults_with(["spinner"]) == ["spinner: the glyph is missing"]

  draw("Bold", "spinner", contour(square(1) + [point(50, -20)]))
  expect faults_with(["spinner"]) == ["spinner: contour 0 has 5 points, not 4"]

  draw("Bold", "spinner", contour(turned_back(square())))
  expect faults_with(["spinner"]) == ["spinner: contour 0 runs the other way"]
}

test "a glyph that's built from a spinner passes if the spinner is listed, and not if only it is" {
  draw_spinner()
  draw_both("wait", use("spinner", 0, 0), use("spinner", 0, 0))
  expect check_masters_as_drawn(two_masters, ["spinner"]).compatible == ["spinner", "wait"]
  expect faults_with(["wait"]) == [turned_spinner, "wait: built from spinner"]
}

test "a listed glyph's components may not cross" {
  draw_spinner()
  draw_pair()
  expect check_masters_as_drawn(two_masters, ["spinner", "pair"]).compatible == ["spinner"]
  expect faults_with(["spinner", "pair"])
    == ["pair: the components should come in the order [1, 0]"]
}

// ## The repair

// True if each master's copy of the glyph's file is the same byte for byte.
fn is_copied_as_it_is(name: Str) -> Bool {
  two_masters.all(folder => {
    Fs.files.get("out/{folder}/{name}.glif") == Fs.files.get("{folder}/{name}.glif")
  })
}

test "a listed glyph that runs the other way isn't repaired, and is still reported" {
  draw_both("spinner", contour(square()), contour(turned_back(square())))
  expect repair_masters_as_drawn(two_masters, "out", ["spinner"])
    == Repaired { repairs: [], report: check_masters_as_drawn(two_masters, ["spinner"]) }
  expect is_copied_as_it_is("spinner")
}

test "a listed glyph's turn isn't repaired, and nor is the order of its components" {
  draw_spinner()
  draw_pair()
  as_drawn: List<Text> = ["spinner", "pair"]
  expect repair_masters_as_drawn(two_masters, "out", as_drawn)
    == Repaired { repairs: [], report: check_masters_as_drawn(two_masters, as_drawn) }
  expect as_drawn.all(name => is_copied_as_it_is(name))
}

// ## Unknown names

test "the first listed name that no master has, letter for letter, is an error" {
  draw_both("o", "", "")
  draw("Bold", "é", "")
  expect faults_with(["é", "o"]) == ["é: the glyph is missing"]

  name = each<Text>("O", "o ", "o.glif", "e\u{301}", "")
  expect check_masters_as_drawn(two_masters, ["o", name, "zero", "A"]) fails UnknownGlyph(e)
    and e.name == name
}

test "an error in reading the masters comes before an unknown name" {
  draw_both("o", "", "")
  Fs.write_file("Bold/v.glif", "<glyph name='v'>")
  expect check_masters_as_drawn(two_masters, ["O"]) fails ReadError.invalid_glyph(
    "Bold/v.glif",
    _,
    _,
  )
  expect check_masters_as_drawn([], ["O"]) fails ReadError.no_masters
}

test "a repair names an unknown glyph after reading the masters, and before the destination" {
  draw_both("o", "", "")
  destination = each("out", "Light", "Bold/out", "nowhere/out")
  as_drawn: List<Text> = ["o", "O", "zero"]
  expect repair_masters_as_drawn(
    each(two_masters, ["Light", "Light"]),
    destination,
    as_drawn,
  ) fails UnknownGlyph { name: "O" }

  Fs.write_file("Bold/v.glif", "<glyph name='v'>")
  expect repair_masters_as_drawn(two_masters, destination, as_drawn) fails ReadError.invalid_glyph(
    "Bold/v.glif",
    _,
    _,
  )
  expect io.list_names(".") == ["Bold", "Light"]
}

// ## Any list

// How Bold's glyph differs from Light's, which is two squares and a triangle.
type Change = same | turned | crossed | reordered | reversed | gains_a_point

// The glyph may be built from one of the others, or from itself.
data Icon { change: Change, base: u8?, is_listed: Bool }

type Icons = List<Icon> where 1 <= it.size <= 5

fn icon_outline(change: Change) -> Text {
  (left, right) = (contour(square()), contour(square(0, 300)))
  triangle = contour([point(600, 0), point(700, 0), point(650, 100)])
  match change {
    :same => left + right + triangle
    :turned => contour(square(1)) + right + triangle
    :crossed => right + left + triangle
    :reordered => triangle + left + right
    :reversed => contour(square().reversed()) + right + triangle
    :gains_a_point => contour(square(1) + [point(50, -20)]) + right + triangle
  }
}

// The mismatches of each glyph that has some and isn't named.
fn mismatches_but_for(names: [Text], report: Report) -> List<(Text, List<MasterMismatches>)> {
  report.incompatible
    .filter(glyph => not names.has(glyph.name) and not glyph.masters.is_empty())
    .map(glyph => (glyph.name, glyph.masters))
}

test "a list only changes what's said of its own glyphs, whose files are copied as they are" (
  icons: Icons,
) {
  var as_drawn = List<Text>()
  for at, icon in icons {
    component = if icon.base is some(base) { use("{Int(base) % icons.size}", 0, 0) } else { "" }
    draw_both("{at}", icon_outline(:same) + component, icon_outline(icon.change) + component)
    if icon.is_listed { as_drawn.push("{at}") }
  }

  (before, after) = (check_masters(two_masters), check_masters_as_drawn(two_masters, as_drawn))
  expect mismatches_but_for(as_drawn, after) == mismatches_but_for(as_drawn, before)
  expect before.compatible.all(name => after.compatible.has(name))

  all_repairs = repair_masters(two_masters, "plain").repairs
  repaired = repair_masters_as_drawn(two_masters, "out", as_drawn)
  expect repaired.repairs == all_repairs.filter(repair => not as_drawn.has(repair.name))
  expect repaired.report == check_masters_as_drawn(["out/Light", "out/Bold"], as_drawn)

  for at, icon in icons {
    source = if icon.is_listed { "Bold" } else { "plain/Bold" }
    expect Fs.files["out/Bold/{at}.glif"] == Fs.files["{source}/{at}.glif"]
    if not icon.is_listed { continue }
    expect after.incompatible.any(glyph => glyph.name == "{at}" and not glyph.masters.is_empty())
      == (icon.change is :reordered | :reversed | :gains_a_point)
  }
}
