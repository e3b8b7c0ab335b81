import io
import system { FakeDisk }
import tasks
import ./glyph { Mismatch }
import ./markup { contour, glyph_file, point, points_of, square, turned_back, use }
import ./masters { advice, draw, draw_both, faults_with, two_masters }
import ./report { MasterMismatches }
import ./shapes { cubic_crescent, quadratic_crescent, sequence }
import ./written { Kind, Name, Part, glif_of, is_cubic, outline_of }

with Fs, Disk, FileInfo, FileControl = FakeDisk.new()

// A contour with this sequence of on-curve and cubic points.
fn loop_of(letters: Str) -> Text { contour(points_of(sequence(letters))) }

test "glyphs are matched by their names, whatever their files are called" {
  Fs.write_file("light/A_.glif", glyph_file("A", loop_of("xcc")))
  draw("light", "b", loop_of("xcc"))
  Fs.write_file("bold/capital-a.GLIF", glyph_file("A", loop_of("xcc")))
  draw("bold", "b", loop_of("cxc"))

  report = check_masters(["light", "bold/"])
  expect report.compatible == ["A"]
  expect report.incompatible.map(glyph => glyph.name) == ["b"]
  expect report.incompatible[0].masters[0].mismatches
    == [:start_point(contour: 0, reference_contour: 0, rotation: 1)]
}

data WrittenGlyph { name: Name, parts: List<Part> } where parts.size <= 4

// `own` are the glyphs that differ from the family's, and `lacks` one that the master leaves out.
data WrittenMaster { own: List<WrittenGlyph>, lacks: Name?, is_ufo: Bool } where own.size <= 2

data WrittenFamily { glyphs: List<WrittenGlyph>, masters: List<WrittenMaster> }
  where glyphs.size <= 5 and 1 <= masters.size <= 4

test "what's compared is what the files hold, in the order that the folders were given" (
  family: WrittenFamily,
) {
  var folders = List<Text>(), masters = List<Master>()
  for at, written in family.masters {
    // Neither the folders nor the files are in the order of their names.
    folder = "master{9 - at}"
    layer = if written.is_ufo { "{folder}/glyphs" } else { folder }
    if written.is_ufo { Fs.write_file("{folder}/metainfo.plist", "") }
    Fs.write_file("{layer}/contents.plist", "")

    var master = Master()
    for glyph in family.glyphs + written.own {
      if written.lacks == glyph.name { continue }
      Fs.write_file("{layer}/{glyph.name.name}.glif", glif_of(glyph.name, glyph.parts))
      master[glyph.name.text] = outline_of(glyph.parts)
    }

    folders.push(folder)
    if master.is_empty() {
      expect check_masters(folders) fails :no_glyphs(_)
      return
    }

    expect read_master(folder) == master
    masters.push(master)
  }

  expect check_masters(folders) == compare_masters(masters)
}

test "only the glyph files of a UFO's default layer are read" {
  draw("Light.ufo/glyphs", "a", loop_of("xcc"))
  draw("Light.ufo/glyphs.background", "b", loop_of("xcc"))
  for name in ["metainfo.plist", "glyphs/contents.plist", "glyphs/._a.glif", "glyphs/a.glif~"] {
    Fs.write_file("Light.ufo/{name}", "not a glyph")
  }

  expect check_masters(["Light.ufo", "Light.ufo/glyphs"])
    == Report { compatible: ["a"], incompatible: [] }
}

fn refusal(folders: [Text]) -> Text {
  _ = check_masters(folders) catch e { return "{e}" }
  "accepted"
}

test "a wrong folder doesn't pass as a font with nothing to fix" {
  draw("fonts/light", "a", loop_of("xcc"))
  expect refusal([]) == "no masters were given"
  expect refusal(["fonts"]) == "fonts: the folder has no .glif files"
  expect refusal(["fonts/light", "fonts/blod"]) == "fonts/blod: no such file or folder"
  expect check_masters([each<Text>("", "fonts/light/a.glif")]) fails :unreadable(_, _)
}

test "a damaged file is named" {
  draw("light", "a", loop_of("xcc"))
  Fs.write_file("light/b.glif", "<glyph name='b'>\n<outline>")
  expect refusal(["light"]) == "light/b.glif:2: the document ends too soon"

  Fs.write_file("light/b.glif", [0xff, 0xfe])
  expect check_masters(["light"]) fails :unreadable("light/b.glif", _)
}

test "a damaged file ends the check wherever it is, even in a glyph that no other master has" {
  folders: List<Text> = ["light", "regular", "bold"]
  for folder in folders {
    for name in ["b", "d"] { draw(folder, name, loop_of("xcc")) }
  }

  path = "{folders[each(0..3)]}/{each("a", "b", "c", "d", "e")}.glif"
  stray = "<point x='0' y='0' type='line'><foo/>stray</point>"
  Fs.write_file(path, "<glyph name='x'><outline><contour>{stray}</contour></outline></glyph>")
  expect refusal(folders) == "{path}:1: <foo> doesn't belong here"
}

test "a glyph file that's really a folder isn't passed over" {
  draw("light", "a", loop_of("xcc"))
  draw("light/b.glif", "b", loop_of("xcc"))
  expect check_masters(["light"]) fails :unreadable("light/b.glif", _)
}

test "a UFO without its default layer is refused, even if it has glyph files elsewhere" {
  draw("Light.ufo", "a", loop_of("xcc"))
  Fs.write_file("Light.ufo/metainfo.plist", "")
  expect refusal(["Light.ufo"]) == "Light.ufo/glyphs: no such file or folder"
}

test "two files for one glyph are refused" {
  draw("light", "a", loop_of("xcc"))
  Fs.write_file("light/a copy.glif", glyph_file("a", loop_of("xcc")))
  expect refusal(["light"]) == "light/a copy.glif and light/a.glif both hold the glyph a"
}

test "a failing disk gives the whole report or none" {
  for name in ["a", "b", "c"] {
    draw("light", name, loop_of("xcc"))
    draw("bold", name, loop_of(if name == "b" { "xxcc" } else { "xcc" }))
  }

  whole = check_masters(["light", "bold"])
  simulate(() => {
    report = check_masters(["light", "bold"]) catch :unreadable(_, _) { return }
    expect report == whole
  })
}

test "a canceled check gives no report" {
  draw("light", "a", loop_of("xcc"))
  expect tasks.cancel_when(() => refusal(["light"]), () => {}) == "the check was canceled"
}

fn arch(kind: Str) -> Text {
  contour([
    point(0, 0),
    point(0, 300, "offcurve"),
    point(400, 300, "offcurve"),
    point(400, 0, kind),
  ])
}

test "a cubic curve doesn't pass against a quadratic one" {
  expect advice(arch("curve"), arch("qcurve")) == ["contour 0 has curves of different kinds"]
  expect advice(arch("qcurve"), arch("curve")) == ["contour 0 has curves of different kinds"]
}

fn stem(kind: Str) -> Text {
  contour([point(0, 0, kind), point(80, 0, kind), point(80, 700, kind), point(0, 700, kind)])
}

test "a contour with no off-curve points has no kind of curve" {
  expect advice(stem("line"), stem(each("qcurve", "curve"))).is_empty()
}

type OnCurve = line | curve | qcurve

// A point is either off the curve in both masters, or has these two types.
type TypesInBoth = List<(OnCurve, OnCurve)?> where it.size <= 8

fn kind_of(written: OnCurve?) -> Kind {
  match written {
    none => :offcurve
    some(:line) => :line
    some(:curve) => :curve
    some(:qcurve) => :qcurve
  }
}

fn parabola(kinds: [Kind], is_open: Bool) -> Text {
  points = List.filled_by(kinds.size, at => point(at, at * at, kinds[at].name))
  contour(if is_open { [point(-1, 1, "move")] + points } else { points })
}

test "the same points pass just if each that's off the curve is of the same kind in both" (
  types: TypesInBoth,
  is_open: Bool,
) {
  (light, bold) = (types.map(both => kind_of(both?.0)), types.map(both => kind_of(both?.1)))
  differences =
    List.filled_by(types.size, at => is_cubic(light, at, is_open) != is_cubic(bold, at, is_open))

  expect advice(parabola(light, is_open), parabola(bold, is_open)).is_empty()
    == not differences.has(true)
}

test "a slip that every master shares is an error in the first one's file" {
  (content, reason) = each(
    ("<Outline><contour/></Outline>", "<Outline> doesn't belong here"),
    ("<contour><point x='0' y='0'/></contour>", "<contour> doesn't belong here"),
    (
      `<outline><contour><point x="0" y="0" tpye="line"/></contour></outline>`,
      "the attribute tpye doesn't belong on a point",
    ),
  )

  for folder in ["light", "bold"] {
    Fs.write_file("{folder}/a.glif", "<glyph name='a'>\n<advance/>\n{content}\n</glyph>")
  }

  expect refusal(["light", "bold"]) == "light/a.glif:3: {reason}"
}

test "a glyph with every element, and a point with every attribute, passes against its copy" {
  glif = """
    <glyph name='a' format='2'>
      <advance width='500'/><unicode hex='0061'/><note>A note</note><image fileName='a.png'/>
      <guideline y='500'/><anchor x='0' y='0' name='top'/>
      <outline>
        <contour><point x='0' y='0' type='line' smooth='yes' name='n' identifier='i'/></contour>
      </outline>
      <lib><contour><point tpye='own'/></contour></lib>
    </glyph>
    """

  for folder in ["light", "bold"] { Fs.write_file("{folder}/a.glif", glif) }
  expect check_masters(["light", "bold"]).compatible == ["a"]
}

test "a damaged component, or an element where only text belongs, is an error in the first file" {
  (content, reason) = each(
    (
      `<outline><component base="b" xOfset="4"/></outline>`,
      "the attribute xOfset doesn't belong on a component",
    ),
    (
      `<outline><component base="b" yOffset="abc"/></outline>`,
      "a component has no number for yOffset",
    ),
    (
      `<outline><component base="b" xScale="nan"/></outline>`,
      "a component has no number for xScale",
    ),
    (
      `<outline><component base="b" xOffset="1000000001"/></outline>`,
      "a component's xOffset isn't within 1000000000 units of the origin",
    ),
    ("<advance><outline/></advance>", "<outline> doesn't belong here"),
    ("<note>A <b/> note</note>", "<b> doesn't belong here"),
  )

  for folder in ["light", "bold"] {
    Fs.write_file("{folder}/a.glif", "<glyph name='a'>\n<unicode/>\n{content}\n</glyph>")
    draw(folder, "b", loop_of("xcc"))
  }

  expect refusal(["light", "bold"]) == "light/a.glif:3: {reason}"
}

test "a note's text, a lib's outline and a component with every attribute pass against a copy" {
  glif = """
    <glyph name='a'>
      <note>A note</note>
      <outline>
        <component base='b' xScale='1' xyScale='0' yxScale='0.2' yScale='0.75'
          xOffset='12.5' yOffset='-3' identifier='i'/>
      </outline>
      <lib><outline><contour/></outline></lib>
    </glyph>
    """

  for folder in ["light", "bold"] {
    Fs.write_file("{folder}/a.glif", glif)
    draw(folder, "b", loop_of("xcc"))
  }

  expect check_masters(["light", "bold"]).compatible == ["a", "b"]
}

// Saves the glyphs that the tests' components name.
fn draw_bases() {
  dot = contour(square())
  for name in "i I V dot e acute parenleft".words() { draw_both(name, dot, dot) }
}

// Draws the glyph x from these elements, and returns what's said of Bold's.
fn composite_advice(light: [Text], bold: [Text]) -> List<Text> {
  draw_bases()
  advice(light.join(""), bold.join(""))
}

const new_order = "the components should come in the order"

test "two uses of a component that have changed places are put in order" {
  (light, bold) = ([use("i", 0, 0), use("i", 368, 0)], [use("i", 542, 0), use("i", 0, 0)])
  expect composite_advice(light, bold) == ["{new_order} [1, 0]"]
  expect composite_advice(bold, light) == ["{new_order} [1, 0]"]
  expect composite_advice(light, bold.reversed()).is_empty()
}

test "a glyph that's built from one whose components have changed places is at fault too" {
  draw_bases()
  draw_both("y", use("x", 0, 0), use("x", 0, 0))

  (light, bold) = ([use("i", 0, 0), use("i", 368, 0)], [use("i", 542, 0), use("i", 0, 0)])
  draw_both("x", light.join(""), bold.join(""))
  expect check_masters(two_masters).incompatible.map(g => (g.name, g.faulty_components))
    == [("x", []), ("y", ["x"])]

  draw("Bold", "x", bold.reversed().join(""))
  expect check_masters(two_masters).incompatible.is_empty()
}

test "one order covers all the components, unless their names or numbers differ" {
  light = [use("V", 0, 0), use("I", 700, 0), use("I", 1000, 0)]
  (v, near, far) = (use("V", 0, 0), use("I", 780, 0), use("I", 1150, 0))
  expect composite_advice(light, [far, near, v]) == ["{new_order} [2, 1, 0]"]
  expect composite_advice(light, [near, far, v]) == ["{new_order} [2, 0, 1]"]
  expect composite_advice(light, [v, use("V", 780, 0), far])
    == ["the components are [V, V, I], not [V, I, I]"]
}

test "four uses of a dot that have each moved to the next corner are out of order" {
  light = [use("dot", 0, 0), use("dot", 400, 0), use("dot", 400, 400), use("dot", 0, 400)]
  bold = light[1..] + light[..1]
  expect composite_advice(light, bold) == ["{new_order} [3, 0, 1, 2]"]
  expect composite_advice(bold, light) == ["{new_order} [1, 2, 3, 0]"]
}

test "components may slant, start from one place, or cross those of another glyph" {
  (dot, unplaced) = (use("dot", 0, 0), Text("<component base='dot'/>"))
  (light, bold) = each(
    ([dot, use("dot", 0, 400)], [dot, use("dot", 85, 400)]),
    ([unplaced, unplaced], [use("dot", 300, 0), dot]),
    ([use("e", 0, 0), use("acute", 200, 0)], [use("e", 900, 0), use("acute", 0, 0)]),
  )

  expect composite_advice(light, bold).is_empty() and composite_advice(bold, light).is_empty()
}

const is_mirrored = "is mirrored in only one of the masters"

fn parenleft(scales: Str) -> List<Text> { [use("parenleft", 0, 0, scales)] }

test "a component that's mirrored in only one master is a mismatch" {
  (light, bold) = (parenleft("xScale='-1'"), parenleft("xScale='-1' yScale='-1'"))
  expect composite_advice(light, bold) == ["component 0 {is_mirrored}"]
  expect composite_advice(bold, light) == ["component 0 {is_mirrored}"]
}

test "a mirrored component passes against any that's mirrored too, or flat" {
  light = parenleft("xScale='-1'")
  bold =
    parenleft(each("xScale='-0.25'", "xScale='0'", "xScale='0' yScale='0' xyScale='1' yxScale='1'"))

  expect composite_advice(light, bold).is_empty() and composite_advice(bold, light).is_empty()
}

test "mirroring has no say in how the uses that face alike are paired" {
  sheared = "xyScale='2' yxScale='2'"
  light = [use("i", 0, 0, sheared), use("i", each(0, 368), 0)]
  expect composite_advice(light, [use("i", 0, 0), use("i", 542, 0, sheared)])
    == ["component 0 {is_mirrored}", "component 1 {is_mirrored}"]
}

test "no component is called mirrored if the names differ" {
  expect composite_advice(parenleft("xScale='-1'"), parenleft("") + [use("dot", 0, 0)])
    == ["the components are [parenleft, dot], not [parenleft]"]
}

test "the contours' mismatches come first, then the components' order, then the mirrored ones" {
  light = [contour(square()), use("e", 0, 0), use("acute", 200, 0)]
  expect composite_advice(light, [use("acute", 240, 0, "yScale='-1'"), use("e", 0, 0)])
    == ["the glyph has 0 contours, not 1", "{new_order} [1, 0]", "component 0 {is_mirrored}"]
}

// A scale in tenths, if it's given. So few values often make a flat component, as 0.1 × 0.9 and
// 0.3 × 0.3 do, though floats would tell those apart.
type Tenths = Int where -10 <= it <= 10
data Scales { xx: Tenths?, xy: Tenths?, yx: Tenths?, yy: Tenths? }

fn scales_text(scales: Scales) -> Text {
  [("xScale", scales.xx), ("xyScale", scales.xy), ("yxScale", scales.yx), ("yScale", scales.yy)]
    .filter_map(((name, scale)) => scale.map(tenths => "{name}='{F64(tenths) / 10.0}'"))
    .join(" ")
}

// The area of a square once it's been scaled, which is negative if it has turned inside out.
fn scaled_area(scales: Scales) -> Int {
  (scales.xx else 10) * (scales.yy else 10) - (scales.xy else 0) * (scales.yx else 0)
}

fn signs(scales: Scales) -> List<Bool> {
  [scales.xx, scales.xy, scales.yx, scales.yy][..].map(scale => (scale else 0) < 0)
}

// The partner of each of Light's uses, if both masters' go from left to right. If as many face each
// way, it's the leftmost that faces alike and isn't taken.
fn partners_in_a_row(drawn: [(Scales, Scales)]) -> List<Int> {
  unmoved = List<Int>.filled_by(drawn.size, at => at)
  var free = copy unmoved, partners = List<Int>()
  for (light, _) in drawn {
    rank = free.find_where(at => signs(drawn[at].1) == signs(light)) else return unmoved
    partners.push(free.remove(rank))
  }

  partners
}

test "just those components are reported that turn inside out, in the order of their partners" (
  drawn: List<(Scales, Scales)>,
) {
  light = List.filled_by(drawn.size, at => use("dot", 100 * at, 0, scales_text(drawn[at].0)))
  bold = List.filled_by(drawn.size, at => use("dot", 120 * at, 0, scales_text(drawn[at].1)))
  is_backward = each(false, true)
  partners = partners_in_a_row(drawn)
  order = partners.map(at => if is_backward { drawn.size - 1 - at } else { at })

  var expected: List<Text> = if order.is_sorted() { [] } else { ["{new_order} {order}"] }
  for at, partner in partners {
    if scaled_area(drawn[at].0) * scaled_area(drawn[partner].1) < 0 {
      expected.push("component {order[at]} {is_mirrored}")
    }
  }

  expect composite_advice(light, if is_backward { bold.reversed() } else { bold }) == expected
}

test "a repair returns what it mended, and the report on the copies, which need no more" {
  for (name, letters) in [("a", "xcc"), ("b", "cxc"), ("c", "xxcc")] {
    draw("fonts/light", name, loop_of("xcc"))
    draw("fonts/bold", name, loop_of(letters))
  }

  repaired = repair_masters(["fonts/light", "fonts/bold/"], "out")
  rotation = Mismatch.start_point(contour: 0, reference_contour: 0, rotation: 1)
  expect repaired.repairs == [Repair { name: "b", master: 1, mended: [rotation] }]
  expect repaired.report.compatible == ["a", "b"]
  expect repaired.report == check_masters(["out/light", "out/bold"])
  expect repair_masters(["out/light", "out/bold"], "again") == Repaired { ..repaired, repairs: [] }
}

test "a repair gives the check's error, whatever else is wrong" {
  draw("light", "a", loop_of("xcc"))
  Fs.write_file("bold/a.glif", "<glyph name='a'>")
  folders = each<List<Text>>([], ["light", "bold"], ["light", "black"], ["light", "."], [""])
  _ = repair_masters(folders, each("out", "light", "nowhere/out")) catch ReadError(e) {
    expect "{e}" == refusal(folders)
    return
  }

  expect false
}

fn draw_spinner() { draw_both("spinner", contour(square()), contour(square(1))) }

const turned_spinner = "spinner: contour 0 should start at its point 3"

test "a spinner passes if it's listed, once or twice, whichever master is named first" {
  draw_spinner()
  expect faults_with([]) == [turned_spinner]
  expect check_masters_as_drawn(two_masters, []) == check_masters(two_masters)

  as_drawn = each<List<Text>>(["spinner"], ["spinner", "spinner"])
  expect check_masters_as_drawn(each(two_masters, two_masters.reversed()), as_drawn)
    == Report { compatible: ["spinner"], incompatible: [] }
}

test "two dots may trade places and turn if they're listed" {
  draw_both(
    "dots",
    contour(square()) + contour(square(0, 300)),
    contour(square(2, 300)) + contour(square()),
  )
  expect faults_with([]) == [
    "dots: the contours should come in the order [1, 0]",
    "dots: contour 0 should start at its point 2",
  ]

  expect check_masters_as_drawn(two_masters, ["dots"])
    == Report { compatible: ["dots"], incompatible: [] }
}

test "a listed glyph is still reported if it's missing, has another point or runs the other way" {
  draw("Light", "spinner", contour(square()))
  draw_both("other", "", "")
  expect faults_with(["spinner"]) == ["spinner: the glyph is missing"]

  draw("Bold", "spinner", contour(square(1) + [point(50, -20)]))
  expect faults_with(["spinner"]) == ["spinner: contour 0 has 5 points, not 4"]

  draw("Bold", "spinner", contour(turned_back(square())))
  expect faults_with(["spinner"]) == ["spinner: contour 0 runs the other way"]
}

test "a glyph that's built from a spinner passes if the spinner is listed, and not if only it is" {
  draw_spinner()
  draw_both("wait", use("spinner", 0, 0), use("spinner", 0, 0))
  expect check_masters_as_drawn(two_masters, ["spinner"]).compatible == ["spinner", "wait"]
  expect faults_with(["wait"]) == [turned_spinner, "wait: built from spinner"]
}

fn draw_pair() {
  (left, right) = (use("spinner", 0, 0), use("spinner", 300, 0))
  draw_both("pair", left + right, right + left)
}

test "a listed glyph's components may not cross" {
  draw_spinner()
  draw_pair()
  expect check_masters_as_drawn(two_masters, ["spinner", "pair"]).compatible == ["spinner"]
  expect faults_with(["spinner", "pair"]) == ["pair: {new_order} [1, 0]"]
}

test "the first listed name that no master has, letter for letter, is an error" {
  draw_both("o", "", "")
  draw("Bold", "é", "")
  expect faults_with(["é", "o"]) == ["é: the glyph is missing"]

  name = each<Text>("O", "o ", "o.glif", "e\u{301}", "")
  expect check_masters_as_drawn(two_masters, ["o", name, "zero", "A"]) fails UnknownGlyph(e)
    and e.name == name
}

test "an error in reading the masters comes before an unknown name" {
  draw_both("o", "", "")
  Fs.write_file("Bold/v.glif", "<glyph name='v'>")
  expect check_masters_as_drawn(two_masters, ["O"]) fails ReadError.invalid_glyph(
    "Bold/v.glif",
    _,
    _,
  )
  expect check_masters_as_drawn([], ["O"]) fails ReadError.no_masters
}

// True if each master's copy of the glyph's file is the same byte for byte.
fn is_copied_as_it_is(name: Str) -> Bool {
  two_masters.all(folder => {
    Fs.files.get("out/{folder}/{name}.glif") == Fs.files.get("{folder}/{name}.glif")
  })
}

test "a listed glyph that runs the other way isn't repaired, and is still reported" {
  draw_both("spinner", contour(square()), contour(turned_back(square())))
  expect repair_masters_as_drawn(two_masters, "out", ["spinner"])
    == Repaired { repairs: [], report: check_masters_as_drawn(two_masters, ["spinner"]) }
  expect is_copied_as_it_is("spinner")
}

test "a listed glyph's turn isn't repaired, and nor is the order of its components" {
  draw_spinner()
  draw_pair()
  as_drawn: List<Text> = ["spinner", "pair"]
  expect repair_masters_as_drawn(two_masters, "out", as_drawn)
    == Repaired { repairs: [], report: check_masters_as_drawn(two_masters, as_drawn) }
  expect as_drawn.all(name => is_copied_as_it_is(name))
}

test "a repair names an unknown glyph after reading the masters, and before the destination" {
  draw_both("o", "", "")
  destination = each("out", "Light", "Bold/out", "nowhere/out")
  as_drawn: List<Text> = ["o", "O", "zero"]
  expect repair_masters_as_drawn(
    each(two_masters, ["Light", "Light"]),
    destination,
    as_drawn,
  ) fails UnknownGlyph { name: "O" }

  Fs.write_file("Bold/v.glif", "<glyph name='v'>")
  expect repair_masters_as_drawn(two_masters, destination, as_drawn) fails ReadError.invalid_glyph(
    "Bold/v.glif",
    _,
    _,
  )
  expect io.list_names(".") == ["Bold", "Light"]
}

// How Bold's glyph differs from Light's, which is two squares and a triangle.
type Change = same | turned | crossed | reordered | reversed | gains_a_point

// The glyph may be built from one of the others, or from itself.
data Icon { change: Change, base: u8?, is_listed: Bool }
type Icons = List<Icon> where 1 <= it.size <= 5

fn icon_outline(change: Change) -> Text {
  (left, right) = (contour(square()), contour(square(0, 300)))
  triangle = contour([point(600, 0), point(700, 0), point(650, 100)])
  match change {
    :same => left + right + triangle
    :turned => contour(square(1)) + right + triangle
    :crossed => right + left + triangle
    :reordered => triangle + left + right
    :reversed => contour(square().reversed()) + right + triangle
    :gains_a_point => contour(square(1) + [point(50, -20)]) + right + triangle
  }
}

// The mismatches of each glyph that has some and isn't named.
fn mismatches_but_for(names: [Text], report: Report) -> List<(Text, List<MasterMismatches>)> {
  report.incompatible
    .filter(glyph => not names.has(glyph.name) and not glyph.masters.is_empty())
    .map(glyph => (glyph.name, glyph.masters))
}

test "a list only changes what's said of its own glyphs, whose files are copied as they are" (
  icons: Icons,
) {
  var as_drawn = List<Text>()
  for at, icon in icons {
    component = if icon.base is some(base) { use("{Int(base) % icons.size}", 0, 0) } else { "" }
    draw_both("{at}", icon_outline(:same) + component, icon_outline(icon.change) + component)
    if icon.is_listed { as_drawn.push("{at}") }
  }

  (before, after) = (check_masters(two_masters), check_masters_as_drawn(two_masters, as_drawn))
  expect mismatches_but_for(as_drawn, after) == mismatches_but_for(as_drawn, before)
  expect before.compatible.all(name => after.compatible.has(name))

  all_repairs = repair_masters(two_masters, "plain").repairs
  repaired = repair_masters_as_drawn(two_masters, "out", as_drawn)
  expect repaired.repairs == all_repairs.filter(repair => not as_drawn.has(repair.name))
  expect repaired.report == check_masters_as_drawn(["out/Light", "out/Bold"], as_drawn)

  for at, icon in icons {
    source = if icon.is_listed { "Bold" } else { "plain/Bold" }
    expect Fs.files["out/Bold/{at}.glif"] == Fs.files["{source}/{at}.glif"]
    if not icon.is_listed { continue }
    expect after.incompatible.any(glyph => glyph.name == "{at}" and not glyph.masters.is_empty())
      == (icon.change is :reordered | :reversed | :gains_a_point)
  }
}

// Light's and Bold's. The polygon through Light's points runs clockwise, though its curves don't.
fn each_pair_of_crescents() -> (List<Text>, List<Text>) {
  (light, bold) = each(
    (cubic_crescent(220), cubic_crescent(100)),
    (quadratic_crescent(350), quadratic_crescent(200)),
  )

  (points_of(light), points_of(bold))
}

test "a hairline crescent passes against a bold one, listed or not, and isn't repaired" {
  (light, bold) = each_pair_of_crescents()
  draw_both("paren", contour(light), contour(bold))

  folders = each(two_masters, two_masters.reversed())
  as_drawn = each<List<Text>>([], ["paren"])
  report = Report { compatible: ["paren"], incompatible: [] }
  expect check_masters_as_drawn(folders, as_drawn) == report
  expect repair_masters_as_drawn(folders, "out", as_drawn) == Repaired { repairs: [], report }
}

test "a crescent that really is reversed is reported, and a repair gives it back" {
  (light, bold) = each_pair_of_crescents()
  draw_both("paren", contour(light), contour(turned_back(bold)))
  expect faults_with([]) == ["paren: contour 0 runs the other way"]

  _ = repair_masters(two_masters, "out")
  expect Fs.files["out/Bold/paren.glif"] == glyph_file("paren", contour(bold)).bytes
}

test "a crescent whose curves enclose no area has no direction" {
  (flat, bold) = (points_of(quadratic_crescent(400)), points_of(quadratic_crescent(200)))
  draw_both("paren", contour(flat), contour(each(bold, turned_back(bold))))
  expect not faults_with([]).has("paren: contour 0 runs the other way")
}

const turned = "xScale='-1' yScale='-1'"

// An upright dot, and one with these scales that's to its left in Light and its right in Bold.
fn two_dots(scales: Str) -> (List<Text>, List<Text>) {
  upright = use("dot", 300, 0)
  ([upright, use("dot", 280, 0, scales)], [upright, use("dot", 320, 0, scales)])
}

test "an upright use may cross one that's turned or mirrored, and isn't repaired" {
  (light, bold) = two_dots(each(turned, "xScale='-1'"))
  draw_bases()
  draw_both("x", light.join(""), bold.join(""))

  folders = each(two_masters, two_masters.reversed())
  expect check_masters(folders).incompatible.is_empty()
  expect repair_masters(folders, "out").repairs.is_empty()
}

test "an upright use and a turned one that really are out of order are put in order" {
  (light, bold) = two_dots(each(turned, "xScale='-1'"))
  (reference, drawn) = each((light, bold), (bold, light))
  expect composite_advice(reference, drawn.reversed()) == ["{new_order} [1, 0]"]

  expect repair_masters(two_masters, "out").report.incompatible.is_empty()
  expect Fs.files["out/Bold/x.glif"] == glyph_file("x", drawn.join("")).bytes
}

test "the uses that face alike are still paired by their places" {
  light = [use("dot", 0, 0), use("dot", 200, 0, turned), use("dot", 400, 0)]
  bold = [use("dot", 420, 0), use("dot", 210, 0, turned), use("dot", 0, 0)]
  expect composite_advice(light, bold) == ["{new_order} [2, 1, 0]"]
}

test "all of a glyph's uses are paired together unless as many face each way" {
  light = [use("dot", 0, 0), use("dot", 300, 0, "xScale='-1'")]
  expect composite_advice(light, [use("dot", 320, 0), use("dot", 0, 0)])
    == ["{new_order} [1, 0]", "component 0 {is_mirrored}"]
  expect composite_advice(light, [use("dot", 0, 0, "xScale='-1'"), use("dot", 300, 0)])
    == ["{new_order} [1, 0]"]
}
