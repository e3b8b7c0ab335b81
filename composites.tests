// Whole calls on glyphs that are built from components.

import system { FakeDisk }
import ./fontmasters { check_masters, repair_masters }
import ./markup { contour, glyph_file, square, use }
import ./masters { advice, draw, draw_both, two_masters }

with Fs, Disk, FileInfo, FileControl = FakeDisk.new()

// Saves the glyphs that the tests' components name.
fn draw_bases() {
  dot = contour(square())
  for name in "i I V dot e acute parenleft".words() { draw_both(name, dot, dot) }
}

// Draws the glyph x from these elements, and returns what's said of Bold's.
fn composite_advice(light: [Text], bold: [Text]) -> List<Text> {
  draw_bases()
  advice(light.join(""), bold.join(""))
}

const new_order = "the components should come in the order"

const is_mirrored = "is mirrored in only one of the masters"

// ## Order

test "two uses of a component that have changed places are put in order" {
  (light, bold) = ([use("i", 0, 0), use("i", 368, 0)], [use("i", 542, 0), use("i", 0, 0)])
  expect composite_advice(light, bold) == ["{new_order} [1, 0]"]
  expect composite_advice(bold, light) == ["{new_order} [1, 0]"]
  expect composite_advice(light, bold.reversed()).is_empty()
}

test "a glyph that's built from one whose components have changed places is at fault too" {
  draw_bases()
  draw_both("y", use("x", 0, 0), use("x", 0, 0))

  (light, bold) = ([use("i", 0, 0), use("i", 368, 0)], [use("i", 542, 0), use("i", 0, 0)])
  draw_both("x", light.join(""), bold.join(""))
  expect check_masters(two_masters).incompatible.map(g => (g.name, g.faulty_components))
    == [("x", []), ("y", ["x"])]

  draw("Bold", "x", bold.reversed().join(""))
  expect check_masters(two_masters).incompatible.is_empty()
}

test "one order covers all the components, unless their names or numbers differ" {
  light = [use("V", 0, 0), use("I", 700, 0), use("I", 1000, 0)]
  (v, near, far) = (use("V", 0, 0), use("I", 780, 0), use("I", 1150, 0))
  expect composite_advice(light, [far, near, v]) == ["{new_order} [2, 1, 0]"]
  expect composite_advice(light, [near, far, v]) == ["{new_order} [2, 0, 1]"]
  expect composite_advice(light, [v, use("V", 780, 0), far])
    == ["the components are [V, V, I], not [V, I, I]"]
}

test "four uses of a dot that have each moved to the next corner are out of order" {
  light = [use("dot", 0, 0), use("dot", 400, 0), use("dot", 400, 400), use("dot", 0, 400)]
  bold = light[1..] + light[..1]
  expect composite_advice(light, bold) == ["{new_order} [3, 0, 1, 2]"]
  expect composite_advice(bold, light) == ["{new_order} [1, 2, 3, 0]"]
}

test "components may slant, start from one place, or cross those of another glyph" {
  (dot, unplaced) = (use("dot", 0, 0), Text("<component base='dot'/>"))
  (light, bold) = each(
    ([dot, use("dot", 0, 400)], [dot, use("dot", 85, 400)]),
    ([unplaced, unplaced], [use("dot", 300, 0), dot]),
    ([use("e", 0, 0), use("acute", 200, 0)], [use("e", 900, 0), use("acute", 0, 0)]),
  )

  expect composite_advice(light, bold).is_empty() and composite_advice(bold, light).is_empty()
}

// ## Facing

const turned = "xScale='-1' yScale='-1'"

// An upright dot, and one with these scales that's to its left in Light and its right in Bold.
fn two_dots(scales: Str) -> (List<Text>, List<Text>) {
  upright = use("dot", 300, 0)
  ([upright, use("dot", 280, 0, scales)], [upright, use("dot", 320, 0, scales)])
}

test "an upright use may cross one that's turned or mirrored, and isn't repaired" {
  (light, bold) = two_dots(each(turned, "xScale='-1'"))
  draw_bases()
  draw_both("x", light.join(""), bold.join(""))

  folders = each(two_masters, two_masters.reversed())
  expect check_masters(folders).incompatible.is_empty()
  expect repair_masters(folders, "out").repairs.is_empty()
}

test "an upright use and a turned one that really are out of order are put in order" {
  (light, bold) = two_dots(each(turned, "xScale='-1'"))
  (reference, drawn) = each((light, bold), (bold, light))
  expect composite_advice(reference, drawn.reversed()) == ["{new_order} [1, 0]"]

  expect repair_masters(two_masters, "out").report.incompatible.is_empty()
  expect Fs.files["out/Bold/x.glif"] == glyph_file("x", drawn.join("")).bytes
}

test "the uses that face alike are still paired by their places" {
  light = [use("dot", 0, 0), use("dot", 200, 0, turned), use("dot", 400, 0)]
  bold = [use("dot", 420, 0), use("dot", 210, 0, turned), use("dot", 0, 0)]
  expect composite_advice(light, bold) == ["{new_order} [2, 1, 0]"]
}

test "all of a glyph's uses are paired together unless as many face each way" {
  light = [use("dot", 0, 0), use("dot", 300, 0, "xScale='-1'")]
  expect composite_advice(light, [use("dot", 320, 0), use("dot", 0, 0)])
    == ["{new_order} [1, 0]", "component 0 {is_mirrored}"]
  expect composite_advice(light, [use("dot", 0, 0, "xScale='-1'"), use("dot", 300, 0)])
    == ["{new_order} [1, 0]"]
}

// ## Mirroring

fn parenleft(scales: Str) -> List<Text> { [use("parenleft", 0, 0, scales)] }

test "a component that's mirrored in only one master is a mismatch" {
  (light, bold) = (parenleft("xScale='-1'"), parenleft("xScale='-1' yScale='-1'"))
  expect composite_advice(light, bold) == ["component 0 {is_mirrored}"]
  expect composite_advice(bold, light) == ["component 0 {is_mirrored}"]
}

test "a mirrored component passes against any that's mirrored too, or flat" {
  light = parenleft("xScale='-1'")
  bold =
    parenleft(each("xScale='-0.25'", "xScale='0'", "xScale='0' yScale='0' xyScale='1' yxScale='1'"))

  expect composite_advice(light, bold).is_empty() and composite_advice(bold, light).is_empty()
}

test "mirroring has no say in how the uses that face alike are paired" {
  sheared = "xyScale='2' yxScale='2'"
  light = [use("i", 0, 0, sheared), use("i", each(0, 368), 0)]
  expect composite_advice(light, [use("i", 0, 0), use("i", 542, 0, sheared)])
    == ["component 0 {is_mirrored}", "component 1 {is_mirrored}"]
}

test "no component is called mirrored if the names differ" {
  expect composite_advice(parenleft("xScale='-1'"), parenleft("") + [use("dot", 0, 0)])
    == ["the components are [parenleft, dot], not [parenleft]"]
}

test "the contours' mismatches come first, then the components' order, then the mirrored ones" {
  light = [contour(square()), use("e", 0, 0), use("acute", 200, 0)]
  expect composite_advice(light, [use("acute", 240, 0, "yScale='-1'"), use("e", 0, 0)])
    == ["the glyph has 0 contours, not 1", "{new_order} [1, 0]", "component 0 {is_mirrored}"]
}

// A scale in tenths, if it's given. So few values often make a flat component, as 0.1 × 0.9 and
// 0.3 × 0.3 do, though floats would tell those apart.
type Tenths = Int where -10 <= it <= 10

data Scales { xx: Tenths?, xy: Tenths?, yx: Tenths?, yy: Tenths? }

fn scales_text(scales: Scales) -> Text {
  [("xScale", scales.xx), ("xyScale", scales.xy), ("yxScale", scales.yx), ("yScale", scales.yy)]
    .filter_map(((name, scale)) => scale.map(tenths => "{name}='{F64(tenths) / 10.0}'"))
    .join(" ")
}

// The area of a square once it's been scaled, which is negative if it has turned inside out.
fn scaled_area(scales: Scales) -> Int {
  (scales.xx else 10) * (scales.yy else 10) - (scales.xy else 0) * (scales.yx else 0)
}

fn signs(scales: Scales) -> List<Bool> {
  [scales.xx, scales.xy, scales.yx, scales.yy][..].map(scale => (scale else 0) < 0)
}

// The partner of each of Light's uses, if both masters' go from left to right. If as many face each
// way, it's the leftmost that faces alike and isn't taken.
fn partners_in_a_row(drawn: [(Scales, Scales)]) -> List<Int> {
  unmoved = List<Int>.filled_by(drawn.size, at => at)
  var free = copy unmoved, partners = List<Int>()
  for (light, _) in drawn {
    rank = free.find_where(at => signs(drawn[at].1) == signs(light)) else return unmoved
    partners.push(free.remove(rank))
  }

  partners
}

test "just those components are reported that turn inside out, in the order of their partners" (
  drawn: List<(Scales, Scales)>,
) {
  light = List.filled_by(drawn.size, at => use("dot", 100 * at, 0, scales_text(drawn[at].0)))
  bold = List.filled_by(drawn.size, at => use("dot", 120 * at, 0, scales_text(drawn[at].1)))
  is_backward = each(false, true)
  partners = partners_in_a_row(drawn)
  order = partners.map(at => if is_backward { drawn.size - 1 - at } else { at })

  var expected: List<Text> = if order.is_sorted() { [] } else { ["{new_order} {order}"] }
  for at, partner in partners {
    if scaled_area(drawn[at].0) * scaled_area(drawn[partner].1) < 0 {
      expected.push("component {order[at]} {is_mirrored}")
    }
  }

  expect composite_advice(light, if is_backward { bold.reversed() } else { bold }) == expected
}
