// Whole calls on glyphs with curves: their kinds, and the way that they run.

import system { FakeDisk }
import ./fontmasters { Repaired, check_masters_as_drawn, repair_masters, repair_masters_as_drawn }
import ./markup { contour, glyph_file, point, points_of, turned_back }
import ./masters { advice, draw_both, faults_with, two_masters }
import ./report { Report }
import ./shapes { cubic_crescent, quadratic_crescent }
import ./written { Kind, is_cubic }

with Fs, Disk, FileInfo, FileControl = FakeDisk.new()

// ## Kinds of curve

fn arch(kind: Str) -> Text {
  contour([
    point(0, 0),
    point(0, 300, "offcurve"),
    point(400, 300, "offcurve"),
    point(400, 0, kind),
  ])
}

test "a cubic curve doesn't pass against a quadratic one" {
  expect advice(arch("curve"), arch("qcurve")) == ["contour 0 has curves of different kinds"]
  expect advice(arch("qcurve"), arch("curve")) == ["contour 0 has curves of different kinds"]
}

fn stem(kind: Str) -> Text {
  contour([point(0, 0, kind), point(80, 0, kind), point(80, 700, kind), point(0, 700, kind)])
}

test "a contour with no off-curve points has no kind of curve" {
  expect advice(stem("line"), stem(each("qcurve", "curve"))).is_empty()
}

type OnCurve = line | curve | qcurve

// A point is either off the curve in both masters, or has these two types.
type TypesInBoth = List<(OnCurve, OnCurve)?> where it.size <= 8

fn kind_of(written: OnCurve?) -> Kind {
  match written {
    none => :offcurve
    some(:line) => :line
    some(:curve) => :curve
    some(:qcurve) => :qcurve
  }
}

fn parabola(kinds: [Kind], is_open: Bool) -> Text {
  points = List.filled_by(kinds.size, at => point(at, at * at, kinds[at].name))
  contour(if is_open { [point(-1, 1, "move")] + points } else { points })
}

test "the same points pass just if each that's off the curve is of the same kind in both" (
  types: TypesInBoth,
  is_open: Bool,
) {
  (light, bold) = (types.map(both => kind_of(both?.0)), types.map(both => kind_of(both?.1)))
  differences =
    List.filled_by(types.size, at => is_cubic(light, at, is_open) != is_cubic(bold, at, is_open))

  expect advice(parabola(light, is_open), parabola(bold, is_open)).is_empty()
    == not differences.has(true)
}

// ## Directions

// Light's and Bold's. The polygon through Light's points runs clockwise, though its curves don't.
fn each_pair_of_crescents() -> (List<Text>, List<Text>) {
  (light, bold) = each(
    (cubic_crescent(220), cubic_crescent(100)),
    (quadratic_crescent(350), quadratic_crescent(200)),
  )

  (points_of(light), points_of(bold))
}

test "a hairline crescent passes against a bold one, listed or not, and isn't repaired" {
  (light, bold) = each_pair_of_crescents()
  draw_both("paren", contour(light), contour(bold))

  folders = each(two_masters, two_masters.reversed())
  as_drawn = each<List<Text>>([], ["paren"])
  report = Report { compatible: ["paren"], incompatible: [] }
  expect check_masters_as_drawn(folders, as_drawn) == report
  expect repair_masters_as_drawn(folders, "out", as_drawn) == Repaired { repairs: [], report }
}

test "a crescent that really is reversed is reported, and a repair gives it back" {
  (light, bold) = each_pair_of_crescents()
  draw_both("paren", contour(light), contour(turned_back(bold)))
  expect faults_with([]) == ["paren: contour 0 runs the other way"]

  _ = repair_masters(two_masters, "out")
  expect Fs.files["out/Bold/paren.glif"] == glyph_file("paren", contour(bold)).bytes
}

test "a crescent whose curves enclose no area has no direction" {
  (flat, bold) = (points_of(quadratic_crescent(400)), points_of(quadratic_crescent(200)))
  draw_both("paren", contour(flat), contour(each(bold, turned_back(bold))))
  expect not faults_with([]).has("paren: contour 0 runs the other way")
}
