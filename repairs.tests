import ./component { Component }
import ./contour { Contour }
import ./direction { reversed }
import ./glyph { Outline }
import ./report { IncompatibleGlyph, MasterMismatches, Report, compare_masters }
import ./shapes { built_from, circle, on, rectangle, started_at }

fn master_of(glyphs: [(Text, Outline)]) -> Master { Map.of_pairs(glyphs) }

fn square_and_triangle(start: Size, has_fourth_point: Bool = false) -> Outline {
  var triangle = Contour { points: [on(300, 0), on(400, 0), on(350, 100)] }
  if has_fourth_point {
    triangle = Contour { points: triangle.points + [on(320, 50)] }
  }

  Outline { contours: [started_at(rectangle(0, 0, 100, 100), start), triangle] }
}

const by_three = Mismatch.start_point(contour: 0, reference_contour: 0, rotation: 3)

test "a master that can't be repaired doesn't hold another back" {
  light = master_of([("x", square_and_triangle(0))])
  bold = master_of([("x", square_and_triangle(1, has_fourth_point: true))])
  black = master_of([("x", square_and_triangle(1))])

  plan = plan_repairs([light, bold, black])
  expect plan.repairs == [Repair { name: "x", master: 2, mended: [by_three] }]
  expect plan.copies == [light, bold, light]
  expect compare_masters(plan.copies).incompatible[0].masters == [
    MasterMismatches {
      master: 1,
      mismatches: [by_three, :point_count(contour: 1, expected: 3, found: 4)],
    },
  ]
}

test "a glyph that the first master lacks is repaired against the first that has it" {
  bold = master_of([("x", square_and_triangle(0))])
  black = master_of([("x", square_and_triangle(1))])

  plan = plan_repairs([Master(), bold, black])
  expect plan.repairs == [Repair { name: "x", master: 2, mended: [by_three] }]
  lacking = MasterMismatches { master: 0, mismatches: [:missing] }
  expect compare_masters(plan.copies).incompatible
    == [IncompatibleGlyph { name: "x", reference: 1, masters: [lacking] }]
}

fn with_seven(components: List<Component>, has_v: Bool) -> Master {
  var master = master_of([("I", built_from([])), ("VII", Outline { contours: [], components })])
  if has_v { master["V"] = built_from([]) }
  master
}

test "components are put in order even if one is faulty, but not if one is mirrored" {
  has_v = each(true, false)
  v = Component { base: "V" }
  light = with_seven([v, Component { base: "I", x: 700 }, Component { base: "I", x: 1000 }], has_v)
  (near, far) = (Component { base: "I", x: 780 }, Component { base: "I", x: 1150 })

  plan = plan_repairs([light, with_seven([far, near, v], has_v)])
  expect plan.repairs
    == [Repair { name: "VII", master: 1, mended: [:component_order(order: [2, 1, 0])] }]
  expect plan.copies == [light, with_seven([v, near, far], has_v)]

  faulty = IncompatibleGlyph { name: "VII", reference: 0, masters: [], faulty_components: ["V"] }
  expect compare_masters(plan.copies).incompatible == if has_v { [] } else { [faulty] }

  mirrored = with_seven([far, near, Component { ..v, mirroring: :mirrored }], has_v)
  expect plan_repairs([light, mirrored]) == Plan { copies: [light, mirrored], repairs: [] }
}

fn ring(start: Size) -> Outline { Outline { contours: [started_at(circle(100), start)] } }

test "a glyph that's built from a repaired one passes, without a repair of its own" {
  plan =
    plan_repairs([0, 3].map(start => master_of([("o", ring(start)), ("ö", built_from(["o"]))])))
  expect plan.repairs.map(repair => repair.name) == ["o"]
  expect compare_masters(plan.copies) == Report { compatible: ["o", "ö"], incompatible: [] }
}

test "repairs are sorted by the bytes of the name, and then by master" {
  masters = [0, 3, 6].map(start => Map.of(["é", "a", "Z"], name => (Text(name), ring(start))))
  expect plan_repairs(masters).repairs.map(repair => "{repair.name}{repair.master}")
    == ["Z1", "Z2", "a1", "a2", "é1", "é2"]
}

test "a listed glyph is never repaired, and the others still are" {
  light = master_of([("o", ring(0)), ("x", ring(0))])
  slipped = Outline { contours: [each(started_at(circle(100), each(1, 3)), reversed(circle(100)))] }
  bold = master_of([("o", slipped), ("x", ring(3))])
  expect plan_repairs([light, bold]).repairs.map(repair => repair.name) == ["o", "x"]

  expect plan_repairs([light, bold], Set.of<Text>(["o"])) == Plan {
    copies: [light, master_of([("o", slipped), ("x", ring(0))])],
    repairs: plan_repairs([light, bold]).repairs[1..],
  }
}
