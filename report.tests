import ./component { Component }
import ./shapes { built_from, sequence, spinner }

// A master whose glyphs each have one contour, with the given sequence of points.
fn master(glyphs: [(Str, Str)]) -> Master {
  Map.of(glyphs, ((name, points)) => (Text(name), Outline { contours: [sequence(points)] }))
}

test "compatible glyphs are listed by name" {
  light = master([("b", "xxx"), ("a", "xoo"), ("B", "xx")])
  bold = master([("B", "xx"), ("a", "xoo"), ("b", "xxx")])
  expect compare_masters([light, bold]) == Report { compatible: ["B", "a", "b"], incompatible: [] }
}

test "incompatible glyphs are listed by name, whichever master has them" {
  report = compare_masters([master([("é", "x"), ("b", "x")]), master([("z", "x"), ("B", "x")])])
  expect report.incompatible.map(glyph => (glyph.name, glyph.reference))
    == [("B", 1), ("b", 0), ("z", 1), ("é", 0)]
}

test "a glyph is reported once, with each master that differs from the first" {
  report = compare_masters(["xoo", "oxo", "xoo", "xo"].map(points => master([("a", points)])))
  expect report.compatible.is_empty()
  expect report.incompatible == [
    IncompatibleGlyph {
      name: "a",
      reference: 0,
      masters: [
        MasterMismatches {
          master: 1,
          mismatches: [:start_point(contour: 0, reference_contour: 0, rotation: 1)],
        },
        MasterMismatches {
          master: 3,
          mismatches: [:point_count(contour: 0, expected: 3, found: 2)],
        },
      ],
    },
  ]
}

test "a glyph that the first master lacks is still compared among the others" {
  report = compare_masters([master([]), master([("a", "xoo")]), master([("a", "xxo")])])
  expect report.incompatible == [
    IncompatibleGlyph {
      name: "a",
      reference: 1,
      masters: [
        MasterMismatches { master: 0, mismatches: [:missing] },
        MasterMismatches { master: 2, mismatches: [:point_sequence(contour: 0)] },
      ],
    },
  ]
}

test "one master has nothing to differ from" {
  expect compare_masters([master([("a", "xoo")])]) == Report { compatible: ["a"], incompatible: [] }
}

fn faults(report: Report) -> List<Text> {
  report.incompatible.map(glyph => "{glyph.name}: {glyph.faulty_components.join(" ")}")
}

fn accented(e: Str) -> Master {
  var glyphs = master([("acute", "xxx"), ("e", e)])
  glyphs["eacute"] = built_from(["e", "acute", "e"])
  glyphs["eacute.alt"] = built_from(["eacute"])
  glyphs
}

test "a glyph is incompatible if one that it's built from is, at any depth" {
  report = compare_masters([accented("xxxx"), accented("xxxxx")])
  expect report.compatible == ["acute"]
  expect faults(report) == ["e: ", "eacute: e", "eacute.alt: eacute"]
  expect report.incompatible.map(glyph => glyph.masters.size) == [1, 0, 0]
}

test "a glyph that's built from no glyph, or leads back to itself, is incompatible in one master" {
  bases: List<(Text, Text)> = [("x", "nope"), ("a", "b"), ("b", "a"), ("c", "a"), ("me", "me")]
  report = compare_masters([Map.of(bases, ((name, base)) => (name, built_from([base])))])
  expect report.compatible.is_empty()
  expect faults(report) == ["a: b", "b: a", "c: a", "me: me", "x: nope"]
}

test "the reference's faulty components are named by first use, beside the masters' mismatches" {
  var regular = master([("ok", "xxx")]), bold = master([("ok", "xxx")])
  regular["x"] = built_from(["z", "ok", "a", "z", "m", "a"])
  bold["x"] = built_from(["a", "only.bold", "z"])

  report = compare_masters([master([("ok", "xxx")]), regular, bold])
  expect faults(report) == ["x: z a m"]
  expect report.incompatible[0].masters.map(listed => listed.master) == [0, 2]
}

// Each glyph is built from the next, and the last from `end`.
fn chain(length: Size, end: [Text]) -> Master {
  var glyphs = Master()
  for at in 1..length { glyphs["{at}"] = built_from(["{at + 1}"]) }
  glyphs["{length}"] = built_from(end)
  glyphs
}

test "a chain of 65,535 glyphs is compatible just if its end is" {
  expect compare_masters([chain(65_535, [])]).compatible.size == 65_535
  expect compare_masters([chain(65_535, ["nope"])]).compatible.size == 0
}

// With so few names, glyphs often share a component or lead back to themselves.
type Letter = a | b | c | d | e | f

data Composite { name: Letter, components: List<Letter>, is_broken: Bool }
  where components.size <= 3

fn composed(glyphs: [Composite], is_bold: Bool) -> Master {
  Map.of(
    glyphs,
    glyph => (
      Text(glyph.name.name),
      Outline {
        contours: [sequence(if is_bold and glyph.is_broken { "xxxx" } else { "xxx" })],
        components: glyph.components.map(letter => Component { base: letter.name }),
      },
    ),
  )
}

// The slow way, which follows every path. `path` is the glyphs that led here.
fn will_interpolate(light: Master, bold: Master, name: Text, path: List<Text>) -> Bool {
  outline = light.get(name) else return false
  bold.get(name) == outline
    and not path.has(name)
    and bases(outline.components)
      .all(component => will_interpolate(light, bold, component, path + [name]))
}

test "just those glyphs pass whose every path of components ends, and meets no mismatch" (
  glyphs: List<Composite>,
) {
  (light, bold) = (composed(glyphs, false), composed(glyphs, each(false, true)))
  report = compare_masters([light, bold])
  expect report.compatible
    == light.keys().sorted().filter(name => will_interpolate(light, bold, name, []))
}

fn waiting(start: Size) -> Master {
  Map.of_pairs([("spinner", spinner(start)), ("wait", built_from(["spinner"]))])
}

test "a listed glyph may turn in any master, and counts as compatible for those built from it" {
  masters = [0, 1, 2, 3].map(waiting)
  expect compare_masters(masters, Set.of<Text>(["spinner"]))
    == Report { compatible: ["spinner", "wait"], incompatible: [] }
}

test "listing a glyph doesn't list its components" {
  masters = [0, 1].map(waiting)
  report = compare_masters(masters, Set.of<Text>(["wait"]))
  expect report == compare_masters(masters)
  expect faults(report) == ["spinner: ", "wait: spinner"]
}

test "a listed glyph is reported for a master that lacks it, and not for one in which it turns" {
  report = compare_masters([Master(), waiting(0), waiting(1)], Set.of<Text>(["spinner"]))
  expect report.incompatible[0] == IncompatibleGlyph {
    name: "spinner",
    reference: 1,
    masters: [MasterMismatches { master: 0, mismatches: [:missing] }],
  }
}
