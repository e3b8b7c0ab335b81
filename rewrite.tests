import ./markup { box, contour, glyph_file, point, point_with, square }
import ./repairs { plan_repairs }
import ./written { Kind, Spelling, element }

fn file(outline: Str) -> Text { glyph_file("a", outline) }

// Returns the copy of `source`, given the file that it was compared with and what it held then.
fn copy_of(source: Str, reference: Str, compared: Str) -> Text {
  glyph = glif.parse(compared)
  plan = plan_repairs([glif.parse(reference), glyph].map(drawn => Map.of_pairs([
    (glyph.name, drawn.outline),
  ])))
  copy_glyph(source, plan.copy_of(1)).text
}

fn repaired(reference: Str, source: Str) -> Text { copy_of(source, reference, compared: source) }

test "a reversed point takes the next one's type, and keeps all else" {
  (curve, top) = (`type="curve"`, `smooth="yes" name="top"`)
  light = [
    point(0, 0),
    point(100, 0),
    point_with(200, 0, ""),
    point_with(200, 200, ""),
    point_with(100, 200, curve),
    point(0, 200),
  ]

  (low, high) = (point_with(240, 0, ""), point_with(240, 200, "type='offcurve'"))
  corner = point_with(0, 0, "type='&#108;ine'")
  bold = [
    point_with(120, 200, `type="line" ` + top),
    high,
    low,
    point_with(120, 0, curve),
    corner,
    light[5],
  ]
  mended = [
    corner,
    point_with(120, 0, `type="line"`),
    low,
    high,
    point_with(120, 200, "{curve} {top}"),
    light[5],
  ]

  expect repaired(file(contour(light)), file(contour(bold))) == file(contour(mended))
}

fn in_format_1(first: Str, second: Str) -> Text {
  """
    \u{feff}<?xml version='1.0' encoding='UTF-8'?>
    <glyph name='i' format='1'>
      <unicode hex='0069'/>
      <outline>
        {first}
        <!-- between -->
        <contour><point x='140' y='720' type='move' name='top'/></contour>
        {second}
      </outline>
    </glyph>

    """.replace("\n", "\r\n")
}

test "contours change places with their own comments, and all that's between them stays" {
  light = file(contour(box(80, 0, 120, 500)) + contour(box(80, 620, 120, 680)))
  first = Text("<point x='60.40' y='580' type='line'/><!-- the dot -->")
  (dot, stem) = (contour([first] + box(60, 580, 220, 720)[1..]), contour(box(60, 0, 220, 500)))
  expect repaired(light, in_format_1(dot, stem)) == in_format_1(stem, dot)
}

test "contours and components only take the places of their own kind" {
  (stem, dot) = (contour(box(0, 0, 40, 500)), contour(box(0, 600, 40, 640)))
  (e, acute) = ("<component base='e' xOffset='1.50'/>", "<component base='acute'></component>")
  expect repaired(file(stem + dot + e + acute), file("{acute} {dot}\t{e}\n{stem}"))
    == file("{e} {stem}\t{acute}\n{dot}")
}

test "a file that no longer holds what was compared is refused" {
  light = file(contour(square()))
  compared = each(light, file(contour(square().reversed())), file(contour(square(3))))
  expect repaired(light, compared) == light

  edited = each<Text>(
    compared.replace("100", "101"),
    compared.replace("'a'", "'b'"),
    compared[..50],
    file(""),
    file(contour([])),
  )

  expect copy_of(edited, light, compared) fails Stale {}
}

// A line or a curve, by the type of the point that ends it.
data Segment { kind: Kind, controls: Controls, spelling: Spelling }
type Controls = Int where 0 <= it <= 2

// A closed contour, and what has been done to it. `rank` decides where it has been moved to.
data Drawing { segments: List<Segment>, is_reversed: Bool, start: u8, rank: u8 }
  where 3 <= segments.size <= 6

type Drawings = List<Drawing> where it.size <= 4

// Draws the segments along a parabola. Going backward, each ends at the point where it had begun.
fn segment_points(segments: [Segment], left: Int, is_backward: Bool) -> List<Text> {
  var points = List<Text>()
  for at, segment in segments {
    ending = if is_backward { segment } else { segments[(at + segments.size - 1) % segments.size] }
    for step in 0..=segment.controls {
      kind = if ending.kind is :curve | :qcurve { ending.kind.name } else { "line" }
      (x, y) = (left + 30 * points.size, 10 * points.size * points.size)
      attributes = "x='{x}.25' y='{y}'" + if step == 0 { " type='{kind}'" } else { "" }

      // A comment before a point stays where it is, so the test puts its own in.
      spelling = if segment.spelling is :after_comment { Spelling.plain } else { segment.spelling }
      points.push(element("point", attributes, spelling))
    }
  }

  if is_backward { points.reversed() } else { points }
}

// Puts a numbered comment before each element, to show any that doesn't stay.
fn numbered(elements: [Text]) -> Text {
  List.filled_by(elements.size, at => "<!-- {at} é -->\r\n{elements[at]}").join("")
}

test "a file whose contours were reversed, rotated and shuffled gets back the bytes that it had" (
  drawings: Drawings,
) {
  var drawn = List<Text>(), slipped = List<(u8, Text)>()
  for at, drawing in drawings {
    points = segment_points(drawing.segments, 5000 * at, is_backward: false)
    drawn.push("<contour identifier='{at}'>{numbered(points)}</contour>")

    run = segment_points(drawing.segments, 5000 * at, drawing.is_reversed)
    start = drawing.start % run.size
    moved = numbered(run[start..] + run[..start])
    slipped.push((drawing.rank, "<contour identifier='{at}'>{moved}</contour>"))
  }

  source = file(numbered(slipped.sorted_by(((rank, _)) => rank).map(((_, text)) => text)))
  expect repaired(file(numbered(drawn)), source) == file(numbered(drawn))
}
