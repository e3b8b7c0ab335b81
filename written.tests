// Generated glyphs for the other tests, as both the text of a file and the outline that it holds.

import ./component { Component }
import ./contour { Contour, Coordinate, Point, PointKind }
import ./glyph { Outline }

pub type Kind = untyped | offcurve | line | curve | qcurve

// Ways to write an element that all mean the same.
pub type Spelling = plain | double_quotes | end_tag | after_comment | extra_attributes

pub data WrittenPoint { x: Coordinate, y: Coordinate, kind: Kind, spelling: Spelling }

pub type Part =
  | closed(List<WrittenPoint>)
  | open(x: Coordinate, y: Coordinate, rest: List<WrittenPoint>)
  | component(base: Name, x: Coordinate?, y: Coordinate?, spelling: Spelling)

// With so few names, masters often share a glyph. Some differ only by case or by how é is encoded.
pub table Name | text: Str  | escaped: Str {
  lower        | "a"        | "a"
  upper        | "A"        | "&#65;"
  composed     | "é"        | "é"
  decomposed   | "e\u{301}" | "e&#x301;"
  markup       | "<&>"      | "&lt;&amp;>"
}

pub fn outline_of(parts: [Part]) -> Outline {
  var contours = List<Contour>(), components = List<Component>()
  for part in parts {
    match part {
      :closed(points) => contours.push(Contour { points: points_of(points, is_open: false) })
      :open(x, y, rest) => {
        start: List<Point> = [Point { x, y, kind: :on_curve }]
        contours.push(Contour { points: start + points_of(rest, is_open: true), is_open: true })
      }
      :component(base, x, y, _) =>
        components.push(Component { base: base.text, x: x else 0, y: y else 0 })
    }
  }

  Outline { contours, components }
}

fn points_of(points: [WrittenPoint], is_open: Bool) -> List<Point> {
  kinds = points.map(point => point.kind)
  List.filled_by(points.size, at => {
    off_curve: PointKind = if is_cubic(kinds, at, is_open) { :cubic } else { :quadratic }
    kind = if kinds[at] is :line | :curve | :qcurve { PointKind.on_curve } else { off_curve }
    Point { x: points[at].x, y: points[at].y, kind }
  })
}

// True if the point is off the curve, and the next one that's on it has the type curve.
pub fn is_cubic(kinds: [Kind], at: Size, is_open: Bool) -> Bool {
  onward = if is_open { copy kinds[at..] } else { kinds[at..] + kinds[..at] }
  kinds[at] is :untyped | :offcurve
    and onward.first_where(kind => kind is :line | :curve | :qcurve) == :curve
}

// The outline is between decoys, which aren't part of it.
pub fn glif_of(name: Name, parts: [Part], format: Int = 2) -> Text {
  decoy = "<contour><point x='1' y='1'/></contour><component base='decoy'/>"
  """
    <?xml version='1.0'?>
    <glyph name='{name.escaped}' format='{format}'>
      <note><![CDATA[</note><outline>{decoy}</outline>]]></note>
      <outline>{parts.map(part_text).join("\r\n")}</outline>
      <lib><outline>{decoy}</outline></lib>
    </glyph>
    """
}

fn part_text(part: Part) -> Text {
  match part {
    :closed([]) => "<contour/>"
    :closed(points) => "<contour>{points.map(point_text).join("")}</contour>"
    :open(x, y, rest) =>
      "<contour><point x='{x}' y='{y}' type='move'/>{rest.map(point_text).join("\n")}</contour>"
    :component(base, x, y, spelling) => element(
      "component",
      "{optional("yOffset", y)}base='{base.escaped}' {optional("xOffset", x)}",
      spelling,
    )
  }
}

fn optional(attribute: Str, value: Coordinate?) -> Text {
  if value is some(given) { "{attribute}='{given}' " } else { "" }
}

fn point_text(point: WrittenPoint) -> Text {
  kind = if point.kind is :untyped { "" } else { "type='{point.kind.name}' " }
  element("point", "{kind}y='{point.y}' x='{point.x}'", point.spelling)
}

pub fn element(name: Str, attributes: Str, spelling: Spelling) -> Text {
  match spelling {
    :plain => "<{name} {attributes}/>"
    :double_quotes => "<{name}\n\t{attributes.replace("'", "\"").replace("=", " = ")} />"
    :end_tag => "<{name} {attributes}> <!-- --> </{name}>"
    :after_comment => "<!-- <{name} {attributes}/> --><{name} {attributes}/>"
    :extra_attributes => if name == "point" {
      "<point name='x=\"9\"/>' {attributes} identifier='type'/>"
    } else {
      "<{name} identifier='base=\"9\"/>' {attributes}/>"
    }
  }
}
