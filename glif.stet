// Reads a glyph's name and outline from GLIF, the XML that a UFO keeps each glyph in.

import ./component { Component }
import ./contour { Contour, Coordinate, Point, PointKind, max_coordinate, max_count }
import ./elements { Invalid, Reader }
import ./glyph { Outline }
import ./scales { Scale, facing_of, mirroring_of }

pub data Glyph { name: Text, outline: Outline }

pub fn parse(source: Str) -> Glyph fails Invalid {
  claim terminates

  var reader = Reader.new(source)
  if not reader.next_child(0) or reader.name != "glyph" {
    fail reader.error("the root element isn't <glyph>")
  }

  name = required(reader, "name")
  format = format_of(reader)

  var outline: Outline? = none
  while reader.next_child(1) {
    decreases reader.remaining()

    match reader.name {
      "outline" => {
        if outline is not none { fail reader.error("the glyph has a second <outline>") }
        outline = read_outline(edit reader, format)
      }
      "advance" | "unicode" | "note" | "image" | "guideline" | "anchor" => {
        if reader.next_child(2, holds_text: true) { fail unexpected(reader) }
      }
      "lib" => {}
      else => fail unexpected(reader)
    }
  }

  // This fails if anything follows the glyph, such as a second one.
  _ = reader.next_child(0)

  Glyph { name, outline: outline else Outline { contours: [] } }
}

pub type Format = one | two

// `glyph` has just read the root's start tag.
pub fn format_of(glyph: Reader) -> Format fails Invalid {
  match glyph.attribute("format") else "2" {
    "1" => :one
    "2" => :two
    // A later format could draw with elements that would be passed over here.
    else => fail glyph.error("the format isn't 1 or 2")
  }
}

// In format 1, an anchor is written as a contour whose only point is a named move. Returns true if
// a contour would be one, were it to end with the point that has just been read, at position `at`.
pub fn ends_an_anchor(point: Reader, point_type: Str, at: Size, format: Format) -> Bool
    fails Invalid {
  // The name is read in either format, so one that's damaged is always an error.
  at == 0 and point_type == "move" and point.attribute("name") is not none and format is :one
}

fn read_outline(edit reader: Reader, format: Format) -> Outline {
  claim if succeeds { reader.remaining() <= old reader.remaining() }

  var outline = Outline { contours: [] }
  while reader.next_child(2) {
    decreases reader.remaining()

    match reader.name {
      "contour" => if read_contour(edit reader, format) is some(contour) {
        if outline.contours.size == max_count {
          fail reader.error("the glyph has too many contours")
        }

        outline.contours.push(contour)
      }
      "component" => {
        if outline.components.size == max_count {
          fail reader.error("the glyph has too many components")
        }

        outline.components.push(read_component(reader))
        require_empty(edit reader, depth: 3)
      }
      else => fail unexpected(reader)
    }
  }

  outline
}

const component_attributes: List<Text> = [
  "base", "xScale", "xyScale", "yxScale", "yScale", "xOffset", "yOffset", "identifier",
]

fn read_component(reader: Reader) -> Component {
  require_known_attributes(reader, component_attributes)
  base = required(reader, "base")
  x = coordinate(reader, "xOffset", if_absent: 0.0)
  y = coordinate(reader, "yOffset", if_absent: 0.0)
  xx = scale(reader, "xScale", if_absent: 1.0)
  xy = scale(reader, "xyScale", if_absent: 0.0)
  yx = scale(reader, "yxScale", if_absent: 0.0)
  yy = scale(reader, "yScale", if_absent: 1.0)
  Component {
    base,
    x,
    y,
    mirroring: mirroring_of(xx, xy, yx, yy),
    facing: facing_of(xx, xy, yx, yy),
  }
}

fn scale(reader: Reader, attribute: Str, if_absent: F64) -> Scale {
  Scale.of(number(reader, attribute, if_absent)) else fail no_number(reader, attribute)
}

const point_attributes: List<Text> = ["x", "y", "type", "smooth", "name", "identifier"]

// Returns none if the contour is really an anchor.
fn read_contour(edit reader: Reader, format: Format) -> Contour? {
  claim if succeeds { reader.remaining() <= old reader.remaining() }

  var contour = Contour { points: [] }, is_anchor = false
  var first_on_curve_type: Text? = none
  while reader.next_child(3) {
    decreases reader.remaining()

    if reader.name != "point" { fail unexpected(reader) }
    require_known_attributes(reader, point_attributes)

    point_type = reader.attribute("type") else "offcurve"
    kind: PointKind = match point_type {
      "offcurve" => :quadratic
      "line" | "qcurve" => :on_curve
      "curve" => {
        make_last_curve_cubic(edit contour.points)
        :on_curve
      }
      "move" => {
        if not contour.points.is_empty() {
          fail reader.error("a move isn't its contour's first point")
        }

        contour.is_open = true
        :on_curve
      }
      else => fail reader.error("a point's type isn't move, line, offcurve, curve or qcurve")
    }

    is_anchor = ends_an_anchor(reader, point_type, at: contour.points.size, format)
    if kind is :on_curve and first_on_curve_type is none { first_on_curve_type = point_type }
    if contour.points.size == max_count { fail reader.error("the contour has too many points") }
    contour.points.push(Point { x: coordinate(reader, "x"), y: coordinate(reader, "y"), kind })

    require_empty(edit reader, depth: 4)
  }

  // A closed contour's last curve ends at its first on-curve point.
  if first_on_curve_type == "curve" { make_last_curve_cubic(edit contour.points) }

  if is_anchor { none } else { contour }
}

// An off-curve point is read as quadratic, until the end of its curve says otherwise.
fn make_last_curve_cubic(edit points: [Point]) {
  for at in reverse 0..points.size {
    if points[at].kind is :on_curve { return }
    points[at].kind = :cubic
  }
}

// Coordinates only decide start points, orders and directions, so whole units are exact enough.
fn coordinate(reader: Reader, attribute: Str, if_absent: F64? = none) -> Coordinate {
  whole = number(reader, attribute, if_absent).round().to_int(-max_coordinate, max_coordinate)
    else fail reader.error(
      "a {reader.name}'s {attribute} isn't within {max_coordinate} units of the origin"
    )

  Coordinate(whole)
}

fn number(reader: Reader, attribute: Str, if_absent: F64?) -> F64 {
  found = if reader.attribute(attribute) is some(text) { text.trim().to_float() } else { if_absent }
  found else fail no_number(reader, attribute)
}

fn no_number(reader: Reader, attribute: Str) -> Invalid {
  reader.error("a {reader.name} has no number for {attribute}")
}

// A misspelled attribute would get its default, so a point might be read as off-curve.
fn require_known_attributes(reader: Reader, known: [Text]) {
  if reader.unknown_attribute(known) is some(name) {
    fail reader.error("the attribute {name} doesn't belong on a {reader.name}")
  }
}

fn required(reader: Reader, attribute: Str) -> Text {
  if reader.attribute(attribute) is some(value) and not value.is_empty() { return value }
  fail reader.error("<{reader.name}> has no {attribute}")
}

// The reader would otherwise pass over whatever is inside a point or a component.
fn require_empty(edit reader: Reader, depth: Size) {
  if reader.next_child(depth) { fail unexpected(reader) }
}

// Skipping an unknown element could lose a point, a contour or the whole outline without a word.
fn unexpected(reader: Reader) -> Invalid { reader.error("<{reader.name}> doesn't belong here") }
