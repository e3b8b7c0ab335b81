// Reads a glyph's name and outline from GLIF, the XML that a UFO keeps each glyph in.

import scan
import xml
import ./contour { Contour, Coordinate, Point, max_coordinate }
import ./glyph { Outline }

pub data Glyph { name: Text, outline: Outline }

pub data InvalidGlif { line: Int, reason: Text }

pub fn parse(source: Str) -> Glyph fails InvalidGlif {
  var reader = xml.new_reader(source, xml.Limits {})
  read_glyph(edit reader) catch e {
    match e {
      xml.ParseError(error) => fail InvalidGlif { line: error.line, reason: error.kind.message }
      BadElement(bad) => {
        fail InvalidGlif {
          line: scan.position(source, reader.tag_offset()).line,
          reason: bad.reason,
        }
      }
    }
  }
}

// Something is wrong with the element that the reader is at.
type BadElement { reason: Text }

fn read_glyph(edit reader: xml.Reader) -> Glyph {
  if not reader.next_child(0) or reader.local_name != "glyph" {
    fail BadElement { reason: "the root element isn't <glyph>" }
  }

  name = required(reader, "name")
  has_anchor_contours = match reader.attribute("format") else "2" {
    "1" => true
    "2" => false
    // A later format could draw with elements that would be passed over here.
    else => fail BadElement { reason: "the format isn't 1 or 2" }
  }

  var outline: Outline? = none
  while reader.next_child(1) {
    if reader.local_name != "outline" { continue }
    if outline is not none {
      fail BadElement { reason: "the glyph has a second <outline>" }
    }

    outline = read_outline(edit reader, has_anchor_contours)
  }

  // This fails if anything follows the glyph, such as a second one.
  while reader.next() is not none {}

  Glyph { name, outline: outline else Outline { contours: [] } }
}

// In format 1, an anchor is written as a contour whose only point is a named move.
fn read_outline(edit reader: xml.Reader, has_anchor_contours: Bool) -> Outline {
  var outline = Outline { contours: [] }
  while reader.next_child(2) {
    match reader.local_name {
      "contour" => if read_contour(edit reader, has_anchor_contours) is some(contour) {
        outline.contours.push(contour)
      }
      "component" => outline.components.push(required(reader, "base"))
      else => fail unexpected(reader)
    }
  }

  outline
}

// Returns none if the contour is really an anchor.
fn read_contour(edit reader: xml.Reader, may_be_anchor: Bool) -> Contour? {
  var contour = Contour { points: [] }, starts_with_named_move = false
  while reader.next_child(3) {
    if reader.local_name != "point" { fail unexpected(reader) }

    is_on_curve = match reader.attribute("type") else "offcurve" {
      "offcurve" => false
      "line" | "curve" | "qcurve" => true
      "move" => {
        if not contour.points.is_empty() {
          fail BadElement { reason: "a move isn't its contour's first point" }
        }

        contour.is_open = true
        starts_with_named_move = reader.attribute("name") is not none
        true
      }
      else => fail BadElement {
        reason: "a point's type isn't move, line, offcurve, curve or qcurve",
      }
    }

    contour.points.push(Point {
      x: coordinate(reader, "x"),
      y: coordinate(reader, "y"),
      is_on_curve,
    })
  }

  if may_be_anchor and starts_with_named_move and contour.points.size == 1 { none } else { contour }
}

// Coordinates only choose among start points and orders, so whole units are exact enough.
fn coordinate(reader: xml.Reader, axis: Str) -> Coordinate {
  number = reader.attribute(axis)?.trim().to_float()
    else fail BadElement { reason: "a point has no number for {axis}" }
  whole = number.round().to_int(-max_coordinate, max_coordinate) else fail BadElement {
    reason: "a point's {axis} isn't within {max_coordinate} units of the origin",
  }

  Coordinate(whole)
}

fn required(reader: xml.Reader, attribute: Str) -> Text {
  if reader.attribute(attribute) is some(value) and not value.is_empty() { return value }
  fail BadElement { reason: "<{reader.local_name}> has no {attribute}" }
}

// Skipping an unknown element of an outline could lose a point or a contour without a word.
fn unexpected(reader: xml.Reader) -> BadElement {
  BadElement { reason: "<{reader.local_name}> doesn't belong here" }
}
