// Finds where a glyph file's contours, points and components are written. It's a pass of its own,
// so that the check doesn't pay for it.

import ./elements { Invalid, Reader, Span }
import ./glif { Format, ends_an_anchor, format_of }

// Each span is of a whole element, from its start tag to its end.
pub data Layout { contours: List<ContourLayout> = [], components: List<Span> = [] }
pub data ContourLayout { span: Span, points: List<PointLayout> }

// `on_curve` is none for a point that's off the curve.
pub data PointLayout { span: Span, on_curve: PointType? }
pub data PointType { name: Text, span: Span }

// `source` is a file that `glif.parse` accepts. Its contours and components are numbered as there.
pub fn locate(source: Str) -> Layout fails Invalid {
  claim terminates

  var reader = Reader.new(source), layout = Layout {}
  if not reader.next_child(0) { return layout }

  format = format_of(reader)
  while reader.next_child(1) {
    decreases reader.remaining()

    if reader.name == "outline" { return locate_outline(edit reader, format) }
  }

  layout
}

fn locate_outline(edit reader: Reader, format: Format) -> Layout {
  var layout = Layout {}
  while reader.next_child(2) {
    decreases reader.remaining()

    if reader.name == "component" {
      layout.components.push(empty_element(edit reader, depth: 3))
    } else if locate_contour(edit reader, format) is some(contour) {
      layout.contours.push(contour)
    }
  }

  layout
}

// Returns none if the contour is really an anchor.
fn locate_contour(edit reader: Reader, format: Format) -> ContourLayout? {
  claim if succeeds { reader.remaining() <= old reader.remaining() }

  start = reader.tag_offset
  var points = List<PointLayout>(), is_anchor = false
  while reader.next_child(3) {
    decreases reader.remaining()

    on_curve = on_curve_type(reader)
    is_anchor =
      on_curve is some(kind) and ends_an_anchor(reader, kind.name, at: points.size, format)
    points.push(PointLayout { span: empty_element(edit reader, depth: 4), on_curve })
  }

  if is_anchor { return none }
  ContourLayout { span: Span { start, end: reader.offset() }, points }
}

fn on_curve_type(reader: Reader) -> PointType? {
  name = try reader.attribute("type")
  if name == "offcurve" { return none }
  PointType { name, span: try reader.attribute_span("type") }
}

// Reads past a point or a component, which may have an end tag of its own.
fn empty_element(edit reader: Reader, depth: Size) -> Span {
  claim if succeeds { reader.remaining() <= old reader.remaining() }

  start = reader.tag_offset
  _ = reader.next_child(depth)
  Span { start, end: reader.offset() }
}
