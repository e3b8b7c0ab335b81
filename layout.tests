import ./written { Name, Part, glif_of, outline_of }

fn text_at(source: Str, span: Span) -> Text { source[span.start..span.end] }

test "each element is found whole, without what's around it" {
  (first, second) = ("<point x='0' y='0' type = '&#108;ine' />", "<point x='1' y='0'> </point >")
  contour = "<contour identifier='é'> {first} <!-- <point/> --> {second} </contour >"
  component = "<component base='b'><!-- c --></component>"
  source = """
    \u{feff}<glyph name='é'>
      <lib><outline><contour/></outline></lib>
      <outline> {contour} {component} <contour/> </outline>
    </glyph>
    """

  layout = locate(source)
  expect layout.contours.map(found => text_at(source, found.span)) == [contour, "<contour/>"]
  expect layout.components.map(span => text_at(source, span)) == [component]

  points = layout.contours[0].points
  expect points.map(point => text_at(source, point.span)) == [first, second]
  expect points.map(point => point.on_curve.map(kind => (kind.name, text_at(source, kind.span))))
    == [("line", "&#108;ine"), none]
}

test "only what the parser takes for an anchor is left out" {
  name = each("name='top'", "name=''", "")
  points = "<point x='0' y='0' type='{each("move", "line")}' {name}/>"
    + each("", "<point x='1' y='0' type='line'/>")
  format = each("format='1'", "format='2'", "")
  source = "<glyph name='a' {format}><outline><contour>{points}</contour></outline></glyph>"
  expect locate(source).contours.size == glif.parse(source).outline.contours.size
}

test "a layout has the parser's contours, points and components" (name: Name, parts: List<Part>) {
  (layout, outline) = (locate(glif_of(name, parts, format: each(1, 2))), outline_of(parts))
  expect layout.components.size == outline.components.size
  expect layout.contours.map(found => found.points.map(point => point.on_curve is not none))
    == outline.contours.map(drawn => drawn.points.map(point => point.kind is :on_curve))
}
