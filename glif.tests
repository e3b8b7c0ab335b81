import ./component { Facing }
import ./shapes { cubic, off, on, sequence }
import ./written { Name, Part, glif_of, outline_of }

fn with_outline(elements: Str, format: Int = 2) -> Text {
  "<glyph name='a' format='{format}'>\n<outline>\n{elements}\n</outline>\n</glyph>"
}

fn with_points(points: Str) -> Text { with_outline("<contour>\n{points}\n</contour>") }

test "a glyph with every part of the format is read" {
  source = """
    \u{feff}<?xml version="1.0" encoding="UTF-8"?>
    <glyph name="a&amp;é" format="2">
      <advance width="500"/>
      <unicode hex="00E9"/>
      <anchor x="250" y="700" name="top"/>
      <outline>
        <contour identifier="one">
          <point x="10" y="-20" type="line" name="start"/>
          <!-- <point x="1" y="1"/> -->
          <point x="30.4" y="40.6"/>
          <point y="6e1" x="50" type="offcurve"></point>
          <point x="70" y="80" type="curve" smooth="yes"/>
        </contour>
        <component base="acute" xOffset="120"/>
        <contour>
          <point x="0" y="0" type="move"/>
          <point x="1" y="2"/>
          <point x="3" y="4" type="qcurve"/>
        </contour>
      </outline>
      <lib><dict><key>old</key><outline><contour/></outline></dict></lib>
    </glyph>
    """

  contours = [
    Contour { points: [on(10, -20), cubic(30, 41), cubic(50, 60), on(70, 80)] },
    Contour { points: [on(0, 0), off(1, 2), on(3, 4)], is_open: true },
  ]

  components = [Component { base: "acute", x: 120 }]
  expect parse(source) == Glyph { name: "a&é", outline: Outline { contours, components } }
}

test "a space has no contours" {
  source = each("<glyph name='space'/>", "<glyph name='space' format='2'><outline/></glyph>")
  expect parse(source) == Glyph { name: "space", outline: Outline { contours: [] } }
}

test "an anchor of format 1 isn't a contour" {
  anchor = "<contour><point x='1' y='2' type='move' name='top'/></contour>"
  expect parse(with_outline(anchor, format: 1)).outline.contours.size == 0
  expect parse(with_outline(anchor, format: 2)).outline.contours.size == 1
  expect parse(with_outline(anchor.replace(" name='top'", ""), format: 1)).outline.contours.size
    == 1
}

test "a glyph that doesn't give its format is read as format 2" {
  anchor = "<contour><point x='1' y='2' type='move' name='top'/></contour>"
  expect parse("<glyph name='a'><outline>{anchor}</outline></glyph>").outline.contours.size == 1
}

test "names are kept letter for letter" {
  glyph = parse("<glyph name=' A '><outline><component base=' B '/></outline></glyph>")
  expect glyph.name == " A " and glyph.outline.components == [Component { base: " B " }]
}

fn read_x(written: Str) -> Int? {
  glyph = parse(with_points("<point x='{written}' y='0'/>")) catch _ { return none }
  Int(glyph.outline.contours[0].points[0].x)
}

test read_x {
  " 7 "         => some(7)
  "2.5"         => some(3)
  "-2.5"        => some(-3)
  "-2.4"        => some(-2)
  "1000000000"  => some(1_000_000_000)
  "-1000000000" => some(-1_000_000_000)
  "1000000001"  => none
  "-1000000001" => none
  ""            => none
}

test "an offset is rounded as a coordinate is" {
  written = each(" 7 ", "2.5", "-2.5", "-2.4", "1000000000.4")
  glyph = parse(with_outline("<component base='b' xOffset='{written}' yOffset='{written}'/>"))
  component = glyph.outline.components[0]
  expect read_x(written) == Int(component.x) and component.y == component.x
}

test "any points that are written are read back" (drawn: List<(Coordinate, Coordinate, Bool)>) {
  points = drawn.map(((x, y, is_on_curve)) => if is_on_curve { on(x, y) } else { off(x, y) })
  written = points.map(
    p => "<point x='{p.x}' y='{p.y}' {if p.kind is :on_curve { "type='qcurve'" } else { "" }}/>"
  )
  expect parse(with_points(written.join("\n"))).outline.contours == [Contour { points }]
}

fn is_read_as(types: Str, letters: Str) -> Bool {
  points = types.words().map(word => "<point x='0' y='0' type='{word}'/>")
  parse(with_points(points.join(""))).outline.contours[0].points == sequence(letters).points
}

test "an off-curve point is cubic just if the next on-curve point along its contour is a curve" {
  expect is_read_as("line offcurve offcurve curve offcurve qcurve offcurve line", "xccxoxox")
  expect is_read_as("offcurve curve offcurve qcurve offcurve", "cxoxc")
  expect is_read_as("offcurve qcurve offcurve curve offcurve", "oxcxo")
  expect is_read_as("move offcurve curve offcurve", "xcxo")
  expect is_read_as("offcurve offcurve offcurve", "ooo")
}

test "any glyph that's written is read back, with each part in its place" (
  name: Name,
  parts: List<Part>,
) {
  expect parse(glif_of(name, parts, format: each(1, 2)))
    == Glyph { name: name.text, outline: outline_of(parts) }
}

test "only a lone named move is an anchor of format 1" {
  points = each(
    "<point x='1' y='2' type='move' name='top'/><point x='3' y='4' type='line'/>",
    "<point x='1' y='2' type='line' name='top'/>",
  )
  expect parse(with_outline("<contour>{points}</contour>", format: 1)).outline.contours.size == 1
}

test "a move's name has to be readable, even in a format that has no such anchors" {
  points = "<point x='1' y='2' type='move' name='&top;'/>"
  expect refusal(with_outline("<contour>{points}</contour>", format: each(1, 2)))
    == "3: the attribute name has an & that doesn't stand for a character"
}

test "a lost byte never loses a point, a contour or a component without a word" {
  whole = with_outline(
    "<contour><point x='1' y='2'></point><point x='3' y='4'/></contour><component base='b'/><contour/>"
  )

  at = each(0..whole.size)
  outline = (parse(whole[..at] + whole[at + 1..]) catch _ { return }).outline
  expect outline.contours.map(contour => contour.points.size) == [2, 0]
  expect outline.components.size == 1
}

fn refusal(source: Str) -> Text {
  _ = parse(source) catch e { return "{e.line}: {e.reason}" }
  "accepted"
}

test "a file that isn't one whole glyph is refused" {
  expect refusal("") == "1: the document ends too soon"
  expect refusal("<glyph name='a'>\n<outline>") == "2: the document ends too soon"
  expect refusal("<plist/>") == "1: the root element isn't <glyph>"
  expect refusal(each("<glyph/>", "<glyph name=''/>")) == "1: <glyph> has no name"
  expect refusal(with_outline("", format: 3)) == "1: the format isn't 1 or 2"
  expect refusal(with_outline("</outline><outline>")) == "3: the glyph has a second <outline>"
  expect refusal("<glyph name='a'/>\n<glyph name='b'/>")
    == "2: more than one root element, or text outside the root element"
}

test "an outline that would have to be guessed at is refused" {
  expect refusal(with_outline("<path/>")) == "3: <path> doesn't belong here"
  expect refusal(with_outline("<component/>")) == "3: <component> has no base"
  expect refusal(with_points("<pont x='0' y='0'/>")) == "4: <pont> doesn't belong here"
  expect refusal(with_points("<point x='0'/>")) == "4: a point has no number for y"
  expect refusal(with_points("<point x='1,5' y='0'/>")) == "4: a point has no number for x"
  expect refusal(with_points("<point x='1e10' y='0'/>"))
    == "4: a point's x isn't within 1000000000 units of the origin"
  expect refusal(with_points("<point x='0' y='0' type='arc'/>"))
    == "4: a point's type isn't move, line, offcurve, curve or qcurve"
  expect refusal(with_points("<point x='0' y='0'/>\n<point x='0' y='0' type='move'/>"))
    == "5: a move isn't its contour's first point"
  expect parse(with_points("<point x='{each("NaN", "inf", "1e999")}' y='0'/>")) fails Invalid {
    line: 4,
    ..,
  }
}

// Returns a glyph that has `content` on its own line, inside one of the outline's elements.
fn with_inside(element: Str, content: Str) -> Text {
  match element {
    "outline" => with_outline("\n{content}")
    "component" => with_outline("<component base='b'>\n{content}</component>")
    "contour" => with_points(content)
    "point" => with_outline("<contour><point x='0' y='0' type='line'>\n{content}</point></contour>")
    else => {
      anchor = "<point x='0' y='0' type='move' name='top'>\n{content}</point>"
      with_outline("<contour>{anchor}</contour>", format: 1)
    }
  }
}

test "an unknown element or stray text is refused at every depth of an outline" {
  element = each("outline", "component", "contour", "point", "anchor")
  expect refusal(with_inside(element, "<foo/>stray")) == "4: <foo> doesn't belong here"
  expect refusal(with_inside(element, "<!-- -->stray")) == "4: text doesn't belong here"
  expect refusal(with_inside(element, "<![CDATA[stray]]>")) != "accepted"
  expect parse(with_inside(element, " <!-- <foo/> -->\t")) == parse(with_inside(element, ""))
}

test "a point, a contour or a component can't hide inside a point or a component" {
  element = each("component", "point", "anchor")
  expect refusal(with_inside(element, "<point x='1' y='1'/>")) == "4: <point> doesn't belong here"
  expect refusal(with_inside(element, "<contour/>")) == "4: <contour> doesn't belong here"
  expect refusal(with_inside(element, "<component base='c'/>"))
    == "4: <component> doesn't belong here"
}

test "a slip of any one letter in a name that the outline depends on is refused" {
  whole = with_outline(
    "<contour><point x='1' y='2' type='curve'/><point x='3' y='4'/></contour><component base='B'/>"
  )

  // An editor's own mistake would be in an element's end tag too.
  name = each("glyph", "outline", "contour", "component", "point", "type", "base", "x", "y")
  at = each(0..name.size)
  slip = name[..at] + each("", "q", name[at..at + 1].upper_ascii()) + name[at + 1..]
  damaged = whole
    .replace("<{name}", "<{slip}")
    .replace("</{name}", "</{slip}")
    .replace(" {name}=", " {slip}=")
  expect parse(damaged) fails Invalid { .. }
}

const in_a_glyph = "advance unicode note image guideline anchor outline lib"
const on_a_point = "x y type smooth name identifier"

test "just the format's own names are taken inside a glyph, and on a point" {
  words = "{in_a_glyph} {on_a_point} glyph contour component point base a:b".words().list()
  word = words[each(0..words.size)]
  name = each<Text>(word, word.upper_ascii(), "{word}s")
  format = each(1, 2)

  (before, after) = each(("", ""), ("<advance/>", "<lib/>"))
  expect refusal("<glyph name='a' format='{format}'>{before}\n<{name}/>{after}</glyph>")
    == if in_a_glyph.words().has(name) { "accepted" } else { "2: <{name}> doesn't belong here" }

  if name == "x" or name == "y" or name == "type" { return }
  point = "<point x='0' {name}='1' y='0' type='{each("move", "line", "offcurve")}'/>"
  expect refusal(with_outline("<contour>{point}</contour>", format))
    == if on_a_point.words().has(name) {
      "accepted"
    } else {
      "3: the attribute {name} doesn't belong on a point"
    }
}

test "a component faces by just those of its scales that are below zero" {
  values = ["-0.001", "-0", "0", "2"]
  (x, xy, yx, y) = (each(0..4), each(0..4), each(0..4), each(0..4))
  scales = "xScale='{values[x]}' xyScale='{values[xy]}' yxScale='{values[yx]}' yScale='{values[y]}'"
  expect parse(with_outline("<component base='b' {scales}/>")).outline.components[0].facing
    == Facing { x: x == 0, xy: xy == 0, yx: yx == 0, y: y == 0 }
}

const component_offsets = "xOffset yOffset"
const component_scales = "xScale xyScale yxScale yScale"

test "just the format's own attributes are taken on a component" {
  known = "{component_offsets} {component_scales} identifier"
  words = "{known} {on_a_point} Base a:b".words().list()
  word = words[each(0..words.size)]
  name = each<Text>(word, word.lower_ascii(), word.upper_ascii(), "{word}s")
  if name == "base" { return }

  expect refusal(with_outline("<component {name}='1' base='b'/>", format: each(1, 2)))
    == if known.words().has(name) {
      "accepted"
    } else {
      "3: the attribute {name} doesn't belong on a component"
    }
}

test "an offset takes just what a coordinate does, and a scale takes any finite number" {
  finite = each("0", " -7 ", "+.5", "6e1", "1000000000.4", "-1000000000.5", "1e300", "1e-300")
  damaged = each("", " ", "abc", "1,5", "1 2", "4px", "nan", "NaN", "inf", "-Infinity", "1e999")
  for name in "{component_offsets} {component_scales}".words() {
    is_too_far = component_offsets.words().has(name) and read_x(finite) is none
    expect refusal(with_outline("<component base='b' {name}='{finite}'/>"))
      == if is_too_far {
        "3: a component's {name} isn't within 1000000000 units of the origin"
      } else {
        "accepted"
      }

    expect refusal(with_outline("<component base='b' {name}='{damaged}'/>"))
      == "3: a component has no number for {name}"
  }
}

test "only a lib can hide an element, though text is passed over in all but the outline" {
  parents = in_a_glyph.words().filter(name => name != "outline")
  parent = parents[each(0..parents.size)]
  text = each("", "a > b &amp; c", "<![CDATA[<outline/>]]>", "a<!-- <b/> --><?c <d/> ?>e")
  (start, end) = ("<glyph name='a' format='{each(1, 2)}'><{parent}>{text}\n", "</{parent}></glyph>")
  expect refusal("{start}{text}{end}") == "accepted"

  children = "{in_a_glyph} contour component point b".words().list()
  child = children[each(0..children.size)]
  for element in ["<{child}/>", "<{child}>\n</{child}>"] {
    expect refusal("{start}{element}{text}{end}")
      == if parent == "lib" { "accepted" } else { "2: <{child}> doesn't belong here" }
  }
}
