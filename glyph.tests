import math { tau }
import ./contour { Coordinate, Point, PointKind }
import ./direction { area_sign }
import ./shapes { built_from, circle, on, opened, rectangle, sequence, started_at }

fn mismatches(reference: [Contour], contours: [Contour]) -> List<Mismatch> {
  compare(Outline { contours: reference }, Outline { contours })
}

test "outlines that differ only in weight match" {
  expect mismatches([circle(300), circle(280)], [circle(340), circle(180)]).is_empty()
  expect mismatches([], []).is_empty()
}

test "contours aren't compared if one is missing" {
  expect mismatches([circle(300), circle(280)], [sequence("xxx")])
    == [:contour_count(expected: 2, found: 1)]
}

test "each contour's mismatch is reported" {
  reference = [sequence("xxx"), sequence("xxooxx"), sequence("xx"), sequence("xxoo"), circle(9)]
  contours = [
    sequence("xxxxx"),
    sequence("xoxoxx"),
    opened(sequence("xx")),
    sequence("oxxo"),
    circle(5),
  ]
  expect mismatches(reference, contours) == [
    :point_count(contour: 0, expected: 3, found: 5),
    :point_sequence(contour: 1),
    :open_or_closed(contour: 2, is_open: true),
    :start_point(contour: 3, reference_contour: 3, rotation: 1),
  ]
}

test "a rotation lines up the kinds of curve too" {
  expect mismatches([sequence("xccxoo")], [sequence("xooxcc")]) == [:start_point(0, 0, 3)]
}

test "the kinds of curve are only blamed if nothing else keeps a start from fitting" {
  expect mismatches([sequence("xccxx")], [sequence(each("xooxx", "oxxxo"))]) == [:curve_kind(0)]
  expect mismatches([sequence("xccxx")], [sequence("xoxox")]) == [:point_sequence(0)]

  arch = opened(sequence("xccxoox"))
  expect mismatches([arch], [opened(sequence("xooxccx"))]) == [:curve_kind(0)]
  expect mismatches([arch], [opened(sequence("xxccxoo"))]) == [:point_sequence(0)]
}

test "a contour that repeats the reference's sequence twice gets no rotation" {
  expect mismatches([sequence("xoo")], [sequence("oxooxo")])
    == [:point_count(contour: 0, expected: 3, found: 6)]
}

test "a stem that starts at another corner is a mismatch" {
  expect mismatches([rectangle(0, 0, 20, 700)], [started_at(rectangle(0, 0, 140, 700), 3)])
    == [:start_point(contour: 0, reference_contour: 0, rotation: 1)]
}

// A round contour of straight lines, leaning to the right by `slant` units for each one of height.
fn polygon(corners: Size, slant: F64) -> Contour {
  points = List.filled_by(corners, at => {
    angle = tau * F64(at) / F64(corners)
    (x, y) = (300.0 * angle.cos(), 300.0 * angle.sin())
    on(
      Coordinate((x + slant * y).round().to_int_clamped(-999, 999)),
      Coordinate(y.round().to_int_clamped(-999, 999)),
    )
  })

  Contour { points }
}

test "a slanted master keeps its start, however many points it has" {
  corners = each(4, 16, 60, 200)
  expect mismatches([polygon(corners, 0.0)], [polygon(corners, each(0.2, 0.5))]).is_empty()
}

test "a start that's out by a sixteenth of a turn is a mismatch" {
  step = each(1, 10)
  expect mismatches([polygon(16 * step, 0.0)], [started_at(polygon(16 * step, 0.0), step)])
    == [:start_point(contour: 0, reference_contour: 0, rotation: 15 * step)]
}

// A circle with a point at each degree, leaning to the right by `slant` degrees.
fn dial(radius: F64, center: Coordinate, slant: F64 = 0.0) -> Contour {
  whole = List.filled_by(360, at => {
    angle = F64(at).to_radians()
    [angle.cos() + slant.to_radians().tan() * angle.sin(), angle.sin()].map(
      part => Coordinate(center + (radius * part).round().to_int_clamped(-9_999_999, 9_999_999))
    )
  })

  Contour { points: whole.map(xy => on(xy[0], xy[1])) }
}

test "a start that's moved by any amount is a mismatch, at any size and in any place" {
  radius = each(300.0, 900_000.0)
  moved = dial(radius * each(1.0, 2.0), each<Coordinate>(0, -900_000_000))
  start = each(1, 14, 15, 20, 21, 339, 340, 359)
  expect mismatches([dial(radius, 0)], [started_at(moved, start)])
    == [:start_point(contour: 0, reference_contour: 0, rotation: 360 - start)]
}

test "a slant of 35 degrees passes and one of 36 doesn't, at any size and in any place" {
  (radius, center) = (each(300.0, 900_000.0), each<Coordinate>(0, -900_000_000))
  expect mismatches([dial(radius, 0)], [dial(radius, center, each(35.0, -35.0))]).is_empty()
  expect mismatches([dial(radius, 0)], [dial(radius, center, 36.0)]) == [:start_point(0, 0, 20)]
}

test "a circle that's twice as wide may only be slanted by 26 degrees" {
  expect mismatches([dial(300.0, 0)], [dial(600.0, 0, 26.0)]).is_empty()
  expect mismatches([dial(300.0, 0)], [dial(600.0, 0, 27.0)]) == [:start_point(0, 0, 14)]
}

test "a much larger master doesn't hide a turn" {
  (small, large) = (dial(100.0, 0), started_at(dial(10_000.0, 0), 21))
  expect mismatches([small], [large]) == [:start_point(0, 0, 339)]
  expect mismatches([large], [small]) == [:start_point(0, 0, 21)]
}

test "components have to be the same, in the same order" {
  reference = built_from(["a", "acute"])
  expect compare(reference, reference).is_empty()
  expect compare(reference, built_from(["acute", "a"])) == [:component_order([1, 0])]

  found = each<List<Text>>([], ["a"], ["a", "grave"], ["a", "a"], ["acute", "a", "a"])
  expect compare(reference, built_from(found)) == [:components(expected: ["a", "acute"], found)]
}

test "contours that are out of order still get their rotations" {
  reference = [circle(100), rectangle(0, 0, 20, 700)]
  contours = [rectangle(0, 0, 140, 700), started_at(circle(150), 3)]
  expect mismatches(reference, contours)
    == [:contour_order([1, 0]), :start_point(contour: 1, reference_contour: 0, rotation: 9)]
}

test "a contour that has gained a point isn't rotated to match its neighbor" {
  reference = [sequence("xxoo"), sequence("xxxoo")]
  expect mismatches(reference, [sequence("xxoox"), sequence("xxxxoo")]) == [
    :point_count(contour: 0, expected: 4, found: 5),
    :point_count(contour: 1, expected: 5, found: 6),
  ]
}

fn words(mismatch: Mismatch) -> Text { "{mismatch}" }

test words {
  :missing                           => "the glyph is missing"
  :components(["a", "acute"], ["a"]) => "the components are [a], not [a, acute]"
  :contour_count(2, 1)               => "the glyph has 1 contour, not 2"
  :contour_order([1, 0])             => "the contours should come in the order [1, 0]"
  :point_count(1, 4, 5)              => "contour 1 has 5 points, not 4"
  :open_or_closed(1, true)           => "contour 1 is open, not closed"
  :open_or_closed(1, false)          => "contour 1 is closed, not open"
  :point_sequence(1)                 => "contour 1 has another sequence of on-curve and off-curve points"
  :start_point(1, 0, 3)              => "contour 1 should start at its point 3"
  :direction(1)                      => "contour 1 runs the other way"
  :curve_kind(1)                     => "contour 1 has curves of different kinds"
  :component_order([1, 0])           => "the components should come in the order [1, 0]"
  :mirrored(1)                       => "component 1 is mirrored in only one of the masters"
}

// Small coordinates and short contours make ties and look-alike contours common.
type Small = i32 where 0 <= it <= 3
data PointInBoth { kind: PointKind, light: (Small, Small), bold: (Small, Small) }

data ContourInBoth { points: List<PointInBoth>, bold_start: u8, bold_place: u8 }
  where points.size <= 6

fn in_light(both: ContourInBoth) -> Contour {
  Contour { points: both.points.map(p => Point { x: p.light.0, y: p.light.1, kind: p.kind }) }
}

fn in_bold(both: ContourInBoth) -> Contour {
  points = both.points.map(p => Point { x: p.bold.0, y: p.bold.1, kind: p.kind })
  started_at(Contour { points }, Int(both.bold_start) % (points.size + 1))
}

// Mirroring a contour changes its direction, and keeps its sequence.
fn running_as_in_light(both: ContourInBoth) -> Contour {
  bold = in_bold(both)
  if area_sign(bold) * area_sign(in_light(both)) >= 0 { return bold }
  Contour { points: bold.points.map(p => Point { ..p, x: 3 - p.x }) }
}

// Does all that's suggested. Returns true if that reversed a contour, whose start is then
// unchecked.
fn follow_suggestions(light: [Contour], edit bold: List<Contour>) -> Bool {
  var order = List.filled_by(bold.size, at => at), has_reversed = false
  for mismatch in mismatches(light, copy bold) {
    match mismatch {
      :contour_order(suggested) => order = suggested.map(at => Int(at))
      :start_point(at, _, rotation) => bold[at] = started_at(bold[at], rotation)
      :direction(at) => {
        bold[at] = backward(bold[at])
        has_reversed = true
      }
      else => panic("a shuffle can't cause this mismatch")
    }
  }

  bold = order.map(at => bold[at])
  has_reversed
}

test "following the suggestions fixes any outline that was only shuffled" (
  drawn: List<ContourInBoth>,
) {
  light = drawn.map(in_light)
  var bold = drawn.sorted_by(both => both.bold_place).map(running_as_in_light)

  // A contour may be closest to a look-alike that runs the other way.
  while follow_suggestions(light, edit bold) {}
  expect mismatches(light, bold).is_empty() and mismatches(bold, light).is_empty()
}

test "four dots that have each moved to the next corner are out of order" {
  corners: List<(Coordinate, Coordinate)> = [(0, 0), (300, 0), (300, 300), (0, 300)]
  light = corners.map(((x, y)) => rectangle(x, y, x + 40, y + 40))
  bold = corners.map(((x, y)) => rectangle(x, y, x + 140, y + 140))
  expect mismatches(light, bold[1..] + bold[..1]) == [:contour_order([3, 0, 1, 2])]
}

// Look-alike contours that are spaced evenly around the origin. Bars go through it.
type Ornament = dots | spokes | bars

fn ornament(kind: Ornament, count: Size, weight: Coordinate) -> List<Contour> {
  List.filled_by(count, at => {
    angle = tau * F64(at) / F64(count)
    match kind {
      :dots => {
        center = turned(on(900, 0), angle)
        rectangle(center.x - weight, center.y - weight, center.x + weight, center.y + weight)
      }
      :spokes => Contour {
        points: rectangle(300, -weight, 900, weight).points.map(p => turned(p, angle)),
      }
      :bars => Contour {
        points: rectangle(-900, -weight, 900, weight).points.map(p => turned(p, angle / 2.0)),
      }
    }
  })
}

fn turned(point: Point, angle: F64) -> Point {
  (x, y) = (F64(point.x), F64(point.y))
  on(nearest(x * angle.cos() - y * angle.sin()), nearest(x * angle.sin() + y * angle.cos()))
}

fn nearest(number: F64) -> Coordinate { Coordinate(number.round().to_int_clamped(-9999, 9999)) }

type Count = Int where 2 <= it <= 24

test "look-alike contours pass in the order they were drawn in, and any other is put right" (
  kind: Ornament,
  count: Count,
  shift: u8,
  swaps: List<(u8, u8)>,
) {
  (light, bold) = (ornament(kind, count, 10), ornament(kind, count, each<Coordinate>(10, 50)))

  // A shuffle nearly always crosses two contours, so they're also tried with just a shift.
  var order = List<Size>.filled_by(count, at => (at + shift) % count)
  if each(false, true) {
    for (a, b) in swaps { order.swap(Int(a) % count, Int(b) % count) }
  }

  var shuffled = copy bold
  for place, at in order { shuffled[at] = bold[place] }

  expected: List<Mismatch> = if shuffled == bold { [] } else { [:contour_order(order)] }
  expect mismatches(light, shuffled) == expected
    and mismatches(shuffled, light).size == expected.size
}

// A line that goes up and down 14 times on its way to the right.
fn zigzag(weight: Coordinate) -> Contour {
  edge = List.filled_by(15, at => on(Coordinate(60 * at), Coordinate(at % 2 * 60)))
  Contour { points: edge + edge.reversed().map(p => on(p.x, p.y + weight)) }
}

test "a zigzag that starts at its next corner is a mismatch" {
  expect mismatches([zigzag(20)], [started_at(zigzag(each<Coordinate>(20, 60)), 1)])
    == [:start_point(contour: 0, reference_contour: 0, rotation: 29)]
}

// A closed contour of straight lines.
fn through(corners: [(Coordinate, Coordinate)]) -> Contour {
  Contour { points: corners.map(((x, y)) => on(x, y)) }
}

fn advice(reference: [Contour], contours: [Contour]) -> List<Text> {
  mismatches(reference, contours).map(words)
}

test "a stem that runs the other way is a mismatch from any start, and gets no rotation" {
  light = rectangle(0, 0, 80, 700)
  bold = started_at(through([(160, 0), (0, 0), (0, 700), (160, 700)]), each(0..4))
  expect advice([light], [bold]) == ["contour 0 runs the other way"]
  expect advice([bold], [light]) == ["contour 0 runs the other way"]
}

fn light_o() -> List<Contour> {
  [rectangle(0, 0, 500, 500), through([(100, 100), (100, 400), (400, 400), (400, 100)])]
}

test "an o that runs the other way isn't told to swap its outside with its counter" {
  bold = [through([(0, 0), (0, 500), (500, 500), (500, 0)]), rectangle(150, 150, 350, 350)]
  expect advice(light_o(), bold) == ["contour 0 runs the other way", "contour 1 runs the other way"]
}

test "a contour that runs the other way is still put in order, and named where it is now" {
  expect advice(light_o(), [rectangle(150, 150, 350, 350), rectangle(0, 0, 500, 500)])
    == ["the contours should come in the order [1, 0]", "contour 0 runs the other way"]
}

fn bowtie(top: Coordinate) -> Contour { through([(0, 0), (100, 100), (100, 0), (0, top)]) }

test "a contour whose area is zero has no direction" {
  expect mismatches([bowtie(100)], [bowtie(each<Coordinate>(110, 90))]).is_empty()
  expect advice([bowtie(110)], [bowtie(90)]) == ["contour 0 runs the other way"]
}

test "directions aren't compared if the point counts differ" {
  bold = through([(160, 0), (0, 0), (0, 700), (160, 700), (160, 350)])
  expect mismatches([rectangle(0, 0, 80, 700)], [bold])
    == [:point_count(contour: 0, expected: 4, found: 5)]
}

fn backward(contour: Contour) -> Contour {
  Contour { ..contour, points: contour.points.reversed() }
}

test "any closed contour with an area is told from its reversed copy, from any start" (
  points: List<Point>,
  start: u8,
) {
  drawn = Contour { points }
  other = started_at(backward(drawn), Int(start) % (points.size + 1))
  expected = "contour 0 runs the other way"
  if area_sign(drawn) == 0 {
    expect not advice([drawn], [other]).has(expected)
  } else {
    expect advice([drawn], [other]) == [expected]
  }

  expect not advice([opened(drawn)], [opened(other)]).has(expected)
}

test "reversing some contours changes neither the order nor what's said of the others" (
  drawn: List<ContourInBoth>,
  flips: u64,
) {
  var light = List<Contour>(), bold = List<Contour>()
  for both in drawn.sorted_by(both => both.bold_place) {
    if area_sign(in_light(both)) == 0 or area_sign(in_bold(both)) == 0 { continue }
    light.insert(Int(both.bold_start) % (light.size + 1), in_light(both))
    bold.push(in_bold(both))
  }

  flipped = List.filled_by(bold.size, at => {
    if (flips >> (at % 64)) % 2 == 1 { backward(bold[at]) } else { bold[at] }
  })

  (before, after) = (mismatches(light, bold), mismatches(light, flipped))
  expect after.filter(m => m is :contour_order(_)) == before.filter(m => m is :contour_order(_))
  for at in 0..bold.size {
    if flipped[at] != bold[at] { continue }
    expect after.map(words).filter(said => said.starts_with("contour {at} "))
      == before.map(words).filter(said => said.starts_with("contour {at} "))
  }
}

// A counterclockwise hexagon with this sequence of points. With no height, it has no direction.
fn hexagon(letters: Str, left: Coordinate, height: Coordinate = 100) -> Contour {
  corners = through([(0, 0), (50, 0), (100, 0), (100, height), (50, height), (0, height)]).points
  points = sequence(letters).points
  Contour {
    points: List.filled_by(6, at => Point {
      ..points[at],
      x: corners[at].x + left,
      y: corners[at].y,
    }),
  }
}

// No rotation gives this sequence backward, so it only fits one way.
const lopsided = "xxoxoo"

test "a reversed contour gets no other mismatch, whatever its sequence" {
  bold = backward(hexagon(each(lopsided, "ooxoxx", "xxxxxx", "xxcxcc"), 0))
  expect mismatches([hexagon(lopsided, 0)], [bold]) == [:direction(contour: 0)]
}

test "a contour that only fits once it's reversed is still put in order" {
  light = [hexagon(lopsided, 0), rectangle(0, 0, 20, 700)]
  bold = [started_at(rectangle(0, 0, 140, 700), 1), started_at(backward(light[0]), each(0..6))]
  expect mismatches(light, bold)
    == [:contour_order([1, 0]), :direction(contour: 1), :start_point(0, 1, 3)]
}

test "a contour with no direction is paired as it's drawn, even with a clockwise one" {
  (flat, stem) = (hexagon(lopsided, 0, height: 0), rectangle(0, 0, 20, 700))
  clockwise = hexagon(lopsided, 0, height: -100)
  expect mismatches([flat, stem], [stem, clockwise]) == [:contour_order([1, 0])]
  expect mismatches([clockwise, stem], [stem, flat]) == [:contour_order([1, 0])]
}

test "an order that only fits by way of a contour with no direction is found" {
  light = [hexagon(lopsided, 0), hexagon(lopsided, 1000, height: 0), hexagon("ooxoxx", 2000)]
  bold = [hexagon("ooxoxx", 0), hexagon(lopsided, 1000), hexagon(lopsided, 2000, height: -100)]
  expect mismatches(light, bold) == [:contour_order([1, 2, 0])]
}

test "the direction of the largest contour can be found" {
  far = rectangle(-1_000_000_000, -1_000_000_000, 1_000_000_000, 1_000_000_000)
  twice_around = Contour { points: far.points + far.points }
  expect mismatches([twice_around], [backward(twice_around)]) == [:direction(contour: 0)]
}

fn as_drawn(reference: [Contour], contours: [Contour]) -> List<Mismatch> {
  compare(Outline { contours: reference }, Outline { contours }, is_as_drawn: true)
}

test "a contour that's taken as drawn may turn, however far" {
  expect as_drawn([dial(300.0, 0)], [started_at(dial(400.0, 0), each(1, 20, 180, 359))]).is_empty()
  expect as_drawn([circle(300)], [started_at(circle(340), each(3, 6, 9))]).is_empty()
}

test "a start that gives another sequence of points isn't a turn, and gets the closest rotation" {
  expect as_drawn([circle(300)], [started_at(circle(340), 4)]) == [:start_point(0, 0, 8)]
  expect as_drawn([sequence("xccxoo")], [sequence("xooxcc")]) == [:start_point(0, 0, 3)]
}

test "an order in which the contours don't fit isn't a crossing, though they may turn as well" {
  light = [circle(100), rectangle(0, 0, 20, 700)]
  stem = started_at(rectangle(0, 0, 140, 700), 1)
  expect as_drawn(light, [stem, started_at(circle(150), 3)]) == [:contour_order([1, 0])]
  expect as_drawn(light, [stem, started_at(circle(150), 4)])
    == [:contour_order([1, 0]), :start_point(contour: 1, reference_contour: 0, rotation: 8)]
}

test "contours that are taken to cross have to run the way of the partners that they then have" {
  expect as_drawn(light_o(), light_o().reversed()) == [:direction(0), :direction(1)]
}

test "a turn hides no other contour's mismatch" {
  light = [circle(9), sequence("xxx"), sequence("xxooxx"), sequence("xx"), sequence("xccxx")]
  bold = [
    started_at(circle(5), 3),
    sequence("xxxx"),
    sequence("xoxoxx"),
    opened(sequence("xx")),
    sequence("xooxx"),
  ]

  expect as_drawn(light, bold) == [
    :point_count(contour: 1, expected: 3, found: 4),
    :point_sequence(contour: 2),
    :open_or_closed(contour: 3, is_open: true),
    :curve_kind(contour: 4),
  ]

  expect as_drawn(light, bold[1..]) == [:contour_count(expected: 5, found: 4)]
}

// The slow way, which only asks whether the two can be interpolated point by point.
fn lines_up(light: Contour, bold: Contour) -> Bool {
  light.points.map(p => p.kind) == bold.points.map(p => p.kind)
    and area_sign(light) * area_sign(bold) >= 0
}

test "contours that are taken as drawn pass just if they line up as they stand" (
  drawn: List<ContourInBoth>,
  is_shuffled: Bool,
) {
  light = drawn.map(in_light)
  bold = drawn.sorted_by(both => if is_shuffled { both.bold_place } else { 0 }).map(in_bold)
  expected = List.filled_by(light.size, at => lines_up(light[at], bold[at])).all(is_ok => is_ok)
  expect as_drawn(light, bold).is_empty() == expected
  expect as_drawn(bold, light).is_empty() == expected
  expect expected or not mismatches(light, bold).is_empty()
}
