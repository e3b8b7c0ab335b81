import random
import ./contour { Contour, Coordinate, Point }
import ./direction { directed }
import ./shapes { circle, rectangle, sequence, started_at }

fn paired(reference: [Contour], contours: [Contour]) -> List<Size> {
  pair_up(reference.map(directed), contours.map(directed))
}

test "contours with different sequences are paired by them" {
  reference = [sequence("xxx"), sequence("xxoo"), sequence("xoxo")]
  expect paired(reference, [sequence("oxxo"), sequence("oxox"), sequence("xxx")]) == [2, 0, 1]
}

test "the inside and outside of an O are told apart by their size" {
  light = [circle(300), circle(280)]
  expect paired(light, [circle(340), circle(180)]) == [0, 1]
  expect paired(light, [started_at(circle(180), 6), circle(340)]) == [1, 0]
}

test "the dots of an ellipsis are told apart by their place, however wide the master" {
  dot = [rectangle(0, 0, 20, 20), rectangle(100, 0, 120, 20), rectangle(200, 0, 220, 20)]
  wide = [rectangle(300, 0, 400, 99), rectangle(600, 0, 700, 99), rectangle(900, 0, 1000, 99)]
  expect paired(dot, wide) == [0, 1, 2]
  expect paired(dot, [wide[1], wide[2], wide[0]]) == [2, 0, 1]
  expect paired(dot, wide.reversed()) == [2, 1, 0]
}

test "contours that are the same stay where they are" {
  expect paired([circle(9), circle(9)], [circle(5), circle(5)]) == [0, 1]
}

test "nothing moves unless every contour then fits" {
  expect paired([circle(9), sequence("xxx")], [sequence("xx"), circle(9)]) == [0, 1]
}

// The square pixels of a glyph that's 5 wide and 7 high, row by row.
fn pixels(width: Coordinate) -> List<Contour> {
  List.filled_by(35, at => {
    (x, y) = (Coordinate(at % 5 * 100), Coordinate(at / 5 * 100))
    rectangle(x, y, x + width, y + width)
  })
}

test "shuffled pixels are each put back" (seed: u64) {
  var bold = pixels(90), rng = random.new(seed)
  rng.shuffle(edit bold)
  expect paired(pixels(30), bold).map(at => bold[at]) == pixels(90)
}

test "slanted pixels are in order" {
  slanted = pixels(30)
    .map(pixel => Contour { points: pixel.points.map(p => Point { ..p, x: p.x + p.y / 2 }) })
  expect is_unmoved(paired(pixels(30), slanted))
}

test "two slanted pixels that have changed places are the only ones moved" {
  var slanted = pixels(30)
    .map(pixel => Contour { points: pixel.points.map(p => Point { ..p, x: p.x + p.y / 2 }) })
  slanted.swap(0, 1)
  expect paired(pixels(30), slanted) == [1, 0] + positions(35)[2..]
}

type Side = Int where 1 <= it <= 12
type Percent = Int where -60 <= it <= 60

// A dot of a pixel font is either solid or a ring, and each row may be pushed aside by a slant.
fn dot_matrix(
  width: Side,
  height: Side,
  radius: Coordinate,
  is_ring: Bool,
  slant: Percent,
) -> List<Contour> {
  dot: List<Contour> = if is_ring { [circle(radius), circle(radius / 2)] } else { [circle(radius)] }
  List.filled_by(width * height * dot.size, at => {
    place = at / dot.size
    points = dot[at % dot.size].points.map(p => {
      y = p.y + place / width * 100
      Point { ..p, x: Coordinate(p.x + place % width * 100 + y * slant / 100), y: Coordinate(y) }
    })

    Contour { points }
  })
}

test "shuffled dots are put back as they were drawn, whatever the slant" (
  width: Side,
  height: Side,
  is_ring: Bool,
  slant: Percent,
  swaps: List<(u16, u16)>,
) {
  drawn = dot_matrix(width, height, 44, is_ring, slant)
  var bold = copy drawn
  for (a, b) in swaps { bold.swap(Int(a) % bold.size, Int(b) % bold.size) }

  moves = paired(dot_matrix(width, height, 20, is_ring, 0), bold)
  expect moves.map(at => bold[at]) == drawn
}

test "slanted dots are in order, even if their rows are a little uneven in both masters" (
  slant: Percent,
  seed: u64,
) {
  var rng = random.new(seed)
  light = dot_matrix(12, 12, 20, false, 0).map(dot => raised(dot, rng.below(11)))
  bold = dot_matrix(12, 12, 44, false, slant).map(dot => raised(dot, rng.below(11)))
  expect is_unmoved(paired(light, bold))
}

fn raised(contour: Contour, units: Int) -> Contour {
  Contour { points: contour.points.map(p => Point { ..p, y: Coordinate(p.y + units) }) }
}

fn paired_as_drawn(reference: [Contour], contours: [Contour]) -> List<Size> {
  pair_as_drawn(reference.map(directed), contours.map(directed))
}

test "contours that are taken as drawn stay where they fit, wherever they lie" (seed: u64) {
  var bold = pixels(90), rng = random.new(seed)
  rng.shuffle(edit bold)
  expect is_unmoved(paired_as_drawn(pixels(30), bold))
}

test "an order that's needed for the contours to fit leaves two dots crossing" {
  (left, right) = (rectangle(0, 0, 100, 100), rectangle(300, 0, 400, 100))
  (ring, triangle) = (circle(9), sequence("xxx"))
  light = [left, right, ring, triangle]
  expect paired(light, [right, left, triangle, ring]) == [1, 0, 3, 2]
  expect paired_as_drawn(light, [right, left, triangle, ring]) == [0, 1, 3, 2]
  expect paired_as_drawn(light, [triangle, right, left, ring]) == [1, 2, 3, 0]
}

test "nothing that's taken as drawn moves unless every contour then fits" {
  light = [circle(9), sequence("xxx"), sequence("xxx")]
  expect is_unmoved(paired_as_drawn(light, [sequence("xxx"), circle(9), circle(5)]))
  expect is_unmoved(paired_as_drawn(light, [sequence("xx"), circle(9), sequence("xxx")]))
}

type PointCount = Int where 1 <= it <= 3

test "the first contour of each kind is paired with the reference's first, and so on" (
  counts: List<PointCount>,
  seed: u64,
) {
  light = counts.map(count => sequence("x".repeat(count)))
  var bold = copy light, rng = random.new(seed)
  rng.shuffle(edit bold)

  expected = positions(light.size).map(i => {
    positions(bold.size).filter(at => bold[at] == light[i])[light[..i].count(c => c == light[i])]
  })

  expect paired_as_drawn(light, bold) == expected
}
