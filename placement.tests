import random
import ./direction { directed }
import ./shapes { on }

// Few names and places make ties common. The places are far enough apart to count as rows.
type Letter = a | b | c
type Step = i32 where 0 <= it <= 4
data UseInBoth { base: Letter, light: (Step, Step), bold: (Step, Step), bold_position: u8 }

fn placed(base: Letter, place: (Step, Step)) -> Component {
  Component { base: base.name, x: Coordinate(9 * place.0), y: Coordinate(9 * place.1) }
}

fn masters(drawn: [UseInBoth]) -> (List<Component>, List<Component>) {
  shuffled = drawn.sorted_by(both => both.bold_position)
  (
    drawn.map(both => placed(both.base, both.light)),
    shuffled.map(both => placed(both.base, both.bold)),
  )
}

fn dots(components: [Component], base: Str) -> List<Directed> {
  components
    .filter(component => component.base == base)
    .map(component => directed(Contour { points: [on(component.x, component.y)] }))
}

test "each glyph's uses are put in the order that they would be as contours of one point" (
  drawn: List<UseInBoth>,
) {
  (light, bold) = masters(drawn)
  order = pair_components(light, bold) else panic("the names are the same")
  expect order.sorted() == positions(bold.size)

  moved = order.map(at => bold[at])
  expect bases(moved) == bases(light)
  expect pair_components(light, moved) == positions(bold.size)
  expect pair_components(moved, light) == positions(bold.size)
  for letter in Letter.all {
    own = positions(bold.size).filter(at => bold[at].base == letter.name)
    expect order.filter(at => own.has(at))
      == pair_up(dots(light, letter.name), dots(bold, letter.name)).map(rank => own[rank])
  }
}

// A glyph of a pixel font that's 5 wide and 7 high, whose pixels are of two kinds.
fn pixels(slant: Int) -> List<Component> {
  List.filled_by(35, at => Component {
    base: if at % 3 == 0 { "round" } else { "square" },
    x: Coordinate(at % 5 * 100 + at / 5 * slant),
    y: Coordinate(at / 5 * 100),
  })
}

test "shuffled pixels are put back as they were drawn, whatever the slant" (seed: u64) {
  slanted = pixels(each(0, 20, -60))
  expect pair_components(pixels(0), slanted) == positions(35)

  var bold = copy slanted, rng = random.new(seed)
  rng.shuffle(edit bold)
  expect pair_components(pixels(0), bold).map(order => order.map(at => bold[at])) == slanted
}

test "a use of each of 65,535 glyphs is put in order" {
  light = List.filled_by(65_535, at => Component { base: "{at}" })
  expect pair_components(light, light.reversed()) == positions(65_535).reversed()
}
