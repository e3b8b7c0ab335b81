import random
import ./direction { directed }
import ./shapes { on }

// Few names and places make ties common. The places are far enough apart to count as rows.
type Letter = a | b | c
type Step = i32 where 0 <= it <= 4
data UseInBoth { base: Letter, light: (Step, Step), bold: (Step, Step), bold_position: u8 }

fn placed(base: Letter, place: (Step, Step)) -> Component {
  Component { base: base.name, x: Coordinate(9 * place.0), y: Coordinate(9 * place.1) }
}

fn masters(drawn: [UseInBoth]) -> (List<Component>, List<Component>) {
  shuffled = drawn.sorted_by(both => both.bold_position)
  (
    drawn.map(both => placed(both.base, both.light)),
    shuffled.map(both => placed(both.base, both.bold)),
  )
}

fn dots(components: [Component], base: Str) -> List<Directed> {
  components
    .filter(component => component.base == base)
    .map(component => directed(Contour { points: [on(component.x, component.y)] }))
}

test "each glyph's uses are put in the order that they would be as contours of one point" (
  drawn: List<UseInBoth>,
) {
  (light, bold) = masters(drawn)
  order = pair_components(light, bold) else panic("the names are the same")
  expect order.sorted() == positions(bold.size)

  moved = order.map(at => bold[at])
  expect bases(moved) == bases(light)
  expect pair_components(light, moved) == positions(bold.size)
  expect pair_components(moved, light) == positions(bold.size)
  for letter in Letter.all {
    own = positions(bold.size).filter(at => bold[at].base == letter.name)
    expect order.filter(at => own.has(at))
      == pair_up(dots(light, letter.name), dots(bold, letter.name)).map(rank => own[rank])
  }
}

// `is_turned` is how the use faces in Light. A slip makes it face the other way in Bold.
data TurnedUse { drawn: UseInBoth, is_turned: Bool, has_slipped: Bool }

fn turned_if(is_turned: Bool, component: Component) -> Component {
  Component { ..component, facing: Facing { x: is_turned, y: is_turned } }
}

// Gives the turned uses of a glyph another name, if the masters have as many of them.
fn renamed(components: [Component], others: [Component]) -> List<Component> {
  components.map(own => {
    is_split = own.facing.x
      and components.count(use => use.base == own.base and use.facing.x)
        == others.count(use => use.base == own.base and use.facing.x)
    Component { base: if is_split { "{own.base}.turned" } else { own.base }, x: own.x, y: own.y }
  })
}

test "turned uses are paired as another glyph's would be, if there are as many, or else with the rest" (
  uses: List<TurnedUse>,
) {
  may_slip = each(false, true)
  light = uses.map(use => turned_if(use.is_turned, placed(use.drawn.base, use.drawn.light)))
  bold = uses.sorted_by(use => use.drawn.bold_position).map(use => {
    is_turned = use.is_turned != (may_slip and use.has_slipped)
    turned_if(is_turned, placed(use.drawn.base, use.drawn.bold))
  })

  order = pair_components(light, bold) else panic("the names are the same")
  expect order == pair_components(renamed(light, bold), renamed(bold, light))
  expect pair_components(order.map(at => bold[at]), light) == positions(bold.size)
}

// A glyph of a pixel font that's 5 wide and 7 high, whose pixels are of two kinds.
fn pixels(slant: Int) -> List<Component> {
  List.filled_by(35, at => Component {
    base: if at % 3 == 0 { "round" } else { "square" },
    x: Coordinate(at % 5 * 100 + at / 5 * slant),
    y: Coordinate(at / 5 * 100),
  })
}

test "shuffled pixels are put back as they were drawn, whatever the slant" (seed: u64) {
  slanted = pixels(each(0, 20, -60))
  expect pair_components(pixels(0), slanted) == positions(35)

  var bold = copy slanted, rng = random.new(seed)
  rng.shuffle(edit bold)
  expect pair_components(pixels(0), bold).map(order => order.map(at => bold[at])) == slanted
}

test "a use of each of 65,535 glyphs is put in order" {
  light = List.filled_by(65_535, at => Component { base: "{at}" })
  expect pair_components(light, light.reversed()) == positions(65_535).reversed()
}
