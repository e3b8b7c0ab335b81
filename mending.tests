import ./component { Component }
import ./direction { reversed }
import ./shapes { circle, cubic, on, opened, rectangle }

fn drawn(contours: List<Contour>) -> Outline { Outline { contours } }

fn start(contour: Size, reference_contour: Size, rotation: Size) -> Mismatch {
  :start_point(contour, reference_contour, rotation)
}

fn letter_d(stem: i16) -> Contour {
  (near, far) = (i32(stem), 2 * i32(stem))
  Contour {
    points: [on(0, 0), on(near, 0), cubic(far, 0), cubic(far, 200), on(near, 200), on(0, 200)],
  }
}

test "an outline that matches has nothing to mend" {
  expect mend(drawn([circle(100)]), drawn([circle(120)])) is none
}

test "a reversed contour is rotated from its own first point, if it has to be" {
  (light, bold) = (drawn([letter_d(100)]), drawn([letter_d(120)]))
  expect mend(light, drawn([shapes.started_at(reversed(letter_d(120)), 1)]))
    == Mended { outline: bold, mismatches: [:direction(contour: 0), start(0, 0, 2)] }
  expect mend(light, drawn([shapes.started_at(reversed(letter_d(120)), 5)]))
    == Mended { outline: bold, mismatches: [:direction(contour: 0)] }
}

test "mismatches keep the check's order and numbers, and a reversed contour its partner" {
  (stem, dot) = (rectangle(60, 0, 220, 500), rectangle(60, 580, 220, 720))
  (e, acute) = (Component { base: "e" }, Component { base: "acute" })
  light = Outline {
    contours: [rectangle(80, 0, 120, 500), rectangle(80, 620, 120, 680), letter_d(100)],
    components: [e, acute],
  }

  bold = Outline {
    contours: [shapes.started_at(dot, 1), letter_d(120), reversed(stem)],
    components: [acute, e],
  }

  expect mend(light, bold) == Mended {
    outline: Outline { contours: [stem, dot, letter_d(120)], components: [e, acute] },
    mismatches: [
      :contour_order(order: [2, 0, 1]),
      :direction(contour: 2),
      start(2, 0, 1),
      start(0, 1, 3),
      :component_order(order: [1, 0]),
    ],
  }
}

test "nothing is mended beside a mismatch that can't be" {
  (square, dot) = (rectangle(300, 0, 400, 100), Component { base: "dot" })
  light = Outline { contours: [circle(100), square], components: [dot] }
  turned = shapes.started_at(circle(120), 3)
  expect mend(light, Outline { contours: [turned, square], components: [dot] }) is not none

  (rest, components) = each<(List<Contour>, List<Component>)>(
    ([], [dot]),
    ([opened(square)], [dot]),
    ([Contour { points: square.points[..3] }], [dot]),
    ([Contour { points: square.points[..3] + [cubic(300, 100)] }], [dot]),
    ([square], []),
    ([square], [Component { ..dot, mirroring: :mirrored }]),
  )

  expect mend(light, Outline { contours: [turned] + rest, components }) is none
}

test "a contour that doesn't fit once it's reversed isn't mended" {
  light = drawn([rectangle(0, 0, 100, 100)])
  bold = drawn([Contour { points: [on(0, 0), cubic(0, 100), cubic(100, 100), on(100, 0)] }])
  expect compare(light, bold) == [:direction(contour: 0)]
  expect mend(light, bold) is none
}

// What has been done to one contour. `rank` decides where it has been moved to.
data Slip { is_round: Bool, is_reversed: Bool, start: u8, rank: u8 }
type Slips = List<Slip> where it.size <= 6

fn in_a_row(slips: [Slip], size: i16) -> List<Contour> {
  List.filled_by(slips.size, at => {
    shape = if slips[at].is_round { circle(size) } else { letter_d(size) }
    Contour { points: shape.points.map(p => contour.Point { ..p, x: i32(p.x + 500 * at) }) }
  })
}

test "contours that were reversed, rotated and shuffled are put back as they were drawn" (
  slips: Slips,
) {
  bold = in_a_row(slips, 120)
  slipped = positions(slips.size).sorted_by(at => slips[at].rank).map(at => {
    run = if slips[at].is_reversed { reversed(bold[at]) } else { bold[at] }
    shapes.started_at(run, slips[at].start % run.points.size)
  })

  mended = mend(drawn(in_a_row(slips, 100)), drawn(slipped))
  expect mended?.outline == if slipped == bold { none } else { drawn(bold) }
}
