import ./shapes { circle, on, opened, rectangle, sequence, started_at }

fn rotation_for(reference: Contour, contour: Contour) -> Int? {
  align(reference, contour).map(best => best.rotation)
}

test rotation_for {
  sequence("xxoo"), sequence("xxoo")                   => some(0)
  sequence("xxoo"), sequence("oxxo")                   => some(1)
  sequence("xxoo"), sequence("xoox")                   => some(3)
  sequence("xooxoo"), sequence("ooxoox")               => some(2)
  sequence(""), sequence("")                           => some(0)
  sequence("xxoo"), sequence("xoxo")                   => none
  sequence("xoo"), sequence("xooxoo")                  => none
  opened(sequence("xxoox")), opened(sequence("xxoox")) => some(0)
  opened(sequence("xxoox")), opened(sequence("xooxx")) => none
  opened(sequence("xxx")), sequence("xxx")             => none
}

test "a shape that repeats is turned back to the reference's start" {
  start = each(0..12)
  expect rotation_for(circle(100), started_at(circle(300), start)) == (12 - start) % 12
}

test "a stem that's bolder, moved or slanted keeps its start" {
  slanted = Contour { points: [on(0, 0), on(20, 0), on(720, 700), on(700, 700)] }
  stem = each(rectangle(0, 0, 200, 700), rectangle(5000, -900, 5020, -200), slanted)
  expect rotation_for(rectangle(0, 0, 20, 700), stem) == 0
  expect rotation_for(rectangle(0, 0, 20, 700), started_at(stem, 1)) == 3
}

test "the largest coordinates can be measured" {
  far = rectangle(-max_coordinate, -max_coordinate, max_coordinate, max_coordinate)
  expect rotation_for(far, started_at(far, 2)) == 2
}
