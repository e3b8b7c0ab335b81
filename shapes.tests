// Contours and components for the other tests to use.

import ./component { Component }
import ./contour { Contour, Coordinate, Point }
import ./glyph { Outline }

pub fn on(x: Coordinate, y: Coordinate) -> Point { Point { x, y, kind: :on_curve } }
pub fn off(x: Coordinate, y: Coordinate) -> Point { Point { x, y, kind: :quadratic } }
pub fn cubic(x: Coordinate, y: Coordinate) -> Point { Point { x, y, kind: :cubic } }

pub fn rectangle(
  left: Coordinate,
  bottom: Coordinate,
  right: Coordinate,
  top: Coordinate,
) -> Contour {
  Contour { points: [on(left, bottom), on(right, bottom), on(right, top), on(left, top)] }
}

// Four curves around the origin, starting at the right.
pub fn circle(radius: Coordinate) -> Contour {
  handle = radius / 2
  Contour {
    points: [
      on(radius, 0),
      off(radius, handle),
      off(handle, radius),
      on(0, radius),
      off(-handle, radius),
      off(-radius, handle),
      on(-radius, 0),
      off(-radius, -handle),
      off(-handle, -radius),
      on(0, -radius),
      off(handle, -radius),
      off(radius, -handle),
    ],
  }
}

// A hairline parenthesis that runs counterclockwise, and gets thinner as `inner` grows.
pub fn cubic_crescent(inner: Coordinate) -> Contour {
  outer = [cubic(110, 60), cubic(200, 220), on(200, 400), cubic(200, 580), cubic(110, 740)]
  Contour { points: [on(0, 0)] + outer + [on(0, 800), cubic(inner, 640), cubic(inner, 160)] }
}

pub fn quadratic_crescent(inner: Coordinate) -> Contour {
  Contour { points: [on(0, 0), off(200, 200), off(200, 600), on(0, 800), off(inner, 400)] }
}

// A contour with an on-curve point for each x and a cubic one for each c and a quadratic one for
// each o, all at the origin.
pub fn sequence(letters: Str) -> Contour {
  Contour {
    points: letters.bytes.map(letter => match letter {
      'x' => on(0, 0)
      'c' => cubic(0, 0)
      else => off(0, 0)
    }),
  }
}

pub fn opened(contour: Contour) -> Contour { Contour { ..contour, is_open: true } }

// The same contour, starting at its point `start`.
pub fn started_at(contour: Contour, start: Size) -> Contour {
  Contour { ..contour, points: contour.points[start..] + contour.points[..start] }
}

// An outline of just these components, all at the origin.
pub fn built_from(names: [Text]) -> Outline {
  Outline { contours: [], components: names.map(base => Component { base }) }
}

// A square that has turned by a quarter for each step that its start has moved.
pub fn spinner(start: Size) -> Outline {
  Outline { contours: [started_at(rectangle(0, 0, 100, 100), start)] }
}
