// Contours for the other tests to use.

import ./contour { Contour, Coordinate, Point }

pub fn on(x: Coordinate, y: Coordinate) -> Point { Point { x, y, is_on_curve: true } }
pub fn off(x: Coordinate, y: Coordinate) -> Point { Point { x, y, is_on_curve: false } }

pub fn rectangle(
  left: Coordinate,
  bottom: Coordinate,
  right: Coordinate,
  top: Coordinate,
) -> Contour {
  Contour { points: [on(left, bottom), on(right, bottom), on(right, top), on(left, top)] }
}

// Four curves around the origin, starting at the right.
pub fn circle(radius: Coordinate) -> Contour {
  handle = radius / 2
  Contour {
    points: [
      on(radius, 0),
      off(radius, handle),
      off(handle, radius),
      on(0, radius),
      off(-handle, radius),
      off(-radius, handle),
      on(-radius, 0),
      off(-radius, -handle),
      off(-handle, -radius),
      on(0, -radius),
      off(handle, -radius),
      off(radius, -handle),
    ],
  }
}

// A contour with an on-curve point for each x and an off-curve one for each o, all at the origin.
pub fn sequence(letters: Str) -> Contour {
  Contour { points: letters.bytes.map(letter => Point { x: 0, y: 0, is_on_curve: letter == 'x' }) }
}

pub fn opened(contour: Contour) -> Contour { Contour { ..contour, is_open: true } }

// The same contour, starting at its point `start`.
pub fn started_at(contour: Contour, start: Size) -> Contour {
  Contour { ..contour, points: contour.points[start..] + contour.points[..start] }
}
