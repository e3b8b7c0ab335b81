// The text of glyph files, for the other tests to use.

import ./contour { Contour, Coordinate }
import ./shapes { rectangle, started_at }

pub fn glyph_file(name: Str, outline: Str) -> Text {
  "<glyph name='{name}'><outline>{outline}</outline></glyph>"
}

pub fn contour(points: [Text]) -> Text { "<contour>{points.join("\n")}</contour>" }

pub fn point(x: Int, y: Int, kind: Str = "line") -> Text { point_with(x, y, "type='{kind}'") }

pub fn point_with(x: Int, y: Int, attributes: Str) -> Text {
  "<point x='{x}' y='{y}' {attributes}/>"
}

// The points of a closed shape. One that's on the curve gets its type from the one before it.
pub fn points_of(shape: Contour) -> List<Text> {
  points = shape.points
  List.filled_by(points.size, at => {
    kind = match (points[(at + points.size - 1) % points.size].kind, points[at].kind) {
      (:on_curve, :on_curve) => "line"
      (:cubic, :on_curve) => "curve"
      (:quadratic, :on_curve) => "qcurve"
      else => "offcurve"
    }

    point(points[at].x, points[at].y, kind)
  })
}

pub fn box(left: Coordinate, bottom: Coordinate, right: Coordinate, top: Coordinate) -> List<Text> {
  points_of(rectangle(left, bottom, right, top))
}

// The square (0,0) (100,0) (100,100) (0,100), moved to the right, from its corner `start`.
pub fn square(start: Size = 0, left: Coordinate = 0) -> List<Text> {
  points_of(started_at(rectangle(left, 0, left + 100, 100), start))
}

// As in a repair, the first point stays, and the rest come backward.
pub fn turned_back(points: [Text]) -> List<Text> { points[..1] + points[1..].reversed() }

pub fn use(base: Str, x: Int, y: Int, scales: Str = "") -> Text {
  "<component base='{base}' xOffset='{x}' yOffset='{y}' {scales}/>"
}
