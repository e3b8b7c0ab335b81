// The ways in which a glyph can differ between two masters, and their wording.

// One way in which a master's glyph differs from the reference master's. `expected` is what the
// reference has, and a `contour` or a `component` is a position in the master's own glyph, counting
// from 0.
pub type Mismatch =
  // The master doesn't have the glyph.
  | missing
  // The components' names, or the numbers of them, differ. So none of them has been paired.
  | components(expected: List<Text>, found: List<Text>)
  // The contours can't be paired, so none of them has been compared.
  | contour_count(expected: Size, found: Size)
  // The contours match in another order. `order` lists their positions now, as they should come.
  | contour_order(order: List<Size>)
  | point_count(contour: Size, expected: Size, found: Size)
  // The contour is open in one master and closed in the other. `is_open` is about this master.
  | open_or_closed(contour: Size, is_open: Bool)
  // The on-curve and off-curve points are in another sequence, which no rotation can fix.
  | point_sequence(contour: Size)
  // The contour should start at its point `rotation`. To fix it, move that many points from its
  // front to its end, as Rust's `rotate_left` does. `reference_contour` is the one that it then
  // matches, which is in the same position unless the contours are also out of order.
  | start_point(contour: Size, reference_contour: Size, rotation: Size)
  // The contour is clockwise in one master and counterclockwise in the other. It has to be reversed
  // before its points can be compared.
  | direction(contour: Size)
  // Some start lines up the on-curve and off-curve points, but each that does pairs a cubic curve
  // with a quadratic one.
  | curve_kind(contour: Size)
  // The components match in another order. `order` lists their positions now, as they should come.
  | component_order(order: List<Size>)
  // The component is mirrored in one master and unmirrored in the other.
  | mirrored(component: Size)

pub Mismatch is Shown {
  fn text(self) -> Text {
    match self {
      :missing => "the glyph is missing"
      :components(expected, found) =>
        "the components are [{found.join(", ")}], not [{expected.join(", ")}]"
      :contour_count(expected, found) =>
        "the glyph has {found.with_noun("contour", "contours")}, not {expected}"
      :contour_order(order) => "the contours should come in the order {order}"
      :point_count(at, expected, found) =>
        "contour {at} has {found.with_noun("point", "points")}, not {expected}"
      :open_or_closed(at, true) => "contour {at} is open, not closed"
      :open_or_closed(at, false) => "contour {at} is closed, not open"
      :point_sequence(at) => "contour {at} has another sequence of on-curve and off-curve points"
      :start_point(at, _, rotation) => "contour {at} should start at its point {rotation}"
      :direction(at) => "contour {at} runs the other way"
      :curve_kind(at) => "contour {at} has curves of different kinds"
      :component_order(order) => "the components should come in the order {order}"
      :mirrored(at) => "component {at} is mirrored in only one of the masters"
    }
  }
}
