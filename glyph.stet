// Compares one glyph's outline in two masters.

import ./contour { Contour, align, fits }
import ./order { is_unmoved, pair_up }

// `components` are the names of the other glyphs that are drawn as part of this one.
pub data Outline { contours: List<Contour>, components: List<Text> = [] }

// One way in which a master's glyph differs from the reference master's. `expected` is what the
// reference has, and `contour` is a position in the master's own glyph, counting from 0.
pub type Mismatch =
  // The master doesn't have the glyph.
  | missing
  // The components differ, or are in another order.
  | components(expected: List<Text>, found: List<Text>)
  // The contours can't be paired, so none of them has been compared.
  | contour_count(expected: Size, found: Size)
  // The contours match in another order. `order` lists their positions now, as they should come.
  | contour_order(order: List<Size>)
  | point_count(contour: Size, expected: Size, found: Size)
  // The contour is open in one master and closed in the other. `is_open` is about this master.
  | open_or_closed(contour: Size, is_open: Bool)
  // The on-curve and off-curve points are in another sequence, which no rotation can fix.
  | point_sequence(contour: Size)
  // The contour should start at its point `rotation`. To fix it, move that many points from its
  // front to its end, as Rust's `rotate_left` does. `reference_contour` is the one that it then
  // matches, which is in the same position unless the contours are also out of order.
  | start_point(contour: Size, reference_contour: Size, rotation: Size)

// Returns every way in which the outline differs from the reference. If there are none, the two can
// be interpolated.
pub fn compare(reference: Outline, outline: Outline) -> List<Mismatch> {
  var mismatches = compare_contours(reference.contours, outline.contours)
  if outline.components != reference.components {
    mismatches.push(:components(expected: reference.components, found: outline.components))
  }

  mismatches
}

fn compare_contours(reference: [Contour], contours: [Contour]) -> List<Mismatch> {
  if contours.size != reference.size {
    return [:contour_count(expected: reference.size, found: contours.size)]
  }

  order = pair_up(reference, contours)
  var mismatches = List<Mismatch>()
  if not is_unmoved(order) { mismatches.push(:contour_order(order)) }

  for reference_at, at in order {
    mismatch =
      compare_contour(reference[reference_at], contours[at], reference_at, at) else continue
    mismatches.push(mismatch)
  }

  mismatches
}

fn compare_contour(
  reference: Contour,
  contour: Contour,
  reference_at: Size,
  at: Size,
) -> Mismatch? {
  claim if result is none { fits(reference, contour, 0) }

  claim if result is some(:start_point(named, partner, rotation)) {
    named == at and partner == reference_at and rotation > 0 and fits(reference, contour, rotation)
  }

  (expected, found) = (reference.points.size, contour.points.size)
  if found != expected { return :point_count(contour: at, expected, found) }
  if contour.is_open != reference.is_open {
    return :open_or_closed(contour: at, is_open: contour.is_open)
  }

  best = align(reference, contour) else return :point_sequence(contour: at)
  if best.rotation == 0 { return none }
  :start_point(contour: at, reference_contour: reference_at, rotation: best.rotation)
}
