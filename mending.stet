// Mends one glyph's outline, by following what the comparison suggests.

import ./contour { Contour, needed_rotation }
import ./glyph { Mismatch, Outline, compare }
import ./order { positions }

// `mismatches` are the ones that were mended, numbered as in the outline before. A reversed
// contour's rotation comes just after its direction, and counts from the reversed contour.
pub data Mended { outline: Outline, mismatches: List<Mismatch> }

// Returns none if there's nothing to mend, or if a mismatch would be left.
pub fn mend(reference: Outline, outline: Outline) -> Mended? {
  mismatches = compare(reference, outline)
  if mismatches.is_empty() { return none }

  mended = try follow(reference, outline, mismatches)

  // The comparison says nothing about a reversed contour's points, so they may still not fit.
  if compare(reference, mended.outline).is_empty() { mended } else { none }
}

fn follow(reference: Outline, outline: Outline, mismatches: [Mismatch]) -> Mended? {
  var contours = outline.contours, followed = List<Mismatch>()
  var contour_order = positions(contours.size), component_order = positions(outline.components.size)
  for mismatch in mismatches {
    followed.push(mismatch)
    match mismatch {
      :contour_order(order) => contour_order = order
      :component_order(order) => component_order = order
      :start_point(at, _, rotation) => contours[at] = started_at(outline.contours[at], rotation)
      :direction(at) => {
        // A new order is the first mismatch, so it's known by now.
        partner = try contour_order.find(at)
        turned = turned_back(outline.contours[at])
        rotation = try needed_rotation(reference.contours[partner], turned)
        contours[at] = started_at(turned, rotation)
        if rotation > 0 {
          followed.push(:start_point(contour: at, reference_contour: partner, rotation))
        }
      }
      :missing | :components(_, _) | :mirrored(_) | :contour_count(_, _) => return none
      :point_count(_, _, _) | :open_or_closed(_, _) | :point_sequence(_) | :curve_kind(_) =>
        return none
    }
  }

  ordered = Outline {
    contours: contour_order.map(at => contours[at]),
    components: component_order.map(at => outline.components[at]),
  }

  Mended { outline: ordered, mismatches: followed }
}

fn started_at(contour: Contour, start: Size) -> Contour {
  Contour { ..contour, points: contour.points[start..] + contour.points[..start] }
}

// The first point stays, and the rest come backward.
fn turned_back(contour: Contour) -> Contour {
  if contour.points.is_empty() { return contour }
  Contour { ..contour, points: contour.points[..1] + contour.points[1..].reversed() }
}
