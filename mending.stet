// Mends one glyph's outline, by following what the comparison suggests.

import ./contour { Contour, needed_rotation, rotated }
import ./glyph { Outline, compare, interpolates }
import ./mismatch { Mismatch }
import ./permutation { names_each_once, positions }

// `mismatches` are the ones that were mended, numbered as in the outline before. A reversed
// contour's rotation comes just after its direction, and counts from the reversed contour.
pub data Mended { outline: Outline, mismatches: List<Mismatch> }

// True if the two have the same contours and components, each once, in any order.
pub spec fn keeps_drawing(before: Outline, after: Outline) -> Bool {
  opaque

  (any order: List<Size> { has_contours_in(before.contours, after.contours, order) })
    and any order: List<Size> {
      names_each_once(order, before.components.size)
        and after.components == order.map(at => before.components[at])
    }
}

spec fn has_contours_in(before: [Contour], after: [Contour], order: [Size]) -> Bool {
  names_each_once(order, before.size)
    and after.size == before.size
    and every i, at in order { is_same_shape(before[at], after[i]) }
}

// True if the two have the same points, each of the same kind and between the same neighbors. Only
// a closed contour may start elsewhere, or run backward.
spec fn is_same_shape(a: Contour, b: Contour) -> Bool {
  opaque

  a == b
    or (not a.is_open and not b.is_open and any start in 0..a.points.size {
      b.points == rotated(a.points, start) or b.points == rotated(a.points.reversed(), start)
    })
}

// Returns none if there's nothing to mend, or if a mismatch would be left.
pub fn mend(reference: Outline, outline: Outline) -> Mended? {
  claim never panics
  claim terminates
  claim if interpolates(reference, outline, is_as_drawn: false) { result is none }
  claim if result is some(mended) {
    interpolates(reference, mended.outline, is_as_drawn: false)
      and keeps_drawing(outline, mended.outline)
  }

  mismatches = compare(reference, outline)
  if mismatches.is_empty() { return none }

  mended = try follow(reference, outline, mismatches)

  // The comparison says nothing about a reversed contour's points, so they may still not fit.
  if compare(reference, mended.outline).is_empty() { mended } else { none }
}

fn follow(reference: Outline, outline: Outline, mismatches: [Mismatch]) -> Mended? {
  proved require every mismatch in mismatches { can_follow(reference, outline, mismatch) }

  claim if result is some(mended) { keeps_drawing(outline, mended.outline) }

  var contours = outline.contours, followed = List<Mismatch>()
  var contour_order = positions(contours.size), component_order = positions(outline.components.size)
  for mismatch in mismatches {
    invariant names_each_once(contour_order, outline.contours.size)
    invariant names_each_once(component_order, outline.components.size)
    invariant every at, contour in contours { is_same_shape(outline.contours[at], contour) }

    followed.push(mismatch)
    match mismatch {
      :contour_order(order) => contour_order = order
      :component_order(order) => component_order = order
      :start_point(at, _, rotation) => contours[at] = started_at(outline.contours[at], rotation)
      :direction(at) => {
        // A new order is the first mismatch, so it's known by now.
        partner = try contour_order.find(at)
        turned = turned_back(outline.contours[at])
        rotation = try needed_rotation(reference.contours[partner], turned)
        contours[at] = started_at(turned, rotation)
        proof turning_keeps_shape(outline.contours[at], turned, contours[at], rotation)
        if rotation > 0 {
          followed.push(:start_point(contour: at, reference_contour: partner, rotation))
        }
      }
      :missing | :components(_, _) | :mirrored(_) | :contour_count(_, _) => return none
      :point_count(_, _, _) | :open_or_closed(_, _) | :point_sequence(_) | :curve_kind(_) =>
        return none
    }
  }

  ordered = Outline {
    contours: contour_order.map(at => contours[at]),
    components: component_order.map(at => outline.components[at]),
  }

  Mended { outline: ordered, mismatches: followed }
}

// True unless the mismatch suggests a move that the outline doesn't allow.
spec fn can_follow(reference: Outline, outline: Outline, mismatch: Mismatch) -> Bool {
  match mismatch {
    :contour_order(order) => names_each_once(order, outline.contours.size)
    :component_order(order) => names_each_once(order, outline.components.size)
    :start_point(at, _, rotation) => outline.contours.get(at) is some(contour)
      and not contour.is_open
      and rotation < contour.points.size
    :direction(at) => reference.contours.size == outline.contours.size
      and outline.contours.get(at) is some(contour)
      and not contour.is_open
      and contour.points.size > 0
    else => true
  }
}

fn started_at(contour: Contour, start: Size) -> Contour {
  proved require start < contour.points.size and not contour.is_open

  claim is_same_shape(contour, result)
  claim result.points == rotated(contour.points, start) and not result.is_open

  Contour { ..contour, points: contour.points[start..] + contour.points[..start] }
}

// The first point stays, and the rest come backward.
fn turned_back(contour: Contour) -> Contour {
  proved require contour.points.size > 0

  claim result.is_open == contour.is_open
  claim result.points == rotated(contour.points.reversed(), contour.points.size - 1)

  Contour { ..contour, points: contour.points[..1] + contour.points[1..].reversed() }
}

proof fn turning_keeps_shape(drawn: Contour, turned: Contour, started: Contour, rotation: Size) {
  require not drawn.is_open, not started.is_open, rotation < drawn.points.size
  require turned.points == rotated(drawn.points.reversed(), drawn.points.size - 1)
  require started.points == rotated(turned.points, rotation)

  claim is_same_shape(drawn, started)

  start = if rotation == 0 { drawn.points.size - 1 } else { rotation - 1 }
  prove started.points == rotated(drawn.points.reversed(), start)
}
