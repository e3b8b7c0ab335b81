// Compares one glyph's outline in two masters.

part glyph_spec

import ./component { Component, bases, is_flipped }
import ./contour {
  Contour, all_quadratic, has_fitting_start, can_fit, fits, fits_as_it_stands, is_closest_start,
  max_count, needed_rotation, starts_right,
}
import ./direction { directed, exact_area }
import ./mismatch { Mismatch }
import ./order {
  fits_in_place, is_as_good_as, is_fitting_order, is_in_order, keeps_crossings, pair_as_drawn,
  pair_up,
}
import ./permutation { is_unmoved }
import ./placement { components_are_in_order, pair_components, puts_components_in_order }

// `components` are the other glyphs that are drawn as part of this one.
pub data Outline { contours: List<Contour>, components: List<Component> = [] }
  where contours.size <= max_count and components.size <= max_count

// Returns every way in which the outline differs from the reference. If there are none, the two can
// be interpolated. If the glyph is taken as drawn, its contours may turn and cross each other.
pub fn compare(reference: Outline, outline: Outline, is_as_drawn: Bool = false) -> List<Mismatch> {
  claim never panics
  claim terminates
  claim result.is_empty() == interpolates(reference, outline, is_as_drawn)
  claim every mismatch in result { is_true_of(reference, outline, mismatch, is_as_drawn) }
  claim has_no_repeats(result)
  claim agrees_with_order(result)
  claim covers_components(reference.components, outline.components, result)

  claim if outline.contours.size == reference.contours.size {
    covers_each_contour(reference.contours, outline.contours, result, is_as_drawn)
      and reports_directions(reference.contours, outline.contours, result)
  } else {
    result.has(:contour_count(expected: reference.contours.size, found: outline.contours.size))
  }

  // If some order would make every contour fit, the mismatches say how to fix them all.
  claim every other: List<Size> {
    if is_fitting_order(reference.contours.map(directed), outline.contours.map(directed), other) {
      does_as_well_as(reference.contours, outline.contours, result, other, is_as_drawn)
    }
  }

  // No mismatch of the contours is left out.
  claim compare_contours(reference.contours, outline.contours, is_as_drawn).is_prefix_of(result)

  compare_contours(reference.contours, outline.contours, is_as_drawn)
    + compare_components(reference.components, outline.components)
}

fn compare_components(reference: [Component], components: [Component]) -> List<Mismatch> {
  require components.size <= max_count

  claim result.is_empty() == components_match(reference, components)
  claim every mismatch in result { is_true_of_components(reference, components, mismatch) }
  claim has_no_repeats(result)

  claim covers_components(reference, components, result)

  order = pair_components(reference, components)
    else return [:components(expected: bases(reference), found: bases(components))]

  var mismatches = List<Mismatch>()
  if not is_unmoved(order) { mismatches.push(:component_order(order)) }

  for partner, at in order {
    invariant every i in 0..partner {
      is_flipped(reference[i], components[order[i]]) == mismatches.has(:mirrored(order[i]))
    }

    invariant every later in partner..order.size { not mismatches.has(:mirrored(order[later])) }

    if is_flipped(reference[partner], components[at]) { mismatches.push(:mirrored(at)) }
  }

  mismatches
}

fn compare_contours(
  reference: [Contour],
  contours: [Contour],
  is_as_drawn: Bool,
) -> List<Mismatch> {
  require contours.size <= max_count

  claim result.is_empty() == contours_match(reference, contours, is_as_drawn)
  claim every mismatch in result {
    is_true_of_contours(reference, contours, mismatch, is_as_drawn)
  }

  claim has_no_repeats(result)
  claim agrees_with_order(result)
  claim if contours.size == reference.size {
    covers_each_contour(reference, contours, result, is_as_drawn)
  }

  claim if contours.size == reference.size { reports_directions(reference, contours, result) }

  claim every other: List<Size> {
    if is_fitting_order(reference.map(directed), contours.map(directed), other) {
      does_as_well_as(reference, contours, result, other, is_as_drawn)
    }
  }

  // Each contour that a rotation would fix is offered one.
  claim if contours.size == reference.size {
    every partner, at in pair_contours(reference, contours, is_as_drawn) {
      if not is_reversed(reference[partner], contours[at])
          and not (is_as_drawn and fits(reference[partner], contours[at], 0))
          and needed_rotation(reference[partner], contours[at]) is some(rotation)
          and rotation > 0 {
        result.has(:start_point(contour: at, reference_contour: partner, rotation))
      }
    }
  }

  if contours.size != reference.size {
    return [:contour_count(expected: reference.size, found: contours.size)]
  }

  order = pair_contours(reference, contours, is_as_drawn)
  var mismatches = List<Mismatch>()
  if not is_unmoved(order) { mismatches.push(:contour_order(order)) }

  for reference_at, at in order {
    invariant mismatches.is_empty()
      == (is_unmoved(order)
        and every i in 0..reference_at { matches(reference[i], contours[i], is_as_drawn) })
    invariant every mismatch in mismatches {
      every later in reference_at..order.size { contour_of(mismatch) != order[later] }
    }

    invariant every i in 0..reference_at {
      matches(reference[i], contours[order[i]], is_as_drawn) or has_mismatch(mismatches, order[i])
    }

    invariant every i in 0..reference_at {
      is_reversed(reference[i], contours[order[i]]) == mismatches.has(:direction(order[i]))
    }

    mismatch = compare_contour(reference[reference_at], contours[at], reference_at, at, is_as_drawn)
      else continue
    mismatches.push(mismatch)
  }

  mismatches
}

fn pair_contours(reference: [Contour], contours: [Contour], is_as_drawn: Bool) -> List<Size> {
  require reference.size == contours.size, contours.size <= max_count

  (expected, found) = (reference.map(directed), contours.map(directed))
  if is_as_drawn { pair_as_drawn(expected, found) } else { pair_up(expected, found) }
}

fn compare_contour(
  reference: Contour,
  contour: Contour,
  reference_at: Size,
  at: Size,
  is_as_drawn: Bool,
) -> Mismatch? {
  claim (result is none) == matches(reference, contour, is_as_drawn)
  claim if result is some(mismatch) {
    contour_of(mismatch) == at and is_true_of_pair(reference, contour, mismatch, is_as_drawn)
  }

  claim if not is_reversed(reference, contour)
      and not (is_as_drawn and fits(reference, contour, 0))
      and needed_rotation(reference, contour) is some(rotation)
      and rotation > 0 {
    result == :start_point(contour: at, reference_contour: reference_at, rotation)
  }

  claim if result is some(:start_point(named, partner, rotation)) {
    named == at and partner == reference_at and rotation > 0 and fits(reference, contour, rotation)
  }

  (expected, found) = (reference.points.size, contour.points.size)
  if found != expected { return :point_count(contour: at, expected, found) }
  if contour.is_open != reference.is_open {
    return :open_or_closed(contour: at, is_open: contour.is_open)
  }

  if is_reversed(reference, contour) { return :direction(contour: at) }

  // No turn explains another sequence of points, which couldn't be interpolated.
  if is_as_drawn and fits_as_it_stands(reference, contour) { return none }

  rotation = needed_rotation(reference, contour) else {
    is_kind_alone = has_fitting_start(all_quadratic(reference), all_quadratic(contour))
    return if is_kind_alone { :curve_kind(contour: at) } else { :point_sequence(contour: at) }
  }

  if rotation == 0 { return none }
  :start_point(contour: at, reference_contour: reference_at, rotation)
}

pub fn is_reversed(reference: Contour, contour: Contour) -> Bool {
  spec expected = exact_area(reference.points)
  spec found = exact_area(contour.points)

  claim result
    == (contour.points.size == reference.points.size
      and not contour.is_open
      and not reference.is_open
      and (expected < 0 < found or found < 0 < expected))

  directed(contour).runs_against(directed(reference))
}
