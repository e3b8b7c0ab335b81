// Compares one glyph's outline in two masters.

import ./component { Component, bases, is_flipped }
import ./contour {
  Contour, all_quadratic, has_fitting_start, can_fit, fits, fits_as_it_stands, is_closest_start,
  max_count, needed_rotation, starts_right,
}
import ./direction { directed, exact_area }
import ./order {
  fits_in_place, is_as_good_as, is_fitting_order, is_in_order, keeps_crossings, pair_as_drawn,
  pair_up,
}
import ./permutation { is_unmoved }
import ./placement { components_are_in_order, pair_components, puts_components_in_order }

// `components` are the other glyphs that are drawn as part of this one.
pub data Outline { contours: List<Contour>, components: List<Component> = [] }
  where contours.size <= max_count and components.size <= max_count

// One way in which a master's glyph differs from the reference master's. `expected` is what the
// reference has, and a `contour` or a `component` is a position in the master's own glyph, counting
// from 0.
pub type Mismatch =
  // The master doesn't have the glyph.
  | missing
  // The components' names, or the numbers of them, differ. So none of them has been paired.
  | components(expected: List<Text>, found: List<Text>)
  // The contours can't be paired, so none of them has been compared.
  | contour_count(expected: Size, found: Size)
  // The contours match in another order. `order` lists their positions now, as they should come.
  | contour_order(order: List<Size>)
  | point_count(contour: Size, expected: Size, found: Size)
  // The contour is open in one master and closed in the other. `is_open` is about this master.
  | open_or_closed(contour: Size, is_open: Bool)
  // The on-curve and off-curve points are in another sequence, which no rotation can fix.
  | point_sequence(contour: Size)
  // The contour should start at its point `rotation`. To fix it, move that many points from its
  // front to its end, as Rust's `rotate_left` does. `reference_contour` is the one that it then
  // matches, which is in the same position unless the contours are also out of order.
  | start_point(contour: Size, reference_contour: Size, rotation: Size)
  // The contour is clockwise in one master and counterclockwise in the other. It has to be reversed
  // before its points can be compared.
  | direction(contour: Size)
  // Some start lines up the on-curve and off-curve points, but each that does pairs a cubic curve
  // with a quadratic one.
  | curve_kind(contour: Size)
  // The components match in another order. `order` lists their positions now, as they should come.
  | component_order(order: List<Size>)
  // The component is mirrored in one master and unmirrored in the other.
  | mirrored(component: Size)

pub Mismatch is Shown {
  fn text(self) -> Text {
    match self {
      :missing => "the glyph is missing"
      :components(expected, found) =>
        "the components are [{found.join(", ")}], not [{expected.join(", ")}]"
      :contour_count(expected, found) =>
        "the glyph has {found.with_noun("contour", "contours")}, not {expected}"
      :contour_order(order) => "the contours should come in the order {order}"
      :point_count(at, expected, found) =>
        "contour {at} has {found.with_noun("point", "points")}, not {expected}"
      :open_or_closed(at, true) => "contour {at} is open, not closed"
      :open_or_closed(at, false) => "contour {at} is closed, not open"
      :point_sequence(at) => "contour {at} has another sequence of on-curve and off-curve points"
      :start_point(at, _, rotation) => "contour {at} should start at its point {rotation}"
      :direction(at) => "contour {at} runs the other way"
      :curve_kind(at) => "contour {at} has curves of different kinds"
      :component_order(order) => "the components should come in the order {order}"
      :mirrored(at) => "component {at} is mirrored in only one of the masters"
    }
  }
}

// True if the two have the same components and contours in the same order. No component is flipped,
// and each contour has the same direction, and the same sequence of points from the same start.
// Unless the glyph is taken as drawn, no other start or order is better either.
pub spec fn interpolates(reference: Outline, outline: Outline, is_as_drawn: Bool) -> Bool {
  opaque

  components_match(reference.components, outline.components)
    and contours_match(reference.contours, outline.contours, is_as_drawn)
}

pub spec fn components_match(reference: [Component], components: [Component]) -> Bool {
  opaque

  components_are_in_order(reference, components)
    and every i in 0..components.size { not is_flipped(reference[i], components[i]) }
}

pub spec fn contours_match(reference: [Contour], contours: [Contour], is_as_drawn: Bool) -> Bool {
  stands_in_order(reference, contours, is_as_drawn)
    and every i in 0..contours.size { matches(reference[i], contours[i], is_as_drawn) }
}

pub spec fn matches(reference: Contour, contour: Contour, is_as_drawn: Bool) -> Bool {
  keeps_its_start(reference, contour, is_as_drawn) and not is_reversed(reference, contour)
}

spec fn stands_in_order(reference: [Contour], contours: [Contour], is_as_drawn: Bool) -> Bool {
  if is_as_drawn {
    fits_in_place(reference.map(directed), contours.map(directed))
  } else {
    is_in_order(reference.map(directed), contours.map(directed))
  }
}

spec fn keeps_its_start(reference: Contour, contour: Contour, is_as_drawn: Bool) -> Bool {
  if is_as_drawn { fits(reference, contour, 0) } else { starts_right(reference, contour) }
}

pub fn is_reversed(reference: Contour, contour: Contour) -> Bool {
  spec expected = exact_area(reference.points)
  spec found = exact_area(contour.points)

  claim result
    == (contour.points.size == reference.points.size
      and not contour.is_open
      and not reference.is_open
      and (expected < 0 < found or found < 0 < expected))

  directed(contour).runs_against(directed(reference))
}

// True unless the mismatch suggests a rotation that doesn't give the contour its partner's
// sequence.
pub spec fn is_good_advice(reference: [Contour], contours: [Contour], mismatch: Mismatch) -> Bool {
  :start_point(at, partner, rotation) = mismatch else return true
  at < contours.size
    and partner < reference.size
    and rotation > 0
    and fits(reference[partner], contours[at], rotation)
}

// True if the mismatch is really there, and its numbers and names are those of the two outlines.
pub spec fn is_true_of(
  reference: Outline,
  outline: Outline,
  mismatch: Mismatch,
  is_as_drawn: Bool,
) -> Bool {
  is_true_of_contours(reference.contours, outline.contours, mismatch, is_as_drawn)
    or is_true_of_components(reference.components, outline.components, mismatch)
}

spec fn is_true_of_components(
  reference: [Component],
  components: [Component],
  mismatch: Mismatch,
) -> Bool {
  match mismatch {
    :components(expected, found) => expected == bases(reference)
      and found == bases(components)
      and not is_permutation(expected, found)
    :component_order(order) => not components_are_in_order(reference, components)
      and puts_components_in_order(reference, components, order)
    :mirrored(at) => pair_components(reference, components) is some(order)
      and any partner in 0..order.size {
        order[partner] == at and is_flipped(reference[partner], components[at])
      }
    else => false
  }
}

spec fn is_true_of_contours(
  reference: [Contour],
  contours: [Contour],
  mismatch: Mismatch,
  is_as_drawn: Bool,
) -> Bool {
  if contours.size != reference.size {
    return mismatch is :contour_count(expected, found)
      and expected == reference.size
      and found == contours.size
  }

  match mismatch {
    :missing | :components(_, _) | :contour_count(_, _) => false
    :component_order(_) | :mirrored(_) => false
    :contour_order(order) => not stands_in_order(reference, contours, is_as_drawn)
      and is_fitting_order(reference.map(directed), contours.map(directed), order)
    :point_count(at, _, _) | :open_or_closed(at, _) | :point_sequence(at) | :curve_kind(at) =>
      at < contours.size and is_true_of_pair(reference[at], contours[at], mismatch, is_as_drawn)
    :start_point(at, partner, _) => at < contours.size
      and partner < reference.size
      and is_true_of_pair(reference[partner], contours[at], mismatch, is_as_drawn)
    // It doesn't name its partner. `reports_directions` says which that is.
    :direction(at) => at < contours.size
      and any partner in reference { is_reversed(partner, contours[at]) }
  }
}

spec fn is_true_of_pair(
  reference: Contour,
  contour: Contour,
  mismatch: Mismatch,
  is_as_drawn: Bool,
) -> Bool {
  if is_reversed(reference, contour) { return mismatch is :direction(_) }

  match mismatch {
    :missing | :components(_, _) | :contour_count(_, _) | :contour_order(_) | :direction(_) => false
    :component_order(_) | :mirrored(_) => false
    :point_count(_, expected, found) =>
      expected == reference.points.size and found == contour.points.size and found != expected
    :open_or_closed(_, is_open) => is_open == contour.is_open and is_open != reference.is_open
    :point_sequence(_) => contour.points.size == reference.points.size
      and contour.is_open == reference.is_open
      and not can_fit(reference, contour)
      and not can_fit(all_quadratic(reference), all_quadratic(contour))
    :curve_kind(_) =>
      not can_fit(reference, contour) and can_fit(all_quadratic(reference), all_quadratic(contour))
    :start_point(_, _, rotation) => not keeps_its_start(reference, contour, is_as_drawn)
      and is_closest_start(reference, contour, rotation)
  }
}

// The position of the one contour that the mismatch is about, if there is one.
pub spec fn contour_of(mismatch: Mismatch) -> Size? {
  match mismatch {
    :missing | :components(_, _) | :contour_count(_, _) | :contour_order(_) => none
    :component_order(_) | :mirrored(_) => none
    :point_count(at, _, _) | :open_or_closed(at, _) | :point_sequence(at) | :curve_kind(at) => at
    :start_point(at, _, _) | :direction(at) => at
  }
}

// The position of the contour that's paired with the reference's at `partner`, going by the
// mismatches alone.
pub spec fn paired_with(mismatches: [Mismatch], partner: Int) -> Int {
  if mismatches.first() is some(:contour_order(order)) and order.get(partner) is some(at) {
    at
  } else {
    partner
  }
}

// True if each contour either matches its partner as it stands, or is the subject of a mismatch.
pub spec fn covers_each_contour(
  reference: [Contour],
  contours: [Contour],
  mismatches: [Mismatch],
  is_as_drawn: Bool,
) -> Bool {
  every partner in 0..reference.size {
    contours.get(paired_with(mismatches, partner)) is some(contour)
      and (matches(reference[partner], contour, is_as_drawn)
        or has_mismatch(mismatches, paired_with(mismatches, partner)))
  }
}

// True if just those contours that run against their partners are said to.
pub spec fn reports_directions(
  reference: [Contour],
  contours: [Contour],
  mismatches: [Mismatch],
) -> Bool {
  every partner in 0..reference.size {
    contours.get(paired_with(mismatches, partner)) is some(contour)
      and is_reversed(reference[partner], contour) == any mismatch in mismatches {
        mismatch is :direction(at) and at == paired_with(mismatches, partner)
      }
  }
}

spec fn has_mismatch(mismatches: [Mismatch], contour: Int) -> Bool {
  any mismatch in mismatches { contour_of(mismatch) is some(at) and at == contour }
}

// True if components that can't be paired are reported. If they can be, so is any new order, and
// just those that are flipped against their partners.
spec fn covers_components(
  reference: [Component],
  components: [Component],
  mismatches: [Mismatch],
) -> Bool {
  order = pair_components(reference, components)
    else return mismatches.has(:components(expected: bases(reference), found: bases(components)))
  (is_unmoved(order) or mismatches.has(:component_order(order))) and every partner, at in order {
    is_flipped(reference[partner], components[at]) == mismatches.has(:mirrored(at))
  }
}

// True if each rotation is for the contour's partner in the order that's reported, and no order is
// reported beside a contour that can't be fixed.
pub spec fn agrees_with_order(mismatches: [Mismatch]) -> Bool {
  every mismatch in mismatches {
    match mismatch {
      :start_point(at, partner, _) => paired_with(mismatches, partner) == at
      :contour_order(_) => mismatches[0] == mismatch
      :direction(_) => true
      else => contour_of(mismatch) is none or mismatches[0] is not :contour_order(_)
    }
  }
}

// True if no contour is called unfixable, and any order that's suggested is as good as `other`. In
// a glyph that's taken as drawn, the order has to leave the crossings alone instead.
spec fn does_as_well_as(
  reference: [Contour],
  contours: [Contour],
  mismatches: [Mismatch],
  other: [Size],
  is_as_drawn: Bool,
) -> Bool {
  every mismatch in mismatches {
    match mismatch {
      :contour_order(order) => if is_as_drawn {
        keeps_crossings(reference.map(directed), contours.map(directed), order)
      } else {
        is_as_good_as(reference.map(directed), contours.map(directed), order, other)
      }
      :start_point(_, _, _) | :direction(_) => true
      :components(_, _) | :component_order(_) | :mirrored(_) => true
      else => false
    }
  }
}

// True if nothing is said twice, and no contour has two mismatches. A tool that applied two
// rotations to one contour would turn it too far.
pub spec fn has_no_repeats(mismatches: [Mismatch]) -> Bool {
  every j in 0..mismatches.size {
    every i in 0..j {
      mismatches[i] != mismatches[j]
        and (contour_of(mismatches[i]) is none
          or contour_of(mismatches[i]) != contour_of(mismatches[j]))
    }
  }
}

// Returns every way in which the outline differs from the reference. If there are none, the two can
// be interpolated. If the glyph is taken as drawn, its contours may turn and cross each other.
pub fn compare(reference: Outline, outline: Outline, is_as_drawn: Bool = false) -> List<Mismatch> {
  claim never panics
  claim terminates
  claim result.is_empty() == interpolates(reference, outline, is_as_drawn)
  claim every mismatch in result {
    is_good_advice(reference.contours, outline.contours, mismatch)
  }

  claim every mismatch in result { is_true_of(reference, outline, mismatch, is_as_drawn) }
  claim has_no_repeats(result)
  claim agrees_with_order(result)
  claim covers_components(reference.components, outline.components, result)

  claim if outline.contours.size == reference.contours.size {
    covers_each_contour(reference.contours, outline.contours, result, is_as_drawn)
      and reports_directions(reference.contours, outline.contours, result)
  } else {
    result.has(:contour_count(expected: reference.contours.size, found: outline.contours.size))
  }

  // If some order would make every contour fit, the mismatches say how to fix them all.
  claim every other: List<Size> {
    if is_fitting_order(reference.contours.map(directed), outline.contours.map(directed), other) {
      does_as_well_as(reference.contours, outline.contours, result, other, is_as_drawn)
    }
  }

  // No mismatch of the contours is left out.
  claim compare_contours(reference.contours, outline.contours, is_as_drawn).is_prefix_of(result)

  compare_contours(reference.contours, outline.contours, is_as_drawn)
    + compare_components(reference.components, outline.components)
}

fn compare_components(reference: [Component], components: [Component]) -> List<Mismatch> {
  require components.size <= max_count

  claim result.is_empty() == components_match(reference, components)
  claim every mismatch in result { is_true_of_components(reference, components, mismatch) }
  claim has_no_repeats(result)

  claim covers_components(reference, components, result)

  order = pair_components(reference, components)
    else return [:components(expected: bases(reference), found: bases(components))]

  var mismatches = List<Mismatch>()
  if not is_unmoved(order) { mismatches.push(:component_order(order)) }

  for partner, at in order {
    invariant every i in 0..partner {
      is_flipped(reference[i], components[order[i]]) == mismatches.has(:mirrored(order[i]))
    }

    invariant every later in partner..order.size { not mismatches.has(:mirrored(order[later])) }

    if is_flipped(reference[partner], components[at]) { mismatches.push(:mirrored(at)) }
  }

  mismatches
}

fn compare_contours(
  reference: [Contour],
  contours: [Contour],
  is_as_drawn: Bool,
) -> List<Mismatch> {
  require contours.size <= max_count

  claim result.is_empty() == contours_match(reference, contours, is_as_drawn)
  claim every mismatch in result { is_good_advice(reference, contours, mismatch) }
  claim every mismatch in result {
    is_true_of_contours(reference, contours, mismatch, is_as_drawn)
  }

  claim has_no_repeats(result)
  claim agrees_with_order(result)
  claim if contours.size == reference.size {
    covers_each_contour(reference, contours, result, is_as_drawn)
  }

  claim if contours.size == reference.size { reports_directions(reference, contours, result) }

  claim every other: List<Size> {
    if is_fitting_order(reference.map(directed), contours.map(directed), other) {
      does_as_well_as(reference, contours, result, other, is_as_drawn)
    }
  }

  // A rotation is for the contour in the same position, unless the new order is reported too.
  claim every mismatch in result {
    if mismatch is :start_point(at, partner, _) and at != partner {
      result.first() is some(:contour_order(order)) and order.get(partner) == at
    }
  }

  // Each contour that a rotation would fix is offered one.
  claim if contours.size == reference.size {
    every partner, at in pair_contours(reference, contours, is_as_drawn) {
      if not is_reversed(reference[partner], contours[at])
          and not (is_as_drawn and fits(reference[partner], contours[at], 0))
          and needed_rotation(reference[partner], contours[at]) is some(rotation)
          and rotation > 0 {
        result.has(:start_point(contour: at, reference_contour: partner, rotation))
      }
    }
  }

  if contours.size != reference.size {
    return [:contour_count(expected: reference.size, found: contours.size)]
  }

  order = pair_contours(reference, contours, is_as_drawn)
  var mismatches = List<Mismatch>()
  if not is_unmoved(order) { mismatches.push(:contour_order(order)) }

  for reference_at, at in order {
    invariant mismatches.is_empty()
      == (is_unmoved(order)
        and every i in 0..reference_at { matches(reference[i], contours[i], is_as_drawn) })
    invariant every mismatch in mismatches {
      every later in reference_at..order.size { contour_of(mismatch) != order[later] }
    }

    invariant every i in 0..reference_at {
      matches(reference[i], contours[order[i]], is_as_drawn) or has_mismatch(mismatches, order[i])
    }

    invariant every i in 0..reference_at {
      is_reversed(reference[i], contours[order[i]]) == mismatches.has(:direction(order[i]))
    }

    mismatch = compare_contour(reference[reference_at], contours[at], reference_at, at, is_as_drawn)
      else continue
    mismatches.push(mismatch)
  }

  mismatches
}

fn pair_contours(reference: [Contour], contours: [Contour], is_as_drawn: Bool) -> List<Size> {
  require reference.size == contours.size, contours.size <= max_count

  (expected, found) = (reference.map(directed), contours.map(directed))
  if is_as_drawn { pair_as_drawn(expected, found) } else { pair_up(expected, found) }
}

fn compare_contour(
  reference: Contour,
  contour: Contour,
  reference_at: Size,
  at: Size,
  is_as_drawn: Bool,
) -> Mismatch? {
  claim (result is none) == matches(reference, contour, is_as_drawn)
  claim if result is some(mismatch) {
    contour_of(mismatch) == at and is_true_of_pair(reference, contour, mismatch, is_as_drawn)
  }

  claim if not is_reversed(reference, contour)
      and not (is_as_drawn and fits(reference, contour, 0))
      and needed_rotation(reference, contour) is some(rotation)
      and rotation > 0 {
    result == :start_point(contour: at, reference_contour: reference_at, rotation)
  }

  claim if result is some(:start_point(named, partner, rotation)) {
    named == at and partner == reference_at and rotation > 0 and fits(reference, contour, rotation)
  }

  (expected, found) = (reference.points.size, contour.points.size)
  if found != expected { return :point_count(contour: at, expected, found) }
  if contour.is_open != reference.is_open {
    return :open_or_closed(contour: at, is_open: contour.is_open)
  }

  if is_reversed(reference, contour) { return :direction(contour: at) }

  // No turn explains another sequence of points, which couldn't be interpolated.
  if is_as_drawn and fits_as_it_stands(reference, contour) { return none }

  rotation = needed_rotation(reference, contour) else {
    is_kind_alone = has_fitting_start(all_quadratic(reference), all_quadratic(contour))
    return if is_kind_alone { :curve_kind(contour: at) } else { :point_sequence(contour: at) }
  }

  if rotation == 0 { return none }
  :start_point(contour: at, reference_contour: reference_at, rotation)
}
