// The terms that glyph.stet's claims are stated in. None of this runs.

part of glyph

// ## When two outlines match

// True if the two have the same components and contours in the same order. No component is flipped,
// and each contour has the same direction, and the same sequence of points from the same start.
// Unless the glyph is taken as drawn, no other start or order is better either.
pub spec fn interpolates(reference: Outline, outline: Outline, is_as_drawn: Bool) -> Bool {
  opaque

  components_match(reference.components, outline.components)
    and contours_match(reference.contours, outline.contours, is_as_drawn)
}

pub spec fn components_match(reference: [Component], components: [Component]) -> Bool {
  opaque

  components_are_in_order(reference, components)
    and every i in 0..components.size { not is_flipped(reference[i], components[i]) }
}

pub spec fn contours_match(reference: [Contour], contours: [Contour], is_as_drawn: Bool) -> Bool {
  stands_in_order(reference, contours, is_as_drawn)
    and every i in 0..contours.size { matches(reference[i], contours[i], is_as_drawn) }
}

pub spec fn matches(reference: Contour, contour: Contour, is_as_drawn: Bool) -> Bool {
  keeps_its_start(reference, contour, is_as_drawn) and not is_reversed(reference, contour)
}

spec fn stands_in_order(reference: [Contour], contours: [Contour], is_as_drawn: Bool) -> Bool {
  if is_as_drawn {
    fits_in_place(reference.map(directed), contours.map(directed))
  } else {
    is_in_order(reference.map(directed), contours.map(directed))
  }
}

spec fn keeps_its_start(reference: Contour, contour: Contour, is_as_drawn: Bool) -> Bool {
  if is_as_drawn { fits(reference, contour, 0) } else { starts_right(reference, contour) }
}

// ## When a mismatch is true

// True if the mismatch is really there, and its numbers and names are those of the two outlines.
pub spec fn is_true_of(
  reference: Outline,
  outline: Outline,
  mismatch: Mismatch,
  is_as_drawn: Bool,
) -> Bool {
  is_true_of_contours(reference.contours, outline.contours, mismatch, is_as_drawn)
    or is_true_of_components(reference.components, outline.components, mismatch)
}

spec fn is_true_of_components(
  reference: [Component],
  components: [Component],
  mismatch: Mismatch,
) -> Bool {
  match mismatch {
    :components(expected, found) => expected == bases(reference)
      and found == bases(components)
      and not is_permutation(expected, found)
    :component_order(order) => not components_are_in_order(reference, components)
      and puts_components_in_order(reference, components, order)
    :mirrored(at) => pair_components(reference, components) is some(order)
      and any partner in 0..order.size {
        order[partner] == at and is_flipped(reference[partner], components[at])
      }
    else => false
  }
}

spec fn is_true_of_contours(
  reference: [Contour],
  contours: [Contour],
  mismatch: Mismatch,
  is_as_drawn: Bool,
) -> Bool {
  if contours.size != reference.size {
    return mismatch is :contour_count(expected, found)
      and expected == reference.size
      and found == contours.size
  }

  match mismatch {
    :missing | :components(_, _) | :contour_count(_, _) => false
    :component_order(_) | :mirrored(_) => false
    :contour_order(order) => not stands_in_order(reference, contours, is_as_drawn)
      and is_fitting_order(reference.map(directed), contours.map(directed), order)
    :point_count(at, _, _) | :open_or_closed(at, _) | :point_sequence(at) | :curve_kind(at) =>
      at < contours.size and is_true_of_pair(reference[at], contours[at], mismatch, is_as_drawn)
    :start_point(at, partner, _) => at < contours.size
      and partner < reference.size
      and is_true_of_pair(reference[partner], contours[at], mismatch, is_as_drawn)
    // It doesn't name its partner. `reports_directions` says which that is.
    :direction(at) => at < contours.size
      and any partner in reference { is_reversed(partner, contours[at]) }
  }
}

spec fn is_true_of_pair(
  reference: Contour,
  contour: Contour,
  mismatch: Mismatch,
  is_as_drawn: Bool,
) -> Bool {
  if is_reversed(reference, contour) { return mismatch is :direction(_) }

  match mismatch {
    :missing | :components(_, _) | :contour_count(_, _) | :contour_order(_) | :direction(_) => false
    :component_order(_) | :mirrored(_) => false
    :point_count(_, expected, found) =>
      expected == reference.points.size and found == contour.points.size and found != expected
    :open_or_closed(_, is_open) => is_open == contour.is_open and is_open != reference.is_open
    :point_sequence(_) => contour.points.size == reference.points.size
      and contour.is_open == reference.is_open
      and not can_fit(reference, contour)
      and not can_fit(all_quadratic(reference), all_quadratic(contour))
    :curve_kind(_) =>
      not can_fit(reference, contour) and can_fit(all_quadratic(reference), all_quadratic(contour))
    :start_point(_, _, rotation) => not keeps_its_start(reference, contour, is_as_drawn)
      and is_closest_start(reference, contour, rotation)
  }
}

// ## When a list of mismatches is complete

// The position of the one contour that the mismatch is about, if there is one.
pub spec fn contour_of(mismatch: Mismatch) -> Size? {
  match mismatch {
    :missing | :components(_, _) | :contour_count(_, _) | :contour_order(_) => none
    :component_order(_) | :mirrored(_) => none
    :point_count(at, _, _) | :open_or_closed(at, _) | :point_sequence(at) | :curve_kind(at) => at
    :start_point(at, _, _) | :direction(at) => at
  }
}

// The position of the contour that's paired with the reference's at `partner`, going by the
// mismatches alone.
pub spec fn paired_with(mismatches: [Mismatch], partner: Int) -> Int {
  if mismatches.first() is some(:contour_order(order)) and order.get(partner) is some(at) {
    at
  } else {
    partner
  }
}

// True if each contour either matches its partner as it stands, or is the subject of a mismatch.
pub spec fn covers_each_contour(
  reference: [Contour],
  contours: [Contour],
  mismatches: [Mismatch],
  is_as_drawn: Bool,
) -> Bool {
  every partner in 0..reference.size {
    contours.get(paired_with(mismatches, partner)) is some(contour)
      and (matches(reference[partner], contour, is_as_drawn)
        or has_mismatch(mismatches, paired_with(mismatches, partner)))
  }
}

// True if just those contours that run against their partners are said to.
pub spec fn reports_directions(
  reference: [Contour],
  contours: [Contour],
  mismatches: [Mismatch],
) -> Bool {
  every partner in 0..reference.size {
    contours.get(paired_with(mismatches, partner)) is some(contour)
      and is_reversed(reference[partner], contour) == any mismatch in mismatches {
        mismatch is :direction(at) and at == paired_with(mismatches, partner)
      }
  }
}

spec fn has_mismatch(mismatches: [Mismatch], contour: Int) -> Bool {
  any mismatch in mismatches { contour_of(mismatch) is some(at) and at == contour }
}

// True if components that can't be paired are reported. If they can be, so is any new order, and
// just those that are flipped against their partners.
spec fn covers_components(
  reference: [Component],
  components: [Component],
  mismatches: [Mismatch],
) -> Bool {
  order = pair_components(reference, components)
    else return mismatches.has(:components(expected: bases(reference), found: bases(components)))
  (is_unmoved(order) or mismatches.has(:component_order(order))) and every partner, at in order {
    is_flipped(reference[partner], components[at]) == mismatches.has(:mirrored(at))
  }
}

// True if each rotation is for the contour's partner in the order that's reported, and no order is
// reported beside a contour that can't be fixed.
pub spec fn agrees_with_order(mismatches: [Mismatch]) -> Bool {
  every mismatch in mismatches {
    match mismatch {
      :start_point(at, partner, _) => paired_with(mismatches, partner) == at
      :contour_order(_) => mismatches[0] == mismatch
      :direction(_) => true
      else => contour_of(mismatch) is none or mismatches[0] is not :contour_order(_)
    }
  }
}

// True if no contour is called unfixable, and any order that's suggested is as good as `other`. In
// a glyph that's taken as drawn, the order has to leave the crossings alone instead.
spec fn does_as_well_as(
  reference: [Contour],
  contours: [Contour],
  mismatches: [Mismatch],
  other: [Size],
  is_as_drawn: Bool,
) -> Bool {
  every mismatch in mismatches {
    match mismatch {
      :contour_order(order) => if is_as_drawn {
        keeps_crossings(reference.map(directed), contours.map(directed), order)
      } else {
        is_as_good_as(reference.map(directed), contours.map(directed), order, other)
      }
      :start_point(_, _, _) | :direction(_) => true
      :components(_, _) | :component_order(_) | :mirrored(_) => true
      else => false
    }
  }
}

// True if nothing is said twice, and no contour has two mismatches. A tool that applied two
// rotations to one contour would turn it too far.
pub spec fn has_no_repeats(mismatches: [Mismatch]) -> Bool {
  every j in 0..mismatches.size {
    every i in 0..j {
      mismatches[i] != mismatches[j]
        and (contour_of(mismatches[i]) is none
          or contour_of(mismatches[i]) != contour_of(mismatches[j]))
    }
  }
}
