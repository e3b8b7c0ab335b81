// Lemmas on two outlines of one glyph, from what holds of their contours and components.

part of proved

proof fn contours_match_themselves(contours: [Contour], is_as_drawn: Bool) {
  claim contours_match(contours, contours, is_as_drawn)

  prove every contour in contours {
    matches(contour, contour, is_as_drawn) and pair_cost(directed(contour), directed(contour)) == 0
  } by {
    distance_to_itself_is_zero(contour.points)
  }
}

proof fn components_match_themselves(components: [Component]) {
  require components.size <= max_count
  claim components_match(components, components)

  paired = as_paired(components, components)
  prove every group: Group {
    is_in_order(places_of(paired, group), places_of(paired, group))
  } by {
    in_order_with_themselves(places_of(paired, group))
  }

  prove all_groups_are_in_order(paired, paired)
}

proof fn interpolates_in_reverse(a: Outline, b: Outline, is_as_drawn: Bool) {
  claim if interpolates(a, b, is_as_drawn) {
    interpolates(b, a, is_as_drawn) and bases(a.components) == bases(b.components)
  }

  if not interpolates(a, b, is_as_drawn) { return }
  prove components_match(a.components, b.components)
    and contours_match(a.contours, b.contours, is_as_drawn)
  contours_match_in_reverse(a.contours, b.contours, is_as_drawn)
  components_match_in_reverse(a.components, b.components)
  prove interpolates(b, a, is_as_drawn) by { unfold interpolates(b, a, is_as_drawn) }
}

proof fn contours_match_in_reverse(a: [Contour], b: [Contour], is_as_drawn: Bool) {
  require a.size <= max_count
  claim if contours_match(a, b, is_as_drawn) { contours_match(b, a, is_as_drawn) }

  if not contours_match(a, b, is_as_drawn) { return }

  // A closer start for one contour would be a closer one for the other, by the opposite rotation.
  prove every i in 0..a.size { matches(b[i], a[i], is_as_drawn) } by {
    if not is_as_drawn { starts_right_in_reverse(a[i], b[i]) }
  }

  if not is_as_drawn { in_order_in_reverse(a.map(directed), b.map(directed)) }
}

proof fn components_match_in_reverse(a: [Component], b: [Component]) {
  require a.size <= max_count, b.size <= max_count
  claim if components_match(a, b) { components_match(b, a) }

  if not components_match(a, b) { return }
  all_groups_in_reverse(as_paired(a, b), as_paired(b, a))
}

proof fn all_groups_in_reverse(a: [Use], b: [Use]) {
  require a.size <= max_count, all_groups_are_in_order(a, b)
  claim all_groups_are_in_order(b, a)

  prove every group: Group { one_group_is_in_order(b, group, places_of(a, group)) } by {
    one_group_in_reverse(a, b, group)
  }
}

proof fn one_group_in_reverse(a: [Use], b: [Use], group: Group) {
  require a.size <= max_count, one_group_is_in_order(a, group, places_of(b, group))
  claim one_group_is_in_order(b, group, places_of(a, group))

  in_order_in_reverse(places_of(a, group), places_of(b, group))
}

proof fn matching_uses_are_uncrossed(reference: Outline, outline: Outline, is_as_drawn: Bool) {
  spec (a, b) = (reference.components, outline.components)
  claim if interpolates(reference, outline, is_as_drawn) or outline == reference {
    has_no_crossed_uses(a, b)
  }

  if not components_are_in_order(a, b) { return }
  prove every j in 0..b.size {
    every i in 0..j {
      not are_paired_together(a, b, i, j)
        or apart(a[i], b[i]) + apart(a[j], b[j]) <= apart(a[i], b[j]) + apart(a[j], b[i])
    }
  } by {
    if are_paired_together(a, b, i, j) { two_uses_are_uncrossed(a, b, i, j) }
  }
}

proof fn two_uses_are_uncrossed(a: [Component], b: [Component], i: Int, j: Int) {
  require a.size <= max_count, b.size <= max_count, components_are_in_order(a, b)
  require 0 <= i < j < b.size, a.size == b.size, are_paired_together(a, b, i, j)

  claim apart(a[i], b[i]) + apart(a[j], b[j]) <= apart(a[i], b[j]) + apart(a[j], b[i])

  (expected, found) = (as_paired(a, b), as_paired(b, a))
  uses_keep_their_order(expected, found, i, j)
  cost_is_how_far_apart(a[i], b[i], expected[i], found[i])
  cost_is_how_far_apart(a[i], b[j], expected[i], found[j])
  cost_is_how_far_apart(a[j], b[i], expected[j], found[i])
  cost_is_how_far_apart(a[j], b[j], expected[j], found[j])
}

proof fn cost_is_how_far_apart(a: Component, b: Component, first: Use, second: Use) {
  require first.x == a.x, first.y == a.y, second.x == b.x, second.y == b.y
  claim pair_cost(as_contour(first), as_contour(second)) == apart(a, b)
}

proof fn suggested_rotations_fix_their_contours(
  reference: Outline,
  outline: Outline,
  is_as_drawn: Bool,
) {
  claim if compare(reference, outline, is_as_drawn) returns mismatches {
    has_good_rotations(reference, outline, mismatches)
  }
}

spec fn has_good_rotations(reference: Outline, outline: Outline, mismatches: [Mismatch]) -> Bool {
  every mismatch in mismatches {
    if mismatch is :start_point(at, partner, rotation) {
      partner < reference.contours.size
        and at < outline.contours.size
        and is_fixed_by(reference.contours[partner], outline.contours[at], rotation)
    }
  }
}
