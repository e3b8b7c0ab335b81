// The laws that a designer relies on, under the headings that README.md gives them in "What's
// proved". Each is about the comparison or the plan of a repair, for anything from two contours to
// whole masters. The README's other rules are claims on the functions that each heading names.

part proofs/proved/distances
part proofs/proved/areas
part proofs/proved/orders
part proofs/proved/outlines
part proofs/proved/depths
part proofs/proved/copies

import ./assignment
import ./component { Component, bases }
import ./contour {
  Contour, Point, align, distance, distance_at, exact_spread, exact_tolerance, fits, flattened,
  flattening_keeps_fit, gain, is_closer_without_slant, max_count, needed_rotation, rotated,
  same_sequence, starts_right,
}
import ./direction { Directed, corner_cut_at, directed, edge_area_at, exact_area, reversed }
import ./glyph {
  Outline, compare, components_match, contours_match, interpolates, is_reversed, is_true_of,
  matches, paired_with,
}
import ./mending { keeps_drawing }
import ./mismatch { Mismatch }
import ./order {
  Margin, cost_at, heights, is_crossed, is_fitting_order, is_in_order, is_uncrossed,
  no_order_is_closer, order_cost, pair_cost, uneven_row,
}
import ./permutation { positions }
import ./placement {
  Group, Use, all_groups_are_in_order, as_contour, as_paired, components_are_in_order,
  evenness_is_mutual, faces_evenly, one_group_is_in_order, places_of, puts_components_in_order,
  uses_keep_their_order,
}
import ./repairs { copied_outline, mend_in, plan_repairs }
import ./report {
  AsDrawn, Master, compare_masters, components_of, is_compatible, matches_down_to, outlines_match,
}

// ## The report
// See also `compare_masters` in report.stet, and `compare` in glyph.stet.

// Each mismatch is true of the glyph, with the right numbers.
pub proof fn reported_mismatches_are_true(masters: [Master], as_drawn: AsDrawn) {
  claim if compare_masters(masters, as_drawn) returns report {
    every glyph in report.incompatible {
      masters[glyph.reference].get(glyph.name) is some(reference)
        and every listed in glyph.masters {
          if masters[listed.master].get(glyph.name) is some(outline) {
            every mismatch in listed.mismatches {
              is_true_of(reference, outline, mismatch, as_drawn.has(glyph.name))
            }
          } else {
            listed.mismatches == [:missing]
          }
        }
    }
  }
}

// A compatible glyph is in every master, with the same components' names and the same sequence of
// points in each contour.
pub proof fn compatible_glyphs_have_the_same_points(masters: [Master], as_drawn: AsDrawn) {
  claim if compare_masters(masters, as_drawn) returns report {
    every name in report.compatible {
      every master in masters {
        master.get(name) is some(outline)
          and masters[0].get(name) is some(reference)
          and bases(outline.components) == bases(reference.components)
          and outline.contours.size == reference.contours.size
          and every i, contour in outline.contours {
            contour.is_open == reference.contours[i].is_open
              and same_sequence(contour.points, reference.contours[i].points)
          }
      }
    }
  }
}

// An outline has no mismatch against its own copy.
pub proof fn a_copy_is_compatible(outline: Outline, is_as_drawn: Bool) {
  claim if compare(outline, outline, is_as_drawn) returns mismatches { mismatches.is_empty() }

  contours_match_themselves(outline.contours, is_as_drawn)
  components_match_themselves(outline.components)
}

// Two masters get the same verdict on each glyph in either order.
pub proof fn masters_agree_in_either_order(a: Master, b: Master, name: Text, as_drawn: AsDrawn) {
  claim compare_masters([a, b], as_drawn).compatible.has(name)
    == compare_masters([b, a], as_drawn).compatible.has(name)

  prove every depth: Size {
    matches_down_to([a, b], name, depth, as_drawn) == matches_down_to([b, a], name, depth, as_drawn)
  } by {
    // Each direction of the equality is the same argument.
    glyph_matches_in_reverse([a, b], [b, a], name, depth, as_drawn)
    glyph_matches_in_reverse([b, a], [a, b], name, depth, as_drawn)
  }

  prove is_compatible([a, b], name, as_drawn) == is_compatible([b, a], name, as_drawn)
}

// So do two outlines.
pub proof fn verdict_is_the_same_in_either_order(a: Outline, b: Outline, is_as_drawn: Bool) {
  claim compare(a, b, is_as_drawn).is_empty() == compare(b, a, is_as_drawn).is_empty()

  interpolates_in_reverse(a, b, is_as_drawn)
}

// ## Start points
// See also `needed_rotation` in contour.stet.

// Rotating a contour by the suggested amount gives it its partner's sequence of points.
pub proof fn reported_rotations_give_the_reference_sequence(masters: [Master], as_drawn: AsDrawn) {
  claim if compare_masters(masters, as_drawn) returns report {
    every glyph in report.incompatible {
      every listed in glyph.masters {
        every mismatch in listed.mismatches {
          if mismatch is :start_point(at, partner, rotation) {
            masters[glyph.reference].get(glyph.name) is some(reference)
              and masters[listed.master].get(glyph.name) is some(outline)
              and is_fixed_by(reference.contours[partner], outline.contours[at], rotation)
          }
        }
      }
    }
  }

  prove every glyph in compare_masters(masters, as_drawn).incompatible {
    every listed in glyph.masters {
      if masters[listed.master].get(glyph.name) is some(outline) {
        has_good_rotations(masters[glyph.reference][glyph.name], outline, listed.mismatches)
      }
    }
  } by {
    suggested_rotations_fix_their_contours(
      masters[glyph.reference][glyph.name],
      masters[listed.master][glyph.name],
      as_drawn.has(glyph.name),
    )
  }
}

// This doesn't use `fits` or `rotated`, so that a slip in those would show here.
spec fn is_fixed_by(reference: Contour, contour: Contour, rotation: Int) -> Bool {
  size = reference.points.size
  contour.points.size == size
    and not contour.is_open
    and 0 < rotation < size
    and every i in 0..size {
      contour.points[(i + rotation) % size].kind == reference.points[i].kind
    }
}

// A contour whose sequence differs from its partner's is offered a rotation, if any would fix it
// and it doesn't run the other way.
pub proof fn contours_that_a_rotation_would_fix_are_offered_one(
  reference: Outline,
  outline: Outline,
  partner: Size,
  rotation: Int,
  is_as_drawn: Bool,
) {
  require partner < reference.contours.size, outline.contours.size == reference.contours.size

  claim if compare(reference, outline, is_as_drawn) returns mismatches {
    outline.contours.get(paired_with(mismatches, partner)) is some(contour)
      and (reference.contours[partner].is_open
        or same_sequence(reference.contours[partner].points, contour.points)
        or not is_fixed_by(reference.contours[partner], contour, rotation)
        or turns_inside_out(reference.contours[partner], contour)
        or any mismatch in mismatches {
          mismatch is :start_point(at, _, _) and at == paired_with(mismatches, partner)
        })
  }

  mismatches = compare(reference, outline, is_as_drawn)
  contour = outline.contours.get(paired_with(mismatches, partner)) else return
  if reference.contours[partner].is_open { return }
  if not is_fixed_by(reference.contours[partner], contour, rotation) { return }
  prove fits(reference.contours[partner], contour, rotation)
}

// The tolerance is never so loose that a contour passes against its own copy from another start,
// however many points it has, unless each point is then where it was.
pub proof fn a_copy_from_another_start_is_reported(drawn: Contour, moved: Contour, start: Size) {
  require not drawn.is_open, not moved.is_open, start < moved.points.size
  require rotated(moved.points, start) == drawn.points

  claim if moved.points != drawn.points {
    needed_rotation(drawn, moved) is some(rotation) and rotation > 0
  }

  distance_to_itself_is_zero(drawn.points)
  distance_to_itself_is_zero(flattened(drawn).points)
  only_a_copy_has_no_distance(drawn.points, moved.points)
  prove rotated(flattened(moved).points, start) == flattened(drawn).points
  prove fits(drawn, moved, start)
}

// A stem may never twist. One that starts at another corner is offered the rotation back, wherever
// it is, if it's at least as wide and as tall as the reference's.
pub proof fn a_stem_from_another_corner_is_reported(light: Contour, bold: Contour, start: Size) {
  require is_rectangle(light.points), bold.points.size == 4, 0 < start < 4
  require is_rectangle(rotated(bold.points, start))
  require not light.is_open, not bold.is_open

  spec (a, b) = (light.points, rotated(bold.points, start))
  claim if b[2].x - b[0].x >= a[2].x - a[0].x and b[2].y - b[0].y >= a[2].y - a[0].y {
    needed_rotation(light, bold) == start and not is_reversed(light, bold)
  }

  if b[2].x - b[0].x < a[2].x - a[0].x or b[2].y - b[0].y < a[2].y - a[0].y { return }
  rectangle_has_an_area(a)
  rectangle_has_an_area(b)
  start_keeps_area(bold.points, start)
  prove every other in 0..4 {
    other == start
      or distance_at(light, bold, other) > distance(a, b) + exact_tolerance(light, bold)
  } by {
    prove rotated(bold.points, other) == rotated(b, (other + 4 - start) % 4)
    turned_rectangle_is_further(a, b, (other + 4 - start) % 4)
  }
}

// True if the points go counterclockwise around a rectangle, from its bottom left corner.
spec fn is_rectangle(points: [Point]) -> Bool {
  points.size == 4
    and (every point in points { point.kind is :on_curve })
    and points[0].x == points[3].x
    and points[1].x == points[2].x
    and points[0].x < points[1].x
    and points[0].y == points[1].y
    and points[2].y == points[3].y
    and points[0].y < points[3].y
}

// ## Directions
// See also `compare` in glyph.stet, and `direction_of` in direction.stet.

// No contour of a compatible glyph runs against its partner. One whose area changes its sign
// collapses somewhere between the masters.
pub proof fn compatible_glyphs_never_turn_inside_out(masters: [Master], as_drawn: AsDrawn) {
  claim if compare_masters(masters, as_drawn) returns report {
    every name in report.compatible {
      every master in masters {
        master.get(name) is some(outline)
          and masters[0].get(name) is some(reference)
          and outline.contours.size == reference.contours.size
          and every i, contour in outline.contours {
            not turns_inside_out(reference.contours[i], contour)
          }
      }
    }
  }
}

spec fn turns_inside_out(a: Contour, b: Contour) -> Bool {
  (first, second) = (exact_area(a.points), exact_area(b.points))
  not (a.is_open and b.is_open) and (first < 0 < second or second < 0 < first)
}

// A closed contour runs against its own reversed copy, from any start, unless it has no direction.
pub proof fn a_reversed_copy_is_reported(drawn: Contour, other: Contour, start: Size) {
  require not drawn.is_open, not other.is_open
  require rotated(other.points, start) == drawn.points.reversed()

  claim is_reversed(drawn, other) == (exact_area(drawn.points) != 0)

  start_keeps_area(other.points, start)
  reversing_negates_area(drawn.points)
}

// ## The order of contours
// These rules are all claims, on `pair_up` in order.stet and `compare` in glyph.stet.

// ## Components
// See also `pair_components` in placement.stet, and `compare` in glyph.stet.

// Once the components are put in the suggested order, as they are in `mended`, their names come as
// the reference's do, and no new order is suggested.
pub proof fn a_suggested_order_of_components_is_final(
  reference: Outline,
  outline: Outline,
  order: List<Size>,
  mended: Outline,
  is_as_drawn: Bool,
) {
  require mended.components.size == order.size
  require every i, at in order { outline.components.get(at) == mended.components[i] }

  claim if compare(reference, outline, is_as_drawn) returns first
      and first.has(:component_order(order)) {
    bases(mended.components) == bases(reference.components)
      and every mismatch in compare(reference, mended, is_as_drawn) {
        mismatch is not :component_order(_)
      }
  }

  prove mended.components == order.map(at => outline.components[at])
}

// In an outline with no mismatch, each use faces as its partner does, if as many face each way. An
// upright use that's paired with a turned one shrinks to a point on the way. A repaired glyph has
// no mismatch, so a repair never pairs them so either.
pub proof fn matching_uses_face_alike(reference: Outline, outline: Outline, is_as_drawn: Bool) {
  spec (a, b) = (reference.components, outline.components)

  claim if compare(reference, outline, is_as_drawn) returns mismatches and mismatches.is_empty() {
    a.size == b.size and every i in 0..b.size {
      a[i].facing == b[i].facing or not faces_evenly(a, b, b[i].base)
    }
  }

  evenness_is_mutual(a, b)
}

// No two uses that are paired together in a compatible glyph would be closer in each other's
// places. Two that have changed places slide through each other on the way.
pub proof fn compatible_glyphs_have_no_crossed_components(masters: [Master], as_drawn: AsDrawn) {
  claim if compare_masters(masters, as_drawn) returns report {
    every name in report.compatible {
      every master in masters {
        master.get(name) is some(outline)
          and masters[0].get(name) is some(reference)
          and has_no_crossed_uses(reference.components, outline.components)
      }
    }
  }

  prove every reference: Outline {
    every outline: Outline {
      if interpolates(reference, outline, true)
          or interpolates(reference, outline, false)
          or outline == reference {
        has_no_crossed_uses(reference.components, outline.components)
      }
    }
  } by {
    matching_uses_are_uncrossed(reference, outline, true)
  }
}

spec fn has_no_crossed_uses(reference: [Component], components: [Component]) -> Bool {
  components.size == reference.size and every j in 0..components.size {
    every i in 0..j {
      not are_paired_together(reference, components, i, j)
        or apart(reference[i], components[i]) + apart(reference[j], components[j])
          <= apart(reference[i], components[j]) + apart(reference[j], components[i])
    }
  }
}

spec fn are_paired_together(a: [Component], b: [Component], i: Int, j: Int) -> Bool {
  b.get(i) is some(first)
    and b.get(j) is some(second)
    and first.base == second.base
    and (first.facing == second.facing or not faces_evenly(a, b, first.base))
}

spec fn apart(a: Component, b: Component) -> Int {
  (a.x - b.x) * (a.x - b.x) + (a.y - b.y) * (a.y - b.y)
}

// A compatible glyph never pairs a mirrored component with an unmirrored one, which would flatten
// to a line on the way.
pub proof fn compatible_glyphs_are_mirrored_alike(masters: [Master], as_drawn: AsDrawn) {
  claim if compare_masters(masters, as_drawn) returns report {
    every name in report.compatible {
      every master in masters {
        master.get(name) is some(outline)
          and masters[0].get(name) is some(reference)
          and outline.components.size == reference.components.size
          and every i, component in outline.components {
            component.mirroring == reference.components[i].mirroring
              or component.mirroring is :neither
              or reference.components[i].mirroring is :neither
          }
      }
    }
  }
}

// Every component of a compatible glyph is in the compatible list.
pub proof fn compatible_glyphs_are_built_from_compatible_ones(
  masters: [Master],
  as_drawn: AsDrawn,
) {
  claim if compare_masters(masters, as_drawn) returns report {
    every name in report.compatible {
      every master in masters {
        master.get(name) is some(outline)
          and every component in outline.components { report.compatible.has(component.base) }
      }
    }
  }
}

// No compatible glyph leads back to itself. `ring` is some glyphs that are each built from the
// next, and the last from the first.
pub proof fn no_compatible_glyph_leads_back_to_itself(
  masters: [Master],
  ring: [Text],
  as_drawn: AsDrawn,
) {
  require is_ring(masters, ring)

  claim if compare_masters(masters, as_drawn) returns report {
    every name in ring { not report.compatible.has(name) }
  }

  prove every at in 0..ring.size {
    every depth: Size { not matches_down_to(masters, ring[at], depth, as_drawn) }
  } by {
    ring_has_no_end(masters, ring, at, depth, as_drawn)
  }
}

spec fn is_ring(masters: [Master], ring: [Text]) -> Bool {
  every at, name in ring {
    masters.first()?.get(name) is some(outline)
      and bases(outline.components).has(ring[if at + 1 < ring.size { at + 1 } else { 0 }])
  }
}

// ## The repair
// See also `plan_repairs` in repairs.stet, and `repair_masters` in fontmasters.stet.

// Each copy has just its master's glyphs, and each glyph has just its own contours and components.
pub proof fn repairs_never_change_a_drawing(masters: [Master], as_drawn: AsDrawn) {
  claim if plan_repairs(masters, as_drawn) returns plan {
    plan.copies.size == masters.size and every at, master in masters {
      every name: Text {
        plan.copies[at].get(name) == master.get(name)
          or (master.get(name) is some(before)
            and plan.copies[at].get(name) is some(after)
            and keeps_drawing(before, after))
      }
    }
  }
}

// A repaired glyph has no mismatch in its copy. This holds because `mend` checks it on every call.
pub proof fn a_repaired_glyph_has_no_mismatch_in_its_copy(masters: [Master], as_drawn: AsDrawn) {
  claim if plan_repairs(masters, as_drawn) returns plan
      and compare_masters(plan.copies, as_drawn) returns report {
    every repair in plan.repairs {
      every glyph in report.incompatible {
        glyph.name != repair.name
          or every listed in glyph.masters { listed.master != repair.master }
      }
    }
  }

  plan = plan_repairs(masters, as_drawn)
  prove every repair in plan.repairs {
    matches_its_reference(plan.copies, repair.master, repair.name)
  } by {
    copies_keep_the_reference(masters, plan.copies, repair.master, repair.name, as_drawn)
  }
}

// A compatible glyph stays compatible.
pub proof fn a_compatible_glyph_stays_compatible(masters: [Master], name: Text, as_drawn: AsDrawn) {
  claim if plan_repairs(masters, as_drawn) returns plan
      and compare_masters(masters, as_drawn).compatible.has(name) {
    compare_masters(plan.copies, as_drawn).compatible.has(name)
  }

  copies = plan_repairs(masters, as_drawn).copies
  prove every depth: Size {
    if matches_down_to(masters, name, depth, as_drawn) {
      matches_down_to(copies, name, depth, as_drawn)
    }
  } by {
    copy_matches_as_deep(masters, copies, name, depth, as_drawn)
  }
}

// Repairing the copies with the same list repairs nothing.
pub proof fn repairing_the_copies_repairs_nothing(masters: [Master], as_drawn: AsDrawn) {
  claim if plan_repairs(masters, as_drawn) returns plan
      and plan_repairs(plan.copies, as_drawn) returns again {
    again.repairs.is_empty()
  }

  copies = plan_repairs(masters, as_drawn).copies
  repair = plan_repairs(copies, as_drawn).repairs.first() else return
  copies_keep_the_reference(masters, copies, repair.master, repair.name, as_drawn)
}

// ## The list
// See also `pair_as_drawn` in order.stet, `known_names` in as_drawn.stet, and the two calls that
// take a list in fontmasters.stet.

// A glyph that's taken as drawn passes just if it can be interpolated as it stands. Where its
// points lie only counts for their direction, so its contours may turn and cross in any way.
pub proof fn a_listed_glyph_only_has_to_line_up(reference: Outline, outline: Outline) {
  claim if compare(reference, outline, true) returns mismatches {
    mismatches.is_empty()
      == (components_match(reference.components, outline.components)
        and outline.contours.size == reference.contours.size
        and every i, contour in outline.contours { lines_up(reference.contours[i], contour) })
  }
}

spec fn lines_up(a: Contour, b: Contour) -> Bool {
  a.is_open == b.is_open and same_sequence(a.points, b.points) and not turns_inside_out(a, b)
}

// A glyph that isn't listed has the same mismatches, whatever else is. Either list may be the empty
// one, so the glyph neither gains a mismatch nor loses one.
pub proof fn an_unlisted_glyph_has_the_same_mismatches(
  masters: [Master],
  name: Text,
  one: AsDrawn,
  other: AsDrawn,
) {
  require not one.has(name), not other.has(name)

  claim if compare_masters(masters, one) returns first
      and compare_masters(masters, other) returns second {
    every glyph in first.incompatible {
      glyph.name != name or every listed in glyph.masters {
        any same in second.incompatible {
          same.name == name and same.reference == glyph.reference and same.masters.has(listed)
        }
      }
    }
  }

  (first, second) = (compare_masters(masters, one), compare_masters(masters, other))
  glyph = first.incompatible.first_where(glyph => glyph.name == name) else return
  if glyph.masters.is_empty() { return }
  prove not outlines_match(masters, name, other)
  prove second.incompatible.count(same => same.name == name) == 1
  same = second.incompatible.first_where(same => same.name == name) else return
  prove same.reference == glyph.reference
  prove every listed in glyph.masters { same.masters.has(listed) }
}

// It gets the same repairs too.
pub proof fn an_unlisted_glyph_gets_the_same_repairs(
  masters: [Master],
  name: Text,
  one: AsDrawn,
  other: AsDrawn,
) {
  require not one.has(name), not other.has(name)

  claim if plan_repairs(masters, one) returns first
      and plan_repairs(masters, other) returns second {
    (every at in 0..masters.size { first.copies[at].get(name) == second.copies[at].get(name) })
      and every repair in first.repairs { repair.name != name or second.repairs.has(repair) }
  }
}

// Listing more glyphs never makes a compatible glyph incompatible.
pub proof fn listing_never_makes_a_glyph_incompatible(
  masters: [Master],
  name: Text,
  fewer: AsDrawn,
  more: AsDrawn,
) {
  require every listed in fewer { more.has(listed) }

  claim if compare_masters(masters, fewer).compatible.has(name) {
    compare_masters(masters, more).compatible.has(name)
  }

  prove every depth: Size {
    if matches_down_to(masters, name, depth, fewer) { matches_down_to(masters, name, depth, more) }
  } by {
    listed_glyph_matches_as_deep(masters, name, depth, fewer, more)
  }
}

// A listed glyph is never among the repairs, and the outlines planned for its copies are its own.
pub proof fn a_listed_glyph_is_never_repaired(masters: [Master], name: Text, as_drawn: AsDrawn) {
  require as_drawn.has(name)

  claim if plan_repairs(masters, as_drawn) returns plan {
    (every repair in plan.repairs { repair.name != name })
      and every at, master in masters { plan.copies[at].get(name) == master.get(name) }
  }
}
