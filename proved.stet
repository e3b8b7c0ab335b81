// The rules that a designer relies on, stated of whole reports.

import ./assignment
import ./contour {
  Contour, Point, align, distance, distance_at, exact_spread, exact_tolerance, fits, flattened,
  flattening_keeps_fit, gain, is_closer_without_slant, max_count, needed_rotation, rotated,
  same_sequence, starts_right,
}
import ./direction { Directed, corner_cut_at, directed, edge_area_at, exact_area, reversed }
import ./glyph {
  Outline, compare, components_match, contours_match, interpolates, is_reversed, is_true_of,
  matches, paired_with,
}
import ./mending { keeps_drawing }
import ./order {
  Margin, cost_at, heights, is_crossed, is_fitting_order, is_in_order, is_uncrossed,
  no_order_is_closer, order_cost, pair_cost, positions, uneven_row,
}
import ./placement {
  Component, Group, arranges, as_contour, as_paired, bases, evenness_is_mutual, faces_evenly,
  is_arranged, is_in_place, lines_up_by_group, places_of, uses_keep_their_order,
}
import ./repairs { copied_outline, mend_in, plan_repairs }
import ./report {
  AsDrawn, Master, compare_masters, components_of, is_compatible, matches_down_to, outlines_match,
}

pub proof fn reported_rotations_give_the_reference_sequence(masters: [Master], as_drawn: AsDrawn) {
  claim if compare_masters(masters, as_drawn) returns report {
    every glyph in report.incompatible {
      every listed in glyph.masters {
        every mismatch in listed.mismatches {
          if mismatch is :start_point(at, partner, rotation) {
            masters[glyph.reference].get(glyph.name) is some(reference)
              and masters[listed.master].get(glyph.name) is some(outline)
              and is_fixed_by(reference.contours[partner], outline.contours[at], rotation)
          }
        }
      }
    }
  }
}

pub proof fn contours_that_a_rotation_would_fix_are_offered_one(
  reference: Outline,
  outline: Outline,
  partner: Size,
  rotation: Int,
  is_as_drawn: Bool,
) {
  require partner < reference.contours.size, outline.contours.size == reference.contours.size

  claim if compare(reference, outline, is_as_drawn) returns mismatches {
    outline.contours.get(paired_with(mismatches, partner)) is some(contour)
      and (reference.contours[partner].is_open
        or same_sequence(reference.contours[partner].points, contour.points)
        or not is_fixed_by(reference.contours[partner], contour, rotation)
        or turns_inside_out(reference.contours[partner], contour)
        or any mismatch in mismatches {
          mismatch is :start_point(at, _, _) and at == paired_with(mismatches, partner)
        })
  }

  mismatches = compare(reference, outline, is_as_drawn)
  contour = outline.contours.get(paired_with(mismatches, partner)) else return
  if reference.contours[partner].is_open { return }
  if not is_fixed_by(reference.contours[partner], contour, rotation) { return }
  prove fits(reference.contours[partner], contour, rotation)
}

// This doesn't use `fits` or `rotated`, so that a slip in those would show here.
spec fn is_fixed_by(reference: Contour, contour: Contour, rotation: Int) -> Bool {
  size = reference.points.size
  contour.points.size == size
    and not contour.is_open
    and 0 < rotation < size
    and every i in 0..size {
      contour.points[(i + rotation) % size].kind == reference.points[i].kind
    }
}

pub proof fn reported_mismatches_are_true(masters: [Master], as_drawn: AsDrawn) {
  claim if compare_masters(masters, as_drawn) returns report {
    every glyph in report.incompatible {
      masters[glyph.reference].get(glyph.name) is some(reference)
        and every listed in glyph.masters {
          if masters[listed.master].get(glyph.name) is some(outline) {
            every mismatch in listed.mismatches {
              is_true_of(reference, outline, mismatch, as_drawn.has(glyph.name))
            }
          } else {
            listed.mismatches == [:missing]
          }
        }
    }
  }
}

pub proof fn compatible_glyphs_have_the_same_points(masters: [Master], as_drawn: AsDrawn) {
  claim if compare_masters(masters, as_drawn) returns report {
    every name in report.compatible {
      every master in masters {
        master.get(name) is some(outline)
          and masters[0].get(name) is some(reference)
          and bases(outline.components) == bases(reference.components)
          and outline.contours.size == reference.contours.size
          and every i, contour in outline.contours {
            contour.is_open == reference.contours[i].is_open
              and same_sequence(contour.points, reference.contours[i].points)
          }
      }
    }
  }
}

// A contour whose area changes its sign collapses somewhere between the masters.
pub proof fn compatible_glyphs_never_turn_inside_out(masters: [Master], as_drawn: AsDrawn) {
  claim if compare_masters(masters, as_drawn) returns report {
    every name in report.compatible {
      every master in masters {
        master.get(name) is some(outline)
          and masters[0].get(name) is some(reference)
          and outline.contours.size == reference.contours.size
          and every i, contour in outline.contours {
            not turns_inside_out(reference.contours[i], contour)
          }
      }
    }
  }
}

spec fn turns_inside_out(a: Contour, b: Contour) -> Bool {
  (first, second) = (exact_area(a.points), exact_area(b.points))
  not (a.is_open and b.is_open) and (first < 0 < second or second < 0 < first)
}

// Two uses that are paired together, and have changed places, slide through each other on the way.
pub proof fn compatible_glyphs_have_no_crossed_components(masters: [Master], as_drawn: AsDrawn) {
  claim if compare_masters(masters, as_drawn) returns report {
    every name in report.compatible {
      every master in masters {
        master.get(name) is some(outline)
          and masters[0].get(name) is some(reference)
          and has_no_crossed_uses(reference.components, outline.components)
      }
    }
  }

  prove every reference: Outline {
    every outline: Outline {
      if interpolates(reference, outline, true)
          or interpolates(reference, outline, false)
          or outline == reference {
        has_no_crossed_uses(reference.components, outline.components)
      }
    }
  } by {
    matching_uses_are_uncrossed(reference, outline, true)
  }
}

spec fn has_no_crossed_uses(reference: [Component], components: [Component]) -> Bool {
  components.size == reference.size and every j in 0..components.size {
    every i in 0..j {
      not are_paired_together(reference, components, i, j)
        or apart(reference[i], components[i]) + apart(reference[j], components[j])
          <= apart(reference[i], components[j]) + apart(reference[j], components[i])
    }
  }
}

spec fn are_paired_together(a: [Component], b: [Component], i: Int, j: Int) -> Bool {
  b.get(i) is some(first)
    and b.get(j) is some(second)
    and first.base == second.base
    and (first.facing == second.facing or not faces_evenly(a, b, first.base))
}

spec fn apart(a: Component, b: Component) -> Int {
  (a.x - b.x) * (a.x - b.x) + (a.y - b.y) * (a.y - b.y)
}

// A component that's mirrored in only one master flattens to a line on the way.
pub proof fn compatible_glyphs_are_mirrored_alike(masters: [Master], as_drawn: AsDrawn) {
  claim if compare_masters(masters, as_drawn) returns report {
    every name in report.compatible {
      every master in masters {
        master.get(name) is some(outline)
          and masters[0].get(name) is some(reference)
          and outline.components.size == reference.components.size
          and every i, component in outline.components {
            component.mirroring == reference.components[i].mirroring
              or component.mirroring is :neither
              or reference.components[i].mirroring is :neither
          }
      }
    }
  }
}

// An upright use that's paired with a turned one shrinks to a point on the way. A repaired glyph
// has no mismatch, so a repair never pairs them so either.
pub proof fn matching_uses_face_alike(reference: Outline, outline: Outline, is_as_drawn: Bool) {
  spec (a, b) = (reference.components, outline.components)

  claim if compare(reference, outline, is_as_drawn) returns mismatches and mismatches.is_empty() {
    a.size == b.size and every i in 0..b.size {
      a[i].facing == b[i].facing or not faces_evenly(a, b, b[i].base)
    }
  }

  evenness_is_mutual(a, b)
}

// `mended` is any outline that has the components in the order that was suggested.
pub proof fn a_suggested_order_of_components_is_final(
  reference: Outline,
  outline: Outline,
  order: List<Size>,
  mended: Outline,
  is_as_drawn: Bool,
) {
  require mended.components.size == order.size
  require every i, at in order { outline.components.get(at) == mended.components[i] }

  claim if compare(reference, outline, is_as_drawn) returns first
      and first.has(:component_order(order)) {
    bases(mended.components) == bases(reference.components)
      and every mismatch in compare(reference, mended, is_as_drawn) {
        mismatch is not :component_order(_)
      }
  }

  prove mended.components == order.map(at => outline.components[at])
}

pub proof fn compatible_glyphs_are_built_from_compatible_ones(
  masters: [Master],
  as_drawn: AsDrawn,
) {
  claim if compare_masters(masters, as_drawn) returns report {
    every name in report.compatible {
      every master in masters {
        master.get(name) is some(outline)
          and every component in outline.components { report.compatible.has(component.base) }
      }
    }
  }
}

// `ring` is some glyphs that are each built from the next, and the last from the first.
pub proof fn no_compatible_glyph_leads_back_to_itself(
  masters: [Master],
  ring: [Text],
  as_drawn: AsDrawn,
) {
  require is_ring(masters, ring)

  claim if compare_masters(masters, as_drawn) returns report {
    every name in ring { not report.compatible.has(name) }
  }

  prove every at in 0..ring.size {
    every depth: Size { not matches_down_to(masters, ring[at], depth, as_drawn) }
  } by {
    ring_has_no_end(masters, ring, at, depth, as_drawn)
  }
}

spec fn is_ring(masters: [Master], ring: [Text]) -> Bool {
  every at, name in ring {
    masters.first()?.get(name) is some(outline)
      and bases(outline.components).has(ring[if at + 1 < ring.size { at + 1 } else { 0 }])
  }
}

// The tolerance is never so strict that a glyph differs from its own copy.
pub proof fn a_copy_is_compatible(outline: Outline, is_as_drawn: Bool) {
  claim if compare(outline, outline, is_as_drawn) returns mismatches { mismatches.is_empty() }

  contours_match_themselves(outline.contours, is_as_drawn)
  components_match_themselves(outline.components)
}

// Nor is it so loose that a contour passes against its own copy from another start, however many
// points it has, unless each point is then where it was.
pub proof fn a_copy_from_another_start_is_reported(drawn: Contour, moved: Contour, start: Size) {
  require not drawn.is_open, not moved.is_open, start < moved.points.size
  require rotated(moved.points, start) == drawn.points

  claim if moved.points != drawn.points {
    needed_rotation(drawn, moved) is some(rotation) and rotation > 0
  }

  distance_to_itself_is_zero(drawn.points)
  distance_to_itself_is_zero(flattened(drawn).points)
  only_a_copy_has_no_distance(drawn.points, moved.points)
  prove rotated(flattened(moved).points, start) == flattened(drawn).points
  prove fits(drawn, moved, start)
}

// Nor against its own copy that's drawn backward, from any start, unless it has no direction.
pub proof fn a_reversed_copy_is_reported(drawn: Contour, other: Contour, start: Size) {
  require not drawn.is_open, not other.is_open
  require rotated(other.points, start) == drawn.points.reversed()

  claim is_reversed(drawn, other) == (exact_area(drawn.points) != 0)

  start_keeps_area(other.points, start)
  reversing_negates_area(drawn.points)
}

// And a stem may never twist: one that starts at another corner is reported, wherever
// it is, if it's at least as wide and as tall as the reference's.
pub proof fn a_stem_from_another_corner_is_reported(light: Contour, bold: Contour, start: Size) {
  require is_rectangle(light.points), bold.points.size == 4, 0 < start < 4
  require is_rectangle(rotated(bold.points, start))
  require not light.is_open, not bold.is_open

  spec (a, b) = (light.points, rotated(bold.points, start))
  claim if b[2].x - b[0].x >= a[2].x - a[0].x and b[2].y - b[0].y >= a[2].y - a[0].y {
    needed_rotation(light, bold) == start and not is_reversed(light, bold)
  }

  if b[2].x - b[0].x < a[2].x - a[0].x or b[2].y - b[0].y < a[2].y - a[0].y { return }
  rectangle_has_an_area(a)
  rectangle_has_an_area(b)
  start_keeps_area(bold.points, start)
  prove every other in 0..4 {
    other == start
      or distance_at(light, bold, other) > distance(a, b) + exact_tolerance(light, bold)
  } by {
    prove rotated(bold.points, other) == rotated(b, (other + 4 - start) % 4)
    turned_rectangle_is_further(a, b, (other + 4 - start) % 4)
  }
}

// True if the points go counterclockwise around a rectangle, from its bottom left corner.
spec fn is_rectangle(points: [Point]) -> Bool {
  points.size == 4
    and (every point in points { point.kind is :on_curve })
    and points[0].x == points[3].x
    and points[1].x == points[2].x
    and points[0].x < points[1].x
    and points[0].y == points[1].y
    and points[2].y == points[3].y
    and points[0].y < points[3].y
}

pub proof fn masters_agree_in_either_order(a: Master, b: Master, name: Text, as_drawn: AsDrawn) {
  claim compare_masters([a, b], as_drawn).compatible.has(name)
    == compare_masters([b, a], as_drawn).compatible.has(name)

  prove every depth: Size {
    matches_down_to([a, b], name, depth, as_drawn) == matches_down_to([b, a], name, depth, as_drawn)
  } by {
    // Each direction of the equality is the same argument.
    glyph_matches_in_reverse([a, b], [b, a], name, depth, as_drawn)
    glyph_matches_in_reverse([b, a], [a, b], name, depth, as_drawn)
  }

  prove is_compatible([a, b], name, as_drawn) == is_compatible([b, a], name, as_drawn)
}

pub proof fn verdict_is_the_same_in_either_order(a: Outline, b: Outline, is_as_drawn: Bool) {
  claim compare(a, b, is_as_drawn).is_empty() == compare(b, a, is_as_drawn).is_empty()

  interpolates_in_reverse(a, b, is_as_drawn)
}

pub proof fn repairs_never_change_a_drawing(masters: [Master], as_drawn: AsDrawn) {
  claim if plan_repairs(masters, as_drawn) returns plan {
    plan.copies.size == masters.size and every at, master in masters {
      every name: Text {
        plan.copies[at].get(name) == master.get(name)
          or (master.get(name) is some(before)
            and plan.copies[at].get(name) is some(after)
            and keeps_drawing(before, after))
      }
    }
  }
}

pub proof fn a_repaired_glyph_has_no_mismatch_in_its_copy(masters: [Master], as_drawn: AsDrawn) {
  claim if plan_repairs(masters, as_drawn) returns plan
      and compare_masters(plan.copies, as_drawn) returns report {
    every repair in plan.repairs {
      every glyph in report.incompatible {
        glyph.name != repair.name
          or every listed in glyph.masters { listed.master != repair.master }
      }
    }
  }

  plan = plan_repairs(masters, as_drawn)
  prove every repair in plan.repairs {
    matches_its_reference(plan.copies, repair.master, repair.name)
  } by {
    copies_keep_the_reference(masters, plan.copies, repair.master, repair.name, as_drawn)
  }
}

pub proof fn a_compatible_glyph_stays_compatible(masters: [Master], name: Text, as_drawn: AsDrawn) {
  claim if plan_repairs(masters, as_drawn) returns plan
      and compare_masters(masters, as_drawn).compatible.has(name) {
    compare_masters(plan.copies, as_drawn).compatible.has(name)
  }

  copies = plan_repairs(masters, as_drawn).copies
  prove every depth: Size {
    if matches_down_to(masters, name, depth, as_drawn) {
      matches_down_to(copies, name, depth, as_drawn)
    }
  } by {
    copy_matches_as_deep(masters, copies, name, depth, as_drawn)
  }
}

pub proof fn repairing_the_copies_repairs_nothing(masters: [Master], as_drawn: AsDrawn) {
  claim if plan_repairs(masters, as_drawn) returns plan
      and plan_repairs(plan.copies, as_drawn) returns again {
    again.repairs.is_empty()
  }

  copies = plan_repairs(masters, as_drawn).copies
  repair = plan_repairs(copies, as_drawn).repairs.first() else return
  copies_keep_the_reference(masters, copies, repair.master, repair.name, as_drawn)
}

// A glyph that's taken as drawn passes just if it can be interpolated as it stands. Where its
// points lie only counts for their direction, so its contours may turn and cross in any way.
pub proof fn a_listed_glyph_only_has_to_line_up(reference: Outline, outline: Outline) {
  claim if compare(reference, outline, true) returns mismatches {
    mismatches.is_empty()
      == (components_match(reference.components, outline.components)
        and outline.contours.size == reference.contours.size
        and every i, contour in outline.contours { lines_up(reference.contours[i], contour) })
  }
}

spec fn lines_up(a: Contour, b: Contour) -> Bool {
  a.is_open == b.is_open and same_sequence(a.points, b.points) and not turns_inside_out(a, b)
}

// Either list may be the empty one, so the glyph neither gains a mismatch nor loses one.
pub proof fn an_unlisted_glyph_has_the_same_mismatches(
  masters: [Master],
  name: Text,
  one: AsDrawn,
  other: AsDrawn,
) {
  require not one.has(name), not other.has(name)

  claim if compare_masters(masters, one) returns first
      and compare_masters(masters, other) returns second {
    every glyph in first.incompatible {
      glyph.name != name or every listed in glyph.masters {
        any same in second.incompatible {
          same.name == name and same.reference == glyph.reference and same.masters.has(listed)
        }
      }
    }
  }

  (first, second) = (compare_masters(masters, one), compare_masters(masters, other))
  glyph = first.incompatible.first_where(glyph => glyph.name == name) else return
  if glyph.masters.is_empty() { return }
  prove not outlines_match(masters, name, other)
  prove second.incompatible.count(same => same.name == name) == 1
  same = second.incompatible.first_where(same => same.name == name) else return
  prove same.reference == glyph.reference
  prove every listed in glyph.masters { same.masters.has(listed) }
}

pub proof fn an_unlisted_glyph_gets_the_same_repairs(
  masters: [Master],
  name: Text,
  one: AsDrawn,
  other: AsDrawn,
) {
  require not one.has(name), not other.has(name)

  claim if plan_repairs(masters, one) returns first
      and plan_repairs(masters, other) returns second {
    (every at in 0..masters.size { first.copies[at].get(name) == second.copies[at].get(name) })
      and every repair in first.repairs { repair.name != name or second.repairs.has(repair) }
  }
}

pub proof fn listing_never_makes_a_glyph_incompatible(
  masters: [Master],
  name: Text,
  fewer: AsDrawn,
  more: AsDrawn,
) {
  require every listed in fewer { more.has(listed) }

  claim if compare_masters(masters, fewer).compatible.has(name) {
    compare_masters(masters, more).compatible.has(name)
  }

  prove every depth: Size {
    if matches_down_to(masters, name, depth, fewer) { matches_down_to(masters, name, depth, more) }
  } by {
    listed_glyph_matches_as_deep(masters, name, depth, fewer, more)
  }
}

pub proof fn a_listed_glyph_is_never_repaired(masters: [Master], name: Text, as_drawn: AsDrawn) {
  require as_drawn.has(name)

  claim if plan_repairs(masters, as_drawn) returns plan {
    (every repair in plan.repairs { repair.name != name })
      and every at, master in masters { plan.copies[at].get(name) == master.get(name) }
  }
}

proof fn listed_glyph_matches_as_deep(
  masters: [Master],
  name: Text,
  depth: Int,
  fewer: AsDrawn,
  more: AsDrawn,
) {
  require every listed in fewer { more.has(listed) }
  decreases max(depth, 0)

  claim if matches_down_to(masters, name, depth, fewer) {
    matches_down_to(masters, name, depth, more)
  }

  if not matches_down_to(masters, name, depth, fewer) { return }
  prove every component in components_of(masters, 0, name) {
    depth > 0 and matches_down_to(masters, component, depth - 1, more)
  } by {
    listed_glyph_matches_as_deep(masters, component, depth - 1, fewer, more)
  }
}

spec fn are_copies(masters: [Master], copies: [Master], as_drawn: AsDrawn) -> Bool {
  copies.size == masters.size and every at in 0..masters.size {
    every name: Text {
      copies[at].get(name) == copied_outline(masters, at, name, as_drawn)
    }
  }
}

spec fn is_reference(masters: [Master], at: Int, name: Text) -> Bool {
  0 <= at < masters.size and masters[at].has(name) and every i in 0..at { not masters[i].has(name) }
}

spec fn matches_its_reference(masters: [Master], at: Size, name: Text) -> Bool {
  masters.get(at)?.get(name) is some(outline) and every first in 0..masters.size {
    if is_reference(masters, first, name) {
      interpolates(masters[first][name], outline, is_as_drawn: false)
    }
  }
}

// A glyph's reference is never mended, so each copy is compared with what its master was.
proof fn copies_keep_the_reference(
  masters: [Master],
  copies: [Master],
  at: Size,
  name: Text,
  as_drawn: AsDrawn,
) {
  require are_copies(masters, copies, as_drawn), at < masters.size

  claim mend_in(copies, at, name, as_drawn) is none
  claim if mend_in(masters, at, name, as_drawn) is not none {
    matches_its_reference(copies, at, name)
  }

  prove every i in 0..masters.size { copies[i].has(name) == masters[i].has(name) }

  first = masters[..at].find_where(master => master.has(name)) else return
  prove copies[..at].find_where(master => master.has(name)) == first
  prove copies[first].get(name) == masters[first].get(name)
}

proof fn copy_matches_as_deep(
  masters: [Master],
  copies: [Master],
  name: Text,
  depth: Int,
  as_drawn: AsDrawn,
) {
  require are_copies(masters, copies, as_drawn)
  decreases max(depth, 0)

  claim if matches_down_to(masters, name, depth, as_drawn) {
    matches_down_to(copies, name, depth, as_drawn)
  }

  if not matches_down_to(masters, name, depth, as_drawn) { return }
  prove every component in components_of(copies, 0, name) {
    depth > 0 and matches_down_to(copies, component, depth - 1, as_drawn)
  } by {
    copy_matches_as_deep(masters, copies, component, depth - 1, as_drawn)
  }
}

proof fn ring_has_no_end(masters: [Master], ring: [Text], at: Int, depth: Int, as_drawn: AsDrawn) {
  require is_ring(masters, ring), 0 <= at < ring.size
  decreases max(depth, 0)

  claim not matches_down_to(masters, ring[at], depth, as_drawn)

  next = if at + 1 < ring.size { at + 1 } else { 0 }
  if depth > 0 { ring_has_no_end(masters, ring, next, depth - 1, as_drawn) }
}

proof fn glyph_matches_in_reverse(
  forward: [Master],
  back: [Master],
  name: Text,
  depth: Int,
  as_drawn: AsDrawn,
) {
  require is_swapped(forward, back)
  decreases max(depth, 0)

  claim if matches_down_to(forward, name, depth, as_drawn) {
    matches_down_to(back, name, depth, as_drawn)
  }

  if not matches_down_to(forward, name, depth, as_drawn) { return }
  outlines_match_in_reverse(forward, back, name, as_drawn)
  prove every component in components_of(back, 0, name) {
    depth > 0 and matches_down_to(back, component, depth - 1, as_drawn)
  } by {
    glyph_matches_in_reverse(forward, back, component, depth - 1, as_drawn)
  }
}

proof fn outlines_match_in_reverse(
  forward: [Master],
  back: [Master],
  name: Text,
  as_drawn: AsDrawn,
) {
  require is_swapped(forward, back), outlines_match(forward, name, as_drawn)

  claim outlines_match(back, name, as_drawn)
  claim components_of(back, 0, name) == components_of(forward, 0, name)

  first = forward[0].get(name) else return
  second = forward[1].get(name) else return
  interpolates_in_reverse(first, second, as_drawn.has(name))
}

proof fn interpolates_in_reverse(a: Outline, b: Outline, is_as_drawn: Bool) {
  claim if interpolates(a, b, is_as_drawn) {
    interpolates(b, a, is_as_drawn) and bases(a.components) == bases(b.components)
  }

  contours_match_in_reverse(a.contours, b.contours, is_as_drawn)
  components_match_in_reverse(a.components, b.components)
}

spec fn is_swapped(forward: [Master], back: [Master]) -> Bool {
  forward.size == 2
    and back.size == 2
    and identical(forward[0], back[1])
    and identical(forward[1], back[0])
}

proof fn contours_match_in_reverse(a: [Contour], b: [Contour], is_as_drawn: Bool) {
  require a.size <= max_count
  claim if contours_match(a, b, is_as_drawn) { contours_match(b, a, is_as_drawn) }

  if not contours_match(a, b, is_as_drawn) { return }

  // A closer start for one contour would be a closer one for the other, by the opposite rotation.
  prove every i in 0..a.size { matches(b[i], a[i], is_as_drawn) } by {
    if not is_as_drawn { starts_right_in_reverse(a[i], b[i]) }
  }

  if not is_as_drawn { in_order_in_reverse(a.map(directed), b.map(directed)) }
}

proof fn components_match_in_reverse(a: [Component], b: [Component]) {
  require a.size <= max_count, b.size <= max_count
  claim if components_match(a, b) { components_match(b, a) }

  if not components_match(a, b) { return }
  lines_up_in_reverse(as_paired(a, b), as_paired(b, a))
}

proof fn lines_up_in_reverse(a: [Component], b: [Component]) {
  require a.size <= max_count, lines_up_by_group(a, b)
  claim lines_up_by_group(b, a)

  prove every group: Group { is_in_place(b, group, places_of(a, group)) } by {
    in_place_in_reverse(a, b, group)
  }
}

proof fn in_place_in_reverse(a: [Component], b: [Component], group: Group) {
  require a.size <= max_count, is_in_place(a, group, places_of(b, group))
  claim is_in_place(b, group, places_of(a, group))

  in_order_in_reverse(places_of(a, group), places_of(b, group))
}

proof fn in_order_in_reverse(a: [Directed], b: [Directed]) {
  require is_in_order(a, b), a.size <= max_count
  claim is_in_order(b, a)

  prove every i in 0..a.size { pair_cost(a[i], b[i]) == pair_cost(b[i], a[i]) } by {
    cost_is_symmetric(a[i], b[i])
  }

  // Each of the two ways of being in order also holds in reverse.
  uncrossed_in_reverse(a.map(heights), b.map(heights), uneven_row)
  if no_order_is_closer(a, b) { no_order_is_closer_in_reverse(a, b) }
}

proof fn matching_uses_are_uncrossed(reference: Outline, outline: Outline, is_as_drawn: Bool) {
  spec (a, b) = (reference.components, outline.components)
  claim if interpolates(reference, outline, is_as_drawn) or outline == reference {
    has_no_crossed_uses(a, b)
  }

  if not is_arranged(a, b) { return }
  prove every j in 0..b.size {
    every i in 0..j {
      not are_paired_together(a, b, i, j)
        or apart(a[i], b[i]) + apart(a[j], b[j]) <= apart(a[i], b[j]) + apart(a[j], b[i])
    }
  } by {
    if are_paired_together(a, b, i, j) {
      uses_keep_their_order(as_paired(a, b), as_paired(b, a), i, j)
    }

    cost_is_how_far_apart(a[i], b[i])
  }
}

proof fn cost_is_how_far_apart(a: Component, b: Component) {
  claim pair_cost(as_contour(a), as_contour(b)) == apart(a, b)
}

proof fn uncrossed_in_reverse(a: [Directed], b: [Directed], margin: Margin) {
  claim if is_uncrossed(a, b, margin) { is_uncrossed(b, a, margin) }

  if not is_uncrossed(a, b, margin) { return }
  prove every j in 0..a.size {
    every i in 0..j { not is_crossed(b[i], b[j], a[i], a[j], margin) }
  } by {
    cost_is_symmetric(a[i], b[i])
  }
}

proof fn no_order_is_closer_in_reverse(a: [Directed], b: [Directed]) {
  require no_order_is_closer(a, b), a.size <= max_count
  claim no_order_is_closer(b, a)

  prove every other: List<Size> {
    if is_fitting_order(b, a, other) {
      order_cost(b, a, positions(other.size)) <= order_cost(b, a, other)
    }
  } by {
    unmoved = positions(other.size)
    back = unmoved.map(at => other.find(at) else 0)
    assignment.assignments_are_permutations(other, unmoved)
    opposite_order_fits(a, b, other, back)
    opposite_order_fits(a, b, unmoved, unmoved)
  }
}

// Putting one glyph's contours in an order pairs the same ones as putting the other's in `back`.
proof fn opposite_order_fits(a: [Directed], b: [Directed], order: [Size], back: [Size]) {
  require a.size <= max_count, a.size == b.size, order.size == a.size, back.size == a.size
  require order.all_distinct(at => at), every at in order { at < a.size }
  require every at in 0..back.size { back[at] < order.size and order[back[at]] == at }

  claim order_cost(a, b, back) == order_cost(b, a, order)
  claim if is_fitting_order(b, a, order) { is_fitting_order(a, b, back) }

  rows = range_list(0, order.size)
  prove every at in rows {
    pair_cost(a[at], b[back[at]]) == pair_cost(b[back[at]], a[at])
  } by {
    cost_is_symmetric(a[at], b[back[at]])
  }

  prove back.all_distinct(at => at)
  back_rows = rows.map(at => Int(back[at]))
  pigeonhole_in_range(rows, at => at, 0, order.size)
  pigeonhole_in_range(back_rows, at => at, 0, order.size)
  prove every i in rows {
    back_rows.has(i) and back_rows.count_of(i) == 1 and rows.count_of(i) == 1
  }

  prove is_permutation(back_rows, rows)
  permutation_sum(back_rows, rows, i => cost_at(b, a, order, i))
  sum_same(rows, at => cost_at(a, b, back, at), at => cost_at(b, a, order, back[at]))
}

proof fn starts_right_in_reverse(a: Contour, b: Contour) {
  require starts_right(a, b)
  claim starts_right(b, a)

  opposite_rotation_fits(a, b, 0)
  flattening_keeps_fit(a, b, 0)
  opposite_rotation_fits(flattened(a), flattened(b), 0)
  prove every rotation in 0..a.points.size {
    not fits(b, a, rotation)
      or (gain(b, a, rotation) <= exact_tolerance(b, a)
        and not is_closer_without_slant(b, a, rotation))
  } by {
    opposite_rotation_fits(b, a, rotation)
    flattening_keeps_fit(b, a, rotation)
    opposite_rotation_fits(flattened(b), flattened(a), rotation)
  }
}

proof fn cost_is_symmetric(a: Directed, b: Directed) {
  claim pair_cost(a, b) == pair_cost(b, a)

  (p, q) = (a.contour, b.contour)
  if b.runs_against(a) {
    if align(p, reversed(q)) is some(best) { either_can_be_reversed(p, q, best.rotation) }
    if align(q, reversed(p)) is some(best) { either_can_be_reversed(q, p, best.rotation) }
  } else {
    if align(p, q) is some(best) { opposite_rotation_fits(p, q, best.rotation) }
    if align(q, p) is some(best) { opposite_rotation_fits(q, p, best.rotation) }
  }
}

// Reversing and then rotating one contour pairs the same points as doing that to the other.
proof fn either_can_be_reversed(a: Contour, b: Contour, rotation: Int) {
  require fits(a, reversed(b), rotation)

  claim fits(b, reversed(a), rotation)
  claim distance_at(b, reversed(a), rotation) == distance_at(a, reversed(b), rotation)

  cut = a.points.size - rotation
  (a1, a2, b1, b2) = (a.points[..cut], a.points[cut..], b.points[..cut], b.points[cut..])
  prove rotated(reversed(a).points, rotation) == a1.reversed() + a2.reversed()
  prove rotated(reversed(b).points, rotation) == b1.reversed() + b2.reversed()
  distance_adds_up(a1, a2, b1.reversed(), b2.reversed())
  distance_adds_up(b1, b2, a1.reversed(), a2.reversed())

  // Each of the two pieces is paired with the other contour's same piece, backward.
  distance_to_reversed_is_symmetric(a1, b1)
  distance_to_reversed_is_symmetric(a2, b2)
}

proof fn distance_to_reversed_is_symmetric(a: [Point], b: [Point]) {
  require a.size == b.size
  claim distance(a, b.reversed()) == distance(b, a.reversed())

  if a.is_empty() { return }
  last = a.size - 1
  distance_to_reversed_is_symmetric(a[..last], b[1..])
  prove b.reversed()[..last] == b[1..].reversed()
  distance_adds_up(b[..1], b[1..], a[last..], a[..last].reversed())
}

// Rotating one contour forward pairs the same points as rotating the other one back.
proof fn opposite_rotation_fits(a: Contour, b: Contour, rotation: Int) {
  spec back = if rotation == 0 { 0 } else { a.points.size - rotation }

  claim if fits(a, b, rotation) {
    fits(b, a, back) and distance_at(b, a, back) == distance_at(a, b, rotation)
  }

  if not fits(a, b, rotation) { return }
  if rotation == 0 {
    distance_is_symmetric(a.points, b.points)
  } else {
    halves_can_swap(a.points[..back], a.points[back..], b.points[rotation..], b.points[..rotation])
  }
}

proof fn halves_can_swap(a: [Point], b: [Point], c: [Point], d: [Point]) {
  require a.size == c.size, b.size == d.size, same_sequence(a + b, c + d)
  claim same_sequence(d + c, b + a)
  claim distance(d + c, b + a) == distance(a + b, c + d)

  distance_adds_up(a, b, c, d)
  distance_is_symmetric(a, c)
}

proof fn distance_adds_up(a: [Point], b: [Point], c: [Point], d: [Point]) {
  require a.size == c.size, b.size == d.size
  claim distance(a + b, c + d) == distance(a, c) + distance(b, d)

  if b.size > 0 { distance_adds_up(a, b[..b.size - 1], c, d[..d.size - 1]) }
}

proof fn distance_is_symmetric(a: [Point], b: [Point]) {
  claim distance(a, b) == distance(b, a)

  if a.size > 0 and b.size > 0 { distance_is_symmetric(a[..a.size - 1], b[..b.size - 1]) }
}

proof fn distance_to_itself_is_zero(points: [Point]) {
  claim distance(points, points) == 0

  if points.size > 0 { distance_to_itself_is_zero(points[..points.size - 1]) }
}

proof fn only_a_copy_has_no_distance(a: [Point], b: [Point]) {
  require a.size == b.size
  claim if distance(a, b) == 0 {
    every i in 0..a.size { a[i].x == b[i].x and a[i].y == b[i].y }
  }

  if a.size > 0 {
    only_a_copy_has_no_distance(a[..a.size - 1], b[..b.size - 1])
  }
}

proof fn contours_match_themselves(contours: [Contour], is_as_drawn: Bool) {
  claim contours_match(contours, contours, is_as_drawn)

  prove every contour in contours {
    matches(contour, contour, is_as_drawn) and pair_cost(directed(contour), directed(contour)) == 0
  } by {
    distance_to_itself_is_zero(contour.points)
  }
}

proof fn components_match_themselves(components: [Component]) {
  require components.size <= max_count
  claim components_match(components, components)

  paired = as_paired(components, components)
  prove every group: Group {
    is_in_order(places_of(paired, group), places_of(paired, group))
  } by {
    in_order_with_themselves(places_of(paired, group))
  }

  prove lines_up_by_group(paired, paired)
}

proof fn in_order_with_themselves(contours: [Directed]) {
  claim is_in_order(contours, contours)

  prove every drawn in contours {
    pair_cost(drawn, drawn) == 0 and pair_cost(heights(drawn), heights(drawn)) == 0
  } by {
    distance_to_itself_is_zero(drawn.contour.points)
    distance_to_itself_is_zero(heights(drawn).contour.points)
    prove fits(drawn.contour, drawn.contour, 0)
      and fits(heights(drawn).contour, heights(drawn).contour, 0)
  }
}

proof fn turned_rectangle_is_further(a: [Point], b: [Point], turn: Int) {
  require is_rectangle(a), is_rectangle(b)
  require b[2].x - b[0].x >= a[2].x - a[0].x, b[2].y - b[0].y >= a[2].y - a[0].y
  claim if 0 < turn < 4 {
    distance(a, rotated(b, turn)) > distance(a, b) + exact_spread(a) / 8
  }

  if not (0 < turn < 4) { return }
  (width, height) = (a[2].x - a[0].x, a[2].y - a[0].y)
  (bold_width, bold_height) = (b[2].x - b[0].x, b[2].y - b[0].y)
  distance_of_four(a, b)
  distance_of_four(a, rotated(b, turn))
  prove width * bold_width >= width * width >= 1 and height * bold_height >= height * height >= 1
  prove distance(a, rotated(b, turn)) - distance(a, b)
    >= 2 * (width * bold_width + height * bold_height)

  spread_of_rectangle(a)
}

proof fn distance_of_four(a: [Point], b: [Point]) {
  require a.size == 4, b.size == 4
  claim distance(a, b) == gap(a[0], b[0]) + gap(a[1], b[1]) + gap(a[2], b[2]) + gap(a[3], b[3])
}

spec fn gap(p: Point, q: Point) -> Int { (p.x - q.x) * (p.x - q.x) + (p.y - q.y) * (p.y - q.y) }

proof fn spread_of_rectangle(a: [Point]) {
  require is_rectangle(a)

  spec (width, height) = (a[2].x - a[0].x, a[2].y - a[0].y)
  claim exact_spread(a) <= width * width + height * height + 2

  prove a == [a[0], a[1], a[2], a[3]]
  x = a.sum(p => Int(p.x)) / a.size
  y = a.sum(p => Int(p.y)) / a.size
  (off_x, off_y) = (a[0].x + a[2].x - 2 * x, a[0].y + a[2].y - 2 * y)
  prove -1 <= off_x <= 1 and -1 <= off_y <= 1
  prove exact_spread(a) == width * width + height * height + off_x * off_x + off_y * off_y
}

proof fn rectangle_has_an_area(a: [Point]) {
  require is_rectangle(a)
  claim exact_area(a) > 0

  prove range_list(0, 4) == [0, 1, 2, 3]
  prove every at in 0..4 { corner_cut_at(a, at) == 0 }
  prove exact_area(a)
    == edge_area_at(a, 0) + edge_area_at(a, 1) + edge_area_at(a, 2) + edge_area_at(a, 3)
  prove exact_area(a) == 120 * (a[2].x - a[0].x) * (a[2].y - a[0].y)
}

proof fn start_keeps_area(points: [Point], start: Int) {
  claim exact_area(rotated(points, start)) == exact_area(points)

  if not (0 < start < points.size) { return }
  (size, moved) = (points.size, rotated(points, start))

  // Each point adds what it did before, since it has the same neighbors.
  sum_in_another_order(
    size,
    at => wrapped(at + start, size),
    at => edge_area_at(moved, at) - corner_cut_at(moved, at),
    at => edge_area_at(points, at) - corner_cut_at(points, at),
  )
}

proof fn reversing_negates_area(points: [Point]) {
  claim exact_area(points.reversed()) == -exact_area(points)

  (size, back) = (points.size, points.reversed())
  prove every at in 0..size {
    edge_area_at(back, at) == -edge_area_at(points, wrapped(2 * size - 2 - at, size))
  }

  prove every at in 0..size {
    corner_cut_at(back, at) == -corner_cut_at(points, size - 1 - at)
  }

  sum_in_another_order(
    size,
    at => wrapped(2 * size - 2 - at, size),
    at => edge_area_at(back, at),
    at => -edge_area_at(points, at),
  )
  sum_in_another_order(
    size,
    at => size - 1 - at,
    at => corner_cut_at(back, at),
    at => -corner_cut_at(points, at),
  )
}

spec fn wrapped(at: Int, size: Int) -> Int {
  if at < size { at } else { at - size }
}

proof fn sum_in_another_order(
  size: Int,
  move: fn(Int) -> Int,
  f: fn(Int) -> Int,
  g: fn(Int) -> Int,
) {
  spec all = range_list(0, size)

  require size >= 0, all.all_distinct(move)
  require every at in 0..size { 0 <= move(at) < size and f(at) == g(move(at)) }

  claim all.sum(f) == all.sum(g)

  moved = all.map(move)
  pigeonhole_in_range(all, at => at, 0, size)
  pigeonhole_in_range(moved, at => at, 0, size)
  prove every at in all {
    moved.has(at) and moved.count_of(at) == 1 and all.count_of(at) == 1
  }

  prove is_permutation(moved, all)
  permutation_sum(moved, all, g)
  sum_same(all, f, at => g(move(at)))
}
