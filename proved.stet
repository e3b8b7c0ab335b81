// The rules that a designer relies on, stated of whole reports.

import ./contour {
  Contour, Point, align, can_fit, distance, distance_at, fits, rotated, same_sequence, starts_right,
  tolerance,
}
import ./glyph { Outline, compare, contour_of, contours_match, is_true_of, paired_with }
import ./order { is_crossed, pair_cost }
import ./report { Master, compare_masters }

pub proof fn reported_rotations_give_the_reference_sequence(masters: [Master]) {
  claim if compare_masters(masters) returns report {
    every glyph in report.incompatible {
      every listed in glyph.masters {
        every mismatch in listed.mismatches {
          if mismatch is :start_point(at, partner, rotation) {
            masters[glyph.reference].get(glyph.name) is some(reference)
              and masters[listed.master].get(glyph.name) is some(outline)
              and is_fixed_by(reference.contours[partner], outline.contours[at], rotation)
          }
        }
      }
    }
  }
}

pub proof fn contours_that_a_rotation_would_fix_are_offered_one(
  reference: Outline,
  outline: Outline,
  partner: Size,
  rotation: Int,
) {
  require partner < reference.contours.size, outline.contours.size == reference.contours.size

  claim if compare(reference, outline) returns mismatches {
    outline.contours.get(paired_with(mismatches, partner)) is some(contour)
      and (reference.contours[partner].is_open
        or same_sequence(reference.contours[partner].points, contour.points)
        or not is_fixed_by(reference.contours[partner], contour, rotation)
        or any mismatch in mismatches {
          mismatch is :start_point(at, _, _) and at == paired_with(mismatches, partner)
        })
  }

  mismatches = compare(reference, outline)
  contour = outline.contours.get(paired_with(mismatches, partner)) else return
  if reference.contours[partner].is_open { return }
  if not is_fixed_by(reference.contours[partner], contour, rotation) { return }
  prove fits(reference.contours[partner], contour, rotation)
  prove can_fit(reference.contours[partner], contour)
  prove if fits(reference.contours[partner], contour, 0) {
    same_sequence(reference.contours[partner].points, contour.points)
  }

  prove every mismatch in mismatches {
    if contour_of(mismatch) is some(at) and at == paired_with(mismatches, partner) {
      mismatch is :start_point(_, _, _)
    }
  }
}

// This doesn't use `fits` or `rotated`, so that a slip in those would show here.
spec fn is_fixed_by(reference: Contour, contour: Contour, rotation: Int) -> Bool {
  size = reference.points.size
  contour.points.size == size
    and not contour.is_open
    and 0 < rotation < size
    and every i in 0..size {
      contour.points[(i + rotation) % size].is_on_curve == reference.points[i].is_on_curve
    }
}

pub proof fn reported_mismatches_are_true(masters: [Master]) {
  claim if compare_masters(masters) returns report {
    every glyph in report.incompatible {
      masters[glyph.reference].get(glyph.name) is some(reference)
        and every listed in glyph.masters {
          if masters[listed.master].get(glyph.name) is some(outline) {
            every mismatch in listed.mismatches { is_true_of(reference, outline, mismatch) }
          } else {
            listed.mismatches == [:missing]
          }
        }
    }
  }
}

pub proof fn compatible_glyphs_have_the_same_points(masters: [Master]) {
  claim if compare_masters(masters) returns report {
    every name in report.compatible {
      every master in masters {
        master.get(name) is some(outline)
          and masters[0].get(name) is some(reference)
          and outline.components == reference.components
          and outline.contours.size == reference.contours.size
          and every i, contour in outline.contours {
            contour.is_open == reference.contours[i].is_open
              and same_sequence(contour.points, reference.contours[i].points)
          }
      }
    }
  }
}

pub proof fn masters_agree_in_either_order(a: Master, b: Master, name: Text) {
  claim if compare_masters([a, b]) returns forward and compare_masters([b, a]) returns backward {
    forward.compatible.has(name) == backward.compatible.has(name)
  }

  if a.get(name) is some(first) and b.get(name) is some(second) {
    contours_match_in_reverse(first.contours, second.contours)
    contours_match_in_reverse(second.contours, first.contours)
  }
}

pub proof fn verdict_is_the_same_in_either_order(a: Outline, b: Outline) {
  claim if compare(a, b) returns forward and compare(b, a) returns backward {
    forward.is_empty() == backward.is_empty()
  }

  contours_match_in_reverse(a.contours, b.contours)
}

proof fn contours_match_in_reverse(a: [Contour], b: [Contour]) {
  claim if contours_match(a, b) { contours_match(b, a) }

  if not contours_match(a, b) { return }
  prove every i in 0..a.size { starts_right(b[i], a[i]) } by { starts_right_in_reverse(a[i], b[i]) }
  prove every j in 0..a.size {
    every i in 0..j { not is_crossed(b[i], b[j], a[i], a[j]) }
  } by {
    cost_is_symmetric(a[i], b[i])
  }
}

proof fn starts_right_in_reverse(a: Contour, b: Contour) {
  require starts_right(a, b)
  claim starts_right(b, a)

  opposite_rotation_fits(a, b, 0)
  prove every rotation in 0..a.points.size {
    not fits(b, a, rotation)
      or distance_at(b, a, 0) <= distance_at(b, a, rotation) + tolerance(b, a)
  } by {
    opposite_rotation_fits(b, a, rotation)
  }
}

proof fn cost_is_symmetric(a: Contour, b: Contour) {
  claim pair_cost(a, b) == pair_cost(b, a)

  if align(a, b) is some(best) { opposite_rotation_fits(a, b, best.rotation) }
  if align(b, a) is some(best) { opposite_rotation_fits(b, a, best.rotation) }
}

// Rotating one contour forward pairs the same points as rotating the other one back.
proof fn opposite_rotation_fits(a: Contour, b: Contour, rotation: Int) {
  spec back = if rotation == 0 { 0 } else { a.points.size - rotation }

  claim if fits(a, b, rotation) {
    fits(b, a, back) and distance_at(b, a, back) == distance_at(a, b, rotation)
  }

  if not fits(a, b, rotation) { return }
  if rotation == 0 {
    distance_is_symmetric(a.points, b.points)
  } else {
    halves_can_swap(a.points[..back], a.points[back..], b.points[rotation..], b.points[..rotation])
  }
}

proof fn halves_can_swap(a: [Point], b: [Point], c: [Point], d: [Point]) {
  require a.size == c.size, b.size == d.size, same_sequence(a + b, c + d)
  claim same_sequence(d + c, b + a)
  claim distance(d + c, b + a) == distance(a + b, c + d)

  distance_adds_up(a, b, c, d)
  distance_is_symmetric(a, c)
  distance_is_symmetric(b, d)
}

proof fn distance_adds_up(a: [Point], b: [Point], c: [Point], d: [Point]) {
  require a.size == c.size, b.size == d.size
  claim distance(a + b, c + d) == distance(a, c) + distance(b, d)

  if b.size > 0 { distance_adds_up(a, b[..b.size - 1], c, d[..d.size - 1]) }
}

proof fn distance_is_symmetric(a: [Point], b: [Point]) {
  claim distance(a, b) == distance(b, a)

  if a.size > 0 and b.size > 0 { distance_is_symmetric(a[..a.size - 1], b[..b.size - 1]) }
}
