// Carries a repair out on a glyph file's text. Elements move whole, and every other byte stays.

import ./elements { Invalid, Span }
import ./glif
import ./layout { PointLayout, locate }
import ./mismatch { Mismatch }
import ./permutation { positions }
import ./repairs { PlannedCopy }

// The file doesn't hold the outline that was compared.
pub data Stale {}

// What the copy of a glyph file holds, and the name of its glyph.
pub data Copied { name: Text, text: Text }

// `planned` is for the file's master. The text is parsed again, so nothing is written that the plan
// doesn't describe.
pub fn copy_glyph(source: Str, planned: PlannedCopy) -> Copied fails Stale {
  claim if succeeds {
    glif.parse(source) returns before
      and glif.parse(result.text) returns after
      and after.name == before.name
      and result.name == before.name
      and planned.outlines.get(after.name) == after.outline
      and (planned.mends.has(before.name) or result.text == source)
  }

  {
    glyph = glif.parse(source)
    outline = planned.outlines.get(glyph.name) else fail Stale {}
    mended = planned.mends.get(glyph.name) else {
      if glyph.outline != outline { fail Stale {} }
      return Copied { name: glyph.name, text: source }
    }

    text = rewrite(source, mended)
    if glif.parse(text) != glif.Glyph { name: glyph.name, outline } { fail Stale {} }
    Copied { name: glyph.name, text }
  } catch Invalid(_) {
    fail Stale {}
  }
}

fn rewrite(source: Str, mended: [Mismatch]) -> Text {
  layout = locate(source)
  var points = layout.contours.map(contour => contour.points.map(p => text_at(source, p.span)))
  var contour_order = positions(layout.contours.size)
  var component_order = positions(layout.components.size)
  for mismatch in mended {
    match mismatch {
      :contour_order(order) => contour_order = order
      :component_order(order) => component_order = order
      :direction(at) => {
        if at >= points.size { fail Stale {} }
        points[at] = turned_back(source, layout.contours[at].points)
      }
      :start_point(at, _, rotation) => {
        if at >= points.size or rotation > points[at].size { fail Stale {} }
        points[at] = points[at][rotation..] + points[at][..rotation]
      }
      else => fail Stale {}
    }
  }

  contours = List.filled_by(points.size, at => {
    contour = layout.contours[at]
    places = contour.points.map(point => point.span)
    replaced(source, contour.span, moves(places, points[at], positions(places.size)))
  })

  components = layout.components.map(span => text_at(source, span))
  all = moves(layout.contours.map(contour => contour.span), contours, contour_order)
    + moves(layout.components, components, component_order)
  replaced(source, Span { start: 0, end: source.size }, all.sorted_by(move => move.place.start))
}

// The first point stays, and the rest come backward. A type describes the line or curve that ends
// at its point, so each on-curve point takes that of the one that used to follow it.
fn turned_back(source: Str, points: [PointLayout]) -> List<Text> {
  var texts = points.map(point => text_at(source, point.span))
  types = positions(points.size).filter_map(at => points[at].on_curve.map(kind => (at, kind)))
  for rank, (at, own) in types {
    (_, following) = types[(rank + 1) % types.size]
    if following.name != own.name {
      texts[at] =
        replaced(source, points[at].span, [Move { place: own.span, text: following.name }])
    }
  }

  if not texts.is_empty() { texts[1..].reverse() }
  texts
}

// A text, and the place in the source that it takes.
data Move { place: Span, text: Text }

// `order` has the position of the text that each place gets.
fn moves(places: [Span], texts: [Text], order: [Size]) -> List<Move> {
  if order.size != places.size { fail Stale {} }
  List.filled_by(places.size, at => {
    Move { place: places[at], text: texts.get(order[at]) else fail Stale {} }
  })
}

// Returns a part of the source, after these moves to places within it, which are in order.
fn replaced(source: Str, whole: Span, moves: [Move]) -> Text {
  var text = "", done = whole.start
  for move in moves {
    text.add(text_at(source, Span { start: done, end: move.place.start }))
    text.add(move.text)
    done = move.place.end
  }

  text + text_at(source, Span { start: done, end: whole.end })
}

fn text_at(source: Str, span: Span) -> Text {
  source.slice(span.start, span.end) else fail Stale {}
}
