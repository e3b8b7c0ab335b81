// Takes the caller's list of the glyphs that are meant to turn.

import ./report { AsDrawn, Master, is_in_any }

// A listed name that no master has, which is probably a typo.
pub data UnknownGlyph { name: Text }

pub UnknownGlyph is Shown {
  fn text(self) -> Text {
    "{@name}: no master has this glyph, which is listed to be taken as drawn"
  }
}

pub fn known_names(masters: [Master], names: [Text]) -> AsDrawn fails UnknownGlyph {
  claim succeeds == every name in names { is_in_any(masters, name) }
  claim if succeeds { holds_just(result, names) }

  // The name that's refused is the first unknown one.
  claim every at, name in names {
    if not is_in_any(masters, name)
        and every earlier in names[..at] { is_in_any(masters, earlier) } {
      fails UnknownGlyph { name: refused } and refused == name
    }
  }

  for name in names {
    if not masters.any(master => master.has(name)) { fail UnknownGlyph { name } }
  }

  Set.of(names)
}

pub spec fn holds_just(as_drawn: AsDrawn, names: [Text]) -> Bool {
  every name: Text { as_drawn.has(name) == names.has(name) }
}
