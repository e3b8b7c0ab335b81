// Checks that the glyphs of a font's masters can be interpolated.

pub module

must be proved
