# fontmasters
A library for Rust build tools, which checks that the glyphs of a font's masters can be interpolated.
