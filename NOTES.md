# Notes

## Open questions
- **Which file format?** SPEC.md names none. The library reads UFO's `.glif` files.
- **Is a start point wrong if the sequence of on-curve and off-curve points already matches?** A rectangle or an O has the same sequence from every corner, and twists if two masters start at different ones. So the answer here is yes, when another start brings the points closer to the reference's. A slant is let pass, and is known by leaving the points' heights best matched as they stand. On a contour with very many points it may be up to 35 degrees, and less the more the two sizes differ (26 if one is twice as large). Two look-alike contours that have changed places are found in the same way. A shape that's meant to turn between masters, or two that are meant to cross, is reported too, and there's no way to waive that.
- **Should more be compared?** SPEC.md lists contours, point counts and start points. The library adds components, and open against closed, since a glyph that differs in those can't be interpolated at all. It doesn't compare a contour's direction, cubic against quadratic curves, or anchors.
- **Should `contents.plist` decide which files count?** SPEC.md says that all the files are read, so it doesn't. A stale `.glif` file counts as a glyph.
- **Should an unknown attribute, or an unknown element outside the outline, be an error?** Both are passed over, so that an editor's own data does no harm. But a point whose `type` is misspelled as `tpye` is then off-curve, and a contour outside `<outline>` isn't compared.

## Rules that must always hold
1. If I rotate a contour by the amount suggested, its on-curve and off-curve points come in the same sequence as the reference master's.
2. If a rotation would fix a contour, I'm offered one.
3. I'm never offered a rotation for a contour whose point count is different.
4. Two masters get the same verdict whichever I name first.
5. Every glyph in every master is in the report, once.
6. A glyph that's called compatible is in every master, with the same contours and the same sequence of points in each.
7. A file that can't be read never passes silently, and my files are never changed.

## Other rules
- A glyph is known by the name inside its file, letter for letter. Two files of one master with the same glyph name are an error.
- A glyph that any master lacks is incompatible, so a sparse master is reported. If the first master lacks it, the first that has it is its reference.
- Each master is compared only with the reference. One master alone passes, but no masters, or a folder with no `.glif` files, is an error.
- If the numbers of contours differ, no contour is compared, and none is offered a rotation.
- Contours are out of order if two would be closer to the reference's in each other's places. So they are if some other order is closer, as for a ring of dots that have each moved one place, unless no two would be closer in height if swapped, as after a slant. For that, contours within 10 units of each other's height count as level. A new order is only suggested if every contour then fits. Otherwise they're compared where they stand. The order that's suggested pairs them row by row if that leaves no two to swap, which undoes a shuffle of a slanted grid, and is otherwise the closest.
- An open contour is never offered a rotation.
- A glyph's components are compared by name alone. A mismatch in a component's own outline is reported only under that glyph.
- A folder that has `metainfo.plist` is a UFO, and only its `glyphs` layer is read. Links are followed. Subfolders aren't searched, and files that begin with `._` are skipped.
- Files are UTF-8, in GLIF format 1 or 2. Format 1's anchors don't count as contours. An unknown element or stray text anywhere in an outline is an error, and a point or a component can't hold either. So is a comment that isn't closed before the next one.
- Coordinates are rounded to whole units, and one that's over a billion units from the origin is an error. So are over a billion points in a contour, or contours in a glyph.
