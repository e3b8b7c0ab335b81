# Notes

## Open questions
None.

## Rules that must always hold
1. If I rotate a contour by the amount suggested, its on-curve and off-curve points come in the same sequence as the reference master's, with cubic against cubic and quadratic against quadratic.
2. If a glyph has the right number of contours, and a rotation would fix one, I'm offered it. None fixes a contour that runs against its partner.
3. I'm never offered a rotation for a contour whose point count is different.
4. Two masters get the same verdict whichever I name first.
5. Every glyph in every master is in the report, once.
6. A glyph that's called compatible is in every master, with the same contours and the same sequence of points in each.
7. A file that can't be read never passes silently, and my files are never changed.
8. A glyph that's called compatible has no contour that runs against its partner, going by the curves, and no cubic curve paired with a quadratic one.
9. Every glyph that a compatible glyph is built from is in the list of compatible glyphs too.
10. A glyph that's called compatible has no two uses of one component that are paired together and would be closer to the reference's in each other's places, and no mirrored component paired with an unmirrored one. If a master uses a component as many times as the reference does facing each way, each use faces as its partner does.
11. If I put the components in the order suggested, their names come as the reference's do, and no new order is suggested for them.
12. A repair never changes my outlines. Each contour keeps just the same lines and curves, forward or backward, and no contour or component is lost, gained or altered otherwise.
13. A repaired glyph has no mismatch in its copy, a compatible glyph stays compatible, and repairing the copies with the same list repairs nothing.
14. A repair never changes my masters, or any other file that was there before. Its destination appears whole, at the path that I gave, or not at all. An error or a dropped call leaves nothing behind, wherever the unfinished copies have got to. A relative destination means the place that it named when the call began to run.
15. A glyph that I haven't listed to be taken as drawn has the same mismatches, and gets the same repairs, as without the list.
16. Listing a glyph never makes a compatible glyph incompatible.
17. A listed glyph's files are the same byte for byte in the copies.
18. When a repair succeeds, checking the copies gives its report, and no glyph that I saved before its master was copied is left out.

## Other rules
- Components, and open against closed, are compared. Anchors aren't.
- A glyph is known by the name inside its file, letter for letter. Two files of one master with the same glyph name are an error.
- A glyph that any master lacks is incompatible, so a sparse master is reported. If the first master lacks it, the first that has it is its reference.
- Each master is compared only with the reference. One master alone is only checked for its components. No masters, or a folder with no `.glif` files, is an error.
- A glyph's faulty components are those of its reference master. One that only another master uses shows as that master's `Components` mismatch.
- If the numbers of contours differ, no contour is compared, and none is offered a rotation.
- A start point is wrong if another brings the points closer to the reference's, even where the sequence already matches. A slant is let pass, and is known by leaving the points' heights best matched as they stand. On a contour with very many points it may be up to 35 degrees, and less the more the two sizes differ (26 if one is twice as large).
- A shape that's meant to turn between masters, or two that are meant to cross, is reported too, unless its glyph is listed to be taken as drawn.
- Contours are out of order if two would be closer to the reference's in each other's places.
- They're also out of order if some other order is closer, as for a ring of dots that have each moved one place. But that's let pass as a slant if no two have changed places in height. Contours within 10 units of each other's height count as level.
- So are contours that don't all fit where they stand, but would in another order.
- Contours are paired as if each ran its partner's way, so being reversed neither causes a new order nor prevents one. Where either of two has no direction, they're measured as they're drawn.
- A new order is only suggested if every contour then fits. Otherwise they're compared where they stand. The order pairs them row by row if that leaves no two to swap, and is otherwise the closest, which on a large slanted grid with uneven rows may not be the one that was drawn.
- Closeness never makes a listed glyph's start or order of contours wrong, but rules 2 and 6 still hold. So its start point is still wrong if the sequence of points differs as it stands, and it's then offered the closest start that fits.
- A listed glyph's contours are compared where they stand if they all fit there, from some start and run their partners' way. So an outside and a counter that have changed places, and look alike, are each said to run the other way.
- If they only fit in another order, that's still reported. The order is one that moves them least in the file, so those that could take each other's places stay in the order they were drawn in, wherever they lie.
- Components are paired if a master has just the reference's, each as many times. Uses that aren't paired together may cross, such as those of different glyphs. Mirroring has no say beyond the way that a use faces, and a scale of -0 isn't below zero.
- Scales are multiplied exactly, as decimals, so 0.1 × 0.9 equals 0.3 × 0.3. Each is read as the shortest decimal that gives the same 64-bit float. That's just as it's written, unless it has over 15 significant digits or is nearer zero than 1e-307. One that's too large for such a float isn't finite.
- Rotations aren't held back because another contour can't be fixed. No new order is suggested then, so two that have changed places may each be reported against the wrong partner, until the broken one is mended.
- A contour with its partner's point count and the opposite direction is reported for that alone, and gets no rotation. Its start is only checked once it's been reversed.
- Off-curve points at the end of a closed contour belong to the curve that ends at its first on-curve point. Those at the end of an open one are quadratic, as are those of a contour with no on-curve point.
- An open contour is never offered a rotation.
- A folder that has `metainfo.plist` is a UFO, and only its `glyphs` layer is read. Links are followed. Subfolders aren't searched, and files that begin with `._` are skipped. `contents.plist` isn't read, so a stale `.glif` file counts as a glyph.
- Files are UTF-8, in GLIF format 1 or 2. Format 1's anchors don't count as contours. An unknown element or stray text anywhere in an outline is an error, and a point or a component can't hold either. So is a comment that isn't closed before the next one.
- An element directly inside `<glyph>` is an error unless it's advance, unicode, note, image, guideline, anchor, outline or lib. So is any element inside the first six, though text there is passed over, as is all that's inside `<lib>`.
- An attribute of a point is an error unless it's x, y, type, smooth, name or identifier. One of a component is an error unless it's base, xScale, xyScale, yxScale, yScale, xOffset, yOffset or identifier. So is an offset or a scale that isn't a finite number, and an offset beyond the limit for coordinates.
- Coordinates are rounded to whole units, so a wrong start may go unnoticed on a shape that's under a unit across, and its direction may be misread. One that's over a billion units from the origin is an error. So are over a billion points in a contour, or contours or components in a glyph.
- A repair follows the check's suggestions once. A reversed contour's start is checked against the partner that the check gave it. If any mismatch is then left, even a new one that could be mended, the glyph is copied as it is.
- A repair reads the masters before it looks at anything else, so the check's error comes first if there are several.
- The command's options end at its first master. An `--as-drawn` after that is taken for a folder, as is a second `--repair`. But one with nothing after it always gets the usage.
- A destination is also inside a master if it's in a folder that one of the master's links leads to. It may end in slashes.
- If the working folder has changed by the time that a repair lists a master with a relative path, that's the error for a master that changed, unless the path can't be read. If the first working folder can't be reached from the root, a relative destination is an error once it has changed.
- A link leads round in a circle if it never reaches anything, or if it reaches a folder that the link can be found from again. Several links may lead to one file or folder, and each gets a copy of its own.
- Only the glyph files that the check reads are repaired. If a link gives one a second path in its master, as in another layer, the copy at that path isn't repaired.
- A reversed point whose type stays the same keeps it as it's written. A new type is written plainly, between the old quotes.
- A copied file or folder has its source's permissions, less the umask, and its owner can always change it. Times, owners and extended attributes aren't copied.
- If a master gains or loses a glyph or a glyph file, or an outline is edited, between being compared and being copied, that's an error. The masters are looked at again once the last one has been copied, so a change to an earlier one up to then is an error too. Saving a glyph with the same name and outline isn't, and nor is changing another kind of file, though the copy may then have the earlier bytes.
- If the destination's parent is replaced after the repair has looked at it, that's an error, even if no copy has been made yet.
- The copies are put together in a folder beside the destination, whose name begins with `.unfinished-repair-`. That's left behind if the process is killed or the power fails, or with a line on standard error if the disk won't let it be removed, or it has been moved and the system can't say where to, as on a Linux without /proc. It's never in a later repair's way.
