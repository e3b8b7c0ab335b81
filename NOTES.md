# Notes

## Open questions
None.

## Rules that must always hold
1. If I rotate a contour by the amount suggested, its points come in the same sequence as the reference master's, with cubic against cubic and quadratic against quadratic. So I'm never offered a rotation for a contour whose point count is different.
2. If a glyph has the right number of contours, and a rotation would fix one, I'm offered it. None fixes a contour that runs against its partner.
3. Two masters get the same verdict whichever I name first.
4. Every glyph in every master is in the report, once.
5. A glyph that's called compatible is in every master, with the same contours and the same sequence of points in each. None of its contours runs against its partner, going by the curves, and no cubic curve is paired with a quadratic one.
6. A file that can't be read never passes silently.
7. Every glyph that a compatible glyph is built from is in the list of compatible glyphs too.
8. A glyph that's called compatible has no two uses of one component that are paired together and would be closer to the reference's in each other's places, and no mirrored component paired with an unmirrored one. If a master uses a component as many times as the reference does facing each way, each use faces as its partner does.
9. If I put the components in the order suggested, their names come as the reference's do, and no new order is suggested for them.
10. A repair never changes my outlines. Each contour keeps just the same lines and curves, forward or backward, and no contour or component is lost, gained or altered otherwise.
11. A repaired glyph has no mismatch in its copy, a compatible glyph stays compatible, and repairing the copies with the same list repairs nothing.
12. No call changes my masters, or any other file that was there before.
13. A repair's destination appears whole, at the path that I gave, or not at all. An error or a dropped call leaves nothing behind, wherever the unfinished copies have got to. A relative destination means the place that it named when the call began to run.
14. When a repair succeeds, checking the copies gives its report, and no glyph that I saved before its master was copied is left out.
15. A glyph that I haven't listed to be taken as drawn has the same mismatches, and gets the same repairs, as without the list. Listing a glyph never makes a compatible glyph incompatible.
16. A listed glyph's files are the same byte for byte in the copies.

## Other rules
### Reading
- A folder that has `metainfo.plist` is a UFO. Links are followed, subfolders aren't searched, and files that begin with `._` are skipped. No masters, or a folder with no `.glif` files, is an error.
- A glyph is known by the name inside its file, letter for letter. One that any master lacks is incompatible, so a sparse master is reported.
- Files are UTF-8, in GLIF format 1 or 2. Format 1's anchors don't count as contours.
- An element directly inside `<glyph>` is an error unless it's advance, unicode, note, image, guideline, anchor, outline or lib. So is any element inside the first six, though text there is passed over, as is all that's inside `<lib>`. An unknown element or stray text anywhere in an outline is an error, and a point or a component can't hold either. So is a comment that isn't closed before the next one.
- An attribute of a point is an error unless it's x, y, type, smooth, name or identifier. One of a component is an error unless it's base, xScale, xyScale, yxScale, yScale, xOffset, yOffset or identifier.
- A coordinate or an offset is an error if it's over a billion units from the origin, and so is any of those or a scale that isn't a finite number. So are over a billion points in a contour, or contours or components in a glyph.
- Scales are multiplied exactly, as decimals, so 0.1 × 0.9 equals 0.3 × 0.3. Each is read as the shortest decimal that gives the same 64-bit float. That's just as it's written, unless it has over 15 significant digits or is nearer zero than 1e-307. One that's too large for such a float isn't finite, and -0 isn't below zero.
- An off-curve point is cubic if the next on-curve point along its contour has the type `curve`, and otherwise it's quadratic. That search goes round the end of a closed contour, but not of an open one.

### Comparing
- A closed contour's direction is the sign of the exact area that its lines and curves enclose, once its points are rounded. Two quadratic off-curve points in a row imply an on-curve point midway between them, also in a contour with no on-curve point. A cubic curve with one off-curve point is measured as a quadratic, and one with three or more as straight lines through them.
- An open contour has no direction, and is never offered a rotation.
- A slant isn't a wrong start, and is known by leaving the points' heights best matched as they stand. On a contour with very many points it may be up to 35 degrees, and less the more the two sizes differ (26 if one is twice as large).
- If the numbers of contours differ, no contour is compared.
- Contours are out of order if they only all fit in another order, or if two would be closer to the reference's in each other's places. They also are if some other order is closer, as for a ring of dots that have each moved one place, unless no two have changed places in height, which is let pass as a slant. Those within 10 units of each other's height count as level. Each is measured as if it ran its partner's way, or as it's drawn if either has no direction.
- The suggested order pairs the contours row by row if that leaves no two to swap, and is otherwise the closest. If no order makes them all fit, they're compared where they stand, and still get their rotations. So two that have changed places may each be reported against the wrong partner, until a broken one is mended.
- A listed glyph's contours are compared where they stand if they all fit there. If they only fit in another order, it's one that moves them least in the file, wherever they lie.
- Uses of components that aren't paired together may cross, such as those of different glyphs. Mirroring has no say in the pairing, beyond the way that a use faces.
- A component that only another master uses shows as that master's `Components` mismatch, and not among the glyph's faulty components.

### Repairing
- A repair reads the masters before it looks at anything else, so the check's error comes first if there are several.
- It follows the check's suggestions once. A reversed contour's start is checked against the partner that the check gave it. If any mismatch is then left, even a new one that could be mended, the glyph is copied as it is.
- A reversed point's type is only written again if it changes, and then plainly, between the old quotes.
- Several links may lead to one file or folder, and each gets a copy of its own. Only the copy at the path that the check reads is repaired. A link leads round in a circle if it never reaches anything, or if it reaches a folder that the link can be found from again.
- A copied file or folder has its source's permissions, less the umask, and its owner can always change it. Times, owners and extended attributes aren't copied.
- A master has changed if it gains or loses a glyph or a glyph file, or an outline is edited, at any time from being compared until the last master has been copied. Saving a glyph with the same name and outline doesn't count, and nor does changing another kind of file, though the copy may then have the earlier bytes. A master with a relative path has also changed if the working folder has by the time that the master is listed, unless the path can't be read.
- A destination may end in slashes. It's an error if its parent is replaced after the repair has looked at it, even before any copy is made. A relative one is also an error once the working folder has changed, if the first one can't be reached from the root.

### The command
- Its options end at its first master. An `--as-drawn` after that is taken for a folder, as is a second `--repair`. But one with nothing after it always gets the usage.
