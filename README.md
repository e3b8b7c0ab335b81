# fontmasters
A library for Rust build tools, which checks that the glyphs of a font's masters can be interpolated. It reads each master's `.glif` files, and compares every glyph's contours: their number, order, point counts, directions, kinds of curve and start points. It also compares the order and mirroring of its components. It returns the glyphs that will interpolate and, for the others, the mismatches, with a rotation for each contour that one would fix. A glyph that's built from others only passes if they do. A second call writes a repaired copy of the masters. Both can be given a list of the glyphs that are meant to turn.

## Try it
Build the crate, and run the command in hosts/rust on the two sample masters:

    stet release fontmasters.stet --lib rust -o dist/rust
    cargo run --quiet --manifest-path hosts/rust/Cargo.toml -- samples/Light samples/Bold

It exits with 1, and prints:

    i, compared with samples/Light
      samples/Bold: the contours should come in the order [1, 0]
    o, compared with samples/Light
      samples/Bold: contour 1 should start at its point 9
    v, compared with samples/Light
      samples/Bold: contour 0 has 8 points, not 7
    1 of 4 glyphs will interpolate

With `--repair fixed` before the masters, it writes their repaired copies to the new folder `fixed`. It exits as checking the copies would, or with 2 on an error. Here it prints:

    repaired i in samples/Bold: the contours should come in the order [1, 0]
    repaired o in samples/Bold: contour 1 should start at its point 9
    v, compared with fixed/Light
      fixed/Bold: contour 0 has 8 points, not 7
    3 of 4 glyphs will interpolate

`--as-drawn NAME` lists a glyph that's meant to turn. Give it any number of times before the masters, on either side of `--repair`. With `--as-drawn o --as-drawn v`, the check prints:

    i, compared with samples/Light
      samples/Bold: the contours should come in the order [1, 0]
    v, compared with samples/Light
      samples/Bold: contour 0 has 8 points, not 7
    2 of 4 glyphs will interpolate

## Call it
Add `stet_fontmasters = { path = "dist/rust" }` to your dependencies. `check_masters` runs on any executor, or on the crate's `stet::block_on`.

```rust
use stet_fontmasters::{check_masters, stet};

fn main() -> Result<(), Box<dyn std::error::Error>> {
    let folders = ["samples/Light".to_string(), "samples/Bold".to_string()];
    let report = stet::block_on(check_masters(&folders))?;
    for glyph in &report.incompatible {
        for differing in &glyph.masters {
            for mismatch in &differing.mismatches {
                println!("{} in {}: {mismatch}", glyph.name, folders[differing.master]);
            }
        }
        for component in &glyph.faulty_components {
            println!("{} is built from {component}, which is at fault", glyph.name);
        }
    }
    Ok(())
}
```

Each folder is a UFO, or a folder of `.glif` files. The first is the reference. Masters, contours, components and points count from 0. Both of the report's lists are sorted by the bytes of the glyphs' names.

| `Mismatch` | What it means |
|-|-|
| `StartPoint` | `points.rotate_left(rotation)` fixes the contour. If several starts give the reference's sequence of points, it's the one closest to the reference's |
| `ContourOrder` | The contours should come in `order`. Apply any rotations and reversals first, since they name a contour by its present position |
| `Direction` | The contour runs the other way. Reverse it, and check again for its start |
| `Missing` | The master doesn't have the glyph |
| `ContourCount`, `PointCount` | The glyph has another number of contours, or a contour has another number of points |
| `PointSequence` | No rotation gives the contour the reference's sequence of on-curve and off-curve points |
| `CurveKind` | Some start would give it that sequence, but each pairs a cubic curve with a quadratic one |
| `OpenOrClosed` | The contour is open in only one of the masters |
| `Components` | The glyph is built from other glyphs than the reference's is, or uses one another number of times. None of its components is then paired |
| `ComponentOrder` | The components should come in `order`, which lists their present positions |
| `Mirrored` | The component, named by its present position, is mirrored in one master and unmirrored in the other |

A master's mismatches begin with those of its contours. Then comes the order of its components, and then the mirrored ones, in the order of their partners. Components are compared whatever is wrong with the contours.

A closed contour's direction is the sign of the exact area that its lines and curves enclose, once its points are rounded to whole units. An open contour, or one whose area is zero, has no direction, so it's never reported as reversed. Two quadratic off-curve points in a row imply an on-curve point midway between them, also in a contour with no on-curve point. A cubic curve with one off-curve point is measured as a quadratic. One with three or more is measured as straight lines through them, so a thin shape that's drawn with those may have its direction misread.

An off-curve point is cubic if the next on-curve point along its contour has the type `curve`, and otherwise it's quadratic. The two count as different in a contour's sequence of points.

Several uses of one component are paired by the rules for the order of contours, as if each were a contour of one point at its place. A place is only the offset, `xOffset` and `yOffset`, wherever the component is drawn. So a use that's turned or mirrored may be far from its place.

Two uses *face alike* if the same ones of their four scales are below zero. If a master uses a glyph as many times as the reference does facing each way, each use is only paired among those that face alike. **Otherwise all that glyph's uses are paired together, by their places alone,** so an upright use may then be paired with a turned one, by a repair too.

A component is mirrored if `xScale` × `yScale` is less than `xyScale` × `yxScale`, unmirrored if it's greater, and neither if they're equal. No other difference in size or turning is reported. So one that's turned half a circle in only one master passes, though it shrinks to a point on the way.

A glyph is only compatible if all its components are, at any depth, even in one master alone. A component that no master has isn't compatible, and nor is a glyph that leads back to itself. An entry's `faulty_components` names each of the glyph's own components that's at fault, once, in the order of first use in its reference master. If that's all that's wrong, its `masters` is empty.

A folder or a file that can't be read ends the call with a `ReadError` that names it. The work is done on the calling thread. The executor gets turns while the files are read, but not while the glyphs are compared.

## Repair the masters
```rust
let repaired = stet::block_on(stet_fontmasters::repair_masters(&folders, "fixed"))?;
for repair in &repaired.repairs {
    for mismatch in &repair.mended {
        println!("{} in {}: {mismatch}", repair.name, folders[repair.master]);
    }
}
println!("{} glyphs are left to fix by hand", repaired.report.incompatible.len());
```

**What's repaired.** `Direction`, `StartPoint`, `ContourOrder` and `ComponentOrder` are mended as the check suggests. Each master's glyph is repaired on its own, against the glyph's reference, and only if it then has no mismatch. Otherwise it's copied as it is. Neither another master nor a faulty component holds a repair back. A reversed contour keeps its first point, and the rest come backward. Each on-curve point takes the type of the one that used to follow it. Its start is then checked, and it's rotated if that's wrong.

**What's written.** Each copy is a folder in the destination, named by the last part of its master's path. It holds all that the master's folder does, at any depth, and a link is copied as the file or folder that it leads to. In a repaired file, points, contours and components move whole, each into the place of another of its kind, and only a reversed point's type changes. Every other byte stays, as do all the other files.

**Relative paths.** A relative destination means the place that it named when the call began to run, which is at its first poll, whatever the working folder becomes. A master's relative path doesn't survive such a change, in a check or a repair. The call may then fail, or read what the path has come to name, so give the masters' absolute paths if your tool changes its working folder.

**What's returned.** `repairs` is sorted by the bytes of the glyph's name, and then by master. Each one's `mended` has the mismatches, numbered and ordered as the check gave them. A reversed contour's rotation comes just after its direction, and counts from the reversed contour. `report` is the one that checking the copies would give.

**Errors.** The destination appears whole or not at all, even if the call is dropped, and an error leaves nothing behind. If the unfinished copies are moved, or a folder above them is, the call ends with `Unwritable`, and they're removed from wherever they've got to. Dropping the call holds up its thread until what it had written is removed. A `RepairMastersFailure` is either a `ReadError`, for a master that the check refuses or anything else that can't be read, or one of these:

| `CopyError` | What it means |
|-|-|
| `DestinationExists`, `NoParent` | The destination exists, even as an empty folder or a broken link, or its parent doesn't |
| `InsideMaster` | The destination would be inside a master, even by way of a link |
| `SameName`, `NoName` | Two copies would have one name, or a master's path has no last part, or that's `.` or `..` |
| `BrokenLink`, `CircularLink`, `NotFileOrFolder` | A master holds something that can't be copied |
| `Changed` | A master gained, lost or changed a glyph during the call. One that's saved once all the copies are made may go unnoticed |
| `Unwritable` | The destination, or something in it, can't be written |

**Limits.** Review the repairs before you use them:
- The reference is trusted, so a reversal may change how overlaps are filled.
- A shape that's meant to turn between the masters is repaired too, unless its glyph is listed as below.
- Hints that count points aren't updated.

## List the glyphs that are meant to turn
```rust
use stet_fontmasters::{check_masters_as_drawn, repair_masters_as_drawn};

let as_drawn = ["spinner".to_string(), "dots".to_string()];
let report = stet::block_on(check_masters_as_drawn(&folders, &as_drawn))?;
let repaired = stet::block_on(repair_masters_as_drawn(&folders, "fixed", &as_drawn))?;
```

The check takes your word that a listed glyph's contours are meant to turn, however far, and to cross each other. **A real slip in a listed glyph can look like a turn, and pass,** so look at its interpolation yourself.

- All else is checked as usual, including its contours' directions and its components. With nothing left to report, it's compatible, and counts as that for the glyphs that are built from it.
- A start or an order that gives another sequence of points isn't a turn or a crossing, since it can't be interpolated. So it's still reported as `StartPoint` or `ContourOrder`. Contours that could take each other's places then keep their order.
- Listing a glyph doesn't list its components.
- A listed glyph is never repaired, whatever is wrong with it, and its files are copied byte for byte. The repair's `report` is the one that checking the copies with the same list would give.
- Names match letter for letter, and may be repeated. An empty list changes nothing.

A listed name that no master has ends the call with an `UnknownGlyph`, which names the first such in the list. That comes after any error in reading the masters, and before any about the destination or the copies. It's a case of `CheckMastersAsDrawnFailure` and of `RepairMastersAsDrawnFailure`, beside the errors above.

## What's proved
These rules are about the outlines as the parser reads them, in whole units. A contour's *partner* is the reference's contour that it's paired with. Its *sequence* is the order of its on-curve, cubic and quadratic points, and it *fits* if it has its partner's sequence from some start, once it runs its partner's way. *Closeness* is the sum of the squared distances between paired points.

A *direction* is the sign of the library's formula for a contour's area. That the formula gives the area of the curves is only tested.

**The comparison,** for any outlines and any list:
- Rotating a contour by the suggested amount gives it its partner's sequence, and no other such start is closer. The two have the same point count, or no rotation is offered.
- If a glyph has the reference's number of contours, each one whose sequence differs from its partner's is offered a rotation, if any would fix it and it doesn't run the other way. If some order would make them all fit, none is called unfixable.
- If a glyph has the reference's number of contours, just those with their partner's point count and the opposite direction are said to run the other way. A closed contour and its own reversed copy have opposite directions, from any start, unless their area is zero.
- In a glyph that isn't listed, contours that are out of order, as NOTES.md defines that, never pass, and no others are given a new order. A suggested order names each contour once, and they all fit in it. It's either the closest such order, or leaves no two that would be better off swapped.
- Each mismatch is true of the glyph, with the right numbers. None is given twice, and no contour has two.
- Another number of contours is always reported. If the number is the same, a contour with no mismatch matches its partner. A difference in the components' names, or in how often each is used, is always reported too.
- If the components have the reference's names, each as many times, they get a new order just when the names come in another order, or the facings do for a glyph that both use as many times facing each way, or some uses that are paired together are out of order as contours of one point. The order names each component once. Once they're put in it, their names come as the reference's do, and no new order is suggested. A component is reported as `Mirrored` just when one of it and its partner is mirrored, and the other unmirrored.
- Two masters get the same verdict on each glyph in either order.
- Every glyph in every master is in the report once, nothing else is, and both lists are sorted.
- A compatible glyph is in every master, with the same components' names in the same order, the same number of contours, and the same sequence of points in each. None of its contours runs against its partner, and no cubic point is paired with a quadratic one. Each use of a component faces as its partner does, if both masters use that glyph as many times facing each way. No two uses that are paired together would be closer to the reference's in each other's places, and no mirrored component is paired with an unmirrored one. An outline has no mismatch against its own copy.
- An incompatible glyph's reference is the first master that has it. It lists just the masters that differ from that one, once each and in order. It names just those of the reference's components that aren't compatible, once each and in the order of first use. It always has a master or a component to show.
- A glyph is compatible just when its outlines match, and so do those of all that it's built from, down to glyphs that have no components. So every component of a compatible glyph is in the compatible list, and no compatible glyph leads back to itself.
- In a glyph that isn't listed, a start that gives the right sequence is wrong just when another is closer, and either matches the points' heights as well or gains more than the tolerance. The tolerance is an eighth of the smaller contour's spread, which is the sum of the squared distances from its points to its center.
- In such a glyph, a closed contour never passes against its own copy from another start, unless that leaves every point where it was. An upright rectangle that starts at another corner is always offered the rotation back, if both run counterclockwise, its partner starts at the bottom left, and it's at least as wide and as tall as its partner.

**The list,** for any outlines:
- A listed glyph has no mismatch in a master just when its components match, it has the reference's number of contours, and each has the reference's sequence of points as it stands, is open or closed alike, and doesn't run the other way.
- It's only offered a rotation for a contour whose sequence differs from its partner's. It's only offered a new order if its contours don't all fit where they stand. They all fit in that order, and any two that would fit each other's partners stay in the order they were drawn in.
- A glyph that isn't listed has the same mismatches, and gets the same repairs, whatever else is listed. Listing more glyphs never makes a compatible glyph incompatible.
- A listed glyph is never among the repairs, and the outlines planned for its copies are its own.
- The repairs and the report both use the list that you gave. It's refused just when it has a name that's in no master, and the first such is named. That's after the masters are read, and before the destination is looked at.

**The reading,** up to the parser:
- The report is the comparison of the given folders' masters, in the order given. Each master holds what the parser made of each glyph file in its folder's listing, and nothing else.
- There's no report if one of those files can't be read or parsed, or if two in one master have the same glyph name.
- The check never changes a file.

**The repair** first plans each copy's outlines, and then writes the files. For any outlines and any list, this is proved of the plan:
- Each copy has just its master's glyphs, and each glyph has just its own components and contours, once each. A contour has the same on-curve, cubic and quadratic points, between the same neighbors. Only a closed one may start elsewhere or run backward.
- A compatible glyph stays compatible, and repairing the copies with the same list repairs nothing. Every glyph whose outline differs in its copy is among the repairs.
- A repaired glyph has no mismatch in its copy. That's checked on every call, and a glyph that would have one is left as it is.
- The report that's returned is the comparison of the planned outlines.

**That the files on the disk match the plan isn't proved.** Each glyph file's new text is checked against the plan on every call, and the rest is only tested. Of the writing, just this is proved:
- That check only accepts a text that parses to the planned outline. The text is the source's own unless the glyph has a repair.
- Files are only changed by the calls that make a folder, make and fill a new file, sync, rename without replacing, and clean up.
- The destination is only given its name once the copying, a second look at each master's glyph files and the sync have ended without an error, and the call can't fail after that.

**The whole library** never panics, whatever the files hold, and parsing a file and comparing the masters both come to an end. That doesn't cover running out of memory, a disk that never answers, or the generated Rust crate. Nor does it limit the time. Even a glyph that passes can take time with the square of its number of points, or of its uses of one component. If its contours or those uses are out of order, don't fit where they stand, or have changed places in height, memory can grow with the square of their number, and time with the cube.

## What's only tested
- That the parser's outline is the one that the file describes, including which points are cubic, each component's place, which way it faces and whether it's mirrored, and that it accepts a good file and refuses a damaged one. Generated glyphs and families are written out in several spellings, and have to be read back with each point, contour and component in its place.
- That a contour's direction is that of its lines and curves. Generated contours with every kind of curve are compared with an exact integral.
- Which file names count as glyph files, how their paths are put together, and the wording of messages.
- What the tolerance comes to in degrees, and that slanted masters pass.
- That shuffled contours are noticed and put back as they were drawn, and that a glyph passes once the report has been followed. The tests use rings of dots, spokes and bars, and slanted grids.
- That mirroring has no say in how uses that face alike are paired, that a tie is settled as it is for contours, and the order in which the components' mismatches come.
- That reversing contours doesn't change the order that's suggested, where they all have a direction.
- Calls from Rust, including several at once and one that's dropped. They include two masters of 65,535 glyphs, a chain of that many components, a contour of 10,000 points, a glyph of 1,000 contours and one of 1,000 components.
- That every glyph that can be repaired is, and the order and numbers of what's returned. Generated glyphs whose contours were reversed, rotated and shuffled have to get back the very bytes that they had.
- That a repair keeps what the parser passes over: fractions of a unit, a point's other attributes, a component's scales, comments, anchors and line ends.
- That a listed glyph's files are the same byte for byte in the copies, and how the command reads its options.
- That the files which are written hold the planned outlines, so that checking the copies gives the repair's report.
- That a glyph which is saved during a repair is never left out without an error. The tests make each kind of change between any two of the call's turns.
- That each copy holds all of its master, byte for byte, and that a wrong destination, name or link is refused.
- That a relative destination stays where it was. The Rust tests change the working folder after each poll in turn.
- That the masters stay as they were, and that the destination is whole or nothing is left. The tests fail each call of the disk in turn, cut the power, drop the call at each stage, move the folders around it between any two turns, and run several at once. slow/largest.sh, which takes over a minute, repairs two masters of 65,535 glyphs, and drops a call that has written half a million files.

The outlines in the tests are made up, and none came from a font editor.
