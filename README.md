# fontmasters
A font is drawn as several masters, such as Light and Bold, and the weights between them are interpolated. That only works if every glyph matches across the masters. This library lets a Rust build tool check that they do, and write repaired copies of them.

It reads each master's `.glif` files, and compares every glyph's contours and components with those of the first master, which is the *reference*. A repair mends wrong start points, directions and orders, and never changes the masters themselves.

## Try it
From this folder, build the crate, and run the sample command on the two sample masters:

    stet release fontmasters.stet --lib rust -o dist/rust
    cargo run --quiet --manifest-path hosts/rust/Cargo.toml -- samples/Light samples/Bold

The command exits with 0 if every glyph will interpolate, with 1 if some won't, and with 2 on an error. Here it prints:

    i, compared with samples/Light
      samples/Bold: the contours should come in the order [1, 0]
    o, compared with samples/Light
      samples/Bold: contour 1 should start at its point 9
    v, compared with samples/Light
      samples/Bold: contour 0 has 8 points, not 7
    1 of 4 glyphs will interpolate

To write repaired copies to the new folder `fixed`, run:

    cargo run --quiet --manifest-path hosts/rust/Cargo.toml -- --repair fixed samples/Light samples/Bold

It says what it repaired, and then reports and exits as a check of the copies would:

    repaired i in samples/Bold: the contours should come in the order [1, 0]
    repaired o in samples/Bold: contour 1 should start at its point 9
    v, compared with fixed/Light
      fixed/Bold: contour 0 has 8 points, not 7
    3 of 4 glyphs will interpolate

**Review the repairs before you use them,** since a few kinds [can do harm](#limits).

## Call it from Rust
Add `stet_fontmasters = { path = "dist/rust" }` to your dependencies, with the path to the crate that you built. This program checks and repairs the samples, if you run it from this folder:

```rust
use stet_fontmasters::{check_masters, repair_masters, stet};

fn main() -> Result<(), Box<dyn std::error::Error>> {
    let folders = ["samples/Light", "samples/Bold"].map(String::from);

    let report = stet::block_on(check_masters(&folders))?;
    for glyph in &report.incompatible {
        for differing in &glyph.masters {
            for mismatch in &differing.mismatches {
                println!("{} in {}: {mismatch}", glyph.name, folders[differing.master]);
            }
        }
        for component in &glyph.faulty_components {
            println!("{} is built from {component}, which is at fault", glyph.name);
        }
    }

    let repaired = stet::block_on(repair_masters(&folders, "repaired"))?;
    println!("{} repaired", repaired.repairs.len());
    println!("{} left to fix by hand", repaired.report.incompatible.len());
    Ok(())
}
```

It prints the three mismatches, and then `2 repaired` and `1 left to fix by hand`. Each folder is either a UFO or a folder of `.glif` files, and the destination mustn't exist yet. If your tool has an executor, write `.await` in place of `stet::block_on`.

Masters, contours, components and points count from 0. A repair can mend the first four of these mismatches, and the rest are for you to fix.

| `Mismatch` | What it means |
|-|-|
| `StartPoint` | The contour starts at the wrong point, and `points.rotate_left(rotation)` fixes it. |
| `Direction` | The contour runs the other way. Reverse it, and check again for its start. |
| `ContourOrder` | The contours should come in `order`. Apply any rotations and reversals first, since they name a contour by its present position. |
| `ComponentOrder` | The components should come in `order`, which lists their present positions. |
| `Missing` | The master doesn't have the glyph. |
| `ContourCount`, `PointCount` | The glyph has another number of contours, or a contour has another number of points. |
| `PointSequence` | No rotation gives the contour the reference's sequence of on-curve and off-curve points. |
| `CurveKind` | Some start would give it that sequence, but each pairs a cubic curve with a quadratic one. |
| `OpenOrClosed` | The contour is open in only one of the masters. |
| `Components` | The glyph is built from other glyphs than the reference's is, or uses one another number of times. |
| `Mirrored` | The component, named by its present position, is mirrored in one master and unmirrored in the other. |

A shape that's meant to turn between the masters, such as a spinner, looks like a mistake, and would be repaired. So list its glyph to be taken *as drawn*. Pass the names as the last argument of `check_masters_as_drawn` or `repair_masters_as_drawn`, or give the command `--as-drawn NAME` for each, before the masters.

## Limits
### A repair can do harm
It reports success in each of these cases.
- **A slanted grid with uneven rows can be scrambled.** In a grid of 12 by 12 dots, where one is a unit too high and two have changed places, a repair moves 42 dots instead of two. It can do that to a correct glyph too, if two other dots change places in height.
- **A correct bar can be twisted, if it's wide in one master, and tall and slanted in another.** Against a bar of 500 by 20 units, a slanted one of 20 by 160 is made to start at its next corner.
- **A correct contour can be reversed, if it or its partner is a sliver.** Coordinates are rounded to whole units, which can change the direction of a shape that's under a unit thick.
- **A master's layers can be put out of step.** Only a UFO's `glyphs` layer is read and repaired, so another layer that matched it may no longer do so.
- A thin shape's direction may also be misread if it has a cubic curve with three or more off-curve points.
- An upright use of a component may be paired with a turned one, if the masters don't have as many uses facing each way.
- The reference is trusted, so a reversal may change how overlaps are filled.
- A shape that's meant to turn, or to cross another, is repaired unless its glyph is listed.
- Hints that count points aren't updated.

### Some glyphs pass, though they may not interpolate or build
- Each master is only compared with the reference. If a contour is shrunk to a point there, the other masters may differ in its direction or its start, so the verdict can depend on which comes first.
- An open contour that's drawn backward passes, as does a reversed one whose area is zero, such as a bowtie. So may a wrong start on a shape that's under a unit across.
- A component that's turned half a circle in only one master passes, though it shrinks to a point on the way.
- A real slip in a listed glyph can look like a turn, so look at its interpolation yourself.
- `contents.plist` isn't read, so a glyph that's gone from it still counts if its file is there.
- Anchors aren't compared, so one may be in only one master.
- Some files that aren't well-formed XML are accepted, such as those with `x="80"y="0"` or `<note>R&D</note>`.

### A listed o can get the wrong advice
If the outside and the counter of a listed glyph look alike and have changed places, each is said to run the other way, even if another order is suggested for a third contour. Reversing them makes the glyph pass, though they then go through each other. Check the glyph without the list to get the right order.

### Many look-alike contours are slow
This is so even when all is well. Two masters with 7,000 glyphs of 110 dots each took 23 s to check. One glyph with 200 contours of 200 points took 6 s, and 23 s to repair once it was shuffled.

Time can grow with the square of a glyph's points, or of its uses of one component. If its contours or those uses are out of order, don't fit where they stand, or have changed places in height, memory can grow with the square of their number, and time with the cube.

### A call shares your thread and your folders
- The work is done on the calling thread. The executor gets turns between files, but not while the glyphs are compared. Dropping a repair holds the thread up until what it had written is removed.
- If your tool changes its working folder during a call, give the masters' absolute paths. Otherwise the call may fail, or read whatever a relative path has come to name.
- A glyph that's saved once all the copies are made may go unnoticed.
- A repair can leave a folder whose name begins with `.unfinished-repair-` beside the destination, if the process is killed or the power fails. It also does, with a line on standard error, if the disk won't let that be removed, or if it's been moved and the system can't say where to, as on a Linux without /proc. It's never in a later repair's way.

## What's proved
These rules hold for any outlines, as the parser reads them in whole units, and for any list. proved.stet has the laws under the same headings, as far as "The list", and points to the other claims.

A contour's *partner* is the reference's contour that it's paired with. Its *sequence* is the order of its on-curve, cubic and quadratic points, and it *fits* if it has its partner's sequence from some start, once it runs its partner's way. *Closeness* is the sum of the squared distances between paired points.

### The report
- Every glyph in every master is in the report once, nothing else is, and both lists are sorted.
- Each mismatch is true of the glyph, with the right numbers. None is given twice, and no contour has two.
- Another number of contours is always reported, as is a difference in the components' names or in how often each is used. If the number of contours is the same, one with no mismatch matches its partner.
- A compatible glyph is in every master, with the same components' names in the same order, the same number of contours, and the same sequence in each.
- An incompatible glyph's reference is the first master that has it. Its entry lists just the masters that differ from that one, and just the reference's components that aren't compatible, once each and in order. It always has one or the other to show.
- An outline has no mismatch against its own copy, and two masters get the same verdict on each glyph in either order.

### Start points
- Rotating a contour by the suggested amount gives it its partner's sequence, and no other such start is closer. No rotation is offered if their point counts differ.
- If a glyph has the reference's number of contours, each one whose sequence differs from its partner's is offered a rotation, if any would fix it and it doesn't run the other way.
- In a glyph that isn't listed, a start that gives the right sequence is wrong just when another is closer, and either matches the points' heights as well or gains more than the tolerance. That's an eighth of the smaller contour's sum of squared distances from its points to its center.
- In such a glyph, a closed contour never passes against its own copy from another start, unless that leaves every point where it was. An upright rectangle that starts at another corner is always offered the rotation back, if both run counterclockwise, its partner starts at the bottom left, and it's at least as wide and as tall.

### Directions
- If a glyph has the reference's number of contours, just those with their partner's point count and the opposite direction are said to run the other way. A compatible glyph has none.
- A closed contour and its own reversed copy have opposite directions, from any start, unless their area is zero.

A direction here is the sign of the library's formula for a contour's area. That the formula gives the area of the curves is only tested.

### The order of contours
- If some order would make all the contours fit, none is called unfixable. A suggested order names each contour once, and they all fit in it.
- In a glyph that isn't listed, contours that are out of order, as NOTES.md defines that, never pass, and no others are given a new order. That order is either the closest that fits, or leaves no two that would be better off swapped.

### Components
- If the components have the reference's names, each as many times, they get a new order just when the names come in another order, or the facings do for a glyph that both use as many times facing each way, or some uses that are paired together are out of order as contours of one point.
- That order names each component once. Once they're put in it, their names come as the reference's do, and no new order is suggested.
- A component is reported as `Mirrored` just when one of it and its partner is mirrored, and the other unmirrored. A compatible glyph has no such pair.
- In a compatible glyph, each use faces as its partner does, if both masters have as many facing each way. No two uses that are paired together would be closer in each other's places.
- A glyph is compatible just when its outlines match, and so do those of all that it's built from, down to glyphs with no components. So all its components are in the compatible list, and it never leads back to itself.

### The repair
A repair first plans each copy's outlines, and then writes the files. These rules are about the plan.
- Each copy has just its master's glyphs, and each glyph has just its own components and contours, once each. A contour has the same points between the same neighbors, and only a closed one may start elsewhere or run backward.
- A repaired glyph has no mismatch in its copy. That's checked on every call, and a glyph that would have one is left as it is.
- A compatible glyph stays compatible, and repairing the copies with the same list repairs nothing.
- Every glyph whose outline differs in its copy is among the repairs, and the report that's returned is the comparison of the planned outlines.

### The list
- A listed glyph has no mismatch in a master just when its components match, it has the reference's number of contours, and each has the reference's sequence as it stands, is open or closed alike, and doesn't run the other way.
- It's only offered a rotation for a contour whose sequence differs, and a new order if its contours don't all fit where they stand. Any two that would fit each other's partners then stay in the order they were drawn in.
- A glyph that isn't listed has the same mismatches and repairs, whatever else is listed. Listing more glyphs never makes a compatible one incompatible.
- A listed glyph is never among the repairs, and the outlines planned for its copies are its own.
- The repairs and the report both use the list that you gave. It's refused just when it has a name that's in no master, and the first such is named. That's after the masters are read, and before the destination is looked at.

### Reading and writing
- The report is the comparison of the given folders' masters, in the order given. Each master holds what the parser made of each glyph file in its folder's listing, and nothing else.
- There's no report if one of those files can't be read or parsed, or if two in one master have the same glyph name.
- The check never changes a file. A repair only does by the calls that make a folder, make and fill a new file, sync, rename without replacing, and clean up.
- Each glyph file's new text is checked on every call, and is only accepted if it parses to the planned outline. It's the source's own text unless the glyph has a repair. **That the files on the disk match the plan isn't proved.**
- The destination only gets its name once the copying, a second look at each master and the sync have ended without an error, and the call can't fail after that.

### Panics
The library never panics, whatever the files hold, and parsing a file and comparing the masters both come to an end. That doesn't cover running out of memory, a disk that never answers, or the generated Rust crate.

## What's only tested
The outlines in the tests are made up, and none came from a font editor. The tests check that:
- The parser reads the outline that a file describes, in several spellings, and refuses a damaged one. That includes which points are cubic, and each component's place, facing and mirroring.
- The right files count as glyph files, their paths are put together correctly, and the messages and the command's options are as described.
- A contour's direction is that of its lines and curves, going by an exact integral.
- Slanted masters pass, up to the angles in NOTES.md.
- Shuffled contours are put back as they were drawn, whichever of them are reversed, and a glyph passes once the report has been followed.
- Ties and mirroring don't upset the pairing of components, and their mismatches come in the right order.
- Every glyph that can be repaired is, and the repairs are returned in order. Generated glyphs whose contours were reversed, rotated and shuffled have to get back the very bytes that they had.
- Each copy holds all of its master, and keeps what the parser passes over, such as fractions, comments and anchors. A listed glyph's files are the same byte for byte, and checking the copies gives the repair's report.
- A wrong destination, name or link is refused, and a relative destination stays where it was.
- A glyph that's saved during a repair is never left out without an error.
- The masters stay as they were, and the destination is whole or nothing is left. The tests fail each call of the disk in turn, cut the power, drop the call, move the folders around it, and run several repairs at once.
- Calls from Rust cope with 65,535 glyphs, a chain of that many components, a contour of 10,000 points, and a glyph of 1,000 contours or components.

`stet prove --thorough` proves the claims, and `stet test --thorough --scripts` runs the tests. slow/largest.sh runs the two repairs that take minutes.

## The finer rules
NOTES.md has the rest, such as how files are read and when contours are out of order.

### What a report holds
Both lists are sorted by the bytes of the glyphs' names. A master's mismatches begin with those of its contours. Then comes the order of its components, and then the mirrored ones, in the order of their partners. Components are compared whatever is wrong with the contours, but none is paired after a `Components` mismatch.

A glyph is only compatible if all its components are, even in one master alone, and a component that no master has isn't. An entry's `faulty_components` names those at fault, in the order of first use in its reference. If that's all that's wrong, its `masters` is empty.

### How components are paired
Several uses of one component are paired as if each were a contour of one point at its offset, which may be far from where a turned use is drawn. Two uses *face alike* if the same ones of their four scales are below zero. If both masters use a glyph as many times facing each way, each use is only paired among those that face alike. Otherwise they're all paired together.

A component is mirrored if `xScale` × `yScale` is less than `xyScale` × `yxScale`, unmirrored if it's greater, and neither if they're equal. No other difference in size or turning is reported.

### What a repair does
Each master's glyph is repaired on its own, against its reference, so neither another master nor a faulty component holds it back. A reversed contour keeps its first point, the rest come backward, and each on-curve point takes the type of the one that used to follow it. The contour is then rotated if its start is wrong.

Each copy is a folder in the destination, named by the last part of its master's path. It holds all that the master's folder does, and a link is copied as what it leads to. In a repaired file, points, contours and components move whole, each into the place of another of its kind, and only a reversed point's type changes. Every other byte stays.

`repairs` is sorted by the bytes of the glyph's name, and then by master. Each one's `mended` has the mismatches as the check gave them. A reversed contour's rotation comes just after its direction, and counts from the reversed contour.

### Listed glyphs
A listed glyph's contours may turn, however far, and cross each other. All else is checked as usual, including a start or an order that gives another sequence of points. It's never repaired, whatever is wrong with it, and listing it doesn't list its components. Names match letter for letter, and may be repeated. The command takes them on either side of `--repair`.

### Errors
A folder or a file that can't be read ends any call with a `ReadError` that names it. A listed name that no master has ends it with an `UnknownGlyph`. A repair may also end with a `CopyError`. `RepairMastersFailure`, `CheckMastersAsDrawnFailure` and `RepairMastersAsDrawnFailure` each have a case for the kinds that their call can give.

The destination appears whole or not at all, even if the call is dropped. If it's relative, it means the place that it named at the call's first poll.

| `CopyError` | What it means |
|-|-|
| `DestinationExists`, `NoParent` | The destination exists, even as an empty folder or a broken link, or its parent doesn't. |
| `InsideMaster` | The destination would be inside a master, or in a folder that one of its links leads to. |
| `SameName`, `NoName` | Two copies would have one name, or a master's path has no last part, or that's `.` or `..`. |
| `BrokenLink`, `CircularLink`, `NotFileOrFolder` | A master holds something that can't be copied. |
| `Changed` | A master gained, lost or changed a glyph during the call, or its path is relative and the working folder changed. |
| `Unwritable` | The destination, or something in it, can't be written. Or the unfinished copies were moved, or a folder above them was. |
