# Reviews

## 2027-01-07, of 09b7d6a
A second look at the same code. Two more bugs, both when the destination's path comes to mean another place during a repair. None was found in the check, the parser or the rewriting of files. The two bugs of the review below weren't tried again, and the code hasn't changed since.

### What was tried
All of it ran on a release build, through the sample command or a small Rust caller.
- **Masters that differ in more than slant or width.** Six pairs of DejaVu's own styles, such as Sans with Bold and Serif with Italic. Where a glyph's sequences already matched, no repair of its contours left it further from its reference. Three styles were also thickened, slanted both ways and narrowed, with no false start or order, apart from glyphs in which the thickening turned a contour inside out.
- **Repairs, read back by another XML parser.** 6,000 random glyphs in three masters, with mixed kinds of curve, fractions, both formats and odd spellings. Every point, type, name and component came back to its place, and a second repair repaired nothing.
- **Damage.** 8,000 random edits of one file, against that parser. No well-formed edit that changed the name or a contour's points' types passed.
- **Calls from Rust.** A strict waker, a new thread for each poll, 3,000 calls at once, a 64 KB stack, a panic in the caller, limits on memory, and 20,000 rounds of finished, failed and dropped calls, with no leak.
- **Writing.** Limits on open files and on a file's size, odd destinations, another file system, permissions, and a working folder or a parent that changes during the call.
- **Size.** A slanted pixel font of 7,000 glyphs with 120 components each is checked in 5 s, and put back in 40 s once it's shuffled.

### Bugs
Both start from two folders, L and B, that each have the same 5,000 square glyphs. Both need something else to happen while the repair is under way, as it can in a build tool that awaits several steps.

**1. A repair can write its destination inside a master, and report success.**
- Input: from an empty working folder, call `repair_masters` with the absolute paths of L and B, and the destination `fixed`. Between two polls, the caller does `std::env::set_current_dir` to B. It has to come while the masters' contents are being listed, shortly before the `.unfinished-repair-` folder appears. That was 7 of 67 evenly spaced moments.
- Right answer: either `fixed` in the first working folder, or `InsideMaster`, which an earlier change does get. Rule 14 in NOTES.md says that a repair never changes the masters.
- What it did: it returned `Ok`, and B had a new folder B/fixed, with the copies of both masters.

**2. A failed repair can leave all of its copies behind, without a word.**
- Input: run `--repair build/out L B`. Once build/.unfinished-repair-… appears, run `mv build build.old; mkdir build`. Or, from Rust, use a relative destination and change the working folder at that point, to any other.
- Right answer: the destination is made, or else there's an error and nothing is left. Rule 14 and README.md say that an error leaves nothing behind. NOTES.md only excepts a kill, a power cut, and a disk that won't let the folder be removed, which gets a line on standard error.
- What it did: it ended with `build/out: no such file or folder`, and exit 2. build.old/.unfinished-repair-… stayed, with all 10,000 files, and nothing was printed about it. The Rust call likewise returned `Unwritable`, and left the folder in the first working folder.

### For the owner to decide
Each of these follows a rule in README.md or NOTES.md, and each was seen. Light is named first, and all points are line points. In the first four, the repair does harm and exits with 0.

1. **A repair can make a slanted grid much worse.** Light is 12 by 12 square dots, 40 wide and 60 apart, drawn row by row. Italic is the same, slanted by x += 0.21 y.
   - Raise Italic's first dot by one unit, and it still passes. Swap its first two contours as well, and the repair leaves 43 dots paired with the wrong partners, where two were before. With even rows, or at 10 by 10, it's put right.
   - A correct glyph can be hit too. Add two dots, which before the slant are at (0,1000) and (300,1015) in Light, and at (0,1015) and (300,1000) in Italic. They never come near each other, but the repair moves 42 contours.
   - Should a repair hold back when its order moves that many?
2. **A repair can turn a correct bar that's wide in one master, and tall and slanted in another,** as a crossbar may be from a wide hairline to a narrow black italic. Light is (0,0) (500,0) (500,20) (0,20), and the other is (0,0) (20,0) (54,160) (34,160). Both start at the bottom left, but the second is made to start at its point 1.
3. **Rounding can get a correct contour reversed.** Light has the sliver (0.4,0.6) (500.4,300.6) (500.6,301.4) (0.6,1.4), and Bold has (0,0) (500,300) (470,350) (-30,50). Both run counterclockwise, but the repair reverses and rotates Bold's.
4. **A repair can put a master's layers out of step.** If B.ufo's `glyphs` and `glyphs.mid` both have the sample Bold's o, only the first is rotated. The two matched before and don't in the copy, which matters if that layer is an intermediate master.
5. **With three masters, the verdict can depend on which is first.** One master has a contour shrunk to a point, with all four at (50,50), as a counter may be in a filled icon. The second has a square, and the third has that square reversed. It passes with the point first, and is reported with the square first. With the point first, it also passes if the third starts at the opposite corner. Should the other masters be compared with each other?
6. **These pass, though they may fail later in a build:**
   - a glyph that's gone from Bold's contents.plist, but whose file is still there
   - an anchor that only one master has
   - a file that isn't well-formed XML, with `x="80"y="0"` or `<note>R&D</note>`, which Python's parser refuses

## 2027-01-07, of ba86cff
Two bugs, both when a master changes during a repair. None was found in the check, or in the list of glyphs to take as drawn.

### What was tried
All of it ran on a release build, through the sample command or a small Rust caller.
- **Known answers.** DejaVu Sans's 6,253 glyphs against slanted, condensed and widened copies of themselves all pass. With the same, slanted and condensed copies' contours reversed, rotated and shuffled at random, a repair gave every file its bytes back. With 3,000 glyphs listed, those were copied byte for byte, the rest got the same repairs, the same glyphs had mismatches in either order, and the report was that of checking the copies.
- **Text.** Byte order marks, CR and CRLF, character references, CDATA, an outline inside `<lib>`, odd numbers, a 300 MB file, and files that are empty, cut short, doubled or have merge markers.
- **Files.** Odd and non-UTF-8 names, links to a parent, another master or the destination, `..` through a link, a pipe, a UFO inside a master, a 3 GB file, and files added, removed, edited and replaced during a repair.
- **Lists.** Empty, an empty name, a NUL, and one name a million times.
- **Sizes.** A contour of 30,000 points, a glyph of 3,000 contours, and a font of 7,000 glyphs made of dots.

### Bugs
Both start from two UFOs, L.ufo and B.ufo, that each have the same 5,000 square glyphs, g0000 to g4999. Run `--repair out L.ufo B.ufo`, and make the change as soon as the `.unfinished-repair-` folder appears, before it has a B.ufo in it.

**1. A glyph that a master gains during a repair is left out of the copy without a word.**
- Input: save a new glyph as an editor would, by adding B.ufo/glyphs/new.glif and its entry in contents.plist.
- Right answer: an error, and no destination. NOTES.md says that it's an error if a master gains a glyph file between being compared and being copied.
- What it did: it printed `5000 of 5000 glyphs will interpolate`, and exited with 0. out/B.ufo has the new contents.plist, which names new.glif, but not that file. So the copy is a broken UFO, and whoever replaces the master with it loses the glyph.

**2. A repair can report success for copies that the check refuses.**
- Input: copy B.ufo/glyphs/g0000.glif over g0001.glif.
- Right answer: an error, and no destination. The master has lost g0001, and README.md says that the report is the one that checking the copies would give.
- What it did: it printed `5000 of 5000 glyphs will interpolate`, and exited with 0. out/B.ufo has no glyph g0001, and checking the copies exits with 2, since two files `both hold the glyph g0000`.

### For the owner to decide
Each of these follows a rule in README.md or NOTES.md, and each was seen. Light is named first, and points are line points unless it says otherwise.

1. **A repair can ruin a correct thin crescent, such as a hairline parenthesis.** Direction is that of the polygon through the control points, which can be the opposite of the curve's. Take the cubic contour **(0,0)** (110,60) (200,220) **(200,400)** (200,580) (110,740) **(0,800)** (d,640) (d,160), whose on-curve points are in bold, with d = 220 in Light and 100 in Bold. Both curves run counterclockwise, and neither crosses itself. The check says that Bold's runs the other way, even if it's listed. A repair reverses it and exits with 0, and the glyph then turns inside out between the masters. If Bold's really is reversed, it passes. Should direction come from the curve's own area?
2. **A repair can ruin a correct glyph that uses one component both upright and turned.** Light has dot at (300,0), and dot turned half a circle at (280,0). Bold has the same, with the second at (320,0). Only offsets count, so the repair swaps them and exits with 0. Each upright use is then paired with a turned one, and shrinks to a point on the way. If the second use is mirrored instead (at the same offsets), the correct glyph is reported, and listing doesn't cover components. Should a use's scales have a say in its pairing?
3. **Listing a glyph changes what's said of its directions,** though the ticket has them checked as today. Light is the square (0,0) to (100,100), counterclockwise, and then a clockwise counter, (20,20) to (80,80).
   - If Bold has the same two in the other order, the check only asks for the order [1, 0]. Once it's listed, both are said to run the other way, and no order is offered.
   - If Bold's two are also both reversed, which is what that advice leads to, the check reports the order and both directions. Once it's listed, it passes, though the outside and the counter pass through each other.
   - With a third contour, Light's [outside, counter, bar] against Bold's [bar, counter, outside], where the first two are ovals, only needs the order [2, 1, 0]. Once it's listed, it's told [1, 2, 0] and to reverse both ovals.
4. **These pass, though they collapse or twist between the masters:** an open contour that's drawn backward, a reversed bowtie whose area is zero, a component that's turned half a circle in one master, and a square under a unit across that starts at its opposite corner.
5. **Many look-alike contours are slow, even when all is well.** 7,000 glyphs of 110 round dots take 23 s for two masters, against 5 s with every glyph listed. One glyph of 200 contours of 200 points takes 6 s against its own copy, and 23 s to repair once it's shuffled.
