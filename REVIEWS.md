# Reviews

## 2027-01-07, of ba86cff
Two bugs, both when a master changes during a repair. None was found in the check, or in the list of glyphs to take as drawn.

### What was tried
All of it ran on a release build, through the sample command or a small Rust caller.
- **Known answers.** DejaVu Sans's 6,253 glyphs against slanted, condensed and widened copies of themselves all pass. With the same, slanted and condensed copies' contours reversed, rotated and shuffled at random, a repair gave every file its bytes back. With 3,000 glyphs listed, those were copied byte for byte, the rest got the same repairs, the same glyphs had mismatches in either order, and the report was that of checking the copies.
- **Text.** Byte order marks, CR and CRLF, character references, CDATA, an outline inside `<lib>`, odd numbers, a 300 MB file, and files that are empty, cut short, doubled or have merge markers.
- **Files.** Odd and non-UTF-8 names, links to a parent, another master or the destination, `..` through a link, a pipe, a UFO inside a master, a 3 GB file, and files added, removed, edited and replaced during a repair.
- **Lists.** Empty, an empty name, a NUL, and one name a million times.
- **Sizes.** A contour of 30,000 points, a glyph of 3,000 contours, and a font of 7,000 glyphs made of dots.

### Bugs
Both start from two UFOs, L.ufo and B.ufo, that each have the same 5,000 square glyphs, g0000 to g4999. Run `--repair out L.ufo B.ufo`, and make the change as soon as the `.unfinished-repair-` folder appears, before it has a B.ufo in it.

**1. A glyph that a master gains during a repair is left out of the copy without a word.**
- Input: save a new glyph as an editor would, by adding B.ufo/glyphs/new.glif and its entry in contents.plist.
- Right answer: an error, and no destination. NOTES.md says that it's an error if a master gains a glyph file between being compared and being copied.
- What it did: it printed `5000 of 5000 glyphs will interpolate`, and exited with 0. out/B.ufo has the new contents.plist, which names new.glif, but not that file. So the copy is a broken UFO, and whoever replaces the master with it loses the glyph.

**2. A repair can report success for copies that the check refuses.**
- Input: copy B.ufo/glyphs/g0000.glif over g0001.glif.
- Right answer: an error, and no destination. The master has lost g0001, and README.md says that the report is the one that checking the copies would give.
- What it did: it printed `5000 of 5000 glyphs will interpolate`, and exited with 0. out/B.ufo has no glyph g0001, and checking the copies exits with 2, since two files `both hold the glyph g0000`.

### For the owner to decide
Each of these follows a rule in README.md or NOTES.md, and each was seen. Light is named first, and points are line points unless it says otherwise.

1. **A repair can ruin a correct thin crescent, such as a hairline parenthesis.** Direction is that of the polygon through the control points, which can be the opposite of the curve's. Take the cubic contour **(0,0)** (110,60) (200,220) **(200,400)** (200,580) (110,740) **(0,800)** (d,640) (d,160), whose on-curve points are in bold, with d = 220 in Light and 100 in Bold. Both curves run counterclockwise, and neither crosses itself. The check says that Bold's runs the other way, even if it's listed. A repair reverses it and exits with 0, and the glyph then turns inside out between the masters. If Bold's really is reversed, it passes. Should direction come from the curve's own area?
2. **A repair can ruin a correct glyph that uses one component both upright and turned.** Light has dot at (300,0), and dot turned half a circle at (280,0). Bold has the same, with the second at (320,0). Only offsets count, so the repair swaps them and exits with 0. Each upright use is then paired with a turned one, and shrinks to a point on the way. If the second use is mirrored instead (at the same offsets), the correct glyph is reported, and listing doesn't cover components. Should a use's scales have a say in its pairing?
3. **Listing a glyph changes what's said of its directions,** though the ticket has them checked as today. Light is the square (0,0) to (100,100), counterclockwise, and then a clockwise counter, (20,20) to (80,80).
   - If Bold has the same two in the other order, the check only asks for the order [1, 0]. Once it's listed, both are said to run the other way, and no order is offered.
   - If Bold's two are also both reversed, which is what that advice leads to, the check reports the order and both directions. Once it's listed, it passes, though the outside and the counter pass through each other.
   - With a third contour, Light's [outside, counter, bar] against Bold's [bar, counter, outside], where the first two are ovals, only needs the order [2, 1, 0]. Once it's listed, it's told [1, 2, 0] and to reverse both ovals.
4. **These pass, though they collapse or twist between the masters:** an open contour that's drawn backward, a reversed bowtie whose area is zero, a component that's turned half a circle in one master, and a square under a unit across that starts at its opposite corner.
5. **Many look-alike contours are slow, even when all is well.** 7,000 glyphs of 110 round dots take 23 s for two masters, against 5 s with every glyph listed. One glyph of 200 contours of 200 points takes 6 s against its own copy, and 23 s to repair once it's shuffled.
