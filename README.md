# fontmasters
A library for Rust build tools, which checks that the glyphs of a font's masters can be interpolated. It reads each master's `.glif` files, and compares every glyph's contours: their number, order, point counts and start points. It returns the glyphs that will interpolate and, for the others, the mismatches, with a rotation for each contour that one would fix.

## Try it
Build the crate, and run the command in hosts/rust on the two sample masters:

    stet release fontmasters.stet --lib rust -o dist/rust
    cargo run --quiet --manifest-path hosts/rust/Cargo.toml -- samples/Light samples/Bold

It exits with 1, and prints:

    i, compared with samples/Light
      samples/Bold: the contours should come in the order [1, 0]
    o, compared with samples/Light
      samples/Bold: contour 1 should start at its point 9
    v, compared with samples/Light
      samples/Bold: contour 0 has 8 points, not 7
    1 of 4 glyphs will interpolate

## Call it
Add `stet_fontmasters = { path = "dist/rust" }` to your dependencies. `check_masters` runs on any executor, or on the crate's `stet::block_on`.

```rust
use stet_fontmasters::{check_masters, stet};

fn main() -> Result<(), Box<dyn std::error::Error>> {
    let folders = ["samples/Light".to_string(), "samples/Bold".to_string()];
    let report = stet::block_on(check_masters(&folders))?;
    for glyph in &report.incompatible {
        for differing in &glyph.masters {
            for mismatch in &differing.mismatches {
                println!("{} in {}: {mismatch}", glyph.name, folders[differing.master]);
            }
        }
    }
    Ok(())
}
```

Each folder is a UFO, or a folder of `.glif` files. The first is the reference. Masters, contours and points count from 0.

| `Mismatch` | What it means |
|-|-|
| `StartPoint` | `points.rotate_left(rotation)` fixes the contour. If several starts give the reference's sequence of points, it's the one closest to the reference's |
| `ContourOrder` | The contours should come in `order`. Apply any rotations first, since they name a contour by its present position |
| `Missing` | The master doesn't have the glyph |
| `ContourCount`, `PointCount` | The glyph has another number of contours, or a contour has another number of points |
| `PointSequence` | No rotation gives the contour the reference's sequence of on-curve and off-curve points |
| `OpenOrClosed` | The contour is open in only one of the masters |
| `Components` | The glyph is built from other glyphs than the reference's is, or from the same in another order |

A folder or a file that can't be read ends the call with a `ReadError` that names it. The work is done on the calling thread. The executor gets turns while the files are read, but not while the glyphs are compared.

## What's proved
These hold for any outlines, once they've been read:
- Rotating a contour by the suggested amount gives it the sequence of on-curve and off-curve points of the reference's contour that it's paired with. The two have the same point count, or no rotation is offered.
- If a glyph has the reference's number of contours, each one whose sequence differs from its partner's is offered a rotation, if any would fix it.
- Two masters get the same verdict on each glyph in either order.
- Every glyph in every master is in the report once, and nothing else is.
- A compatible glyph is in every master, with the same components, the same number of contours, and the same sequence of points in each.

The compiler also checks that no file is ever changed.

## What's checked as it runs, or only tested
- A suggested order is checked on every call: it names each contour once, and each then has a rotation that gives it its partner's sequence. If that check failed, the call would abort with no report. That an order is found whenever one exists, and is the closest, is only tested.
- Finding and parsing the files, and the wording of messages, are only tested. So is the tolerance that tells a wrong start from a slanted master.
- The tests include two masters of 65,535 glyphs, a contour of 10,000 points and a glyph of 1,000 contours. The outlines in them are made up, and none came from a font editor.
