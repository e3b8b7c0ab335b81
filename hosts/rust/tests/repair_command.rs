//! Runs the built command with `--repair`, on real folders.

mod common;

use common::{contour, glif, stroke, Desk, Held, SQUARE, USAGE};
use std::collections::BTreeMap;
use std::ffi::OsStr;
use std::os::unix::ffi::OsStrExt;
use std::path::{Path, PathBuf};

/// The text with a range of its lines, counting from 0, rotated left.
fn with_lines_rotated(text: &str, range: std::ops::Range<usize>, count: usize) -> String {
    let mut lines: Vec<&str> = text.split_inclusive('\n').collect();
    lines[range].rotate_left(count);
    lines.concat()
}

/// The sample Bold's files, once its i and its o are repaired.
fn repaired_bold(desk: &Desk) -> BTreeMap<PathBuf, Held> {
    let i = with_lines_rotated(&desk.text("Bold/i.glif"), 4..16, 6);
    let o = with_lines_rotated(&desk.text("Bold/o.glif"), 19..31, 9);
    assert!(i.lines().nth(5).unwrap().contains(r#"x="60" y="0""#));
    assert!(o.lines().nth(19).unwrap().contains(r#"x="410" y="250""#));
    let mut expected = desk.held_by("Bold");
    expected.insert("i.glif".into(), Held::File(i.into()));
    expected.insert("o.glif".into(), Held::File(o.into()));
    expected
}

#[test]
fn the_samples_are_repaired_once() {
    let desk = Desk::with_samples();
    let (light, bold) = (desk.held_by("Light"), desk.held_by("Bold"));
    let repairs = "\
repaired i in Bold: the contours should come in the order [1, 0]
repaired o in Bold: contour 1 should start at its point 9
";
    let report = "\
v, compared with out/Light
  out/Bold: contour 0 has 8 points, not 7
3 of 4 glyphs will interpolate
";
    assert_eq!(
        desk.run("--repair out Light Bold"),
        (1, format!("{repairs}{report}"), "".into())
    );
    assert_eq!(desk.run("out/Light out/Bold").1, report);
    assert_eq!(desk.held_by("Light"), light);
    assert_eq!(desk.held_by("Bold"), bold);
    assert_eq!(desk.held_by("out/Bold"), repaired_bold(&desk));
    assert_eq!(desk.held_by("out/Light"), light);

    assert_eq!(
        desk.run("--repair again/ out/Light out/Bold"),
        (1, report.replace("out/", "again/"), "".into())
    );
    assert_eq!(desk.held_by("again"), desk.held_by("out"));
}

#[test]
fn one_master_alone_is_copied_as_it_is() {
    let desk = Desk::with_samples();
    let report = "4 of 4 glyphs will interpolate\n";
    assert_eq!(desk.run("--repair out Bold"), (0, report.into(), "".into()));
    assert_eq!(desk.held_by("out/Bold"), desk.held_by("Bold"));
}

#[test]
fn a_reversed_contour_is_rotated_too_and_then_the_build_goes_on() {
    let desk = Desk::new();
    let (origin, corner) = ("x='0' y='0' type='line'", "x='0' y='200' type='line'");
    let (low, high) = ("x='240' y='0'", "x='240' y='200'");
    let top = |kind| format!("x='120' y='200' type='{kind}' smooth='yes' name='top'");
    let bottom = |kind| format!("x='120' y='0' type='{kind}'");
    let light = contour(&[
        origin,
        "x='100' y='0' type='line'",
        "x='200' y='0'",
        "x='200' y='200'",
        "x='100' y='200' type='curve'",
        corner,
    ]);
    desk.draw("D/Light", "D", &light);
    let bold = contour(&[&top("line"), high, low, &bottom("curve"), origin, corner]);
    desk.draw("D/Bold", "D", &bold);

    let printed = "\
repaired D in D/Bold: contour 0 runs the other way
repaired D in D/Bold: contour 0 should start at its point 2
1 of 1 glyphs will interpolate
";
    assert_eq!(
        desk.run("--repair out D/Light D/Bold"),
        (0, printed.into(), "".into())
    );
    let mended = contour(&[origin, &bottom("line"), low, high, &top("curve"), corner]);
    assert_eq!(desk.text("out/Bold/D.glif"), glif("D", &mended));
}

#[test]
fn a_contour_with_no_point_on_the_curve_is_reversed_and_gains_no_types() {
    let desk = Desk::new();
    let untyped =
        |corners: [(i32, i32); 4]| contour(&corners.map(|(x, y)| format!("x='{x}' y='{y}'")));
    desk.draw("Light", "x", &untyped(SQUARE));
    desk.draw(
        "Bold",
        "x",
        &untyped([(120, 0), (0, 0), (0, 120), (120, 120)]),
    );

    let printed = "\
repaired x in Bold: contour 0 runs the other way
repaired x in Bold: contour 0 should start at its point 3
1 of 1 glyphs will interpolate
";
    assert_eq!(
        desk.run("--repair out Light Bold"),
        (0, printed.into(), "".into())
    );
    let mended = untyped([(0, 0), (120, 0), (120, 120), (0, 120)]);
    assert_eq!(desk.text("out/Bold/x.glif"), glif("x", &mended));
}

#[test]
fn open_contours_are_put_in_order() {
    let desk = Desk::new();
    let light = stroke((0, 0), (100, 0)) + &stroke((0, 300), (100, 300));
    let (low, high) = (stroke((0, 0), (140, 0)), stroke((0, 320), (140, 320)));
    desk.draw("Light", "x", &light);
    desk.draw("Bold", "x", &format!("{high}{low}"));

    let printed = "\
repaired x in Bold: the contours should come in the order [1, 0]
1 of 1 glyphs will interpolate
";
    assert_eq!(
        desk.run("--repair out Light Bold"),
        (0, printed.into(), "".into())
    );
    assert_eq!(desk.text("out/Bold/x.glif"), glif("x", &(low + &high)));
}

#[test]
fn another_layer_is_not_repaired_even_if_it_is_a_link_to_the_default_one() {
    let desk = Desk::with_samples();
    desk.save("B.ufo/metainfo.plist", "");
    for name in desk.names("Bold") {
        desk.save(
            format!("B.ufo/glyphs/{name}"),
            desk.text(&format!("Bold/{name}")),
        );
    }
    desk.link("B.ufo/glyphs.mid", "glyphs");

    assert_eq!(desk.run("--repair out Light B.ufo").0, 1);
    assert_eq!(desk.held_by("out/B.ufo/glyphs"), repaired_bold(&desk));
    assert_eq!(
        desk.held_by("out/B.ufo")[Path::new("glyphs.mid")],
        Held::Folder
    );
    assert_eq!(desk.held_by("out/B.ufo/glyphs.mid"), desk.held_by("Bold"));
}

#[test]
fn all_of_a_ufo_is_copied_and_its_links_become_plain() {
    let desk = Desk::with_samples();
    let ufo = Path::new("fonts/Bold.ufo");
    let image: Vec<u8> = (0..3_000_000u32).map(|at| (at % 251) as u8).collect();
    desk.save(ufo.join("images/a.png"), image);
    desk.save(ufo.join("glyphs.background/o.glif"), "<glyph name='o'><out");
    let odd_name = OsStr::from_bytes(b"Caf\xe9\r\\");
    desk.save(ufo.join("data").join(odd_name), "");
    for name in ["metainfo.plist", "fontinfo.plist", "glyphs/._o.glif"] {
        desk.save(ufo.join(name), name);
    }
    desk.make_folder("fonts/Bold.ufo/empty");

    let mut expected = desk.held_by("fonts/Bold.ufo");
    let drawn = desk.text("Bold/o.glif");
    let repaired = with_lines_rotated(&drawn, 19..31, 9);
    expected.insert("glyphs/o.glif".into(), Held::File(repaired.into()));
    desk.link("fonts/Bold.ufo/glyphs/o.glif", "../../../Bold/o.glif");

    desk.save("notes/a.txt", "a");
    expected.insert("notes".into(), Held::Folder);
    expected.insert("notes/a.txt".into(), Held::File("a".into()));
    desk.link("fonts/Bold.ufo/notes", "../../notes");

    assert_eq!(desk.run("--repair out Light fonts/Bold.ufo/").0, 1);
    assert_eq!(desk.held_by("out/Bold.ufo"), expected);
    assert_eq!(desk.text("Bold/o.glif"), drawn);
}

#[test]
fn a_wrong_destination_changes_nothing() {
    let desk = Desk::with_samples();
    desk.make_folder("out");
    desk.link("broken", "gone");
    for path in ["out", "broken", "broken/", "Bold/i.glif/"] {
        let error = format!("{path}: the destination already exists");
        desk.refuses(format!("--repair {path} Light Bold"), &error);
    }

    for path in ["nowhere/out", "Bold/i.glif/out"] {
        let error = format!("{path}: the folder that would hold the destination doesn't exist");
        desk.refuses(format!("--repair {path} Light Bold"), &error);
    }

    desk.link("link", "Bold");
    desk.link("Bold/exports", "../out");
    for path in ["Bold/out", "link/out", "out/new"] {
        let error = format!("{path}: the destination would be inside the master Bold");
        desk.refuses(format!("--repair {path} Light Bold"), &error);
    }

    desk.refuses("--repair new", USAGE);
}

#[test]
fn a_wrong_master_changes_nothing() {
    let desk = Desk::with_samples();
    for folder in ["a/glyphs", "b/glyphs", ".", "cut", "broken", "round"] {
        desk.save(format!("{folder}/o.glif"), desk.text("Bold/o.glif"));
    }

    let error = "a/glyphs and b/glyphs would have copies of the same name";
    desk.refuses("--repair out a/glyphs b/glyphs", error);
    let error = ".: the path doesn't end in a name for the master's copy";
    desk.refuses("--repair out Light .", error);

    desk.save("cut/v.glif", &desk.text("Bold/v.glif")[..200]);
    desk.refuses("--repair out Light cut", desk.run("Light cut").2.trim_end());

    for (master, target, reason) in [
        ("broken", "gone", "is broken"),
        ("round", "..", "leads round in a circle"),
    ] {
        desk.make_folder(&format!("{master}/sub"));
        desk.link(&format!("{master}/sub/link"), target);
        let error = format!("{master}/sub/link: the link {reason}");
        desk.refuses(format!("--repair out Light {master}"), &error);
    }
}

#[test]
fn the_listed_samples_are_copied_as_drawn_wherever_the_names_come() {
    let printed = "\
repaired i in Bold: the contours should come in the order [1, 0]
v, compared with out/Light
  out/Bold: contour 0 has 8 points, not 7
3 of 4 glyphs will interpolate
";
    for options in [
        "--repair out --as-drawn o --as-drawn v",
        "--as-drawn o --repair out --as-drawn v",
        "--as-drawn o --as-drawn v --repair out",
    ] {
        let desk = Desk::with_samples();
        assert_eq!(
            desk.run(format!("{options} Light Bold")),
            (1, printed.into(), "".into())
        );
        for path in ["Bold/o.glif", "Bold/v.glif"] {
            assert_eq!(desk.text(&format!("out/{path}")), desk.text(path));
        }
    }
}

#[test]
fn an_unknown_name_comes_after_a_damaged_file_and_before_the_destination() {
    let desk = Desk::with_samples();
    let arguments = "--as-drawn o --as-drawn O --as-drawn zero Light Bold";
    let all_end_with = |error: &str| {
        desk.refuses(arguments, error);
        desk.refuses(format!("--repair out {arguments}"), error);
        desk.refuses(format!("--repair Light {arguments}"), error);
    };
    all_end_with("O: no master has this glyph, which is listed to be taken as drawn");

    desk.save("Bold/v.glif", &desk.text("Bold/v.glif")[..200]);
    let (_, _, error) = desk.run("Light Bold");
    assert!(error.starts_with("Bold/v.glif:"));
    all_end_with(error.trim_end());
}
