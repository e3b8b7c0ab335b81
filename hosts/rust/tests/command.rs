//! Runs the built command's check on real folders, and tries how it reads its options.

mod common;

use common::{contour, lines, stroke, Desk, MASTERS, SQUARE, USAGE};

const ONE_PASSES: &str = "1 of 1 glyphs will interpolate\n";

#[test]
fn mismatches_stop_the_build() {
    let report = "\
i, compared with samples/Light
  samples/Bold: the contours should come in the order [1, 0]
o, compared with samples/Light
  samples/Bold: contour 1 should start at its point 9
v, compared with samples/Light
  samples/Bold: contour 0 has 8 points, not 7
1 of 4 glyphs will interpolate
";
    let desk = Desk::with_samples();
    desk.link("samples", ".");
    assert_eq!(
        desk.run("samples/Light samples/Bold"),
        (1, report.into(), "".into())
    );
}

#[test]
fn matching_masters_pass() {
    let report = "4 of 4 glyphs will interpolate\n";
    assert_eq!(
        Desk::with_samples().run("Bold Bold"),
        (0, report.into(), "".into())
    );
}

#[test]
fn a_faulty_component_is_named_once_and_stops_the_build() {
    let desk = Desk::new();
    desk.draw("Light", "ee", "<component base='e'/><component base='e'/>");
    let report = "\
ee, compared with Light
  its component e is missing or won't interpolate
0 of 1 glyphs will interpolate
";
    assert_eq!(desk.run("Light Light"), (1, report.into(), "".into()));
}

#[test]
fn an_open_contour_that_is_drawn_backward_passes() {
    let desk = Desk::new();
    let light = stroke((0, 0), (100, 0)) + &stroke((0, 300), (100, 300));
    let bold = stroke((140, 0), (0, 0)) + &stroke((0, 320), (140, 320));
    desk.draw("Light", "x", &light);
    desk.draw("Bold", "x", &bold);
    assert_eq!(desk.run("Light Bold"), (0, ONE_PASSES.into(), "".into()));
}

#[test]
fn each_master_is_only_compared_with_the_first() {
    let desk = Desk::new();
    desk.draw("Dot", "x", &lines([(50, 50); 4]));
    desk.draw("Light", "x", &lines(SQUARE));
    desk.draw(
        "Bold",
        "x",
        &lines([(0, 0), (0, 100), (100, 100), (100, 0)]),
    );
    assert_eq!(
        desk.run("Dot Light Bold"),
        (0, ONE_PASSES.into(), "".into())
    );

    let report = "\
x, compared with Light
  Bold: contour 0 runs the other way
0 of 1 glyphs will interpolate
";
    assert_eq!(desk.run("Light Dot Bold"), (1, report.into(), "".into()));
}

#[test]
fn anchors_are_not_compared_in_either_format() {
    let desk = Desk::new();
    let top = contour(&["x='50' y='100' type='move' name='top'"]);
    let bottom = "<anchor x='50' y='0' name='bottom'/>";
    for (master, format, element, first_contour) in [
        ("Light", 1, "", top.as_str()),
        ("Regular", 2, "", ""),
        ("Bold", 2, bottom, ""),
    ] {
        let outline = format!("<outline>{first_contour}{}</outline>", lines(SQUARE));
        let glif = format!("<glyph name='x' format='{format}'>{element}{outline}</glyph>");
        desk.save(format!("{master}/x.glif"), glif);
    }

    assert_eq!(
        desk.run("Light Regular Bold"),
        (0, ONE_PASSES.into(), "".into())
    );
}

#[test]
fn a_listed_spinner_lets_the_build_go_on() {
    let desk = Desk::new();
    let mut corners = SQUARE;
    for master in MASTERS {
        desk.draw(master, "spinner", &lines(corners));
        corners.rotate_left(1);
    }

    assert_eq!(desk.run("Light Bold").0, 1);
    for arguments in [
        "--as-drawn spinner Light Bold",
        "--as-drawn spinner --as-drawn spinner Bold Light",
    ] {
        assert_eq!(desk.run(arguments), (0, ONE_PASSES.into(), "".into()));
    }
}

#[test]
fn the_listed_samples_are_checked_as_drawn() {
    let report = "\
i, compared with Light
  Bold: the contours should come in the order [1, 0]
v, compared with Light
  Bold: contour 0 has 8 points, not 7
2 of 4 glyphs will interpolate
";
    assert_eq!(
        Desk::with_samples().run("--as-drawn o --as-drawn v Light Bold"),
        (1, report.into(), "".into())
    );
}

#[test]
fn a_wrong_folder_is_an_error() {
    Desk::with_samples().refuses("Light Black", "Black: no such file or folder");
}

#[test]
fn a_folder_whose_name_is_not_utf8_is_an_error() {
    Desk::with_samples().refuses(b"Light Caf\xe9", "Caf\u{fffd}: the name isn't UTF-8");
}

#[test]
fn an_option_that_lacks_its_value_or_the_masters_gets_the_usage() {
    let desk = Desk::with_samples();
    for arguments in [
        "--as-drawn",
        "--as-drawn o",
        "--as-drawn o --as-drawn",
        "--repair",
        "--as-drawn o --repair",
        "--as-drawn o --repair out",
        "--repair out --as-drawn",
        "Light Bold --as-drawn",
    ] {
        desk.refuses(arguments, USAGE);
    }
}

#[test]
fn a_late_option_or_a_second_repair_is_taken_for_a_folder() {
    let desk = Desk::with_samples();
    desk.refuses(
        "Light --as-drawn o Bold",
        "--as-drawn: no such file or folder",
    );
    desk.refuses(
        "--repair one --repair two Light Bold",
        "--repair: no such file or folder",
    );
}
