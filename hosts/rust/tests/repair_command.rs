//! Runs the built command with `--repair` and `--as-drawn`, on real folders.

use std::collections::BTreeMap;
use std::fs;
use std::os::unix::fs::symlink;
use std::path::{Path, PathBuf};
use std::process::Command;

const USAGE: &str = "usage: check-masters [--repair DESTINATION] [--as-drawn NAME]... \
                     REFERENCE_FOLDER OTHER_FOLDER...";

/// A working folder with the two sample masters in it, which is removed when this is dropped.
struct Desk(PathBuf);

impl Desk {
    fn new(test: &str) -> Desk {
        let name = format!("repair-{test}-{}", std::process::id());
        let desk = Desk(Path::new(env!("CARGO_TARGET_TMPDIR")).join(name));
        let samples = Path::new(env!("CARGO_MANIFEST_DIR")).join("../../samples");
        for master in ["Light", "Bold"] {
            for glyph in ["i", "l", "o", "v"] {
                let path = format!("{master}/{glyph}.glif");
                desk.save(&path, fs::read(samples.join(&path)).unwrap());
            }
        }
        desk
    }

    fn save(&self, path: impl AsRef<Path>, bytes: impl AsRef<[u8]>) {
        let path = self.0.join(path);
        fs::create_dir_all(path.parent().unwrap()).unwrap();
        fs::write(path, bytes).unwrap();
    }

    fn text(&self, path: &str) -> String {
        fs::read_to_string(self.0.join(path)).unwrap()
    }

    fn link(&self, path: &str, target: &str) {
        symlink(target, self.0.join(path)).unwrap();
    }

    /// All that's below the folder, without following links.
    fn held_by(&self, folder: &str) -> BTreeMap<PathBuf, Held> {
        let top = self.0.join(folder);
        let (mut found, mut unlisted) = (BTreeMap::new(), vec![top.clone()]);
        while let Some(folder) = unlisted.pop() {
            for entry in fs::read_dir(folder).unwrap() {
                let path = entry.unwrap().path();
                let held = if let Ok(target) = fs::read_link(&path) {
                    Held::Link(target)
                } else if path.is_dir() {
                    unlisted.push(path.clone());
                    Held::Folder
                } else {
                    Held::File(fs::read(&path).unwrap())
                };
                found.insert(path.strip_prefix(&top).unwrap().into(), held);
            }
        }
        found
    }

    /// Returns the exit code, the standard output and the standard error.
    fn run(&self, arguments: &str) -> (i32, String, String) {
        let output = Command::new(env!("CARGO_BIN_EXE_check-masters"))
            .current_dir(&self.0)
            .args(arguments.split(' '))
            .output()
            .unwrap();
        let text = |bytes| String::from_utf8(bytes).unwrap();
        let code = output.status.code().unwrap();
        (code, text(output.stdout), text(output.stderr))
    }

    #[track_caller]
    fn refuses(&self, arguments: &str, error: &str) {
        let before = self.held_by(".");
        let output = self.run(&format!("--repair {arguments}"));
        assert_eq!(output, (2, "".into(), format!("{error}\n")));
        assert_eq!(self.held_by("."), before);
    }
}

impl Drop for Desk {
    fn drop(&mut self) {
        fs::remove_dir_all(&self.0).unwrap();
    }
}

#[derive(Debug, PartialEq)]
enum Held {
    File(Vec<u8>),
    Folder,
    Link(PathBuf),
}

/// The text with a range of its lines, counting from 0, rotated left.
fn with_lines_rotated(text: &str, range: std::ops::Range<usize>, count: usize) -> String {
    let mut lines: Vec<&str> = text.split_inclusive('\n').collect();
    lines[range].rotate_left(count);
    lines.concat()
}

#[test]
fn the_samples_are_repaired_once() {
    let desk = Desk::new("samples");
    let (light, bold) = (desk.held_by("Light"), desk.held_by("Bold"));
    let repairs = "\
repaired i in Bold: the contours should come in the order [1, 0]
repaired o in Bold: contour 1 should start at its point 9
";
    let report = "\
v, compared with out/Light
  out/Bold: contour 0 has 8 points, not 7
3 of 4 glyphs will interpolate
";
    assert_eq!(
        desk.run("--repair out Light Bold"),
        (1, format!("{repairs}{report}"), "".into())
    );
    assert_eq!(desk.run("out/Light out/Bold").1, report);
    assert_eq!(desk.held_by("Light"), light);
    assert_eq!(desk.held_by("Bold"), bold);

    let i = with_lines_rotated(&desk.text("Bold/i.glif"), 4..16, 6);
    let o = with_lines_rotated(&desk.text("Bold/o.glif"), 19..31, 9);
    assert!(i.lines().nth(5).unwrap().contains(r#"x="60" y="0""#));
    assert!(o.lines().nth(19).unwrap().contains(r#"x="410" y="250""#));
    let mut expected = bold;
    expected.insert("i.glif".into(), Held::File(i.into()));
    expected.insert("o.glif".into(), Held::File(o.into()));
    assert_eq!(desk.held_by("out/Bold"), expected);
    assert_eq!(desk.held_by("out/Light"), light);

    assert_eq!(
        desk.run("--repair again/ out/Light out/Bold"),
        (1, report.replace("out/", "again/"), "".into())
    );
    assert_eq!(desk.held_by("again"), desk.held_by("out"));
}

#[test]
fn a_reversed_contour_is_rotated_too_and_then_the_build_goes_on() {
    let desk = Desk::new("reversed");
    let glif = |points: &[&str]| {
        let points = points.join("/><point ");
        format!("<glyph name='D'><outline><contour><point {points}/></contour></outline></glyph>")
    };
    let (origin, corner) = ("x='0' y='0' type='line'", "x='0' y='200' type='line'");
    let (low, high) = ("x='240' y='0'", "x='240' y='200'");
    let top = |kind| format!("x='120' y='200' type='{kind}' smooth='yes' name='top'");
    let bottom = |kind| format!("x='120' y='0' type='{kind}'");
    let light = glif(&[
        origin,
        "x='100' y='0' type='line'",
        "x='200' y='0'",
        "x='200' y='200'",
        "x='100' y='200' type='curve'",
        corner,
    ]);
    desk.save("D/Light/D.glif", light);
    let bold = glif(&[&top("line"), high, low, &bottom("curve"), origin, corner]);
    desk.save("D/Bold/D.glif", bold);

    let printed = "\
repaired D in D/Bold: contour 0 runs the other way
repaired D in D/Bold: contour 0 should start at its point 2
1 of 1 glyphs will interpolate
";
    assert_eq!(
        desk.run("--repair out D/Light D/Bold"),
        (0, printed.into(), "".into())
    );
    assert_eq!(
        desk.text("out/Bold/D.glif"),
        glif(&[origin, &bottom("line"), low, high, &top("curve"), corner])
    );
}

#[test]
fn all_of_a_ufo_is_copied_and_its_links_become_plain() {
    use std::os::unix::ffi::OsStrExt;

    let desk = Desk::new("ufo");
    let ufo = Path::new("fonts/Bold.ufo");
    let image: Vec<u8> = (0..3_000_000u32).map(|at| (at % 251) as u8).collect();
    desk.save(ufo.join("images/a.png"), image);
    desk.save(ufo.join("glyphs.background/o.glif"), "<glyph name='o'><out");
    let odd_name = std::ffi::OsStr::from_bytes(b"Caf\xe9\r\\");
    desk.save(ufo.join("data").join(odd_name), "");
    for name in ["metainfo.plist", "fontinfo.plist", "glyphs/._o.glif"] {
        desk.save(ufo.join(name), name);
    }
    fs::create_dir(desk.0.join(ufo).join("empty")).unwrap();

    let mut expected = desk.held_by("fonts/Bold.ufo");
    let drawn = desk.text("Bold/o.glif");
    let repaired = with_lines_rotated(&drawn, 19..31, 9);
    expected.insert("glyphs/o.glif".into(), Held::File(repaired.into()));
    desk.link("fonts/Bold.ufo/glyphs/o.glif", "../../../Bold/o.glif");

    desk.save("notes/a.txt", "a");
    expected.insert("notes".into(), Held::Folder);
    expected.insert("notes/a.txt".into(), Held::File("a".into()));
    desk.link("fonts/Bold.ufo/notes", "../../notes");

    assert_eq!(desk.run("--repair out Light fonts/Bold.ufo/").0, 1);
    assert_eq!(desk.held_by("out/Bold.ufo"), expected);
    assert_eq!(desk.text("Bold/o.glif"), drawn);
}

#[test]
fn a_wrong_destination_changes_nothing() {
    let desk = Desk::new("destination");
    fs::create_dir(desk.0.join("out")).unwrap();
    desk.link("broken", "gone");
    for path in ["out", "broken", "broken/", "Bold/i.glif/"] {
        let error = format!("{path}: the destination already exists");
        desk.refuses(&format!("{path} Light Bold"), &error);
    }

    for path in ["nowhere/out", "Bold/i.glif/out"] {
        let error = format!("{path}: the folder that would hold the destination doesn't exist");
        desk.refuses(&format!("{path} Light Bold"), &error);
    }

    desk.link("link", "Bold");
    desk.link("Bold/exports", "../out");
    for path in ["Bold/out", "link/out", "out/new"] {
        let error = format!("{path}: the destination would be inside the master Bold");
        desk.refuses(&format!("{path} Light Bold"), &error);
    }

    desk.refuses("new", USAGE);
}

#[test]
fn a_wrong_master_changes_nothing() {
    let desk = Desk::new("master");
    for folder in ["a/glyphs", "b/glyphs", ".", "cut", "broken", "round"] {
        desk.save(format!("{folder}/o.glif"), desk.text("Bold/o.glif"));
    }

    let error = "a/glyphs and b/glyphs would have copies of the same name";
    desk.refuses("out a/glyphs b/glyphs", error);
    let error = ".: the path doesn't end in a name for the master's copy";
    desk.refuses("out Light .", error);

    desk.save("cut/v.glif", &desk.text("Bold/v.glif")[..200]);
    desk.refuses("out Light cut", desk.run("Light cut").2.trim_end());

    for (master, target, reason) in [
        ("broken", "gone", "is broken"),
        ("round", "..", "leads round in a circle"),
    ] {
        fs::create_dir(desk.0.join(master).join("sub")).unwrap();
        desk.link(&format!("{master}/sub/link"), target);
        let error = format!("{master}/sub/link: the link {reason}");
        desk.refuses(&format!("out Light {master}"), &error);
    }
}

#[test]
fn a_listed_spinner_lets_the_build_go_on() {
    let desk = Desk::new("spinner");
    let mut corners = [(0, 0), (100, 0), (100, 100), (0, 100)];
    for master in ["icons/Light", "icons/Bold"] {
        let points = corners.map(|(x, y)| format!("<point x='{x}' y='{y}' type='line'/>"));
        let outline = format!("<outline><contour>{}</contour></outline>", points.concat());
        let glif = format!("<glyph name='spinner'>{outline}</glyph>");
        desk.save(format!("{master}/spinner.glif"), glif);
        corners.rotate_left(1);
    }

    assert_eq!(desk.run("icons/Light icons/Bold").0, 1);
    for arguments in [
        "--as-drawn spinner icons/Light icons/Bold",
        "--as-drawn spinner --as-drawn spinner icons/Bold icons/Light",
    ] {
        let report = "1 of 1 glyphs will interpolate\n";
        assert_eq!(desk.run(arguments), (0, report.into(), "".into()));
    }
}

#[test]
fn the_listed_samples_are_checked_as_drawn() {
    let report = "\
i, compared with Light
  Bold: the contours should come in the order [1, 0]
v, compared with Light
  Bold: contour 0 has 8 points, not 7
2 of 4 glyphs will interpolate
";
    assert_eq!(
        Desk::new("listed").run("--as-drawn o --as-drawn v Light Bold"),
        (1, report.into(), "".into())
    );
}

#[test]
fn the_listed_samples_are_copied_as_drawn_wherever_the_names_come() {
    let printed = "\
repaired i in Bold: the contours should come in the order [1, 0]
v, compared with out/Light
  out/Bold: contour 0 has 8 points, not 7
3 of 4 glyphs will interpolate
";
    for options in [
        "--repair out --as-drawn o --as-drawn v",
        "--as-drawn o --repair out --as-drawn v",
        "--as-drawn o --as-drawn v --repair out",
    ] {
        let desk = Desk::new("listed-repair");
        assert_eq!(
            desk.run(&format!("{options} Light Bold")),
            (1, printed.into(), "".into())
        );
        for path in ["Bold/o.glif", "Bold/v.glif"] {
            assert_eq!(desk.text(&format!("out/{path}")), desk.text(path));
        }
    }
}

#[test]
fn an_unknown_name_comes_after_a_damaged_file_and_before_the_destination() {
    let desk = Desk::new("unknown");
    let arguments = "--as-drawn o --as-drawn O --as-drawn zero Light Bold";
    let all_end_with = |error: &str| {
        assert_eq!(desk.run(arguments), (2, "".into(), format!("{error}\n")));
        desk.refuses(&format!("out {arguments}"), error);
        desk.refuses(&format!("Light {arguments}"), error);
    };
    all_end_with("O: no master has this glyph, which is listed to be taken as drawn");

    desk.save("Bold/v.glif", &desk.text("Bold/v.glif")[..200]);
    let (_, _, error) = desk.run("Light Bold");
    assert!(error.starts_with("Bold/v.glif:"));
    all_end_with(error.trim_end());
}

#[test]
fn an_option_that_lacks_its_value_or_the_masters_gets_the_usage() {
    let desk = Desk::new("usage");
    for arguments in [
        "--as-drawn",
        "--as-drawn o",
        "--as-drawn o --as-drawn",
        "--repair",
        "--as-drawn o --repair",
        "--as-drawn o --repair out",
        "--repair out --as-drawn",
        "Light Bold --as-drawn",
    ] {
        assert_eq!(desk.run(arguments), (2, "".into(), format!("{USAGE}\n")));
    }
}
