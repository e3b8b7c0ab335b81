//! Runs the built command on the sample masters.

use std::ffi::OsStr;
use std::fs;
use std::os::unix::ffi::OsStrExt;
use std::process::Command;

/// Returns the exit code, the standard output and the standard error.
fn run(folders: &[impl AsRef<OsStr>]) -> (i32, String, String) {
    let output = Command::new(env!("CARGO_BIN_EXE_check-masters"))
        .current_dir(concat!(env!("CARGO_MANIFEST_DIR"), "/../.."))
        .args(folders)
        .output()
        .unwrap();
    let text = |bytes| String::from_utf8(bytes).unwrap();
    (
        output.status.code().unwrap(),
        text(output.stdout),
        text(output.stderr),
    )
}

#[test]
fn mismatches_stop_the_build() {
    let report = "\
i, compared with samples/Light
  samples/Bold: the contours should come in the order [1, 0]
o, compared with samples/Light
  samples/Bold: contour 1 should start at its point 9
v, compared with samples/Light
  samples/Bold: contour 0 has 8 points, not 7
1 of 4 glyphs will interpolate
";
    assert_eq!(
        run(&["samples/Light", "samples/Bold"]),
        (1, report.into(), "".into())
    );
}

#[test]
fn matching_masters_pass() {
    let report = "4 of 4 glyphs will interpolate\n";
    assert_eq!(
        run(&["samples/Bold", "samples/Bold"]),
        (0, report.into(), "".into())
    );
}

#[test]
fn a_faulty_component_is_named_once_and_stops_the_build() {
    let root = env!("CARGO_TARGET_TMPDIR");
    let folder = format!("{root}/components-{}", std::process::id());
    fs::create_dir(&folder).unwrap();
    let outline = "<outline><component base='e'/><component base='e'/></outline>";
    let glif = format!("<glyph name='ee'>{outline}</glyph>");
    fs::write(format!("{folder}/ee.glif"), glif).unwrap();
    let output = run(&[&folder, &folder]);
    fs::remove_dir_all(&folder).unwrap();

    let report = format!(
        "\
ee, compared with {folder}
  its component e is missing or won't interpolate
0 of 1 glyphs will interpolate
"
    );
    assert_eq!(output, (1, report, "".into()));
}

#[test]
fn a_wrong_folder_is_an_error() {
    let error = "samples/Black: no such file or folder\n";
    assert_eq!(
        run(&["samples/Light", "samples/Black"]),
        (2, "".into(), error.into())
    );
}

#[test]
fn a_folder_whose_name_is_not_utf8_is_an_error() {
    let error = "Caf\u{fffd}: the name isn't UTF-8\n";
    assert_eq!(
        run(&[OsStr::new("samples/Light"), OsStr::from_bytes(b"Caf\xe9")]),
        (2, "".into(), error.into())
    );
}
