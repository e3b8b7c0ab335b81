//! Calls the crate as a build tool would, on real folders.

use std::fs;
use std::future::Future;
use std::os::unix::fs::symlink;
use std::path::Path;
use std::process::Command;
use std::sync::Arc;
use std::task::{Context, Poll, Wake, Waker};
use stet_fontmasters::{check_masters, repair_masters, stet};
use stet_fontmasters::{check_masters_as_drawn, repair_masters_as_drawn};
use stet_fontmasters::{CheckMastersAsDrawnFailure, RepairMastersAsDrawnFailure, UnknownGlyph};
use stet_fontmasters::{CopyError, Mismatch, ReadError, RepairMastersFailure, Report};

/// x, y, and whether the point is on the curve.
type Point = (f64, f64, bool);

/// The folders of a light and a bold master, which are removed when this is dropped.
struct Font([String; 2]);

impl Font {
    fn new(test: &str) -> Font {
        let root = env!("CARGO_TARGET_TMPDIR");
        Font(["light", "bold"].map(|master| {
            let folder = format!("{root}/{test}-{master}-{}", std::process::id());
            fs::create_dir(&folder).unwrap();
            folder
        }))
    }

    fn path(&self, master: usize, glyph: &str) -> String {
        format!("{}/{glyph}.glif", self.0[master])
    }

    fn save(&self, master: usize, glyph: &str, contours: &[Vec<Point>]) {
        let mut glif = format!("<glyph name='{glyph}' format='2'><outline>\n");
        for contour in contours {
            glif += "<contour>\n";
            for &(x, y, is_on_curve) in contour {
                let kind = if is_on_curve { "qcurve" } else { "offcurve" };
                glif += &format!("<point x='{x:.1}' y='{y:.1}' type='{kind}'/>\n");
            }
            glif += "</contour>\n";
        }
        fs::write(self.path(master, glyph), glif + "</outline></glyph>\n").unwrap();
    }

    fn check(&self) -> Result<Report, stet::Error<ReadError>> {
        stet::block_on(check_masters(&self.0))
    }

    fn check_as_drawn(&self, names: &[String]) -> Report {
        stet::block_on(check_masters_as_drawn(&self.0, names)).unwrap()
    }

    /// Returns a repair's report, which has to be the one that checking its copies gives.
    fn repair(&self) -> Report {
        let shelf = Shelf::beside(self);
        let repaired = stet::block_on(repair_masters(&self.0, &shelf.destination())).unwrap();
        assert_eq!(repaired.report, shelf.check(self));
        repaired.report
    }
}

impl Drop for Font {
    fn drop(&mut self) {
        for folder in &self.0 {
            fs::remove_dir_all(folder).unwrap();
        }
    }
}

/// A circle of `count` points, of which every `step`th is on the curve.
fn ring(center: f64, radius: f64, count: usize, step: usize) -> Vec<Point> {
    let point = |at: usize| {
        let (sin, cos) = (std::f64::consts::TAU * at as f64 / count as f64).sin_cos();
        (center + radius * cos, radius * sin, at % step == 0)
    };
    (0..count).map(point).collect()
}

fn started_at(mut contour: Vec<Point>, start: usize) -> Vec<Point> {
    contour.rotate_left(start);
    contour
}

#[test]
fn following_the_report_restores_the_glyph() {
    let font = Font::new("follow");
    let drawn = [
        ring(0.0, 340.0, 12, 3),
        ring(0.0, 180.0, 12, 3),
        ring(600.0, 90.0, 8, 2),
    ];
    let mut bold = [(2, 5), (0, 4), (1, 0)].map(|(at, start)| started_at(drawn[at].clone(), start));
    font.save(
        0,
        "o",
        &[
            ring(0.0, 300.0, 12, 3),
            ring(0.0, 280.0, 12, 3),
            ring(450.0, 20.0, 8, 2),
        ],
    );
    font.save(1, "o", &bold);

    let mut new_order = vec![0, 1, 2];
    for mismatch in &font.check().unwrap().incompatible[0].masters[0].mismatches {
        match mismatch {
            Mismatch::StartPoint {
                contour, rotation, ..
            } => bold[*contour].rotate_left(*rotation),
            Mismatch::ContourOrder { order } => new_order = order.clone(),
            other => panic!("{other}"),
        }
    }

    let fixed: Vec<_> = new_order.iter().map(|&at| bold[at].clone()).collect();
    assert_eq!(fixed, drawn);
    font.save(1, "o", &fixed);
    assert_eq!(font.check().unwrap().compatible, ["o"]);
}

#[test]
fn a_link_is_followed_and_a_broken_one_is_an_error() {
    let font = Font::new("link");
    font.save(0, "é", &[ring(0.0, 300.0, 12, 3)]);
    symlink(font.path(0, "é"), font.path(1, "é")).unwrap();
    assert_eq!(font.check().unwrap().compatible, ["é"]);

    symlink(font.path(0, "gone"), font.path(1, "gone")).unwrap();
    let Err(stet::Error::Failed(ReadError::Unreadable { path, .. })) = font.check() else {
        panic!("the broken link wasn't reported");
    };
    assert_eq!(path, font.path(1, "gone"));
}

#[test]
fn a_pipe_is_an_error_and_is_not_waited_for() {
    let font = Font::new("pipe");
    assert!(Command::new("mkfifo")
        .arg(font.path(0, "a"))
        .status()
        .unwrap()
        .success());
    assert!(matches!(
        font.check(),
        Err(stet::Error::Failed(ReadError::Unreadable { .. }))
    ));
}

fn save_many_glyphs(font: &Font, count: usize) {
    for number in 0..count {
        let name = format!("glyph{number}");
        let start = if number % 10 == 0 { 3 } else { 0 };
        font.save(
            0,
            &name,
            &[ring(0.0, 300.0, 24, 3), ring(0.0, 280.0, 24, 3)],
        );
        font.save(
            1,
            &name,
            &[
                ring(0.0, 340.0, 24, 3),
                started_at(ring(0.0, 180.0, 24, 3), start),
            ],
        );
    }
}

#[test]
fn checks_can_run_at_the_same_time() {
    let font = Font::new("threads");
    save_many_glyphs(&font, 300);
    let alone = font.check().unwrap();
    std::thread::scope(|scope| {
        for _ in 0..4 {
            scope.spawn(|| assert_eq!(font.check().unwrap(), alone));
        }
    });
}

struct Ignore;
impl Wake for Ignore {
    fn wake(self: Arc<Self>) {}
}

#[test]
fn a_check_lets_the_executor_run_and_can_be_dropped() {
    let font = Font::new("drop");
    save_many_glyphs(&font, 2000);
    let waker = Waker::from(Arc::new(Ignore));
    let mut check = Box::pin(check_masters(&font.0));
    assert!(check
        .as_mut()
        .poll(&mut Context::from_waker(&waker))
        .is_pending());

    drop(check);
    assert_eq!(font.check().unwrap().compatible.len(), 1800);
}

#[test]
fn a_font_with_as_many_glyphs_as_opentype_allows() {
    let font = Font::new("many-glyphs");
    save_many_glyphs(&font, 65_535);
    let report = font.check().unwrap();
    assert_eq!(
        (report.compatible.len(), report.incompatible.len()),
        (58_981, 6_554)
    );

    let names: Vec<String> = (0..65_535).map(|at| format!("glyph{at}")).collect();
    assert_eq!(font.check_as_drawn(&names).compatible.len(), 65_535);
}

#[test]
fn a_chain_of_components_as_long_as_opentype_allows() {
    let font = Font::new("chain");
    let save = |number: usize, outline: &str| {
        let glif = format!("<glyph name='{number}'><outline>{outline}</outline></glyph>");
        fs::write(font.path(0, &number.to_string()), glif).unwrap();
    };
    let check = || stet::block_on(check_masters(&font.0[..1])).unwrap();
    for number in 1..65_535 {
        save(number, &format!("<component base='{}'/>", number + 1));
    }

    save(65_535, "");
    assert_eq!(check().compatible.len(), 65_535);

    save(65_535, "<component base='nope'/>");
    let report = check();
    assert_eq!(report.incompatible.len(), 65_535);
    assert_eq!(report.incompatible[0].faulty_components, ["2"]);
}

#[test]
fn a_traced_contour_where_any_point_could_be_the_start() {
    let font = Font::new("many-points");
    font.save(0, "logo", &[ring(0.0, 20_000.0, 10_000, 1)]);
    font.save(
        1,
        "logo",
        &[started_at(ring(0.0, 30_000.0, 10_000, 1), 2_500)],
    );
    assert_eq!(
        font.check().unwrap().incompatible[0].masters[0].mismatches,
        [Mismatch::StartPoint {
            contour: 0,
            reference_contour: 0,
            rotation: 7_500
        }]
    );
    assert_eq!(font.repair().compatible, ["logo"]);
}

#[test]
fn a_shuffled_row_of_dots_that_all_look_alike() {
    let font = Font::new("many-contours");
    let dot = |place: usize, radius| ring(100.0 * place as f64, radius, 12, 3);
    let places: Vec<usize> = (0..1000).map(|at| at * 387 % 1000).collect();
    font.save(
        0,
        "dots",
        &places
            .iter()
            .map(|&place| dot(place, 20.0))
            .collect::<Vec<_>>(),
    );
    font.save(
        1,
        "dots",
        &(0..1000).map(|place| dot(place, 45.0)).collect::<Vec<_>>(),
    );
    assert_eq!(
        font.check().unwrap().incompatible[0].masters[0].mismatches,
        [Mismatch::ContourOrder { order: places }]
    );
    assert_eq!(font.repair().compatible, ["dots"]);
}

#[test]
fn a_listed_row_of_dots_still_crosses_once_a_stray_contour_is_put_back() {
    let font = Font::new("many-crossings");
    let dot = |place: usize| ring(100.0 * place as f64, 20.0, 12, 3);
    let mut light: Vec<_> = (0..999).map(dot).collect();
    light.push(ring(0.0, 90.0, 3, 1));
    let mut bold: Vec<_> = (0..999).map(|at| dot(at * 388 % 999)).collect();
    bold.insert(0, light[999].clone());
    font.save(0, "dots", &light);
    font.save(1, "dots", &bold);

    let names = ["dots".to_string()];
    let order = (1..1000).chain([0]).collect();
    assert_eq!(
        font.check_as_drawn(&names).incompatible[0].masters[0].mismatches,
        [Mismatch::ContourOrder { order }]
    );

    bold.rotate_left(1);
    font.save(1, "dots", &bold);
    assert_eq!(font.check_as_drawn(&names).compatible, names);
}

#[test]
fn a_shuffled_row_of_one_component_with_one_use_mirrored() {
    let font = Font::new("many-components");
    let save = |master: usize, places: &[usize], mirrored: Option<usize>| {
        let mut outline = String::new();
        for &place in places {
            let x = place * (100 + 20 * master);
            let scale = if Some(place) == mirrored { -1 } else { 1 };
            outline += &format!("<component base='dot' xOffset='{x}' xScale='{scale}'/>");
        }
        let glif = format!("<glyph name='dots'><outline>{outline}</outline></glyph>");
        fs::write(font.path(master, "dots"), glif).unwrap();
        font.save(master, "dot", &[ring(0.0, 20.0, 12, 3)]);
    };

    let places: Vec<usize> = (0..1000).map(|at| at * 387 % 1000).collect();
    save(0, &places, None);
    save(1, &(0..1000).collect::<Vec<_>>(), Some(7));
    assert_eq!(
        font.check().unwrap().incompatible[0].masters[0].mismatches,
        [
            Mismatch::ComponentOrder {
                order: places.clone()
            },
            Mismatch::Mirrored { component: 7 }
        ]
    );

    save(1, &(0..1000).collect::<Vec<_>>(), None);
    assert_eq!(font.repair().compatible, ["dot", "dots"]);

    save(1, &places, None);
    assert_eq!(font.check().unwrap().compatible, ["dot", "dots"]);
}

/// An empty folder to hold a repair's destination, which is removed when this is dropped.
struct Shelf(String);

impl Shelf {
    fn beside(font: &Font) -> Shelf {
        let shelf = Shelf(format!("{}-shelf", font.0[0]));
        fs::create_dir(&shelf.0).unwrap();
        shelf
    }

    fn destination(&self) -> String {
        format!("{}/out", self.0)
    }

    fn names(&self) -> Vec<String> {
        let name = |entry: fs::DirEntry| entry.file_name().into_string().unwrap();
        let entries = fs::read_dir(&self.0).unwrap();
        entries.map(|entry| name(entry.unwrap())).collect()
    }

    fn copies(&self, font: &Font) -> [String; 2] {
        let name = |master: usize| font.0[master].rsplit('/').next().unwrap();
        [0, 1].map(|master| format!("{}/out/{}", self.0, name(master)))
    }

    fn check(&self, font: &Font) -> Report {
        stet::block_on(check_masters(&self.copies(font))).unwrap()
    }
}

impl Drop for Shelf {
    fn drop(&mut self) {
        fs::remove_dir_all(&self.0).unwrap();
    }
}

#[test]
fn an_unknown_name_is_an_error_of_its_own() {
    let font = Font::new("unknown");
    save_many_glyphs(&font, 1);
    let shelf = Shelf::beside(&font);
    let names = ["glyph0", "O", "zero"].map(String::from);
    let unknown = UnknownGlyph { name: "O".into() };
    assert!(matches!(
        stet::block_on(check_masters_as_drawn(&font.0, &names)),
        Err(stet::Error::Failed(CheckMastersAsDrawnFailure::UnknownGlyph(e))) if e == unknown
    ));
    assert!(matches!(
        stet::block_on(repair_masters_as_drawn(&font.0, &shelf.destination(), &names)),
        Err(stet::Error::Failed(RepairMastersAsDrawnFailure::UnknownGlyph(e))) if e == unknown
    ));
    assert_eq!(shelf.names(), [""; 0]);
}

#[test]
fn a_repair_that_is_dropped_at_any_stage_leaves_all_or_nothing() {
    let font = Font::new("drop-repair");
    save_many_glyphs(&font, 500);
    let shelf = Shelf::beside(&font);
    let destination = shelf.destination();
    let waker = Waker::from(Arc::new(Ignore));

    // Each repair gets a few more turns than the last, until one is given enough.
    let (mut turns, mut drops_while_writing) = (1, 0);
    while shelf.names().is_empty() {
        let mut repair = Box::pin(repair_masters(&font.0, &destination));
        let mut context = Context::from_waker(&waker);
        if let Some(result) = (0..turns).find_map(|_| match repair.as_mut().poll(&mut context) {
            Poll::Ready(result) => Some(result),
            Poll::Pending => None,
        }) {
            result.unwrap();
        }

        drops_while_writing += shelf.names().iter().filter(|name| *name != "out").count();
        turns += 1 + turns / 8;
    }

    assert!(drops_while_writing > 0);
    assert_eq!(shelf.names(), ["out"]);
    assert_eq!(shelf.check(&font).compatible.len(), 500);
}

#[test]
fn of_several_repairs_into_one_destination_just_one_succeeds() {
    let font = Font::new("race");
    save_many_glyphs(&font, 300);
    let shelf = Shelf::beside(&font);
    let path = shelf.destination();
    let errors: Vec<_> = std::thread::scope(|scope| {
        let repair = || stet::block_on(repair_masters(&font.0, &path)).err();
        let threads = [(); 4].map(|()| scope.spawn(repair));
        threads
            .into_iter()
            .flat_map(|thread| thread.join().unwrap())
            .collect()
    });

    assert_eq!(errors.len(), 3);
    for error in errors {
        assert!(matches!(
            error,
            stet::Error::Failed(RepairMastersFailure::CopyError(
                CopyError::DestinationExists { .. }
            ))
        ));
    }
    assert_eq!(shelf.names(), ["out"]);
    assert_eq!(shelf.check(&font).compatible.len(), 300);
}

#[test]
fn a_file_that_is_a_thousand_folders_deep_is_copied() {
    let font = Font::new("deep");
    save_many_glyphs(&font, 1);
    let below = "d/".repeat(1000);
    fs::create_dir_all(format!("{}/{below}", font.0[1])).unwrap();
    fs::write(format!("{}/{below}a.txt", font.0[1]), "a").unwrap();

    let shelf = Shelf::beside(&font);
    stet::block_on(repair_masters(&font.0, &shelf.destination())).unwrap();
    let copy = format!("{}/{below}a.txt", shelf.copies(&font)[1]);
    assert_eq!(fs::read_to_string(copy).unwrap(), "a");
}

#[test]
#[ignore = "slow/largest.sh runs it"]
fn a_repair_of_as_many_glyphs_as_opentype_allows() {
    let font = Font::new("many-repairs");
    save_many_glyphs(&font, 65_535);
    assert_eq!(font.repair().compatible.len(), 65_535);
}

/// Drops a repair of eight masters while it's copying the last.
fn drop_late(glyphs: usize) {
    let font = Font::new(&format!("late-drop-{glyphs}"));
    save_many_glyphs(&font, glyphs);
    let mut folders = font.0.to_vec();
    for number in 2..9 {
        folders.push(format!("{}/master{number}", font.0[0]));
        symlink(&font.0[1], &folders[number]).unwrap();
    }

    let shelf = Shelf::beside(&font);
    let destination = shelf.destination();
    let waker = Waker::from(Arc::new(Ignore));
    let mut repair = Box::pin(repair_masters(&folders[1..], &destination));
    let has_last = |draft: &String| {
        Path::new(&shelf.0)
            .join(draft)
            .join("master8/glyph0.glif")
            .exists()
    };
    while !shelf.names().iter().any(has_last) {
        assert!(repair
            .as_mut()
            .poll(&mut Context::from_waker(&waker))
            .is_pending());
    }

    drop(repair);
    assert_eq!(shelf.names(), [""; 0]);
}

/// Removing this many files would take more turns than a dropped call gets.
#[test]
fn a_repair_that_is_dropped_after_thousands_of_files_leaves_nothing() {
    drop_late(4_000);
}

/// Removing this many files takes longer than the 5 s that a cleanup may wait.
#[test]
#[ignore = "slow/largest.sh runs it"]
fn a_repair_that_is_dropped_after_half_a_million_files_leaves_nothing() {
    drop_late(65_535);
}
