//! Calls the crate as a build tool would, on real folders.

mod common;

use common::{contour, run_for, Desk};
use std::path::Path;
use std::process::Command;
use stet_fontmasters::{check_masters, repair_masters, stet};
use stet_fontmasters::{check_masters_as_drawn, repair_masters_as_drawn};
use stet_fontmasters::{CheckMastersAsDrawnFailure, RepairMastersAsDrawnFailure, UnknownGlyph};
use stet_fontmasters::{CopyError, Mismatch, ReadError, RepairMastersFailure, Report};

/// x, y, and whether the point is on the curve.
type Point = (f64, f64, bool);

impl Desk {
    fn draw_contours(&self, master: &str, name: &str, contours: &[Vec<Point>]) {
        let attributes = |&(x, y, is_on_curve): &Point| {
            let kind = if is_on_curve { "qcurve" } else { "offcurve" };
            format!("x='{x:.1}' y='{y:.1}' type='{kind}'")
        };
        let text =
            |points: &Vec<Point>| contour(&points.iter().map(attributes).collect::<Vec<_>>());
        self.draw(master, name, &contours.iter().map(text).collect::<String>());
    }

    /// Light and Bold have this many glyphs, and every tenth of Bold's has a wrong start.
    fn with_rings(count: usize) -> Desk {
        let desk = Desk::new();
        let light = [ring(0.0, 300.0, 24, 3), ring(0.0, 280.0, 24, 3)];
        for number in 0..count {
            let name = format!("glyph{number}");
            let start = if number % 10 == 0 { 3 } else { 0 };
            let counter = started_at(ring(0.0, 180.0, 24, 3), start);
            desk.draw_contours("Light", &name, &light);
            desk.draw_contours("Bold", &name, &[ring(0.0, 340.0, 24, 3), counter]);
        }
        desk
    }

    fn check_as_drawn(&self, names: &[String]) -> Report {
        stet::block_on(check_masters_as_drawn(&self.masters(), names)).unwrap()
    }

    /// Makes the empty folder `build`, and returns a destination in it.
    fn destination(&self) -> String {
        self.make_folder("build");
        self.path("build/out")
    }

    /// Returns a repair's report, which has to be the one that checking its copies gives.
    fn repair(&self) -> Report {
        let repaired =
            stet::block_on(repair_masters(&self.masters(), &self.destination())).unwrap();
        assert_eq!(repaired.report, self.check_copies("build/out"));
        repaired.report
    }
}

/// A circle of `count` points, of which every `step`th is on the curve.
fn ring(center: f64, radius: f64, count: usize, step: usize) -> Vec<Point> {
    let point = |at: usize| {
        let (sin, cos) = (std::f64::consts::TAU * at as f64 / count as f64).sin_cos();
        (center + radius * cos, radius * sin, at % step == 0)
    };
    (0..count).map(point).collect()
}

fn started_at(mut contour: Vec<Point>, start: usize) -> Vec<Point> {
    contour.rotate_left(start);
    contour
}

#[test]
fn following_the_report_restores_the_glyph() {
    let desk = Desk::new();
    let drawn = [
        ring(0.0, 340.0, 12, 3),
        ring(0.0, 180.0, 12, 3),
        ring(600.0, 90.0, 8, 2),
    ];
    let mut bold = [(2, 5), (0, 4), (1, 0)].map(|(at, start)| started_at(drawn[at].clone(), start));
    desk.draw_contours(
        "Light",
        "o",
        &[
            ring(0.0, 300.0, 12, 3),
            ring(0.0, 280.0, 12, 3),
            ring(450.0, 20.0, 8, 2),
        ],
    );
    desk.draw_contours("Bold", "o", &bold);

    let mut new_order = vec![0, 1, 2];
    for mismatch in &desk.check().incompatible[0].masters[0].mismatches {
        match mismatch {
            Mismatch::StartPoint {
                contour, rotation, ..
            } => bold[*contour].rotate_left(*rotation),
            Mismatch::ContourOrder { order } => new_order = order.clone(),
            other => panic!("{other}"),
        }
    }

    let fixed: Vec<_> = new_order.iter().map(|&at| bold[at].clone()).collect();
    assert_eq!(fixed, drawn);
    desk.draw_contours("Bold", "o", &fixed);
    assert_eq!(desk.check().compatible, ["o"]);
}

#[test]
fn a_link_is_followed_and_a_broken_one_is_an_error() {
    let desk = Desk::new();
    desk.draw_contours("Light", "é", &[ring(0.0, 300.0, 12, 3)]);
    desk.make_folder("Bold");
    desk.link("Bold/é.glif", "../Light/é.glif");
    assert_eq!(desk.check().compatible, ["é"]);

    desk.link("Bold/gone.glif", "../Light/gone.glif");
    let outcome = stet::block_on(check_masters(&desk.masters()));
    let Err(stet::Error::Failed(ReadError::Unreadable { path, .. })) = outcome else {
        panic!("the broken link wasn't reported");
    };
    assert_eq!(path, desk.path("Bold/gone.glif"));
}

#[test]
fn a_pipe_is_an_error_and_is_not_waited_for() {
    let desk = Desk::new();
    desk.make_folder("Light");
    desk.draw("Bold", "a", "");
    assert!(Command::new("mkfifo")
        .arg(desk.path("Light/a.glif"))
        .status()
        .unwrap()
        .success());
    assert!(matches!(
        stet::block_on(check_masters(&desk.masters())),
        Err(stet::Error::Failed(ReadError::Unreadable { .. }))
    ));
}

#[test]
fn checks_can_run_at_the_same_time() {
    let desk = Desk::with_rings(300);
    let alone = desk.check();
    std::thread::scope(|scope| {
        for _ in 0..4 {
            scope.spawn(|| assert_eq!(desk.check(), alone));
        }
    });
}

#[test]
fn a_check_lets_the_executor_run_and_can_be_dropped() {
    let desk = Desk::with_rings(2000);
    let masters = desk.masters();
    let mut check = Box::pin(check_masters(&masters));
    assert!(run_for(1, &mut check).is_none());

    drop(check);
    assert_eq!(desk.check().compatible.len(), 1800);
}

#[test]
fn a_font_with_as_many_glyphs_as_opentype_allows() {
    let desk = Desk::with_rings(65_535);
    let report = desk.check();
    assert_eq!(
        (report.compatible.len(), report.incompatible.len()),
        (58_981, 6_554)
    );

    let names: Vec<String> = (0..65_535).map(|at| format!("glyph{at}")).collect();
    assert_eq!(desk.check_as_drawn(&names).compatible.len(), 65_535);
}

#[test]
fn a_chain_of_components_as_long_as_opentype_allows() {
    let desk = Desk::new();
    let save = |number: usize, outline: &str| desk.draw("Light", &number.to_string(), outline);
    let check = || stet::block_on(check_masters(&[desk.path("Light")])).unwrap();
    for number in 1..65_535 {
        save(number, &format!("<component base='{}'/>", number + 1));
    }

    save(65_535, "");
    assert_eq!(check().compatible.len(), 65_535);

    save(65_535, "<component base='nope'/>");
    let report = check();
    assert_eq!(report.incompatible.len(), 65_535);
    assert_eq!(report.incompatible[0].faulty_components, ["2"]);
}

#[test]
fn a_traced_contour_where_any_point_could_be_the_start() {
    let desk = Desk::new();
    desk.draw_contours("Light", "logo", &[ring(0.0, 20_000.0, 10_000, 1)]);
    desk.draw_contours(
        "Bold",
        "logo",
        &[started_at(ring(0.0, 30_000.0, 10_000, 1), 2_500)],
    );
    assert_eq!(
        desk.check().incompatible[0].masters[0].mismatches,
        [Mismatch::StartPoint {
            contour: 0,
            reference_contour: 0,
            rotation: 7_500
        }]
    );
    assert_eq!(desk.repair().compatible, ["logo"]);
}

#[test]
fn a_shuffled_row_of_dots_that_all_look_alike() {
    let desk = Desk::new();
    let dot = |place: usize, radius| ring(100.0 * place as f64, radius, 12, 3);
    let places: Vec<usize> = (0..1000).map(|at| at * 387 % 1000).collect();
    desk.draw_contours(
        "Light",
        "dots",
        &places
            .iter()
            .map(|&place| dot(place, 20.0))
            .collect::<Vec<_>>(),
    );
    desk.draw_contours(
        "Bold",
        "dots",
        &(0..1000).map(|place| dot(place, 45.0)).collect::<Vec<_>>(),
    );
    assert_eq!(
        desk.check().incompatible[0].masters[0].mismatches,
        [Mismatch::ContourOrder { order: places }]
    );
    assert_eq!(desk.repair().compatible, ["dots"]);
}

#[test]
fn a_listed_row_of_dots_still_crosses_once_a_stray_contour_is_put_back() {
    let desk = Desk::new();
    let dot = |place: usize| ring(100.0 * place as f64, 20.0, 12, 3);
    let mut light: Vec<_> = (0..999).map(dot).collect();
    light.push(ring(0.0, 90.0, 3, 1));
    let mut bold: Vec<_> = (0..999).map(|at| dot(at * 388 % 999)).collect();
    bold.insert(0, light[999].clone());
    desk.draw_contours("Light", "dots", &light);
    desk.draw_contours("Bold", "dots", &bold);

    let names = ["dots".to_string()];
    let order = (1..1000).chain([0]).collect();
    assert_eq!(
        desk.check_as_drawn(&names).incompatible[0].masters[0].mismatches,
        [Mismatch::ContourOrder { order }]
    );

    bold.rotate_left(1);
    desk.draw_contours("Bold", "dots", &bold);
    assert_eq!(desk.check_as_drawn(&names).compatible, names);
}

#[test]
fn a_shuffled_row_of_one_component_with_one_use_mirrored() {
    let desk = Desk::new();
    let save = |master: &str, step: usize, places: &[usize], mirrored: Option<usize>| {
        let mut outline = String::new();
        for &place in places {
            let x = place * step;
            let scale = if Some(place) == mirrored { -1 } else { 1 };
            outline += &format!("<component base='dot' xOffset='{x}' xScale='{scale}'/>");
        }
        desk.draw(master, "dots", &outline);
        desk.draw_contours(master, "dot", &[ring(0.0, 20.0, 12, 3)]);
    };

    let places: Vec<usize> = (0..1000).map(|at| at * 387 % 1000).collect();
    save("Light", 100, &places, None);
    save("Bold", 120, &(0..1000).collect::<Vec<_>>(), Some(7));
    assert_eq!(
        desk.check().incompatible[0].masters[0].mismatches,
        [
            Mismatch::ComponentOrder {
                order: places.clone()
            },
            Mismatch::Mirrored { component: 7 }
        ]
    );

    save("Bold", 120, &(0..1000).collect::<Vec<_>>(), None);
    assert_eq!(desk.repair().compatible, ["dot", "dots"]);

    save("Bold", 120, &places, None);
    assert_eq!(desk.check().compatible, ["dot", "dots"]);
}

#[test]
fn an_unknown_name_is_an_error_of_its_own() {
    let desk = Desk::with_rings(1);
    let (masters, destination) = (desk.masters(), desk.destination());
    let names = ["glyph0", "O", "zero"].map(String::from);
    let unknown = UnknownGlyph { name: "O".into() };
    assert!(matches!(
        stet::block_on(check_masters_as_drawn(&masters, &names)),
        Err(stet::Error::Failed(CheckMastersAsDrawnFailure::UnknownGlyph(e))) if e == unknown
    ));
    assert!(matches!(
        stet::block_on(repair_masters_as_drawn(&masters, &destination, &names)),
        Err(stet::Error::Failed(RepairMastersAsDrawnFailure::UnknownGlyph(e))) if e == unknown
    ));
    assert_eq!(desk.names("build"), [""; 0]);
}

#[test]
fn a_repair_that_is_dropped_at_any_stage_leaves_all_or_nothing() {
    let desk = Desk::with_rings(500);
    let (masters, destination) = (desk.masters(), desk.destination());

    // Each repair gets a few more turns than the last, until one is given enough.
    let (mut turns, mut drops_while_writing) = (1, 0);
    while desk.names("build").is_empty() {
        let mut repair = Box::pin(repair_masters(&masters, &destination));
        if let Some(result) = run_for(turns, &mut repair) {
            result.unwrap();
        }

        drops_while_writing += desk
            .names("build")
            .iter()
            .filter(|name| *name != "out")
            .count();
        turns += 1 + turns / 8;
    }

    assert!(drops_while_writing > 0);
    assert_eq!(desk.names("build"), ["out"]);
    assert_eq!(desk.check_copies("build/out").compatible.len(), 500);
}

#[test]
fn of_several_repairs_into_one_destination_just_one_succeeds() {
    let desk = Desk::with_rings(300);
    let (masters, destination) = (desk.masters(), desk.destination());
    let errors: Vec<_> = std::thread::scope(|scope| {
        let repair = || stet::block_on(repair_masters(&masters, &destination)).err();
        let threads = [(); 4].map(|()| scope.spawn(repair));
        threads
            .into_iter()
            .flat_map(|thread| thread.join().unwrap())
            .collect()
    });

    assert_eq!(errors.len(), 3);
    for error in errors {
        assert!(matches!(
            error,
            stet::Error::Failed(RepairMastersFailure::CopyError(
                CopyError::DestinationExists { .. }
            ))
        ));
    }
    assert_eq!(desk.names("build"), ["out"]);
    assert_eq!(desk.check_copies("build/out").compatible.len(), 300);
}

#[test]
fn a_file_that_is_a_thousand_folders_deep_is_copied() {
    let desk = Desk::with_rings(1);
    let below = "d/".repeat(1000);
    desk.save(format!("Bold/{below}a.txt"), "a");

    desk.repair();
    assert_eq!(desk.text(&format!("build/out/Bold/{below}a.txt")), "a");
}

#[test]
#[ignore = "slow/largest.sh runs it"]
fn a_repair_of_as_many_glyphs_as_opentype_allows() {
    let desk = Desk::with_rings(65_535);
    assert_eq!(desk.repair().compatible.len(), 65_535);
}

/// Drops a repair of eight masters while it's copying the last.
fn drop_late(glyphs: usize) {
    let desk = Desk::with_rings(glyphs);
    let mut folders = vec![desk.path("Bold")];
    for number in 2..9 {
        let master = format!("master{number}");
        desk.link(&master, "Bold");
        folders.push(desk.path(&master));
    }

    let destination = desk.destination();
    let mut repair = Box::pin(repair_masters(&folders, &destination));
    let has_last = |draft: &String| {
        Path::new(&desk.path(&format!("build/{draft}/master8/glyph0.glif"))).exists()
    };
    while !desk.names("build").iter().any(has_last) {
        assert!(run_for(1, &mut repair).is_none());
    }

    drop(repair);
    assert_eq!(desk.names("build"), [""; 0]);
}

/// Removing this many files would take more turns than a dropped call gets.
#[test]
fn a_repair_that_is_dropped_after_thousands_of_files_leaves_nothing() {
    drop_late(4_000);
}

/// Removing this many files takes longer than the 5 s that a cleanup may wait.
#[test]
#[ignore = "slow/largest.sh runs it"]
fn a_repair_that_is_dropped_after_half_a_million_files_leaves_nothing() {
    drop_late(65_535);
}
