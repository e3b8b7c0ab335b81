//! Changes the masters and the folders around a repair, between two of its polls.

mod common;

use common::{lines, run_for, Desk, MASTERS, SQUARE};
use std::env::set_current_dir;
use std::fs;
use std::future::Future;
use std::pin::Pin;
use std::sync::Mutex;
use stet_fontmasters::{repair_masters, stet};
use stet_fontmasters::{CopyError, RepairMastersFailure, Repaired};

impl Desk {
    /// Light and Bold are UFOs, each with this many squares.
    fn with_ufos(glyphs: usize) -> Desk {
        let desk = Desk::new();
        let names: Vec<String> = (0..glyphs).map(|at| format!("g{at:04}")).collect();
        for master in MASTERS {
            desk.save(format!("{master}/metainfo.plist"), "");
            desk.save(format!("{master}/glyphs/contents.plist"), "");
            desk.add_glyphs(master, &names);
        }
        desk
    }

    /// Saves a square for each name, and adds them to the list of contents, as an editor would.
    fn add_glyphs(&self, master: &str, names: &[String]) {
        let (layer, square) = (format!("{master}/glyphs"), lines(SQUARE));
        let list = format!("{layer}/contents.plist");
        let mut contents = self.text(&list);
        for name in names {
            self.draw(&layer, name, &square);
            contents += &format!("<key>{name}</key><string>{name}.glif</string>\n");
        }
        self.save(list, contents);
    }

    /// Checks that the folder holds both masters' copies, with this many glyphs, and removes it.
    #[track_caller]
    fn take_copies(&self, folder: &str, glyphs: usize) {
        assert_eq!(self.check_copies(folder).compatible.len(), glyphs);
        fs::remove_dir_all(self.path(folder)).unwrap();
    }

    /// Polls the repair until its hidden folder is in `folder`, and returns that one's name.
    fn await_hidden(&self, folder: &str, repair: &mut Repair) -> String {
        loop {
            assert!(run_for(1, repair).is_none());
            let mut names = self.names(folder).into_iter();
            if let Some(name) = names.find(|name| name.starts_with(".unfinished-repair-")) {
                return name;
            }
        }
    }
}

type Outcome = Result<Repaired, stet::Error<RepairMastersFailure>>;
type Repair = Pin<Box<dyn Future<Output = Outcome>>>;

fn start(masters: [String; 2], destination: &str) -> Repair {
    let destination = destination.to_string();
    Box::pin(async move { repair_masters(&masters, &destination).await })
}

#[track_caller]
fn copy_error(repair: Repair) -> CopyError {
    match stet::block_on(repair) {
        Err(stet::Error::Failed(RepairMastersFailure::CopyError(error))) => error,
        Err(other) => panic!("{other}"),
        Ok(_) => panic!("the repair succeeded"),
    }
}

#[test]
fn a_glyph_that_is_saved_during_a_repair_is_not_lost() {
    let desk = Desk::with_ufos(5_000);
    let glyph = |name: &str| desk.path(&format!("Bold/glyphs/{name}.glif"));
    let add = || desk.add_glyphs("Bold", &["new".to_string()]);
    let overwrite = || assert!(fs::copy(glyph("g0000"), glyph("g0001")).is_ok());
    for change in [&add as &dyn Fn(), &overwrite] {
        let mut repair = start(desk.masters(), &desk.path("out"));
        let hidden = desk.await_hidden(".", &mut repair);
        assert!(!desk.names(&hidden).contains(&"Bold".to_string()));
        change();

        let path = desk.path("Bold");
        assert_eq!(copy_error(repair), CopyError::Changed { path });
        assert_eq!(desk.names("."), ["Bold", "Light"]);
    }
}

/// The tests share one process, so they take turns with its working folder.
static WORKING_FOLDER: Mutex<()> = Mutex::new(());

#[test]
fn a_relative_destination_stays_where_it_was_when_the_call_began() {
    let _turn = WORKING_FOLDER.lock();
    let desk = Desk::with_ufos(5_000);
    for folder in ["first", "other"] {
        desk.make_folder(folder);
    }

    for (next, is_late) in [("other", false), ("Bold", false), ("Bold", true)] {
        set_current_dir(desk.path("first")).unwrap();
        let mut repair = start(desk.masters(), "fixed");
        assert!(run_for(1, &mut repair).is_none());
        if is_late {
            desk.await_hidden("first", &mut repair);
        }

        set_current_dir(desk.path(next)).unwrap();
        stet::block_on(repair).unwrap();
        assert_eq!(desk.names("other"), [""; 0]);
        assert_eq!(desk.names("Bold"), ["glyphs", "metainfo.plist"]);
        assert_eq!(desk.names("first"), ["fixed"]);
        desk.take_copies("first/fixed", 5_000);
    }
}

/// Calls `check` with the outcome of a repair whose working folder goes from `first` to `next`,
/// for each number of polls that this can come after.
fn whenever_it_moves(first: &str, next: &str, start: impl Fn() -> Repair, check: impl Fn(Outcome)) {
    let _turn = WORKING_FOLDER.lock();
    for polls in 1.. {
        set_current_dir(first).unwrap();
        let mut repair = start();
        if let Some(outcome) = run_for(polls, &mut repair) {
            return check(outcome);
        }

        set_current_dir(next).unwrap();
        check(stet::block_on(repair));
    }
}

#[test]
fn whenever_the_working_folder_changes_the_destination_is_all_that_is_new() {
    let desk = Desk::with_ufos(100);
    for folder in ["first/glyphs", "other"] {
        desk.make_folder(folder);
    }

    for (next, destination) in [
        ("Bold", "fixed"),
        ("Bold", "./glyphs/fixed/"),
        ("other", "glyphs/../fixed"),
    ] {
        let repair = || start(desk.masters(), destination);
        whenever_it_moves(&desk.path("first"), &desk.path(next), repair, |outcome| {
            outcome.unwrap();
            assert_eq!(desk.names("Bold"), ["glyphs", "metainfo.plist"]);
            assert_eq!(desk.names("Bold/glyphs").len(), 101);
            desk.take_copies(&format!("first/{destination}"), 100);
            assert_eq!(desk.names("first"), ["glyphs"]);
            assert_eq!(desk.names("first/glyphs"), [""; 0]);
            assert_eq!(desk.names("other"), [""; 0]);
        });
    }
}

#[test]
fn whenever_the_working_folder_changes_a_wrong_destination_is_refused_as_it_was_written() {
    let desk = Desk::with_ufos(100);
    desk.make_folder("other/nowhere");
    for (destination, reason) in [
        ("Light/", "the destination already exists"),
        ("nowhere/out", "the folder that would hold"),
        ("Bold/out", "the destination would be inside the master"),
    ] {
        let repair = || start(desk.masters(), destination);
        whenever_it_moves(&desk.path("."), &desk.path("other"), repair, |outcome| {
            let message = outcome.unwrap_err().to_string();
            assert!(
                message.starts_with(&format!("{destination}: {reason}")),
                "{message}"
            );
        });
    }
}

/// The masters' paths then lead to the twins, which the destination isn't inside.
#[test]
fn a_master_is_not_written_in_if_the_new_working_folder_has_its_twin() {
    let (desk, twin) = (Desk::with_ufos(100), Desk::with_ufos(100));
    let repair = || start(MASTERS.map(String::from), "Bold/out");
    whenever_it_moves(&desk.path("."), &twin.path("."), repair, |outcome| {
        assert!(outcome.is_err());
        assert_eq!(desk.names("Bold"), ["glyphs", "metainfo.plist"]);
        assert_eq!(twin.names("Bold"), ["glyphs", "metainfo.plist"]);
    });
}

#[test]
fn nothing_is_left_in_a_parent_that_is_renamed_during_a_repair() {
    let desk = Desk::with_ufos(5_000);
    desk.make_folder("build");
    for is_dropped in [false, true] {
        let mut repair = start(desk.masters(), &desk.path("build/out"));
        desk.await_hidden("build", &mut repair);
        fs::rename(desk.path("build"), desk.path("build.old")).unwrap();
        desk.make_folder("build");
        if is_dropped {
            drop(repair);
        } else {
            assert!(matches!(copy_error(repair), CopyError::Unwritable { .. }));
        }

        assert_eq!(desk.names("build"), [""; 0]);
        assert_eq!(desk.names("build.old"), [""; 0]);
    }
}
