//! Changes the masters and the folders around a repair, between two of its polls.

use std::env::set_current_dir;
use std::fs;
use std::future::Future;
use std::path::{Path, PathBuf};
use std::pin::Pin;
use std::sync::{Arc, Mutex};
use std::task::{Context, Poll, Wake, Waker};
use stet_fontmasters::{check_masters, repair_masters, stet};
use stet_fontmasters::{CopyError, RepairMastersFailure, Repaired};

/// A folder with the UFOs Light and Bold in it, which is removed when this is dropped.
struct Desk(PathBuf);

impl Desk {
    fn new(test: &str, glyphs: usize) -> Desk {
        let name = format!("meanwhile-{test}-{}", std::process::id());
        let desk = Desk(Path::new(env!("CARGO_TARGET_TMPDIR")).join(name));
        for master in ["Light", "Bold"] {
            fs::create_dir_all(desk.path(&format!("{master}/glyphs"))).unwrap();
            fs::write(desk.path(&format!("{master}/metainfo.plist")), "").unwrap();
            let names: Vec<String> = (0..glyphs).map(|at| format!("g{at:04}")).collect();
            desk.save(master, &names);
        }
        desk
    }

    fn path(&self, below: &str) -> String {
        self.0.join(below).display().to_string()
    }

    fn masters(&self) -> [String; 2] {
        [self.path("Light"), self.path("Bold")]
    }

    /// Saves a square for each name, and adds them to the list of contents, as an editor would.
    fn save(&self, master: &str, names: &[String]) {
        let points = [(0, 0), (90, 0), (90, 90), (0, 90)]
            .map(|(x, y)| format!("<point x='{x}' y='{y}' type='line'/>"));
        let outline = format!("<outline><contour>{}</contour></outline>", points.concat());
        let list = self.path(&format!("{master}/glyphs/contents.plist"));
        let mut contents = fs::read_to_string(&list).unwrap_or_default();
        for name in names {
            let glif = format!("<glyph name='{name}'>{outline}</glyph>");
            fs::write(self.path(&format!("{master}/glyphs/{name}.glif")), glif).unwrap();
            contents += &format!("<key>{name}</key><string>{name}.glif</string>\n");
        }
        fs::write(list, contents).unwrap();
    }

    fn names(&self, folder: &str) -> Vec<String> {
        let name = |entry: fs::DirEntry| entry.file_name().into_string().unwrap();
        let entries = fs::read_dir(self.path(folder)).unwrap();
        let mut names: Vec<String> = entries.map(|entry| name(entry.unwrap())).collect();
        names.sort();
        names
    }

    /// Checks that the folder holds both masters' copies, with this many glyphs, and removes it.
    #[track_caller]
    fn take_copies(&self, folder: &str, glyphs: usize) {
        let copies = ["Light", "Bold"].map(|master| self.path(&format!("{folder}/{master}")));
        let report = stet::block_on(check_masters(&copies)).unwrap();
        assert_eq!(report.compatible.len(), glyphs);
        fs::remove_dir_all(self.path(folder)).unwrap();
    }

    /// Polls the repair until its hidden folder is in `folder`, and returns that one's name.
    fn await_hidden(&self, folder: &str, repair: &mut Repair) -> String {
        loop {
            assert!(poll(repair).is_pending());
            let mut names = self.names(folder).into_iter();
            if let Some(name) = names.find(|name| name.starts_with(".unfinished-repair-")) {
                return name;
            }
        }
    }
}

impl Drop for Desk {
    fn drop(&mut self) {
        fs::remove_dir_all(&self.0).unwrap();
    }
}

type Outcome = Result<Repaired, stet::Error<RepairMastersFailure>>;
type Repair = Pin<Box<dyn Future<Output = Outcome>>>;

fn start(masters: [String; 2], destination: &str) -> Repair {
    let destination = destination.to_string();
    Box::pin(async move { repair_masters(&masters, &destination).await })
}

struct Ignore;
impl Wake for Ignore {
    fn wake(self: Arc<Self>) {}
}

fn poll(repair: &mut Repair) -> Poll<Outcome> {
    let waker = Waker::from(Arc::new(Ignore));
    repair.as_mut().poll(&mut Context::from_waker(&waker))
}

#[track_caller]
fn copy_error(repair: Repair) -> CopyError {
    match stet::block_on(repair) {
        Err(stet::Error::Failed(RepairMastersFailure::CopyError(error))) => error,
        Err(other) => panic!("{other}"),
        Ok(_) => panic!("the repair succeeded"),
    }
}

#[test]
fn a_glyph_that_is_saved_during_a_repair_is_not_lost() {
    let desk = Desk::new("saved", 5_000);
    let glyph = |name: &str| desk.path(&format!("Bold/glyphs/{name}.glif"));
    let add = || desk.save("Bold", &["new".to_string()]);
    let overwrite = || assert!(fs::copy(glyph("g0000"), glyph("g0001")).is_ok());
    for change in [&add as &dyn Fn(), &overwrite] {
        let mut repair = start(desk.masters(), &desk.path("out"));
        let hidden = desk.await_hidden(".", &mut repair);
        assert!(!desk.names(&hidden).contains(&"Bold".to_string()));
        change();

        let path = desk.path("Bold");
        assert_eq!(copy_error(repair), CopyError::Changed { path });
        assert_eq!(desk.names("."), ["Bold", "Light"]);
    }
}

/// The tests share one process, so they take turns with its working folder.
static WORKING_FOLDER: Mutex<()> = Mutex::new(());

#[test]
fn a_relative_destination_stays_where_it_was_when_the_call_began() {
    let _turn = WORKING_FOLDER.lock();
    let desk = Desk::new("working", 5_000);
    for folder in ["first", "other"] {
        fs::create_dir(desk.path(folder)).unwrap();
    }

    for (next, is_late) in [("other", false), ("Bold", false), ("Bold", true)] {
        set_current_dir(desk.path("first")).unwrap();
        let mut repair = start(desk.masters(), "fixed");
        assert!(poll(&mut repair).is_pending());
        if is_late {
            desk.await_hidden("first", &mut repair);
        }

        set_current_dir(desk.path(next)).unwrap();
        stet::block_on(repair).unwrap();
        assert_eq!(desk.names("other"), [""; 0]);
        assert_eq!(desk.names("Bold"), ["glyphs", "metainfo.plist"]);
        assert_eq!(desk.names("first"), ["fixed"]);
        desk.take_copies("first/fixed", 5_000);
    }
}

/// Polls the repair this many times, and returns its outcome if that's enough.
fn run_for(polls: usize, repair: &mut Repair) -> Option<Outcome> {
    (0..polls).find_map(|_| match poll(repair) {
        Poll::Ready(outcome) => Some(outcome),
        Poll::Pending => None,
    })
}

/// Calls `check` with the outcome of a repair whose working folder goes from `first` to `next`,
/// for each number of polls that this can come after.
fn whenever_it_moves(first: &str, next: &str, start: impl Fn() -> Repair, check: impl Fn(Outcome)) {
    let _turn = WORKING_FOLDER.lock();
    for polls in 1.. {
        set_current_dir(first).unwrap();
        let mut repair = start();
        if let Some(outcome) = run_for(polls, &mut repair) {
            return check(outcome);
        }

        set_current_dir(next).unwrap();
        check(stet::block_on(repair));
    }
}

#[test]
fn whenever_the_working_folder_changes_the_destination_is_all_that_is_new() {
    let desk = Desk::new("moments", 100);
    for folder in ["first/glyphs", "other"] {
        fs::create_dir_all(desk.path(folder)).unwrap();
    }

    for (next, destination) in [
        ("Bold", "fixed"),
        ("Bold", "./glyphs/fixed/"),
        ("other", "glyphs/../fixed"),
    ] {
        let repair = || start(desk.masters(), destination);
        whenever_it_moves(&desk.path("first"), &desk.path(next), repair, |outcome| {
            outcome.unwrap();
            assert_eq!(desk.names("Bold"), ["glyphs", "metainfo.plist"]);
            assert_eq!(desk.names("Bold/glyphs").len(), 101);
            desk.take_copies(&format!("first/{destination}"), 100);
            assert_eq!(desk.names("first"), ["glyphs"]);
            assert_eq!(desk.names("first/glyphs"), [""; 0]);
            assert_eq!(desk.names("other"), [""; 0]);
        });
    }
}

#[test]
fn whenever_the_working_folder_changes_a_wrong_destination_is_refused_as_it_was_written() {
    let desk = Desk::new("refusals", 100);
    fs::create_dir_all(desk.path("other/nowhere")).unwrap();
    for (destination, reason) in [
        ("Light/", "the destination already exists"),
        ("nowhere/out", "the folder that would hold"),
        ("Bold/out", "the destination would be inside the master"),
    ] {
        let repair = || start(desk.masters(), destination);
        whenever_it_moves(&desk.path("."), &desk.path("other"), repair, |outcome| {
            let message = outcome.unwrap_err().to_string();
            assert!(
                message.starts_with(&format!("{destination}: {reason}")),
                "{message}"
            );
        });
    }
}

/// The masters' paths then lead to the twins, which the destination isn't inside.
#[test]
fn a_master_is_not_written_in_if_the_new_working_folder_has_its_twin() {
    let (desk, twin) = (Desk::new("original", 100), Desk::new("twin", 100));
    let repair = || start(["Light", "Bold"].map(String::from), "Bold/out");
    whenever_it_moves(&desk.path("."), &twin.path("."), repair, |outcome| {
        assert!(outcome.is_err());
        assert_eq!(desk.names("Bold"), ["glyphs", "metainfo.plist"]);
        assert_eq!(twin.names("Bold"), ["glyphs", "metainfo.plist"]);
    });
}

#[test]
fn nothing_is_left_in_a_parent_that_is_renamed_during_a_repair() {
    let desk = Desk::new("renamed", 5_000);
    fs::create_dir(desk.path("build")).unwrap();
    for is_dropped in [false, true] {
        let mut repair = start(desk.masters(), &desk.path("build/out"));
        desk.await_hidden("build", &mut repair);
        fs::rename(desk.path("build"), desk.path("build.old")).unwrap();
        fs::create_dir(desk.path("build")).unwrap();
        if is_dropped {
            drop(repair);
        } else {
            assert!(matches!(copy_error(repair), CopyError::Unwritable { .. }));
        }

        assert_eq!(desk.names("build"), [""; 0]);
        assert_eq!(desk.names("build.old"), [""; 0]);
    }
}
