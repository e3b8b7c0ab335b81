//! Changes the masters and the folders around a repair, between two of its polls.

use std::fs;
use std::future::Future;
use std::path::{Path, PathBuf};
use std::pin::Pin;
use std::sync::Arc;
use std::task::{Context, Poll, Wake, Waker};
use stet_fontmasters::{repair_masters, stet};
use stet_fontmasters::{CopyError, RepairMastersFailure, Repaired};

const GLYPHS: usize = 5_000;

/// A folder with the UFOs Light and Bold in it, which is removed when this is dropped.
struct Desk(PathBuf);

impl Desk {
    fn new(test: &str) -> Desk {
        let name = format!("meanwhile-{test}-{}", std::process::id());
        let desk = Desk(Path::new(env!("CARGO_TARGET_TMPDIR")).join(name));
        for master in ["Light", "Bold"] {
            fs::create_dir_all(desk.path(&format!("{master}/glyphs"))).unwrap();
            fs::write(desk.path(&format!("{master}/metainfo.plist")), "").unwrap();
            let names: Vec<String> = (0..GLYPHS).map(|at| format!("g{at:04}")).collect();
            desk.save(master, &names);
        }
        desk
    }

    fn path(&self, below: &str) -> String {
        self.0.join(below).display().to_string()
    }

    fn masters(&self) -> [String; 2] {
        [self.path("Light"), self.path("Bold")]
    }

    /// Saves a square for each name, and adds them to the list of contents, as an editor would.
    fn save(&self, master: &str, names: &[String]) {
        let points = [(0, 0), (90, 0), (90, 90), (0, 90)]
            .map(|(x, y)| format!("<point x='{x}' y='{y}' type='line'/>"));
        let outline = format!("<outline><contour>{}</contour></outline>", points.concat());
        let list = self.path(&format!("{master}/glyphs/contents.plist"));
        let mut contents = fs::read_to_string(&list).unwrap_or_default();
        for name in names {
            let glif = format!("<glyph name='{name}'>{outline}</glyph>");
            fs::write(self.path(&format!("{master}/glyphs/{name}.glif")), glif).unwrap();
            contents += &format!("<key>{name}</key><string>{name}.glif</string>\n");
        }
        fs::write(list, contents).unwrap();
    }

    fn names(&self, folder: &str) -> Vec<String> {
        let name = |entry: fs::DirEntry| entry.file_name().into_string().unwrap();
        let entries = fs::read_dir(self.path(folder)).unwrap();
        let mut names: Vec<String> = entries.map(|entry| name(entry.unwrap())).collect();
        names.sort();
        names
    }

    /// Polls the repair until its hidden folder is in `folder`, and returns that one's name.
    fn await_hidden(&self, folder: &str, repair: &mut Repair) -> String {
        loop {
            assert!(poll(repair).is_pending());
            let mut names = self.names(folder).into_iter();
            if let Some(name) = names.find(|name| name.starts_with(".unfinished-repair-")) {
                return name;
            }
        }
    }
}

impl Drop for Desk {
    fn drop(&mut self) {
        fs::remove_dir_all(&self.0).unwrap();
    }
}

type Outcome = Result<Repaired, stet::Error<RepairMastersFailure>>;
type Repair = Pin<Box<dyn Future<Output = Outcome>>>;

fn start(masters: [String; 2], destination: &str) -> Repair {
    let destination = destination.to_string();
    Box::pin(async move { repair_masters(&masters, &destination).await })
}

struct Ignore;
impl Wake for Ignore {
    fn wake(self: Arc<Self>) {}
}

fn poll(repair: &mut Repair) -> Poll<Outcome> {
    let waker = Waker::from(Arc::new(Ignore));
    repair.as_mut().poll(&mut Context::from_waker(&waker))
}

#[track_caller]
fn copy_error(repair: Repair) -> CopyError {
    match stet::block_on(repair) {
        Err(stet::Error::Failed(RepairMastersFailure::CopyError(error))) => error,
        Err(other) => panic!("{other}"),
        Ok(_) => panic!("the repair succeeded"),
    }
}

#[test]
fn a_glyph_that_is_saved_during_a_repair_is_not_lost() {
    let desk = Desk::new("saved");
    let glyph = |name: &str| desk.path(&format!("Bold/glyphs/{name}.glif"));
    let add = || desk.save("Bold", &["new".to_string()]);
    let overwrite = || assert!(fs::copy(glyph("g0000"), glyph("g0001")).is_ok());
    for change in [&add as &dyn Fn(), &overwrite] {
        let mut repair = start(desk.masters(), &desk.path("out"));
        let hidden = desk.await_hidden(".", &mut repair);
        assert!(!desk.names(&hidden).contains(&"Bold".to_string()));
        change();

        let path = desk.path("Bold");
        assert_eq!(copy_error(repair), CopyError::Changed { path });
        assert_eq!(desk.names("."), ["Bold", "Light"]);
    }
}
