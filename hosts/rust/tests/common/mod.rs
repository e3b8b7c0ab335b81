//! What the tests share: a temporary folder, the text of a glyph file, and ways to poll a call and
//! to run the command.

// Each file of tests is a crate of its own, and only uses some of these.
#![allow(dead_code)]

use std::collections::BTreeMap;
use std::ffi::OsStr;
use std::fs;
use std::future::Future;
use std::os::unix::ffi::OsStrExt;
use std::os::unix::fs::symlink;
use std::path::{Path, PathBuf};
use std::pin::Pin;
use std::process::Command;
use std::sync::atomic::{AtomicUsize, Ordering};
use std::sync::Arc;
use std::task::{Context, Poll, Wake, Waker};
use stet_fontmasters::{check_masters, stet, Report};

pub const MASTERS: [&str; 2] = ["Light", "Bold"];

/// A new folder, which is removed when this is dropped. Its methods take paths from that folder.
pub struct Desk(String);

#[derive(Debug, PartialEq)]
pub enum Held {
    File(Vec<u8>),
    Folder,
    Link(PathBuf),
}

/// The command's exit code, standard output and standard error.
pub type Output = (i32, String, String);

impl Desk {
    pub fn new() -> Desk {
        static MADE: AtomicUsize = AtomicUsize::new(0);
        let (root, process) = (env!("CARGO_TARGET_TMPDIR"), std::process::id());
        let number = MADE.fetch_add(1, Ordering::Relaxed);
        let path = format!("{root}/desk-{process}-{number}");
        fs::create_dir(&path).unwrap();
        Desk(path)
    }

    /// It has the sample masters, as Light and Bold.
    pub fn with_samples() -> Desk {
        let desk = Desk::new();
        let samples = Path::new(env!("CARGO_MANIFEST_DIR")).join("../../samples");
        for master in MASTERS {
            for glyph in ["i", "l", "o", "v"] {
                let path = format!("{master}/{glyph}.glif");
                desk.save(&path, fs::read(samples.join(&path)).unwrap());
            }
        }
        desk
    }

    /// The path from the root.
    pub fn path(&self, below: &str) -> String {
        format!("{}/{below}", self.0)
    }

    /// The paths from the root of Light and Bold.
    pub fn masters(&self) -> [String; 2] {
        MASTERS.map(|master| self.path(master))
    }

    pub fn make_folder(&self, path: &str) {
        fs::create_dir_all(self.path(path)).unwrap();
    }

    pub fn save(&self, path: impl AsRef<Path>, bytes: impl AsRef<[u8]>) {
        let path = Path::new(&self.0).join(path);
        fs::create_dir_all(path.parent().unwrap()).unwrap();
        fs::write(path, bytes).unwrap();
    }

    /// Saves the glyph in a file that's named after it.
    pub fn draw(&self, folder: &str, name: &str, outline: &str) {
        self.save(format!("{folder}/{name}.glif"), glif(name, outline));
    }

    pub fn link(&self, path: &str, target: &str) {
        symlink(target, self.path(path)).unwrap();
    }

    pub fn text(&self, path: &str) -> String {
        fs::read_to_string(self.path(path)).unwrap()
    }

    /// The names in the folder, sorted.
    pub fn names(&self, folder: &str) -> Vec<String> {
        let name = |entry: fs::DirEntry| entry.file_name().into_string().unwrap();
        let entries = fs::read_dir(self.path(folder)).unwrap();
        let mut names: Vec<String> = entries.map(|entry| name(entry.unwrap())).collect();
        names.sort();
        names
    }

    /// All that's below the folder, without following links.
    pub fn held_by(&self, folder: &str) -> BTreeMap<PathBuf, Held> {
        let top = Path::new(&self.0).join(folder);
        let (mut found, mut unlisted) = (BTreeMap::new(), vec![top.clone()]);
        while let Some(folder) = unlisted.pop() {
            for entry in fs::read_dir(folder).unwrap() {
                let path = entry.unwrap().path();
                let held = if let Ok(target) = fs::read_link(&path) {
                    Held::Link(target)
                } else if path.is_dir() {
                    unlisted.push(path.clone());
                    Held::Folder
                } else {
                    Held::File(fs::read(&path).unwrap())
                };
                found.insert(path.strip_prefix(&top).unwrap().into(), held);
            }
        }
        found
    }

    /// The library's report on Light and Bold.
    #[track_caller]
    pub fn check(&self) -> Report {
        stet::block_on(check_masters(&self.masters())).unwrap()
    }

    /// The library's report on their copies in a repair's destination.
    #[track_caller]
    pub fn check_copies(&self, destination: &str) -> Report {
        let copies = MASTERS.map(|master| self.path(&format!("{destination}/{master}")));
        stet::block_on(check_masters(&copies)).unwrap()
    }

    /// Runs the command in this folder, with the arguments that the spaces divide.
    pub fn run(&self, arguments: impl AsRef<[u8]>) -> Output {
        let arguments = arguments.as_ref().split(|&byte| byte == b' ');
        let output = Command::new(env!("CARGO_BIN_EXE_check-masters"))
            .current_dir(&self.0)
            .args(arguments.map(OsStr::from_bytes))
            .output()
            .unwrap();
        let text = |bytes| String::from_utf8(bytes).unwrap();
        let code = output.status.code().unwrap();
        (code, text(output.stdout), text(output.stderr))
    }

    /// Checks that the command ends with just this error, and changes nothing.
    #[track_caller]
    pub fn refuses(&self, arguments: impl AsRef<[u8]>, error: &str) {
        let before = self.held_by(".");
        assert_eq!(self.run(arguments), (2, "".into(), format!("{error}\n")));
        assert_eq!(self.held_by("."), before);
    }
}

impl Drop for Desk {
    fn drop(&mut self) {
        fs::remove_dir_all(&self.0).unwrap();
    }
}

pub const USAGE: &str = "usage: check-masters [--repair DESTINATION] [--as-drawn NAME]... \
                         REFERENCE_FOLDER OTHER_FOLDER...";

pub fn glif(name: &str, outline: &str) -> String {
    format!("<glyph name='{name}'><outline>{outline}</outline></glyph>")
}

/// A contour with a point for each text of attributes.
pub fn contour(points: &[impl AsRef<str>]) -> String {
    let point = |attributes: &str| format!("<point {attributes}/>\n");
    let points: String = points.iter().map(|each| point(each.as_ref())).collect();
    format!("<contour>\n{points}</contour>\n")
}

/// A closed contour of straight lines.
pub fn lines(corners: [(i32, i32); 4]) -> String {
    contour(&corners.map(|(x, y)| format!("x='{x}' y='{y}' type='line'")))
}

/// An open contour of one straight line.
pub fn stroke(from: (i32, i32), to: (i32, i32)) -> String {
    contour(
        &[(from, "move"), (to, "line")]
            .map(|((x, y), kind)| format!("x='{x}' y='{y}' type='{kind}'")),
    )
}

pub const SQUARE: [(i32, i32); 4] = [(0, 0), (100, 0), (100, 100), (0, 100)];

/// Polls the call up to this many times, and returns its outcome if that's enough.
pub fn run_for<Call: Future + ?Sized>(
    polls: usize,
    call: &mut Pin<Box<Call>>,
) -> Option<Call::Output> {
    struct Ignore;
    impl Wake for Ignore {
        fn wake(self: Arc<Self>) {}
    }

    let waker = Waker::from(Arc::new(Ignore));
    let mut context = Context::from_waker(&waker);
    (0..polls).find_map(|_| match call.as_mut().poll(&mut context) {
        Poll::Ready(outcome) => Some(outcome),
        Poll::Pending => None,
    })
}
