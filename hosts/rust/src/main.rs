//! A build step that stops the build unless a font's masters can be interpolated.
//! It exits with 0 if every glyph can be, 1 if some can't, and 2 if the masters can't be read.

use std::ffi::OsString;
use std::process::ExitCode;
use stet_fontmasters::{check_masters, stet, Report};

fn main() -> ExitCode {
    let arguments = std::env::args_os().skip(1).map(OsString::into_string);
    let folders: Vec<String> = match arguments.collect() {
        Ok(folders) => folders,
        Err(name) => {
            eprintln!("{}: the name isn't UTF-8", name.to_string_lossy());
            return ExitCode::from(2);
        }
    };

    if folders.is_empty() {
        eprintln!("usage: check-masters REFERENCE_FOLDER OTHER_FOLDER...");
        return ExitCode::from(2);
    }

    // A tool that has an executor would write `check_masters(&folders).await`.
    match stet::block_on(check_masters(&folders)) {
        Ok(report) => {
            print_report(&report, &folders);
            ExitCode::from(if report.incompatible.is_empty() { 0 } else { 1 })
        }
        Err(error) => {
            eprintln!("{error}");
            ExitCode::from(2)
        }
    }
}

fn print_report(report: &Report, folders: &[String]) {
    for glyph in &report.incompatible {
        println!("{}, compared with {}", glyph.name, folders[glyph.reference]);
        for differing in &glyph.masters {
            for mismatch in &differing.mismatches {
                println!("  {}: {mismatch}", folders[differing.master]);
            }
        }
        for component in &glyph.faulty_components {
            println!("  its component {component} is missing or won't interpolate");
        }
    }

    let total = report.compatible.len() + report.incompatible.len();
    println!(
        "{} of {total} glyphs will interpolate",
        report.compatible.len()
    );
}
