//! A build step that stops the build unless a font's masters can be interpolated.
//! It exits with 0 if every glyph can be, 1 if some can't, and 2 on an error.
//! With `--repair DESTINATION`, it writes repaired copies there, and reports on those.

use std::error::Error;
use std::ffi::OsString;
use std::path::Path;
use std::process::ExitCode;
use stet_fontmasters::{check_masters, repair_masters, stet, Report};

const USAGE: &str = "usage: check-masters [--repair DESTINATION] REFERENCE_FOLDER OTHER_FOLDER...";

fn main() -> ExitCode {
    let arguments = std::env::args_os().skip(1).map(OsString::into_string);
    let arguments: Vec<String> = match arguments.collect() {
        Ok(arguments) => arguments,
        Err(name) => {
            eprintln!("{}: the name isn't UTF-8", name.to_string_lossy());
            return ExitCode::from(2);
        }
    };

    let outcome = match arguments.as_slice() {
        [] => Err(USAGE.into()),
        [option, rest @ ..] if option == "--repair" => match rest {
            [] | [_] => Err(USAGE.into()),
            [destination, folders @ ..] => repair(folders, destination),
        },
        folders => check(folders),
    };

    match outcome {
        Ok(report) => ExitCode::from(if report.incompatible.is_empty() { 0 } else { 1 }),
        Err(error) => {
            eprintln!("{error}");
            ExitCode::from(2)
        }
    }
}

fn check(folders: &[String]) -> Result<Report, Box<dyn Error>> {
    // A tool that has an executor would write `check_masters(folders).await`.
    let report = stet::block_on(check_masters(folders))?;
    print_report(&report, folders);
    Ok(report)
}

fn repair(folders: &[String], destination: &str) -> Result<Report, Box<dyn Error>> {
    let repaired = stet::block_on(repair_masters(folders, destination))?;
    for repair in &repaired.repairs {
        let (glyph, master) = (&repair.name, &folders[repair.master]);
        for mismatch in &repair.mended {
            println!("repaired {glyph} in {master}: {mismatch}");
        }
    }

    let copy_of = |folder: &String| {
        let name = Path::new(folder).file_name().expect("each copy has a name");
        Path::new(destination).join(name).display().to_string()
    };
    let copies: Vec<String> = folders.iter().map(copy_of).collect();
    print_report(&repaired.report, &copies);
    Ok(repaired.report)
}

fn print_report(report: &Report, folders: &[String]) {
    for glyph in &report.incompatible {
        println!("{}, compared with {}", glyph.name, folders[glyph.reference]);
        for differing in &glyph.masters {
            for mismatch in &differing.mismatches {
                println!("  {}: {mismatch}", folders[differing.master]);
            }
        }
        for component in &glyph.faulty_components {
            println!("  its component {component} is missing or won't interpolate");
        }
    }

    let total = report.compatible.len() + report.incompatible.len();
    println!(
        "{} of {total} glyphs will interpolate",
        report.compatible.len()
    );
}
