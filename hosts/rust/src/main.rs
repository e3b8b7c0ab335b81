//! A build step that stops the build unless a font's masters can be interpolated.
//! It exits with 0 if every glyph can be, 1 if some can't, and 2 on an error.
//! With `--repair DESTINATION`, it writes repaired copies there, and reports on those.
//! Each `--as-drawn NAME` lists a glyph whose contours are meant to turn or to cross.

use std::error::Error;
use std::ffi::OsString;
use std::path::Path;
use std::process::ExitCode;
use stet_fontmasters::{check_masters_as_drawn, repair_masters_as_drawn, stet, Report};

const USAGE: &str = "usage: check-masters [--repair DESTINATION] [--as-drawn NAME]... \
                     REFERENCE_FOLDER OTHER_FOLDER...";

fn main() -> ExitCode {
    let arguments = std::env::args_os().skip(1).map(OsString::into_string);
    let arguments: Vec<String> = match arguments.collect() {
        Ok(arguments) => arguments,
        Err(name) => {
            eprintln!("{}: the name isn't UTF-8", name.to_string_lossy());
            return ExitCode::from(2);
        }
    };

    match run(&arguments) {
        Ok(report) => ExitCode::from(if report.incompatible.is_empty() { 0 } else { 1 }),
        Err(error) => {
            eprintln!("{error}");
            ExitCode::from(2)
        }
    }
}

fn run(mut arguments: &[String]) -> Result<Report, Box<dyn Error>> {
    let (mut destination, mut as_drawn) = (None, Vec::new());
    while let [option, value, rest @ ..] = arguments {
        match option.as_str() {
            "--as-drawn" => as_drawn.push(value.clone()),
            "--repair" if destination.is_none() => destination = Some(value),
            _ => break,
        }
        arguments = rest;
    }

    match (arguments, destination) {
        ([], _) => Err(USAGE.into()),
        ([.., option], _) if option == "--as-drawn" => Err(USAGE.into()),
        ([option], None) if option == "--repair" => Err(USAGE.into()),
        (folders, None) => check(folders, &as_drawn),
        (folders, Some(destination)) => repair(folders, destination, &as_drawn),
    }
}

fn check(folders: &[String], as_drawn: &[String]) -> Result<Report, Box<dyn Error>> {
    // A tool that has an executor would write `.await` in place of `block_on`.
    let report = stet::block_on(check_masters_as_drawn(folders, as_drawn))?;
    print_report(&report, folders);
    Ok(report)
}

fn repair(
    folders: &[String],
    destination: &str,
    as_drawn: &[String],
) -> Result<Report, Box<dyn Error>> {
    let repaired = stet::block_on(repair_masters_as_drawn(folders, destination, as_drawn))?;
    for repair in &repaired.repairs {
        let (glyph, master) = (&repair.name, &folders[repair.master]);
        for mismatch in &repair.mended {
            println!("repaired {glyph} in {master}: {mismatch}");
        }
    }

    let copy_of = |folder: &String| {
        let name = Path::new(folder).file_name().expect("each copy has a name");
        Path::new(destination).join(name).display().to_string()
    };
    let copies: Vec<String> = folders.iter().map(copy_of).collect();
    print_report(&repaired.report, &copies);
    Ok(repaired.report)
}

fn print_report(report: &Report, folders: &[String]) {
    for glyph in &report.incompatible {
        println!("{}, compared with {}", glyph.name, folders[glyph.reference]);
        for differing in &glyph.masters {
            for mismatch in &differing.mismatches {
                println!("  {}: {mismatch}", folders[differing.master]);
            }
        }
        for component in &glyph.faulty_components {
            println!("  its component {component} is missing or won't interpolate");
        }
    }

    let total = report.compatible.len() + report.incompatible.len();
    println!(
        "{} of {total} glyphs will interpolate",
        report.compatible.len()
    );
}
