#!/bin/sh
# Builds the crate, and runs the tests of the Rust program that calls it.
set -e

stet build --lib rust fontmasters.stet -o dist/rust
cargo test --offline --quiet --manifest-path hosts/rust/Cargo.toml
