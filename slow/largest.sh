#!/bin/sh
# Runs the Rust tests that copy so many files that they take minutes.
set -e

stet build --lib rust fontmasters.stet -o dist/rust
cargo test --offline --quiet --manifest-path hosts/rust/Cargo.toml -- --ignored
