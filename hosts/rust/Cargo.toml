[package]
name = "check-masters"
version = "0.1.0"
edition = "2021"
rust-version = "1.80"

[dependencies]
stet_fontmasters = { path = "../../dist/rust" }
