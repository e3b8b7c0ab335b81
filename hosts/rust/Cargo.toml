[package]
name = "check-masters"
version = "0.1.0"
edition = "2021"

[dependencies]
stet_fontmasters = { path = "../../dist/rust" }
