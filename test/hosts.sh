#!/bin/sh
# Builds the library as a Rust crate, and runs the Rust caller's tests against it.
set -e

stet build --lib rust fresheyes.stet -o dist/rust
cargo test --offline --quiet --manifest-path hosts/rust/Cargo.toml
