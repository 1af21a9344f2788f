#!/bin/sh
# Runs the Rust caller's tests that race the real clock. Run it from the project's top, on a machine that isn't busy.
set -eu

stet build --lib rust broker.stet -o dist/rust
cargo test --offline --quiet --manifest-path hosts/rust/Cargo.toml --lib -- --ignored
