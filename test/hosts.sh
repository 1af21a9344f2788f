#!/bin/sh
# Builds the library as a crate, and runs the Rust caller's tests and its demo.
set -eu

stet build --lib rust broker.stet -o dist/rust
cargo test --offline --quiet --manifest-path hosts/rust/Cargo.toml

demo=$(cargo run --offline --quiet --manifest-path hosts/rust/Cargo.toml)
echo "$demo"
test "$demo" = "signed in          served 50 of 50, renewals so far 0, prompts 0
token revoked      served 50 of 50, renewals so far 1, prompts 0
needs a second key served 50 of 50, renewals so far 1, prompts 1
restarted          served 50 of 50, renewals so far 1, prompts 1
revoked again      served 50 of 50, renewals so far 2, prompts 1
signed out         served  0 of 50, renewals so far 2, prompts 1"
