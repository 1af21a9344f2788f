//! A small client around the broker. Any thread can make a call, and one driver thread owns the broker, the secrets
//! and the timer.
//!
//! To start from it, implement [`Backend`] for your server and your sign-in screen, and [`Store`] if users should stay
//! signed in. Then send each request through [`Client::call`], as main.rs does. driver.rs shows how each of the
//! broker's actions is carried out, and vault.rs how secrets get their labels.

mod backend;
mod client;
mod driver;
pub mod fake_server;
pub mod fake_store;
mod store;
mod vault;

pub use backend::{Backend, RenewalError, Tokens};
pub use client::{CallFailure, Client};
pub use store::{Store, Stored};

// The tests' shared helpers import this crate by its name.
#[cfg(test)]
extern crate self as desktop_client;
#[cfg(test)]
mod driver_tests;

/// Runs the example in README.md as a test.
#[cfg(doctest)]
#[doc = include_str!("../../../README.md")]
struct Readme;
