//! What the tests of the threaded client share, including those in src/driver_tests.rs.

// Each file of tests is a crate of its own, and uses only some of this.
#![allow(dead_code)]

use std::sync::Arc;
use std::thread;
use std::time::{Duration, Instant};

use desktop_client::fake_server::{access, FakeServer};
use desktop_client::{CallFailure, Client, Store, Tokens};
use stet_broker::stet::Micros;
use stet_broker::{Access, Mode, SessionId, Settings};

pub const PATIENT: Duration = Duration::from_secs(60);

/// The account that a call ran as, or why it didn't run.
pub type Outcome = Result<String, CallFailure>;

pub fn mail() -> Access {
    access(&["mail"], 1)
}

/// Settings that wait only 5 ms after a renewal or a wake.
pub fn brisk() -> Settings {
    Settings { renewal_gap: Micros(5_000), wake_delay: Micros(5_000), ..Settings::with_defaults() }
}

pub fn wait_until(condition: impl Fn() -> bool) {
    let start = Instant::now();
    while !condition() {
        assert!(start.elapsed() < PATIENT, "it never happened");
        thread::sleep(Duration::from_millis(1));
    }
}

/// One client, and the server and the store that it uses.
#[derive(Clone)]
pub struct Scene<S = ()> {
    pub server: Arc<FakeServer>,
    pub store: S,
    pub client: Client,
}

impl Scene {
    /// Starts a client that saves nothing, with a server of its own.
    pub fn new(settings: &Settings, patience: Duration) -> Self {
        let server = Arc::new(FakeServer::default());
        Scene { client: Client::start(settings, server.clone(), patience).unwrap(), server, store: () }
    }
}

impl<S: Store + 'static> Scene<Arc<S>> {
    pub fn with_store(settings: &Settings, server: Arc<FakeServer>, store: Arc<S>, patience: Duration) -> Self {
        let client = Client::start_with_store(settings, server.clone(), store.clone(), patience).unwrap();
        Scene { server, store, client }
    }
}

impl<S> Scene<S> {
    pub fn issue(&self, account: &str) -> Tokens {
        self.server.issue(account, &mail())
    }

    pub fn sign_in(&self, account: &str) -> SessionId {
        self.client.sign_in(self.issue(account))
    }

    pub fn call(&self, session: SessionId, need: &Access, mode: Mode) -> Outcome {
        self.client.call(session, need.clone(), mode, |secret| self.server.serve(secret, need))
    }
}
