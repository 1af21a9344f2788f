//! Clients take turns on one disk. Each is dropped at a random point, while its saves are slow, fail or panic.

mod common;

use std::hash::{BuildHasher, BuildHasherDefault, DefaultHasher};
use std::io;
use std::sync::atomic::{AtomicU64, Ordering::SeqCst};
use std::sync::Arc;
use std::thread;
use std::time::Duration;

use common::{mail, Scene};
use desktop_client::fake_server::FakeServer;
use desktop_client::fake_store::{FakeStore, Fault};
use desktop_client::{Store, Stored};
use stet_broker::stet::Micros;
use stet_broker::{Mode, Settings};

#[derive(Default)]
struct Machine {
    seed: u64,
    draws: AtomicU64,
    store: FakeStore,
    last_to_load: AtomicU64,
    /// How many saves ended after a later client had loaded the store.
    late_saves: AtomicU64,
}

impl Machine {
    fn below(&self, limit: usize) -> usize {
        let draw = self.draws.fetch_add(1, SeqCst);
        BuildHasherDefault::<DefaultHasher>::default().hash_one((self.seed, draw)) as usize % limit
    }

    fn some_delay(&self) -> Duration {
        Duration::from_millis([0, 0, 1, 20][self.below(4)])
    }
}

/// One client's way to the disk. Nothing tells a client that another's leads to the same one.
struct Handle {
    machine: Arc<Machine>,
    turn: u64,
}

impl Store for Handle {
    fn load(&self) -> io::Result<Option<Stored>> {
        self.machine.last_to_load.store(self.turn, SeqCst);
        self.machine.store.load()
    }

    fn replace(&self, stored: Stored) -> io::Result<()> {
        let machine = &self.machine;
        thread::sleep(machine.some_delay());
        if machine.last_to_load.load(SeqCst) != self.turn {
            machine.late_saves.fetch_add(1, SeqCst);
        }
        let faults = [Fault::BeforeWriting, Fault::AfterWriting, Fault::Panic];
        machine.store.disk().fault = faults.get(machine.below(9)).copied();
        machine.store.replace(stored)
    }
}

fn take_turns(seed: u64) {
    let machine = Arc::new(Machine { seed, ..Machine::default() });
    let server = Arc::new(FakeServer::default());
    let settings = Settings { renewal_gap: Micros(1_000), wake_delay: Micros(0), ..Settings::with_defaults() };
    let mut stored_sign_outs = vec![];
    for turn in 0..40 {
        let handle = Arc::new(Handle { machine: machine.clone(), turn });
        let scene = Scene::with_store(&settings, server.clone(), handle, machine.some_delay());
        let mut sessions: Vec<_> = scene.client.open_sessions().iter().map(|open| open.id).collect();
        assert!(!sessions.iter().any(|id| stored_sign_outs.contains(id)), "seed {seed} undid a sign-out");

        for _ in 0..machine.below(5) {
            match (machine.below(4), sessions.last().copied()) {
                (0, _) | (_, None) => sessions.push(scene.sign_in("ann")),
                (1, Some(session)) => {
                    sessions.pop();
                    scene.client.sign_out(session);
                    if scene.client.prepare_to_quit() {
                        stored_sign_outs.push(session);
                    }
                    scene.client.wake();
                }
                (_, Some(session)) => {
                    // The call may run out of patience, which leaves its save or its renewal under way.
                    server.revoke_access_tokens();
                    let _ = scene.call(session, &mail(), Mode::Background);
                }
            }
        }

        thread::scope(|scope| {
            for clone in vec![scene.client; 1 + machine.below(3)] {
                scope.spawn(move || drop(clone));
            }
        });
    }
    let (late_saves, replays) = (machine.late_saves.load(SeqCst), server.books().replays);
    assert_eq!((late_saves, replays), (0, 0), "seed {seed} had late saves or replays");
}

#[test]
fn no_save_lands_once_a_later_client_has_loaded_the_store() {
    thread::scope(|scope| {
        for seed in 0..8 {
            scope.spawn(move || take_turns(seed));
        }
    });
}
