//! A client that has a store quits or crashes, and starts again.

mod common;

use std::sync::Arc;
use std::thread;
use std::time::Duration;

use common::{brisk, mail, wait_until, Scene, PATIENT};
use desktop_client::fake_store::{FakeStore, Fault};
use desktop_client::{CallFailure, Client, Stored};
use stet_broker::{Mode, Reason, SessionId, Settings};

/// One run of the program.
type Run = Scene<Arc<FakeStore>>;

impl Run {
    fn first() -> Run {
        Run::with_store(&brisk(), Arc::default(), Arc::default(), PATIENT)
    }

    fn next(&self) -> Run {
        Run::with_store(&brisk(), self.server.clone(), self.store.after_exit(), PATIENT)
    }

    /// Drops the client, and starts another on the very same store.
    fn replace_client(self) -> Run {
        drop(self.client);
        thread::sleep(Duration::from_millis(100));
        Run::with_store(&Settings::with_defaults(), self.server, self.store, PATIENT)
    }

    /// Makes 16 calls at once, and expects each to end this way.
    fn expect_calls(&self, session: SessionId, expected: Result<&str, Reason>) {
        let expected = expected.map(String::from).map_err(CallFailure::Refused);
        thread::scope(|scope| {
            for _ in 0..16 {
                scope.spawn(|| assert_eq!(self.call(session, &mail(), Mode::Background), expected));
            }
        });
    }

    fn renewals_and_replays(&self) -> (usize, usize) {
        let books = self.server.books();
        (books.renewals, books.replays)
    }
}

#[test]
fn open_sessions_last_over_many_restarts_and_a_signed_out_one_stays_out() {
    let mut run = Run::first();
    let [ann, bob, cy] = ["ann", "bob", "cy"].map(|account| run.sign_in(account));
    run.client.sign_out(bob);
    for round in 1..=10 {
        assert!(run.client.prepare_to_quit());
        assert_eq!(run.store.disk().stored.as_ref().unwrap().secrets.len(), 4);
        run = run.next();
        let sessions: Vec<_> = run.client.open_sessions().into_iter().map(|open| (open.id, open.account)).collect();
        assert_eq!(sessions, [(ann, "ann".into()), (cy, "cy".into())]);
        run.expect_calls(ann, Ok("ann"));
        run.expect_calls(bob, Err(Reason::SignedOut));
        assert_eq!(run.store.disk().saves, 0);

        run.server.revoke_access_tokens();
        thread::scope(|scope| {
            scope.spawn(|| run.expect_calls(ann, Ok("ann")));
            scope.spawn(|| run.expect_calls(cy, Ok("cy")));
        });
        assert_eq!(run.renewals_and_replays(), (2 * round, 0));
    }
}

#[test]
fn a_crash_during_a_renewal_causes_no_replay_even_if_the_secret_comes_back() {
    let crashed = Run::first();
    let tokens = crashed.issue("ann");
    let ann = crashed.client.sign_in(tokens.clone());
    crashed.server.revoke_access_tokens();
    thread::scope(|scope| {
        let _gate = crashed.server.gate.write().unwrap();
        scope.spawn(|| crashed.expect_calls(ann, Ok("ann")));
        wait_until(|| crashed.server.books().renewals == 1);

        let run = crashed.next();
        run.expect_calls(ann, Err(Reason::SignInNeeded));
        run.expect_calls(run.client.sign_in(tokens), Err(Reason::SignInNeeded));
        assert_eq!(run.renewals_and_replays(), (1, 0));
    });
}

#[test]
fn a_renewal_waits_until_the_store_works_again() {
    for fault in [Fault::BeforeWriting, Fault::AfterWriting, Fault::Panic] {
        let run = Run::first();
        run.store.disk().fault = Some(fault);
        let ann = run.sign_in("ann");
        run.server.revoke_access_tokens();
        thread::scope(|scope| {
            scope.spawn(|| run.expect_calls(ann, Ok("ann")));
            wait_until(|| run.store.disk().saves >= 20);
            assert_eq!((run.renewals_and_replays(), run.client.is_safe_to_quit()), ((0, 0), false));
            run.store.disk().fault = None;
        });
        assert_eq!(run.renewals_and_replays(), (1, 0));
    }
}

#[test]
fn a_slow_save_holds_up_quitting_but_no_call_or_sign_out() {
    let run = Run::with_store(&brisk(), Arc::default(), Arc::default(), Duration::from_secs(2));
    let _gate = run.store.gate.write().unwrap();
    let ann = run.sign_in("ann");
    run.expect_calls(ann, Ok("ann"));
    run.client.sign_out(ann);
    run.expect_calls(ann, Err(Reason::SignedOut));
    assert!(!run.client.prepare_to_quit());
}

#[test]
fn a_damaged_store_is_an_error_and_is_left_alone() {
    let run = Run::first();
    run.sign_in("ann");
    assert!(run.client.prepare_to_quit());
    let damages: [fn(&mut Stored); 4] = [
        |stored| stored.record.clear(),
        |stored| stored.record[20] ^= 1,
        |stored| stored.secrets.clear(),
        |stored| stored.label_key[0] ^= 1,
    ];
    for damage in damages {
        let store = run.store.after_exit();
        damage(store.disk().stored.as_mut().unwrap());
        assert!(
            Client::start_with_store(&Settings::with_defaults(), run.server.clone(), store.clone(), PATIENT).is_err()
        );
        assert_eq!(store.disk().saves, 0);
    }
}

/// Drops a client during a slow save, has a second one do this for Ann and quit safely, and returns a third.
fn after_a_drop_during_a_save(in_second: impl FnOnce(&Run, SessionId)) -> (Run, SessionId) {
    let first = Run::with_store(&Settings::with_defaults(), Arc::default(), Arc::default(), PATIENT);
    let ann = first.sign_in("ann");
    wait_until(|| first.client.is_safe_to_quit());
    first.store.disk().next_delay = Some(Duration::from_secs(3));
    first.sign_in("bob");

    let second = first.replace_client();
    in_second(&second, ann);
    thread::sleep(Duration::from_secs(4));
    assert!(second.client.prepare_to_quit());
    (second.replace_client(), ann)
}

#[test]
fn a_dropped_clients_slow_save_spends_no_token_twice() {
    let (third, ann) = after_a_drop_during_a_save(|second, ann| {
        second.server.revoke_access_tokens();
        second.expect_calls(ann, Ok("ann"));
    });
    third.expect_calls(ann, Ok("ann"));
    assert_eq!(third.renewals_and_replays(), (1, 0));
}

#[test]
fn a_dropped_clients_slow_save_undoes_no_sign_out() {
    let (third, ann) = after_a_drop_during_a_save(|second, ann| second.client.sign_out(ann));
    assert!(third.client.open_sessions().iter().all(|open| open.id != ann));
    third.expect_calls(ann, Err(Reason::SignedOut));
}
