//! Tests that look inside the driver, or give it jobs of their own.

use std::sync::Arc;
use std::thread;
use std::time::{Duration, Instant, SystemTime, UNIX_EPOCH};

use stet_broker::stet::Micros;
use stet_broker::{Mode, SessionId, Settings};

use crate::fake_server::{access, FakeServer};
use crate::{CallFailure, Client, Tokens};

const PATIENT: Duration = Duration::from_secs(60);

/// Returns a sleeping client, whose sessions each have an expired access token and their own renewal token.
fn asleep(server: &Arc<FakeServer>, count: usize, timeout: Duration) -> (Client, Vec<SessionId>) {
    let renewal_timeout = Some(Micros(timeout.as_micros().try_into().unwrap()));
    let settings = Settings { wake_delay: Micros(0), renewal_timeout, ..Settings::with_defaults() };
    let client = Client::start(&settings, server.clone(), PATIENT).unwrap();
    client.sleep();

    // They sign in by one job, since a poll after each would take minutes in a debug build.
    let server = server.clone();
    let sessions = client.on_driver(move |driver| {
        let expired = || Tokens { expires_at: UNIX_EPOCH, ..server.issue("ann", &access(&["mail"], 1)) };
        (0..count).map(|_| driver.broker.sign_in(&driver.vault.store(expired()), SystemTime::now())).collect()
    });
    (client, sessions)
}

fn call(client: &Client, server: &FakeServer, session: SessionId) -> Result<String, CallFailure> {
    let mail = access(&["mail"], 1);
    client.call(session, mail.clone(), Mode::Background, |secret| server.serve(secret, &mail))
}

fn expect_none_cancelled_if_answered_at_once(count: usize, timeout: Duration) {
    let server = Arc::new(FakeServer::default());
    let (client, sessions) = asleep(&server, count, timeout);
    client.wake();
    for &session in sessions.iter().rev().step_by(count / 25) {
        assert_eq!(call(&client, &server, session), Ok("ann".into()));
    }
    assert!(client.prepare_to_quit());
    let books = server.books();
    assert_eq!((books.renewals, books.cancelled_renewals.len()), (count, 0));
}

#[test]
fn ten_thousand_renewals_that_are_answered_at_once_are_not_cancelled() {
    expect_none_cancelled_if_answered_at_once(10_000, Duration::from_secs(30));
}

#[test]
#[ignore = "a busy machine can't start this many threads in time, so slow/renewals.sh runs it"]
fn three_thousand_renewals_are_answered_within_a_second() {
    expect_none_cancelled_if_answered_at_once(3_000, Duration::from_secs(1));
}

fn wait_until(condition: impl Fn() -> bool) {
    let start = Instant::now();
    while !condition() {
        assert!(start.elapsed() < PATIENT, "it never happened");
        thread::yield_now();
    }
}

/// Some renewals are answered and the others hang, while the driver is held up until after their time, and callers
/// keep giving it jobs.
fn expect_just_the_hung_to_be_cancelled(answered_count: usize, hung_count: usize, caller_count: usize) {
    let (server, timeout) = (Arc::new(FakeServer::default()), Duration::from_millis(50));
    let (client, sessions) = asleep(&server, answered_count + hung_count, timeout);
    let (answered, hung) = sessions.split_at(answered_count);
    server.books().ungated.extend(answered);
    let _gate = server.gate.write().unwrap();
    let has_all_cancels = || server.books().cancelled_renewals.len() >= hung_count;

    thread::scope(|scope| {
        for _ in 0..caller_count {
            scope.spawn(|| wait_until(|| !client.open_sessions().is_empty() && has_all_cancels()));
        }
        client.on_driver(move |driver| {
            // A renewal's thread holds the backend until it has passed on its reply.
            let holders = Arc::strong_count(&driver.backend) + hung_count;
            driver.broker.wake(SystemTime::now())?;
            driver.poll(SystemTime::now())?;
            wait_until(|| Arc::strong_count(&driver.backend) == holders);
            thread::sleep(timeout);
            Ok(())
        });
        wait_until(has_all_cancels);
    });

    let case = format!("{answered_count} answered, {hung_count} hung and {caller_count} callers");
    for &session in answered.iter().rev().take(25) {
        assert_eq!(call(&client, &server, session), Ok("ann".into()), "with {case}");
    }
    let cancelled = server.books().cancelled_renewals.clone();
    assert!(cancelled.len() == hung_count && cancelled.iter().all(|id| hung.contains(&id.session)), "with {case}");
}

#[test]
fn just_the_unanswered_renewals_are_cancelled_however_busy_the_driver_is() {
    for answered_count in [1, 2, 100] {
        for hung_count in [0, 1, 20] {
            for caller_count in [0, 1, 16] {
                expect_just_the_hung_to_be_cancelled(answered_count, hung_count, caller_count);
            }
        }
    }
    expect_just_the_hung_to_be_cancelled(3_000, 20, 1);
}

#[test]
fn a_call_that_panics_leaves_no_request_open() {
    let (server, mail) = (Arc::new(FakeServer::default()), access(&["mail"], 1));
    let client = Client::start(&Settings::with_defaults(), server.clone(), Duration::from_secs(60)).unwrap();
    let session = client.sign_in(server.issue("ann", &mail));
    let call = || client.call::<()>(session, mail, Mode::Background, |_| panic!("a planted bug"));
    assert!(thread::scope(|scope| scope.spawn(call).join()).is_err());
    assert_eq!(client.on_driver(|driver| Ok(driver.callers.len())), 0);
}
