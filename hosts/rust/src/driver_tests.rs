//! Tests that look inside the driver, or give it jobs of their own.

#[path = "../tests/common/mod.rs"]
mod common;

use std::sync::Arc;
use std::thread;
use std::time::{Duration, Instant, SystemTime, UNIX_EPOCH};

use stet_broker::stet::Micros;
use stet_broker::{Mode, SessionId, Settings};

use crate::Tokens;
use common::{mail, wait_until, Scene, PATIENT};

/// Starts a sleeping client, whose sessions each have an expired access token and their own renewal token.
fn asleep(count: usize, timeout: Duration) -> (Scene, Vec<SessionId>) {
    let renewal_timeout = Some(Micros(timeout.as_micros().try_into().unwrap()));
    let scene = Scene::new(&Settings { wake_delay: Micros(0), renewal_timeout, ..Settings::with_defaults() }, PATIENT);
    scene.client.sleep();

    // They sign in by one job, since a poll after each would take minutes in a debug build.
    let expired: Vec<_> = (0..count).map(|_| Tokens { expires_at: UNIX_EPOCH, ..scene.issue("ann") }).collect();
    let sessions = scene.client.on_driver(move |driver| {
        expired
            .into_iter()
            .map(|tokens| driver.broker.sign_in(&driver.vault.store(tokens), SystemTime::now()))
            .collect()
    });
    (scene, sessions)
}

fn expect_none_cancelled_if_answered_at_once(count: usize, timeout: Duration) {
    let (scene, sessions) = asleep(count, timeout);
    let Scene { client, server, .. } = &scene;
    client.wake();
    for &session in sessions.iter().rev().step_by(count / 25) {
        assert_eq!(scene.call(session, &mail(), Mode::Background), Ok("ann".into()));
    }
    assert!(client.prepare_to_quit());
    let books = server.books();
    assert_eq!((books.renewals, books.cancelled_renewals.len()), (count, 0));
}

#[test]
fn ten_thousand_renewals_that_are_answered_at_once_are_not_cancelled() {
    expect_none_cancelled_if_answered_at_once(10_000, Duration::from_secs(30));
}

#[test]
#[ignore = "a busy machine can't start this many threads in time, so slow/renewals.sh runs it"]
fn three_thousand_renewals_are_answered_within_a_second() {
    expect_none_cancelled_if_answered_at_once(3_000, Duration::from_secs(1));
}

/// Some renewals are answered and the others hang, while the driver is held up until after their time, and callers
/// keep giving it jobs.
fn expect_just_the_hung_to_be_cancelled(answered_count: usize, hung_count: usize, caller_count: usize) {
    let timeout = Duration::from_millis(50);
    let (scene, sessions) = asleep(answered_count + hung_count, timeout);
    let Scene { client, server, .. } = &scene;
    let (answered, hung) = sessions.split_at(answered_count);
    server.books().ungated.extend(answered);
    let _gate = server.gate.write().unwrap();
    let has_all_cancels = || server.books().cancelled_renewals.len() >= hung_count;

    thread::scope(|scope| {
        for _ in 0..caller_count {
            // A caller doesn't pause between its jobs, as `wait_until` would.
            scope.spawn(|| {
                let start = Instant::now();
                while client.open_sessions().is_empty() || !has_all_cancels() {
                    assert!(start.elapsed() < PATIENT, "the cancels never came");
                }
            });
        }
        client.on_driver(move |driver| {
            // A renewal's thread holds the backend until it has passed on its reply.
            let holders = Arc::strong_count(&driver.backend) + hung_count;
            driver.broker.wake(SystemTime::now())?;
            driver.poll(SystemTime::now())?;
            wait_until(|| Arc::strong_count(&driver.backend) == holders);
            thread::sleep(timeout);
            Ok(())
        });
        wait_until(has_all_cancels);
    });

    let case = format!("{answered_count} answered, {hung_count} hung and {caller_count} callers");
    for &session in answered.iter().rev().take(25) {
        assert_eq!(scene.call(session, &mail(), Mode::Background), Ok("ann".into()), "with {case}");
    }
    let cancelled = server.books().cancelled_renewals.clone();
    assert!(cancelled.len() == hung_count && cancelled.iter().all(|id| hung.contains(&id.session)), "with {case}");
}

#[test]
fn just_the_unanswered_renewals_are_cancelled_however_busy_the_driver_is() {
    for answered_count in [1, 2, 100] {
        for hung_count in [0, 1, 20] {
            for caller_count in [0, 1, 16] {
                expect_just_the_hung_to_be_cancelled(answered_count, hung_count, caller_count);
            }
        }
    }
    expect_just_the_hung_to_be_cancelled(3_000, 20, 1);
}

#[test]
fn a_call_that_panics_leaves_no_request_open() {
    let scene = Scene::new(&Settings::with_defaults(), PATIENT);
    let session = scene.sign_in("ann");
    let call = || scene.client.call::<()>(session, mail(), Mode::Background, |_| panic!("a planted bug"));
    assert!(thread::scope(|scope| scope.spawn(call).join()).is_err());
    assert_eq!(scene.client.on_driver(|driver| Ok(driver.callers.len())), 0);
}
