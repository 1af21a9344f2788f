//! Many renewals are under way at once, with a timeout. These tests give the driver jobs of their own.

use stet_broker::stet::Micros;

use super::fake_server::{access, FakeServer};
use super::*;

const PATIENT: Duration = Duration::from_secs(60);

/// Returns a sleeping client, whose sessions each have an expired access token and their own renewal token.
fn asleep(server: &Arc<FakeServer>, count: usize, timeout: Duration) -> (Client, Vec<SessionId>) {
    let renewal_timeout = Some(Micros(timeout.as_micros().try_into().unwrap()));
    let settings = Settings { wake_delay: Micros(0), renewal_timeout, ..Settings::with_defaults() };
    let client = Client::start(&settings, server.clone(), PATIENT).unwrap();
    client.sleep();

    // They sign in by one job, since a poll after each would take minutes in a debug build.
    let server = server.clone();
    let sessions = client.on_driver(move |driver| {
        let expired = || Tokens { expires_at: UNIX_EPOCH, ..server.issue("ann", &access(&["mail"], 1)) };
        (0..count).map(|_| driver.broker.sign_in(&driver.vault.store(expired()), SystemTime::now())).collect()
    });
    (client, sessions)
}

fn call(client: &Client, server: &FakeServer, session: SessionId) -> Result<String, CallFailure> {
    let mail = access(&["mail"], 1);
    client.call(session, mail.clone(), Mode::Background, |secret| server.serve(secret, &mail))
}

#[test]
fn thousands_of_renewals_that_are_answered_at_once_are_not_cancelled() {
    for (count, seconds) in [(3_000, 1), (10_000, 30)] {
        let server = Arc::new(FakeServer::default());
        let (client, sessions) = asleep(&server, count, Duration::from_secs(seconds));
        client.wake();
        for &session in sessions.iter().rev().step_by(count / 25) {
            assert_eq!(call(&client, &server, session), Ok("ann".into()));
        }
        assert!(client.prepare_to_quit());
        let books = server.books();
        assert_eq!((books.renewals, books.cancelled_renewals.len()), (count, 0));
    }
}
