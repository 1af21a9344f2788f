//! Many threads use one client at the same time.

mod common;

use std::thread::{self, JoinHandle};
use std::time::{Duration, SystemTime};

use common::{brisk, mail, wait_until, Outcome, Scene, PATIENT};
use desktop_client::fake_server::{access, Hook};
use desktop_client::CallFailure;
use stet_broker::stet::Micros;
use stet_broker::{Access, Mode, Reason, SessionId, Settings};

impl Scene {
    fn start_calls(&self, count: usize, session: SessionId, need: &Access) -> Vec<JoinHandle<Outcome>> {
        let start = |_| {
            let (scene, need) = (self.clone(), need.clone());
            thread::spawn(move || scene.call(session, &need, Mode::Interactive))
        };
        (0..count).map(start).collect()
    }
}

fn expect_all(calls: Vec<JoinHandle<Outcome>>, expected: Outcome) {
    for call in calls {
        assert_eq!(call.join().unwrap(), expected);
    }
}

#[test]
fn each_revocation_costs_each_session_one_renewal() {
    let scene = Scene::new(&brisk(), PATIENT);
    let (ann, bob) = (scene.sign_in("ann"), scene.sign_in("bob"));
    for round in 1..=20 {
        scene.server.revoke_access_tokens();
        let calls = (scene.start_calls(32, ann, &mail()), scene.start_calls(32, bob, &mail()));
        expect_all(calls.0, Ok("ann".into()));
        expect_all(calls.1, Ok("bob".into()));
        let books = scene.server.books();
        assert_eq!((books.renewals, books.replays, books.prompts), (2 * round, 0, 0));
    }
}

#[test]
fn a_token_is_renewed_early_with_no_request() {
    let scene = Scene::new(&brisk(), PATIENT);
    let mut tokens = scene.issue("ann");
    tokens.expires_at = SystemTime::now() + Duration::from_millis(100);
    scene.client.sign_in(tokens);
    wait_until(|| scene.server.books().renewals == 1);
}

#[test]
fn a_renewal_that_outlives_its_session_serves_nobody() {
    let scene = Scene::new(&brisk(), PATIENT);
    let ann = scene.sign_in("ann");
    scene.server.revoke_access_tokens();
    let gate = scene.server.gate.write().unwrap();
    let calls = scene.start_calls(32, ann, &mail());
    wait_until(|| scene.server.books().renewals == 1);
    scene.client.sign_out(ann);
    let bob = scene.sign_in("bob");
    drop(gate);
    expect_all(calls, Err(CallFailure::Refused(Reason::SignedOut)));
    expect_all(scene.start_calls(8, ann, &mail()), Err(CallFailure::Refused(Reason::SignedOut)));
    expect_all(scene.start_calls(8, bob, &mail()), Ok("bob".into()));
}

#[test]
fn a_response_that_arrives_after_sign_out_is_dropped() {
    let scene = Scene::new(&brisk(), PATIENT);
    let ann = scene.sign_in("ann");
    let outcome = scene.client.call(ann, mail(), Mode::Interactive, |secret| {
        scene.client.sign_out(ann);
        scene.server.serve(secret, &mail())
    });
    assert_eq!(outcome, Err(CallFailure::Refused(Reason::SignedOut)));
}

#[test]
fn sign_out_closes_the_prompt() {
    let scene = Scene::new(&brisk(), PATIENT);
    let ann = scene.sign_in("ann");
    let _gate = scene.server.gate.write().unwrap();
    let calls = scene.start_calls(32, ann, &access(&["pay"], 2));
    wait_until(|| scene.server.books().prompts == 1);
    scene.client.sign_out(ann);
    expect_all(calls, Err(CallFailure::Refused(Reason::SignedOut)));
    wait_until(|| scene.server.books().closed_prompts == 1);
    assert_eq!(scene.server.books().prompts, 1);
}

#[test]
fn somebody_else_at_the_prompt_gets_none_of_the_requests() {
    let scene = Scene::new(&brisk(), PATIENT);
    let ann = scene.sign_in("ann");
    scene.server.books().impostor = Some("eve".into());
    expect_all(scene.start_calls(32, ann, &access(&["pay"], 2)), Err(CallFailure::Refused(Reason::WrongAccount)));
    expect_all(scene.start_calls(8, ann, &mail()), Ok("ann".into()));
}

#[test]
fn being_offline_or_asleep_fails_calls_but_signs_nobody_out() {
    let scene = Scene::new(&brisk(), Duration::from_secs(2));
    let ann = scene.sign_in("ann");
    scene.server.revoke_access_tokens();
    scene.server.books().is_offline = true;
    expect_all(scene.start_calls(8, ann, &mail()), Err(CallFailure::TimedOut));
    scene.client.sleep();
    scene.server.books().is_offline = false;
    expect_all(scene.start_calls(8, ann, &mail()), Err(CallFailure::TimedOut));
    scene.client.wake();
    expect_all(scene.start_calls(8, ann, &mail()), Ok("ann".into()));
    let books = scene.server.books();
    assert_eq!((books.renewals, books.prompts), (1, 0));
}

#[test]
fn a_renewal_that_panics_leads_to_a_prompt_and_no_replay() {
    let scene = Scene::new(&brisk(), PATIENT);
    let ann = scene.sign_in("ann");
    scene.server.books().panics_in = Some(Hook::Renew);
    for round in 1..=2 {
        scene.server.revoke_access_tokens();
        expect_all(scene.start_calls(8, ann, &mail()), Ok("ann".into()));
        let books = scene.server.books();
        assert_eq!((books.renewals, books.replays, books.prompts), (round, 0, 1));
    }
}

#[test]
fn a_renewal_that_hangs_is_cancelled_and_frees_its_calls_even_if_the_cancel_hangs_or_panics() {
    for panics_in in [None, Some(Hook::CancelRenewal)] {
        let scene = Scene::new(&Settings { renewal_timeout: Some(Micros(50_000)), ..brisk() }, PATIENT);
        let ann = scene.sign_in("ann");
        scene.server.revoke_access_tokens();
        scene.server.books().panics_in = panics_in;
        let gate = scene.server.gate.write().unwrap();
        let calls = scene.start_calls(32, ann, &mail());

        // The token is single-use, so the user is asked to sign in.
        wait_until(|| {
            let books = scene.server.books();
            (books.renewals, books.cancelled_renewals.len(), books.prompts, books.panics_in) == (1, 1, 1, None)
        });
        drop(gate);
        expect_all(calls, Ok("ann".into()));
        let books = scene.server.books();
        assert_eq!(books.cancelled_renewals, [books.last_renewal.unwrap()]);
        assert_eq!((books.renewals, books.replays, books.prompts), (1, 0, 1));
    }
}

#[test]
fn a_prompt_that_panics_counts_as_dismissed() {
    let scene = Scene::new(&brisk(), PATIENT);
    let (ann, pay) = (scene.sign_in("ann"), access(&["pay"], 2));
    scene.server.books().panics_in = Some(Hook::Prompt);
    expect_all(scene.start_calls(1, ann, &pay), Err(CallFailure::Refused(Reason::Dismissed)));
    expect_all(scene.start_calls(8, ann, &pay), Ok("ann".into()));
}

#[test]
fn a_panic_in_closing_a_prompt_costs_other_sessions_nothing() {
    let scene = Scene::new(&brisk(), PATIENT);
    let (ann, bob) = (scene.sign_in("ann"), scene.sign_in("bob"));
    let _gate = scene.server.gate.write().unwrap();
    let calls = scene.start_calls(8, ann, &access(&["pay"], 2));
    wait_until(|| scene.server.books().prompts == 1);
    scene.server.books().panics_in = Some(Hook::ClosePrompt);
    scene.client.sign_out(ann);
    expect_all(calls, Err(CallFailure::Refused(Reason::SignedOut)));
    wait_until(|| scene.server.books().panics_in.is_none());
    assert_eq!(scene.server.books().closed_prompts, 1);
    expect_all(scene.start_calls(8, bob, &mail()), Ok("bob".into()));
}

#[test]
fn a_token_that_never_expires_costs_other_sessions_nothing() {
    let scene = Scene::new(&brisk(), PATIENT);
    let bob = scene.sign_in("bob");
    let mut tokens = scene.issue("ann");
    tokens.expires_at = SystemTime::now() + Duration::from_secs(1 << 53);
    let ann = scene.client.sign_in(tokens);
    expect_all(scene.start_calls(8, ann, &mail()), Ok("ann".into()));
    expect_all(scene.start_calls(8, bob, &mail()), Ok("bob".into()));
}

#[test]
fn calls_are_served_whatever_expiry_a_sign_in_or_a_renewal_gives() {
    let scene = Scene::new(&brisk(), PATIENT);
    for span in (10..63).map(|bits| Duration::from_secs(1 << bits)) {
        for (expiry, renewals) in [(SystemTime::now() + span, 1), (SystemTime::now() - span, 3)] {
            scene.server.books().renewals = 0;
            scene.server.books().next_expiry = Some(expiry);
            let ann = scene.sign_in("ann");
            expect_all(scene.start_calls(1, ann, &mail()), Ok("ann".into()));

            scene.server.books().next_expiry = Some(expiry);
            scene.server.revoke_access_tokens();
            expect_all(scene.start_calls(1, ann, &mail()), Ok("ann".into()));
            let books = scene.server.books();
            assert_eq!((books.renewals, books.prompts), (renewals, 0));
        }
    }
}

#[test]
fn a_prompt_that_is_slow_to_close_holds_up_no_other_session() {
    let scene = Scene::new(&brisk(), PATIENT);
    let (ann, bob) = (scene.sign_in("ann"), scene.sign_in("bob"));
    let _gate = scene.server.gate.write().unwrap();
    let prompted = scene.start_calls(1, ann, &access(&["pay"], 2));
    wait_until(|| scene.server.books().prompts == 1);
    scene.client.sign_out(ann);
    wait_until(|| scene.server.books().closed_prompts == 1);

    let calls = scene.start_calls(8, bob, &mail());
    wait_until(|| calls.iter().all(JoinHandle::is_finished));
    expect_all(calls, Ok("bob".into()));
    expect_all(prompted, Err(CallFailure::Refused(Reason::SignedOut)));
}
