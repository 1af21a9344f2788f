//! Calls the broker directly, with no threads and a made-up clock.

use std::error::Error;
use std::time::{Duration, Instant, SystemTime};

use desktop_client::fake_server::access;
use stet_broker::stet::Micros;
use stet_broker::{
    AccessToken, Broker, Grant, Mode, PromptOutcome, Rejection, RenewalOutcome, RenewalToken, SaveOutcome, Settings,
};

fn at(seconds: u64) -> SystemTime {
    SystemTime::UNIX_EPOCH + Duration::from_secs(seconds)
}

#[test]
fn a_negative_delay_is_refused() {
    assert!(Broker::new(&Settings { renew_early: Micros(-1), ..Settings::with_defaults() }).is_err());
}

fn with_timeout(micros: i64) -> Settings {
    Settings { renewal_timeout: Some(Micros(micros)), ..Settings::with_defaults() }
}

fn only_a_reusable_token() -> Grant {
    let token = RenewalToken { label: "r1".into(), access: access(&["mail"], 1), is_single_use: false };
    Grant { account: "ann".into(), access_tokens: vec![], renewal_token: Some(token) }
}

#[test]
fn a_timeout_of_zero_or_less_is_refused() -> Result<(), Box<dyn Error>> {
    assert_eq!(Settings::with_defaults().renewal_timeout, None);
    let mut broker = Broker::saving(&Settings::with_defaults())?;
    broker.sign_in(&only_a_reusable_token(), at(0))?;
    let record = broker.poll(at(0))?.save.unwrap().record;
    for micros in [i64::MIN, -1, 0, 1] {
        let settings = with_timeout(micros);
        assert_eq!(Broker::new(&settings).is_ok(), micros > 0);
        assert_eq!(Broker::saving(&settings).is_ok(), micros > 0);
        assert_eq!(Broker::restore(&record, &settings, at(1)).is_ok(), micros > 0);
    }
    Ok(())
}

#[test]
fn a_timeout_that_reaches_past_the_end_of_time_cancels_nothing() -> Result<(), Box<dyn Error>> {
    let mut broker = Broker::new(&with_timeout(1 << 60))?;
    broker.sign_in(&only_a_reusable_token(), at(0))?;
    assert_eq!(broker.poll(at(0))?.renew.len(), 1);
    let actions = broker.poll(at(1 << 38))?;
    assert!(actions.cancel_renewal.is_empty() && actions.next_poll > Some(at(1 << 38)));
    Ok(())
}

#[test]
fn two_hundred_thousand_requests_wait_through_timeouts_in_twenty_thousand_sessions() -> Result<(), Box<dyn Error>> {
    const SESSIONS: usize = 20_000;
    let (start, mail) = (Instant::now(), access(&["mail"], 1));
    let mut broker = Broker::new(&with_timeout(30_000_000))?;
    for _ in 0..SESSIONS {
        let session = broker.sign_in(&only_a_reusable_token(), at(0))?;
        for _ in 0..10 {
            broker.request(session, &mail, Mode::Background)?;
        }
    }
    for seconds in [0, 31, 63] {
        let ids: Vec<_> = broker.poll(at(seconds))?.renew.iter().map(|renewal| renewal.id).collect();
        assert!(ids.len() == SESSIONS && broker.poll(at(seconds + 30))?.cancel_renewal == ids);
    }

    let access_tokens = vec![AccessToken { label: "a".into(), access: mail, expires_at: at(3600) }];
    let reply = RenewalOutcome::Granted(Grant { access_tokens, ..only_a_reusable_token() });
    for renewal in broker.poll(at(97))?.renew {
        broker.renewal_ended(&renewal.id, &reply, at(98))?;
    }
    assert_eq!(broker.poll(at(98))?.resume.len(), 10 * SESSIONS);
    assert!(start.elapsed() < Duration::from_secs(60));
    Ok(())
}

/// There's a poll after every report, so work that grew with the queue would take many minutes.
#[test]
fn two_hundred_thousand_requests_share_one_renewal_and_one_prompt() -> Result<(), Box<dyn Error>> {
    const HALF: usize = 100_000;
    let start = Instant::now();
    let (mail, pay) = (access(&["mail"], 1), access(&["pay"], 2));
    let renewal_token = Some(RenewalToken { label: "r1".into(), access: mail.clone(), is_single_use: true });
    let grant = |label: &str, access| Grant {
        account: "ann".into(),
        access_tokens: vec![AccessToken { label: label.into(), access, expires_at: at(3600) }],
        renewal_token: None,
    };

    let mut broker = Broker::new(&Settings::with_defaults())?;
    let session = broker.sign_in(&Grant { account: "ann".into(), access_tokens: vec![], renewal_token }, at(0))?;
    let mut renewals = vec![];
    for _ in 0..HALF {
        for need in [&mail, &pay] {
            broker.request(session, need, Mode::Interactive)?;
            renewals.extend(broker.poll(at(0))?.renew);
        }
    }
    let prompts = broker.poll(at(1))?.prompt;
    assert_eq!((renewals.len(), prompts.len()), (1, 1));

    broker.renewal_ended(&renewals[0].id, &RenewalOutcome::Granted(grant("a", mail)), at(2))?;
    let mut resumed = broker.poll(at(2))?.resume;
    assert_eq!(resumed.len(), HALF);
    broker.prompt_ended(&prompts[0].id, &PromptOutcome::Granted(grant("b", pay)), at(3))?;
    resumed.extend(broker.poll(at(3))?.resume);
    assert_eq!(resumed.len(), 2 * HALF);

    for resume in &resumed {
        broker.finish(&resume.request)?;
        broker.poll(at(4))?;
    }
    broker.sign_out(session)?;
    assert!(broker.poll(at(5))?.refuse.is_empty());
    assert!(start.elapsed() < Duration::from_secs(60));
    Ok(())
}

/// Work for each request that grew with the token's permissions would take over a minute.
#[test]
fn fifty_thousand_requests_for_different_permissions_share_one_token() -> Result<(), Box<dyn Error>> {
    const COUNT: usize = 50_000;
    let grant = |access_tokens| Grant { account: "ann".into(), access_tokens, renewal_token: None };
    let mut broker = Broker::new(&Settings { prompt_delay: Micros(0), ..Settings::with_defaults() })?;
    let session = broker.sign_in(&grant(vec![]), at(0))?;
    for file in 0..COUNT {
        broker.request(session, &access(&[&format!("file-{file}")], 1), Mode::Interactive)?;
    }
    let prompt = broker.poll(at(0))?.prompt.remove(0);
    let token = AccessToken { label: "a".into(), access: prompt.access, expires_at: at(3600) };

    let start = Instant::now();
    broker.prompt_ended(&prompt.id, &PromptOutcome::Granted(grant(vec![token])), at(1))?;
    assert_eq!(broker.poll(at(1))?.resume.len(), COUNT);
    assert!(start.elapsed() < Duration::from_secs(20), "it took {:?}", start.elapsed());
    Ok(())
}

/// A poll mustn't look again at the requests that keep their last retry, though there's an older token for them.
#[test]
fn two_hundred_thousand_rejected_requests_are_rescued_by_one_extension() -> Result<(), Box<dyn Error>> {
    const COUNT: usize = 200_000;
    let start = Instant::now();
    let mail = access(&["mail"], 1);
    let token = |label: &str, expiry| AccessToken { label: label.into(), access: mail.clone(), expires_at: at(expiry) };
    let grant = |access_tokens| Grant {
        account: "ann".into(),
        access_tokens,
        renewal_token: Some(RenewalToken { label: "r1".into(), access: mail.clone(), is_single_use: false }),
    };

    let mut broker = Broker::new(&Settings { max_retries: 1, ..Settings::with_defaults() })?;
    let session = broker.sign_in(&grant(vec![token("a1", 3600), token("a2", 3500)]), at(0))?;
    for _ in 0..COUNT {
        broker.request(session, &mail, Mode::Interactive)?;
    }
    let sent = broker.poll(at(1))?.resume;
    let mut renewals = vec![];
    for resume in &sent {
        broker.rejected(&resume.request, &resume.token, &Rejection::InvalidToken)?;
        renewals.extend(broker.poll(at(2))?.renew);
    }
    assert_eq!((sent.len(), renewals.len()), (COUNT, 1));

    broker.renewal_ended(&renewals[0].id, &RenewalOutcome::Granted(grant(vec![token("a1", 7200)])), at(3))?;
    assert!(broker.poll(at(3))?.resume == sent);
    assert!(start.elapsed() < Duration::from_secs(60));
    Ok(())
}

/// Making this record takes milliseconds, so a poll that made one for each request would take an hour.
#[test]
fn two_hundred_thousand_requests_cost_a_large_record_one_save() -> Result<(), Box<dyn Error>> {
    const COUNT: usize = 200_000;
    let start = Instant::now();
    let mail = access(&["mail"], 1);
    let token = |number| AccessToken { label: format!("a{number}"), access: mail.clone(), expires_at: at(3600) };
    let grant =
        |count| Grant { account: "ann".into(), access_tokens: (0..count).map(token).collect(), renewal_token: None };

    let mut broker = Broker::saving(&Settings::with_defaults())?;
    let session = broker.sign_in(&grant(2), at(0))?;
    broker.sign_in(&grant(50_000), at(0))?;
    let record = broker.poll(at(0))?.save.unwrap().record;
    let mut broker = Broker::restore(&record, &Settings::with_defaults(), at(1))?;

    let (mut sent, mut saves) = (vec![], 0);
    let mut poll = |broker: &mut Broker| -> Result<_, Box<dyn Error>> {
        let actions = broker.poll(at(2))?;
        if let Some(save) = actions.save {
            broker.save_ended(save.id, SaveOutcome::Stored, at(2))?;
            saves += 1;
        }
        assert!(broker.is_safe_to_quit()? && start.elapsed() < Duration::from_secs(60));
        Ok(actions.resume)
    };
    for _ in 0..COUNT {
        broker.request(session, &mail, Mode::Interactive)?;
        sent.extend(poll(&mut broker)?);
    }
    for resume in &sent {
        broker.rejected(&resume.request, &resume.token, &Rejection::InvalidToken)?;
        assert_eq!(poll(&mut broker)?.len(), 1);
        broker.finish(&resume.request)?;
        poll(&mut broker)?;
    }
    assert_eq!((sent.len(), saves), (COUNT, 1));
    Ok(())
}
