# Access token renewal broker
A library for a Rust client whose requests share short-lived tokens. It picks a suitable token,
renews early, parks requests behind one renewal, and combines prompts for a stronger sign-in. It
sees only labels: the client keeps the secrets, the network and the clock.

## Build it and run the demo
```sh
stet release --lib rust broker.stet -o dist/rust
cargo run --offline --manifest-path hosts/rust/Cargo.toml
```

The demo sends bursts of 50 requests from 50 threads. A revoked token costs one renewal, and a
stronger sign-in one prompt. In your own crate, add `stet_broker = { path = "…/dist/rust" }`.

## Use it
Report what happens, then call `poll` and do what it returns.

```rust
use std::time::{Duration, SystemTime};
use stet_broker::*;

fn main() -> Result<(), Box<dyn std::error::Error>> {
    let now = SystemTime::now();
    let mail = Access { permissions: ["mail".to_string()].into(), strength: 1 };
    let grant = |access_tokens, label: &str| Grant {
        account: "ann".into(),
        access_tokens,
        renewal_token: Some(RenewalToken { label: label.into(), access: mail.clone(), is_single_use: true }),
    };

    // The client starts with just a stored renewal token. Two requests share one renewal.
    let mut broker = Broker::new(&Settings::with_defaults())?;
    let session = broker.sign_in(&grant(vec![], "renewal-1"), now)?;
    broker.request(session, &mail, Mode::Interactive)?;
    broker.request(session, &mail, Mode::Background)?;
    let renewals = broker.poll(now)?.renew;
    assert_eq!(renewals.len(), 1);

    // It sends the secret behind "renewal-1", and reports the reply. Both requests resume.
    let token = AccessToken { label: "access-1".into(), access: mail.clone(), expires_at: now + Duration::from_secs(3600) };
    broker.renewal_ended(&renewals[0].id, &RenewalOutcome::Granted(grant(vec![token], "renewal-2")), now)?;
    let resumed = broker.poll(now)?.resume;
    assert_eq!(resumed.len(), 2);
    for resume in resumed {
        assert_eq!(resume.token, "access-1");
        broker.finish(&resume.request)?;
    }
    Ok(())
}
```

| `poll` returns | The client | And then reports |
|-|-|-|
| `resume` | sends the request with that token | `finish`, or `rejected` |
| `refuse` | fails the request | |
| `renew` | exchanges the renewal token | `renewal_ended`, even after a timeout |
| `prompt` | asks the user to sign in | `prompt_ended` |
| `close_prompt` | takes the prompt off the screen | |
| `next_poll` | polls again at that time | |

It also reports `sign_in`, `sign_out`, `sleep` and `wake`. [src/messages.stet](src/messages.stet)
describes each message, [src/settings.stet](src/settings.stet) the timing, and [NOTES.md](NOTES.md)
the finer rules. [hosts/rust/src/lib.rs](hosts/rust/src/lib.rs) is a threaded client to start from.

The broker relies on the client for these:
- Use one broker for the whole program. It remembers spent tokens only in memory, so remove a
  single-use token from any store on disk before you send it.
- Give the same secret the same label, and different secrets different ones. Secrets that aren't in
  `labels_in_use` can be erased, once the last poll's actions have been carried out.
- Report `NotSpent` only if the token certainly wasn't used. When in doubt, it's `Unknown`.
- Give expiry times by your own clock, as now plus the token's lifetime.
- Call `finish` on a request that you stop waiting for, since the broker never times one out.

## What's proved
For any order of calls on one broker:
- **One renewal.** A session is never told to renew again until its renewal's end has been reported.
- **Spent once.** A single-use token is never handed out again, to any session, unless the client
  reported that it wasn't spent.
- **Replacements are safe.** Reporting a rejection discards no token but the one that it names. A
  renewal's reply changes none of the session's tokens if a sign-in has replaced its renewal token.
- **Signed out stays out.** A signed-out session's id never comes back. Its late replies and
  rejections change nothing, and no later poll resumes a request or starts a renewal for it.
- **Same account.** A request only resumes under its own session's account, which never changes, and
  with an access token that was granted to that session for that account.
- **Suitable token.** That token hasn't expired, and allows what the request first asked for.

No index or sum can go wrong, apart from the 64-bit counters behind ids. One lookup is checked at run
time.

## What's only tested
The proofs say what never happens. That the right things do happen is tested: every request gets an
answer, nobody is prompted needlessly or twice at once, the least powerful token is picked, a
server's demand for more access is met, and early renewal, backoff and sleep keep their times. There
are example tests, and random runs with late, repeated and wrong replies and a clock that jumps.

The Rust client is only tested, with up to 64 threads at once. Parking, resuming and finishing
200,000 requests, with a poll after each report, takes about a second.
