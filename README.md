# Access token renewal broker
This is a library for a Rust program whose requests share short-lived access tokens. If several
requests try to renew the same session at once, a server may sign the user out. The broker prevents
that. It picks a suitable token for each request, renews tokens early, has requests wait for one shared
renewal, and combines their prompts when the user has to sign in again. It can also tell you what to
save, so that the user stays signed in over a restart.

Your program, the *client*, keeps the secrets, the network, the disk and the clock. The broker sees only
*labels*, which are your names for the secrets.

## Run the demo
```sh
stet release --lib rust broker.stet -o dist/rust
cargo run --offline --manifest-path hosts/rust/Cargo.toml
```

The demo sends bursts of 50 requests from 50 threads, and prints what each burst cost. A revoked token
costs one renewal, a stronger sign-in costs one prompt, and a restart costs neither.

## Use it
Add `stet_broker = { path = "…/dist/rust" }` to your crate's dependencies. Report what happens, then
call `poll` and do what it returns.

```rust
use std::time::{Duration, SystemTime};
use stet_broker::*;

fn main() -> Result<(), Box<dyn std::error::Error>> {
    let now = SystemTime::now();
    let mail = Access { permissions: ["mail".to_string()].into(), strength: 1 };
    let grant = |access_tokens, label: &str| Grant {
        account: "ann".into(),
        access_tokens,
        renewal_token: Some(RenewalToken { label: label.into(), access: mail.clone(), is_single_use: true }),
    };

    // The client starts with just a stored renewal token. Two requests share one renewal.
    let mut broker = Broker::new(&Settings::with_defaults())?;
    let session = broker.sign_in(&grant(vec![], "renewal-1"), now)?;
    broker.request(session, &mail, Mode::Interactive)?;
    broker.request(session, &mail, Mode::Background)?;
    let renewals = broker.poll(now)?.renew;
    assert_eq!(renewals.len(), 1);

    // It sends the secret behind "renewal-1", and reports the reply. Both requests resume.
    let token = AccessToken { label: "access-1".into(), access: mail.clone(), expires_at: now + Duration::from_secs(3600) };
    broker.renewal_ended(&renewals[0].id, &RenewalOutcome::Granted(grant(vec![token], "renewal-2")), now)?;
    let resumed = broker.poll(now)?.resume;
    assert_eq!(resumed.len(), 2);
    for resume in resumed {
        assert_eq!(resume.token, "access-1");
        broker.finish(&resume.request)?;
    }
    Ok(())
}
```

| `poll` returns | The client | And then reports |
|-|-|-|
| `resume` | sends the request with that token | `finish`, or `rejected` |
| `refuse` | fails the request | |
| `cancel_renewal` | stops that renewal, which has timed out | |
| `renew` | exchanges the renewal token | `renewal_ended`, even after a failure or a panic, unless it's cancelled |
| `prompt` | asks the user to sign in | `prompt_ended` |
| `close_prompt` | takes the prompt off the screen | |
| `save` | stores the record and the listed labels' secrets | `save_ended`, even after a failure |
| `next_poll` | polls again at that time | |

You also report `sign_in`, `sign_out`, `sleep` and `wake`. [src/messages.stet](src/messages.stet)
describes each message, [src/settings.stet](src/settings.stet) the settings, and [NOTES.md](NOTES.md) the
finer rules. [hosts/rust/src/lib.rs](hosts/rust/src/lib.rs) is a threaded client that you can start from.

The broker relies on you for these things:
- Use one broker for the whole program.
- Give the same secret the same label, over restarts too, and different secrets different ones. Once
  you've carried out a poll's actions, you can erase the secrets that aren't in `labels_in_use`.
- Report `NotSpent` only if the token certainly wasn't used. When in doubt, report `Unknown`. That's a
  lost reply, after which a reusable token is tried again, but a single-use one isn't.
- Report each rejection once, since a request can go out again with the same token.
- Give expiry times by your own clock, and cap a huge one. A call fails, and reports nothing, if a time
  is more than 18,000 years from 1970.
- Call `finish` on a request that you stop waiting for, since the broker never times one out.

### Time out a renewal that hangs
By default the broker waits for a renewal however long it takes. To limit that, set `renewal_timeout` to
more than zero.

```rust
use stet_broker::{stet::Micros, Broker, Settings};

let settings = Settings { renewal_timeout: Some(Micros(30_000_000)), ..Settings::with_defaults() }; // 30 s
let broker = Broker::new(&settings).unwrap();
```

When the time is up, the next poll lists the renewal in `cancel_renewal`. Stop that exchange before you
start any in `renew`. A reply counts until that poll, so report the replies that you have before you poll.

### Stay signed in
A broker from `Broker::new` saves nothing, so if you store a single-use token yourself, remove it before
you send it. To have the broker say what to save, start with `Broker::saving` if nothing is stored, and
otherwise with `Broker::restore`, which fails if the record is damaged. `open_sessions` then lists who's
signed in.

- For each `save`, replace all that you'd stored, all or nothing. Report `Stored` only once that would
  survive a power cut, and `Failed` only once the write can no longer land.
- A single-use token is saved as spent before it's sent. That save leaves its label out, but keep its
  secret in memory.
- To quit, report `sleep`, and go on polling and reporting until `is_safe_to_quit`.
- Let only one broker use a store at a time, and let its last save end before the next one loads the
  store. Never restore an older copy.
- Only session ids last over a restart. Don't report an old broker's other ids to a new one.

The threaded client does this in `Client::start_with_store` and `prepare_to_quit`. Dropping its last
clone waits for any save that's under way, however long that takes.

## What you can rely on
### What's proved
The claims in [broker.stet](broker.stet) prove these rules for one broker, with any settings and any
order of calls. They take your word for labels, accounts, times and outcomes, and for which tokens are
single-use.

- **One renewal.** A session doesn't renew again until its last renewal is reported or cancelled.
- **Spent once.** A single-use token is never handed out again, to any session, unless you report that
  it wasn't spent.
- **Replacements are safe.** A rejection can only discard the token that the request went out with, and
  not even that one if the server has since given it a later expiry.
- **Signed out stays out.** The poll after a sign-out refuses the session's requests and closes its
  prompt. No late reply brings anything back.
- **Same account.** A request only goes out under its session's account, with a token that was granted
  to that session for that account.
- **Suitable token.** A request's token hasn't expired, and allows all that the request needs, including
  whatever the server has demanded of it since.
- **No needless wait.** Unless you finish it, a request only stops waiting by being resumed or refused,
  once. It isn't left waiting when a fresh token that it may use has arrived, except to keep its last
  retry for a renewal.
- **One prompt at a time.** A session never has two prompts open, and each asks for enough to serve an
  interactive request that's waiting.
- **No endless renewal.** With a timeout set and the machine awake, the broker asks to be polled by the
  time that a renewal is overdue, and then cancels it.
- **In time is safe.** A renewal is never cancelled before its time is up, or once you've reported it.
- **Limited retries.** A request is sent again at most `max_retries` times.
- **One more try.** A request goes out again with a rejected token at most once, and only if the server
  called that token invalid and has since given it a later expiry.
- **A retry for the renewal.** If invalid tokens leave a request one retry before it has tried a new
  token, it keeps that retry for one, as long as there's a renewal to wait for. Which replies make it
  give up on renewals is only tested.
- **No retry on an old sign-in.** If the server wants more of a held token that already seems to allow
  the request, that request only goes out again with a token from a later sign-in. Working out which
  sign-in a token comes from is only tested.
- **Spent once, over a crash.** A broker that saves only hands out a single-use token when every record
  that could be on disk counts it as spent. Restoring gives back just what was saved.
- **Signed out, over a restart.** A record made after a sign-out never brings that session back.
- **Safe to quit.** The broker only calls it safe when no open session is renewing with a single-use
  token, and, if it saves, the disk has just the open sessions and their tokens.

It's also proved that no renewal or prompt starts between `sleep` and `wake`, and that no index or sum
can go wrong. The exceptions are the 64-bit counters and one lookup, which are checked at run time.

### What's only tested
- **No needless prompt.** Nobody is prompted or refused when a quiet renewal could do the job, apart from
  the limits below. Two parts are proved: being offline never makes a request give up on renewals, and a
  sign-in's renewal token is open to each waiting request that it allows.
- **A dropped client is done.** Once the threaded client is dropped, another can safely use its store.
  Nothing about that client is proved, and neither is a whole run through crashes and restarts.
- A request that has no token gets a renewal or a prompt, and in the end an answer.
- The least powerful token is picked, requests keep their order, and a burst of them shares a prompt.
- Early renewals, backoff and the other delays keep their times, and a failed renewal is tried again.
- A save comes when it's owed, it does become safe to quit, and a damaged record is refused.

Besides example tests, random runs play an unruly server, user, disk and clock against the broker. The
threaded client is tested with up to 64 callers or 10,000 renewals at once. `stet prove` checks the
proofs, and `stet test --scripts` runs the tests. `slow/renewals.sh` has one more, for an idle machine.

## Limits
### The user may have to sign in again
- A lost reply or a timeout costs a single-use token, even if a reply comes just afterward. So choose a
  timeout that a slow reply won't reach, and give up on connecting sooner, while you can still report
  `NotSpent`. A clock that jumps forward can time a renewal out at once.
- A crash costs a single-use token, from the save before its renewal until the save after it.
- A sign-in's renewal token replaces the old one, even if it allows less.
- If a sign-in widens a renewal token during that token's renewal, the wider access is lost when the
  token is single-use, or when the renewal is then denied.
- If the server wanted more of an access token, a sign-in that only strengthens that same token doesn't
  serve the request, which is refused with `NotGranted`.
- After the clock is set back, a token that the server has extended may not look extended, and a late
  rejection then discards it.
- If two sessions share a single-use token, signing out the one that's renewing costs the other that token.

### A request may fail or wait
- When the server wants a newer sign-in, a request may use up retries before it reaches a prompt. The
  default of three is enough, unless other rejections or sign-ins come meanwhile. With fewer, it may be
  refused with `TooManyRejections` instead.
- A request that needs a renewal waits, with no prompt, for as long as the server's replies have no live
  access token. With a single-use token, it also waits for as long as saves fail, as on a full disk.
- Nothing times out between `sleep` and `wake`, so a renewal that hangs can hold up quitting.
- A `renewal_gap` of zero never backs off, so an offline client retries without a pause.

### A restart may forget
- A crash can lose a sign-in, a sign-out or a denial that isn't yet stored. A lost session's id may then
  be given to a new one.
- A running broker remembers every spent label, but a record keeps only the latest 1,000 and any that a
  session holds. A new broker will send a forgotten token if it's given that again.

### Very many sessions are slow
- In a broker that saves, 2,000 `NotSpent` reports at once take under 0.1 s, but 20,000 take several seconds.
- The threaded client starts a thread for each renewal, and that counts against the timeout. For 3,000
  it takes about 0.1 s, or seconds on an overloaded machine.

### The threaded client has limits of its own
- It treats every renewal token as single-use.
- A call that's refused with `SignedOut` may still have run on the server, even just after `sign_out`.
- It doesn't wait for a cancelled exchange to stop, so a slow backend can have two going for one session.
- Renewal ids repeat after a restart, so a `Backend` that outlives its client has to forget old cancels.
