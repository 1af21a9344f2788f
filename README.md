# Access token renewal broker
A library for a Rust client whose requests share short-lived tokens. It picks a suitable token,
renews early, parks requests behind one renewal, and combines prompts for a stronger sign-in. It
sees only labels: the client keeps the secrets, the network, the disk and the clock. It can also say
what to save and when, so that the user stays signed in over a restart or a crash.

## Build it and run the demo
```sh
stet release --lib rust broker.stet -o dist/rust
cargo run --offline --manifest-path hosts/rust/Cargo.toml
```

The demo sends bursts of 50 requests from 50 threads. A revoked token costs one renewal, and a
stronger sign-in one prompt. A restart costs neither. In your own crate, add
`stet_broker = { path = "…/dist/rust" }`.

## Use it
Report what happens, then call `poll` and do what it returns.

```rust
use std::time::{Duration, SystemTime};
use stet_broker::*;

fn main() -> Result<(), Box<dyn std::error::Error>> {
    let now = SystemTime::now();
    let mail = Access { permissions: ["mail".to_string()].into(), strength: 1 };
    let grant = |access_tokens, label: &str| Grant {
        account: "ann".into(),
        access_tokens,
        renewal_token: Some(RenewalToken { label: label.into(), access: mail.clone(), is_single_use: true }),
    };

    // The client starts with just a stored renewal token. Two requests share one renewal.
    let mut broker = Broker::new(&Settings::with_defaults())?;
    let session = broker.sign_in(&grant(vec![], "renewal-1"), now)?;
    broker.request(session, &mail, Mode::Interactive)?;
    broker.request(session, &mail, Mode::Background)?;
    let renewals = broker.poll(now)?.renew;
    assert_eq!(renewals.len(), 1);

    // It sends the secret behind "renewal-1", and reports the reply. Both requests resume.
    let token = AccessToken { label: "access-1".into(), access: mail.clone(), expires_at: now + Duration::from_secs(3600) };
    broker.renewal_ended(&renewals[0].id, &RenewalOutcome::Granted(grant(vec![token], "renewal-2")), now)?;
    let resumed = broker.poll(now)?.resume;
    assert_eq!(resumed.len(), 2);
    for resume in resumed {
        assert_eq!(resume.token, "access-1");
        broker.finish(&resume.request)?;
    }
    Ok(())
}
```

| `poll` returns | The client | And then reports |
|-|-|-|
| `resume` | sends the request with that token | `finish`, or `rejected` |
| `refuse` | fails the request | |
| `cancel_renewal` | stops that renewal, which has timed out | |
| `renew` | exchanges the renewal token | `renewal_ended`, even after a failure or a panic, unless it's cancelled |
| `prompt` | asks the user to sign in | `prompt_ended` |
| `close_prompt` | takes the prompt off the screen | |
| `save` | stores the record and the listed labels' secrets | `save_ended`, even after a failure |
| `next_poll` | polls again at that time | |

It also reports `sign_in`, `sign_out`, `sleep` and `wake`. [src/messages.stet](src/messages.stet)
describes each message, [src/settings.stet](src/settings.stet) the timing, and [NOTES.md](NOTES.md)
the finer rules. [hosts/rust/src/lib.rs](hosts/rust/src/lib.rs) is a threaded client to start from.

The broker relies on the client for these:
- Use one broker for the whole program. One from `Broker::new` remembers spent tokens only in memory,
  so with that, remove a single-use token from any store on disk before you send it.
- Give the same secret the same label, over restarts too, and different secrets different ones.
  Secrets that aren't in `labels_in_use` can be erased from memory, once the last poll's actions have
  been carried out.
- Report `NotSpent` only if the token certainly wasn't used. When in doubt, it's `Unknown`.
- Report each rejection once. A request can go out again with a token that's been extended, and a
  second report of the old rejection would then be taken for a new one.
- Give expiry times by your own clock, as now plus the token's lifetime. Cap a huge one: a call with
  a time more than 18,000 years from 1970 returns an error, and reports nothing.
- Call `finish` on a request that you stop waiting for, since the broker never times one out.

## Time out a renewal that hangs
By default the broker waits for a renewal however long it takes. To limit that, set `renewal_timeout`.
Starting or restoring a broker fails if it's zero or less.

```rust
use stet_broker::{stet::Micros, Broker, Settings};

let settings = Settings { renewal_timeout: Some(Micros(30_000_000)), ..Settings::with_defaults() }; // 30 s
let broker = Broker::new(&settings).unwrap();
```

- The time runs from the poll that starts the renewal, and `next_poll` is no later than its end. The
  first poll from then on lists the renewal's id in `cancel_renewal`. Stop that exchange before you
  start any in `renew`.
- A report that comes before that poll counts, however late, and one after it changes nothing. So
  report the replies that you have before you poll.
- A reusable token is tried again after the usual gap, and its requests go on waiting.
- **A single-use token isn't tried again,** since the server may have used it. As after any lost reply,
  the user signs in again once the access tokens run out. So choose a timeout that a slow reply won't
  reach, and give up on connecting sooner than that, while you can still report `NotSpent`.
- Nothing times out between `sleep` and `wake`, even if you reported sleep in order to quit. The time
  begins again at a wake, or if the clock is set back to before it began.

The threaded client passes each cancel to `Backend::cancel_renewal`, with the id that it gave
`Backend::renew`. Each runs on its own thread, so it doesn't wait for the exchange to stop. All of its
renewal tokens are single-use. It reports every reply that has reached it before each poll, however
many there are.

## Stay signed in
Start with `Broker::saving(&settings)` if nothing is stored, and otherwise with
`Broker::restore(&record, &settings, now)`, which fails if the record is empty, cut short or damaged.
`open_sessions` then lists who's signed in. A broker from `Broker::new` never gives a save.

- For each `save`, replace all that you'd stored with its record and its labels' secrets, all or
  nothing. Report `Stored` only once that would survive a power cut, and `Failed` only once the write
  can no longer land.
- A single-use token is saved as spent before its renewal starts, so that save leaves its label out.
  Keep its secret in memory, as `labels_in_use` says. While saves fail, that renewal waits.
- To quit, report `sleep` so that no renewal starts, and go on polling and reporting until
  `is_safe_to_quit`.
- Let only one broker use a store at a time, and restore only what's on disk, never an older copy.
  Let an old broker's last save end before you load the store for a new one.
- Only session ids last over a restart. Don't report an old broker's requests, renewals, prompts or
  saves to a new one.

The threaded client does this in `Client::start_with_store` and `prepare_to_quit`. **Dropping its last
clone waits** until any save that's under way has succeeded, failed or panicked, however long that
takes. Once the drop has returned, another client can start on that store.

## Limits
- A sign-in's renewal token replaces the old one, even if it allows less. The user is then prompted
  for what only the old one allowed.
- A sign-in that widens a single-use token during its renewal is ignored for that token, even if the
  renewal then ends as `NotSpent`. A request that needed the wider one is refused, or prompts again.
- With too few retries, a request that needs a newer sign-in gets `TooManyRejections` and no prompt. It
  spends one on the latest sign-in's token, if that's later than the one that it went out with, and
  needs one left for the prompt's. So a `max_retries` of 0 never reaches a prompt, and 1 may not. 2 is
  enough, unless a still later sign-in brought only a renewal token for it, which takes the default of 3.
  Any other rejection costs one more, and so can a sign-in that comes meanwhile.
- The threaded client starts a thread for each renewal, and the time for that counts against the
  timeout. For 3,000 at once it's about 0.1 s, but it can be seconds on an overloaded machine.
- A crash during a renewal can cost a sign-in. A single-use token is lost from the save before its
  renewal until the save after it.
- A crash can lose a sign-in or a sign-out that isn't yet stored. A lost session's id may then be
  given to a new one.
- Older spent labels are forgotten over a restart. A record keeps the latest 1,000, and any that an
  open session holds, and a broker that doesn't save keeps none. A new broker will send a forgotten
  token that it's given again.

## What's proved
The claims are in [broker.stet](broker.stet), and hold for any settings and any order of calls on
one broker:
- **One renewal.** A session is never told to renew again until its renewal's end has been reported,
  or a poll has cancelled it.
- **Cancelled on time, and only then.** A poll cancels just the open sessions' unreported renewals
  whose time is up, once each, and none during sleep or with no timeout. A later report of one changes
  nothing. A renewal's time begins at the poll that starts it, and only begins again at a wake or when
  the clock is set back to before it began. While the machine is awake, `next_poll` is no later than
  the end of that time.
- **Spent once.** A single-use token is never handed out again, to any session, unless the client
  reported that it wasn't spent. A denied token counts as spent too, unless the denial was reported
  after a sign-out or a cancel.
- **Replacements are safe.** An open session only loses an access token in two ways. An `InvalidToken`
  rejection discards the one that the request went out with, unless its life has been extended since.
  A grant displaces one that's at or near its expiry, that it repeats, or for which it brings another
  with the same access and as long a life. If a sign-in has replaced the renewal token, the old
  renewal's reply displaces nothing. `labels_in_use` lists every token that's held and unspent. But a
  renewal token that's spent or denied is lost to every session, even if a sign-in has just granted it
  again.
- **Signed out stays out.** A signed-out session's id never comes back, and its late replies and
  rejections change nothing. The next poll refuses its unfinished requests and closes its prompt. No
  poll resumes a request, starts a renewal or opens a prompt for it again.
- **Same account.** A session's account never changes, and its requests and prompts only go out
  under that account. Its requests and renewals only use tokens that were granted to that session
  for that account.
- **Suitable token.** A request's token hasn't expired, and allows both what it asked for and all
  that the server has demanded of it since.
- **One more try.** A request goes out again with a token that was rejected for it at most once in
  all, and only if that token was called invalid and a later grant has extended its life.
- **No retry on an old sign-in.** A rejection is a *challenge* just if it wants more of a token that's
  still held, and already seems to allow it all. Whatever is rejected later, the request then only goes
  out with tokens from a later sign-in than that token had when it was sent. Which sign-in a token
  stems from, and that sign-ins are numbered in the order that they happen, is only tested.
- **A sign-in's renewal token counts.** When a sign-in brings an unspent renewal token, each waiting
  request that it allows may be renewed, even if it had given up on renewals. A reply whose sign-in is
  too old for a request never makes it give up. That it then gets its renewal is only tested.
- **A retry for the renewal.** A token is new for a request if it was granted after the request
  first went out. When a rejection as invalid leaves one retry, and no new token has been tried, that
  retry is kept for one. It only goes on an older token if there's no suitable new one, and no renewal
  to wait for. That means that the session has no usable renewal token for it from a recent enough
  sign-in, or that a granted renewal has made the request give up. Being offline never makes it give up.
  Which granted renewals do is only tested.
- **One answer.** Only a waiting request is resumed: never one that's finished, refused or already
  out, and never for more than `max_retries` retries. Unless it's finished, a request only stops
  waiting by being resumed or refused, exactly once.
- **A token that's there is used.** After a request is made or rejected, or its session gets a new
  token, the next poll resumes it if it's still waiting, has a retry left, and a suitable token is
  held that's not yet within `expiry_margin` of its end. That includes an extended token that it may
  try again. But a request that keeps its last retry may pass over older tokens to wait for a renewal,
  and a challenged one passes over all whose sign-in is too old. A restored token keeps the margin that
  it was saved with.
- **One prompt at a time.** A session gets no other prompt until the last one's end has been
  reported, and each asks for enough to serve an interactive request that's waiting.
- **Sleep.** No renewal or prompt starts between `sleep` and `wake`.

These are for a broker that saves. The records that *could be on disk* are the last one that was
reported stored, or else the one that it started from, and each that it has given since.
- **Spent on disk first.** A single-use token is only handed out when every record that could be on
  disk counts it as spent.
- **A save is up to date.** Its record has just the open sessions, with their ids, accounts, tokens
  and times. It counts each spent token that they hold as spent, and the save lists the label of
  each token that isn't counted as spent. No save is given while another is under way, and a
  repeated or unknown report changes nothing.
- **Restoring gives what was saved.** A record reads back as it was written. The restored broker has
  just its sessions, their tokens and its spent labels, and gives no session id from before it was
  made. So a record made after a sign-out never brings that session back.
- **Safe to quit.** It's only called safe when no open session is renewing with a single-use token,
  and every record that could be on disk has just the open sessions and their tokens, and counts no
  unspent token as spent.

The proofs stop at the library's calls. They take the client's word for labels, accounts, times,
outcomes and which tokens are single-use. Each is about one broker, so a whole run through crashes
and restarts is only tested. So is the threaded client.

No index or sum can go wrong, apart from the 64-bit counters of ids and grants. Those, and one lookup,
are checked at run time.

## What's only tested
- A request that has no token gets a renewal or a prompt, and in the end an answer.
- Nobody is prompted, and no request is refused, when a quiet renewal could do the job, apart from
  the limits above and the cases that [REVIEWS.md](REVIEWS.md) leaves for the owner to decide.
- A request that keeps its last retry stops waiting, and takes an older token, once renewal fails it.
- The least powerful token is picked, and requests keep their order.
- A challenged request tries the latest sign-in first, and reaches its prompt if it has enough retries.
- A burst of requests shares a prompt, and a renewal doesn't displace a newer sign-in's token.
- Early renewal, backoff, the delays and `next_poll` keep their times, under several settings.
- After a timeout, a reusable token is tried again after the usual gap, and its requests wait for that.
  Those that waited for a single-use token stop waiting for it, in every session.
- `Broker::saving` uses the settings that it's given, and a save lists no label that its record doesn't
  need, such as a signed-out session's.
- A save comes when it's owed and only then, a renewal that waited for one starts, and it does become
  safe to quit.
- A record keeps the latest 1,000 spent labels, and one that's cut short or damaged is refused.
- Restoring counts as a wake, sessions are listed oldest first, and they answer as they would have.

There are example tests, and random runs with random settings, grants of several tokens, echoed and
shared tokens, late, repeated and wrong replies, and a clock that jumps. A second random run adds
failed saves, and crashes that restart from any record that could be on disk. A third revokes all of
a session's access tokens, and has one renewal serve every request. The first two are also run with a
renewal timeout. In a fourth, the server keeps wanting newer sign-ins, and every request is served.

The Rust client is only tested, with up to 64 callers or 10,000 renewals at once, with a panic in each
function that it's given, and with clients that are dropped at random during slow or failing saves.
`slow/renewals.sh` has one more test, which needs a machine that isn't busy. Parking, resuming and
finishing 200,000 requests, with a poll after each report, takes about a second.
