# Reviews

## 2027-01-08, at 93be18b
Three bugs were found, two of them in the threaded Rust client. None is in the broker's timeout.

Tried, from a Rust caller that isn't committed:
- The timeout's edge, late reports, repeated wakes, a clock set back, and each delay at and past its limit.
- A sign-in during a renewal that's then granted, denied or unspent, and renewals during a prompt.
- Empty, NUL, non-ASCII and 5 MB labels through a restart, and 20,000 sessions or tokens.
- The threaded client with a slow store, a restart while busy, and many renewals at once.
- About 20,000 random runs of 400 steps, with timeouts, sleep, failed saves and crashes, checked against
  a separate model. Cancels came on time, no single-use token went out again once spent, and no request
  was left waiting. A crash can lose the unsaved denial of a reusable token, which is then tried again.

### Bugs
Settings are the defaults unless given, and expiries are in brackets, in seconds.

**1. A dropped client's save overwrites newer ones, so a token is spent twice or a sign-out is undone.**
- Input: one process starts three clients in turn by `Client::start_with_store`, with one `FakeServer`
  and the same `Arc` of a store. Ann signs in to the first, and that's stored. Bob signs in, and that
  one `Store::replace` takes 3 s before it writes. The client is dropped at once, with no
  `prepare_to_quit`. The second starts 0.1 s later. The server revokes the access tokens, and a call of
  Ann's renews and succeeds. After 4 s `prepare_to_quit` returns true, and that client is dropped. The
  third makes a background call for Ann.
- Right: it's served, with no replay, or else the second client waits or refuses to start. NOTES.md's
  rule 11 holds "whenever a client that saves stops", and rule 13 after a safe quit. README.md allows
  one user of a store at a time, and no two `Client`s ever existed together.
- Seen: the spent token is sent again (`replays` is 1), so the server signs everybody out, and the call
  gets `SignInNeeded`. If Ann instead signs out in the second client, the third lists her session and
  serves her call, against rule 12. There's no replay if the first client waits in `prepare_to_quit`.

**2. A sign-in that widens a single-use token is lost if that token is in a renewal.**
- Input: Ann signs in at 0 s with a1 (3600) and the single-use r1, both for mail. An interactive request
  for pay opens a prompt at 3531 s, and the early renewal starts at 3540 s. At 3541 s the prompt grants
  just r1, now for mail and pay. At 3542 s the renewal is reported `NotSpent`.
- Right: the request waits, and r1 is renewed for mail and pay. NOTES.md says that a sign-in that changes
  only what the token allows overtakes a renewal, and rule 7 allows no prompt where a renewal would do.
  That's what happens if r1 is reusable, or if the two reports come in the other order. The rule that a
  spent token stays spent doesn't excuse it, since r1 was never used.
- Seen: the request is refused with `NotGranted` at 3541 s. At 3543 s r1 is renewed for mail alone, and a
  new request for pay prompts again.

**3. The threaded client cancels renewals that were answered in time, if very many end together.**
- Input: the timeout is 30 s and `wake_delay` is 0. After `sleep`, 10,000 sessions sign in with expired
  access tokens. Then comes `wake`, and every `Backend::renew` returns new tokens within 0.4 s.
- Right: none is cancelled. That's rule 15, and README.md tells a client to report the replies that it
  has before it polls.
- Seen: 6,369 were cancelled, and of 100 sessions sampled, 63 got `SignInNeeded`. With a timeout of 1 s,
  about 2,400 of 3,000 were cancelled, and none of 1,000. So a desktop is unlikely to meet this.

### For the owner to decide
Each of these was seen, follows a written rule or a known limit, and could hurt a user.
- **A timeout costs a single-use token,** though the ticket says to try again. A grant or a `NotSpent`
  that comes 1 s after the cancel is dropped, and the user has to sign in. This is NOTES.md's open
  question, and all of the threaded client's tokens are single-use.
- **A request can fail while the user is still at its prompt.** If the server wants a newer sign-in, each
  early renewal sends the request out again, to be turned away. With 60 s tokens, it got
  `TooManyRejections` 69 s after the prompt opened.
- **A sign-in that strengthens the same access token doesn't serve the request that prompted,** if the
  server had wanted more of that token. It gets `NotGranted`, though the token now allows it.
- **An old renewal's denial kills a reusable token that a sign-in has since widened.** The request that
  the user just signed in for gets `NotGranted`.
- **A sign-in's narrower renewal token replaces a wider one,** which costs another sign-in later.
- **A crash can cost a sign-in, or undo a sign-out.** After a restart from the save before a renewal, Ann
  had to sign in though her token was never sent. A session whose sign-out wasn't yet stored came back.
- **A restart forgets all but 1,000 spent tokens.** After 1,001 renewals, a sign-in that brought the first
  token had it sent again.
- **Quitting stops the timeout.** With a timeout of 0.2 s, a hung renewal held `prepare_to_quit` for all
  of its 2 s of patience, and it returned false.
- **Going offline is slow with very many saved sessions.** 20,000 `NotSpent` reports took 11 s, against
  8 ms in a broker that doesn't save. 2,000 took 0.1 s.
