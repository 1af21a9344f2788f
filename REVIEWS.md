# Reviews

## 2027-01-08, at 93be18b
Three bugs were found, two of them in the threaded Rust client. None is in the broker's timeout.

Tried, from a Rust caller that isn't committed:
- The timeout's edge, late reports, repeated wakes, a clock set back, and each delay at and past its limit.
- A sign-in during a renewal that's then granted, denied or unspent, and renewals during a prompt.
- Empty, NUL, non-ASCII and 5 MB labels through a restart, and 20,000 sessions or tokens.
- The threaded client with a slow store, a restart while busy, and many renewals at once.
- About 20,000 random runs of 400 steps, with timeouts, sleep, failed saves and crashes, checked against
  a separate model. Cancels came on time, no single-use token went out again once spent, and no request
  was left waiting. A crash can lose the unsaved denial of a reusable token, which is then tried again.

### Bugs
Settings are the defaults unless given, and expiries are in brackets, in seconds.

**1. A dropped client's save overwrites newer ones, so a token is spent twice or a sign-out is undone.**
- Input: one process starts three clients in turn by `Client::start_with_store`, with one `FakeServer`
  and the same `Arc` of a store. Ann signs in to the first, and that's stored. Bob signs in, and that
  one `Store::replace` takes 3 s before it writes. The client is dropped at once, with no
  `prepare_to_quit`. The second starts 0.1 s later. The server revokes the access tokens, and a call of
  Ann's renews and succeeds. After 4 s `prepare_to_quit` returns true, and that client is dropped. The
  third makes a background call for Ann.
- Right: it's served, with no replay, or else the second client waits or refuses to start. NOTES.md's
  rule 11 holds "whenever a client that saves stops", and rule 13 after a safe quit. README.md allows
  one user of a store at a time, and no two `Client`s ever existed together.
- Seen: the spent token is sent again (`replays` is 1), so the server signs everybody out, and the call
  gets `SignInNeeded`. If Ann instead signs out in the second client, the third lists her session and
  serves her call, against rule 12. There's no replay if the first client waits in `prepare_to_quit`.

**2. A sign-in that widens a single-use token is lost if that token is in a renewal.**
- Input: Ann signs in at 0 s with a1 (3600) and the single-use r1, both for mail. An interactive request
  for pay opens a prompt at 3531 s, and the early renewal starts at 3540 s. At 3541 s the prompt grants
  just r1, now for mail and pay. At 3542 s the renewal is reported `NotSpent`.
- Right: the request waits, and r1 is renewed for mail and pay. NOTES.md says that a sign-in that changes
  only what the token allows overtakes a renewal, and rule 7 allows no prompt where a renewal would do.
  That's what happens if r1 is reusable, or if the two reports come in the other order. The rule that a
  spent token stays spent doesn't excuse it, since r1 was never used.
- Seen: the request is refused with `NotGranted` at 3541 s. At 3543 s r1 is renewed for mail alone, and a
  new request for pay prompts again.

**3. The threaded client cancels renewals that were answered in time, if very many end together.**
- Input: the timeout is 30 s and `wake_delay` is 0. After `sleep`, 10,000 sessions sign in with expired
  access tokens. Then comes `wake`, and every `Backend::renew` returns new tokens within 0.4 s.
- Right: none is cancelled. That's rule 15, and README.md tells a client to report the replies that it
  has before it polls.
- Seen: 6,369 were cancelled, and of 100 sessions sampled, 63 got `SignInNeeded`. With a timeout of 1 s,
  about 2,400 of 3,000 were cancelled, and none of 1,000. So a desktop is unlikely to meet this.

### For the owner to decide
Each of these was seen, follows a written rule or a known limit, and could hurt a user.
- **A timeout costs a single-use token,** though the ticket says to try again. A grant or a `NotSpent`
  that comes 1 s after the cancel is dropped, and the user has to sign in. This is NOTES.md's open
  question, and all of the threaded client's tokens are single-use.
- **A request can fail while the user is still at its prompt.** If the server wants a newer sign-in, each
  early renewal sends the request out again, to be turned away. With 60 s tokens, it got
  `TooManyRejections` 69 s after the prompt opened.
- **A sign-in that strengthens the same access token doesn't serve the request that prompted,** if the
  server had wanted more of that token. It gets `NotGranted`, though the token now allows it.
- **An old renewal's denial kills a reusable token that a sign-in has since widened.** The request that
  the user just signed in for gets `NotGranted`.
- **A sign-in's narrower renewal token replaces a wider one,** which costs another sign-in later.
- **A crash can cost a sign-in, or undo a sign-out.** After a restart from the save before a renewal, Ann
  had to sign in though her token was never sent. A session whose sign-out wasn't yet stored came back.
- **A restart forgets all but 1,000 spent tokens.** After 1,001 renewals, a sign-in that brought the first
  token had it sent again.
- **Quitting stops the timeout.** With a timeout of 0.2 s, a hung renewal held `prepare_to_quit` for all
  of its 2 s of patience, and it returned false.
- **Going offline is slow with very many saved sessions.** 20,000 `NotSpent` reports took 11 s, against
  8 ms in a broker that doesn't save. 2,000 took 0.1 s.

## 2027-01-08, at 6f67cd6
The code is as it was for the review above, so its three bugs are still open. This one looked elsewhere,
and found two small ones. In each, a user who has just signed in is asked again. No token or data is lost.

Tried, from a Rust caller that isn't committed, on the crate that README.md's `stet release` builds:
- *Challenges*, where the server wants more of a token that already seems to allow the request. They
  came before, during and after a prompt, and with one to five tokens held.
- 30,000 random runs against an honest server that revokes tokens and wants newer sign-ins. No request
  was left waiting, and 12 of about 118,000 prompts were needless, all after a challenge. A twin broker,
  restarted about 52,000 times when idle and safe to quit, always gave the same actions.
- The threaded client with 32 callers and six accounts, through sign-outs, sleep, going offline, failed
  saves and 59 safe restarts. In about 745,000 calls there was no replay, wrong account or panic.
- Records that are blank, zeroed from some point, doubled or spliced from two saves. All were refused.
  Times before 1970, and 17,999 years either side of it, came through a restart.
- A million each of requests, sessions, restores and failed saves, and 100,000 renewals. Memory grew only
  with the renewals, by about 55 bytes for each spent label.

### Bugs
Settings are the defaults, strengths are 1, and expiries are in brackets, in seconds. The client polls
after each report and when it's told to.

**1. A sign-in that repeats the old access token doesn't count for a challenge that's reported after it.**
- Input: Ann signs in at 0 s with a1 (3600) and the single-use r1. Every token and need is mail. Two
  requests go out with a1 at 1 s. The first, which is interactive, is rejected with `Needs(mail)` at 2 s,
  and a prompt opens. At 4 s it grants a1 (3600) again and the single-use r2, whose renewal starts. At
  4.1 s the second request is rejected with `Needs(mail)`. At 5 s the renewal brings a2 (3600).
- Right: both wait, and resume with a2 at 5 s, after one prompt in all. NOTES.md prompts for a challenge
  "unless a newer sign-in has brought a renewal token", and rule 7 allows no prompt where a renewal would
  do. That's what happens if the prompt grants r2 alone.
- Seen: if the second request is a background one, it's refused with `SignInNeeded` at 4.1 s, while the
  renewal that would serve it is under way. If it's interactive, a second prompt opens at 4.3 s, and
  stays open after both requests have resumed.

**2. A challenged request ignores the renewal token from a prompt that was open for something else.**
- Input: Ann signs in at 0 s with a1 (3600) for mail, and no renewal token. An interactive request for pay
  opens a prompt at 1.2 s. An interactive one for mail goes out with a1 at 2 s, and is rejected with
  `Needs(mail)` at 3 s. At 4 s the prompt grants p1 (3600) for pay, and the single-use r1 for mail and pay.
- Right: r1 is renewed at 4 s, and the mail request waits for that, by the same two rules. That's what
  happens if the rejection is reported at 4.1 s. NOTES.md has a later request wait for the next prompt
  if this one doesn't cover it, but here it no longer needs one.
- Seen: no renewal starts, and a second prompt opens at 4.2 s. If Ann dismisses it, the request is refused
  with `Dismissed`, though r1 was never tried.

### For the owner to decide
Each of these was seen, follows a written rule or a known limit, and could hurt a user.
- **With four tokens that allow a request, a challenge never brings a prompt.** Ann signs in for mail, and
  three prompts add a permission each, which leaves four tokens that allow mail. The server then wants a
  newer sign-in for a mail request. It goes out with all four, and gets `TooManyRejections`, as does the
  next. One still failed just after a fresh sign-in for a fifth permission, whose token was never tried.
  This follows from the pick, and from the settled rule that no retry is kept when the server wants more.
  But it makes the request impossible until the old tokens expire, and is the one to look at first.
- **A full disk locks the user out.** With a single-use token and every save failing, an interactive
  request waited for 23 hours with no renewal, prompt or refusal.
- **So does a server whose replies have no live access token.** A request waited for a day, through 1,445
  renewals, and nobody was asked to sign in.
- **A clock that jumps forward cancels a renewal at once.** With a 30 s timeout and a jump of an hour, that
  cost a single-use token, and so a sign-in.
- **After the clock is set back, an extended token doesn't count as extended.** The clock went back two
  hours, a renewal extended a1 by an hour, and a late rejection then discarded it, in spite of rule 3.
  In a like case, the request caused two renewals and then a prompt.
- **Signing out one session can sign out another that shares its single-use token.** If the first was
  renewing, its `NotSpent` is dropped, so the second is prompted though the client was only offline.
- **A `renewal_gap` of zero never backs off.** Offline, 100,000 renewals were started at one instant.
- **In the threaded client, a call refused with `SignedOut` may have run on the server,** and its caller
  can't tell from the result. With 50 callers, a `send` also began after `sign_out` had returned in 10 of
  200 tries.
- **The threaded client can have two exchanges going for one session,** if the backend is slow to heed a
  cancel and the user signs in again meanwhile.
- **Renewal ids repeat after a restart.** A `Backend` that outlives its client was given the same id twice.
  If it remembers cancels, as it must for one that overtakes `renew`, it could drop the new renewal.
