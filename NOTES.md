# Notes

## Open questions about the spec
- **Should it be a challenge if the token is no longer held?** A challenge is defined for "a held
  token", so for now it isn't one if a grant displaced the token, or another rejection discarded it,
  while the request was out. The request then takes the usual pick, and may spend a retry on the same
  sign-in. Going by what the token allowed when it was sent would save that retry.

## Rules that must always hold
1. **One renewal.** My session never has two renewals under way.
2. **Spent once.** My single-use renewal token is never spent twice.
3. **Replacements are safe.** A rejection of an old token never costs me its replacement.
4. **Signed out stays out.** After I sign out, no late reply brings anything back.
5. **Same account.** My request never goes out under somebody else's account.
6. **Suitable token.** My request only goes out with an unexpired token that allows what it needs.
7. **No needless wait or prompt.** My request isn't forgotten, and I'm only asked to sign in when a
   quiet renewal can't do the job, one prompt at a time.
8. **A retry for the renewal.** If a rejection as invalid leaves my request one retry, it hasn't
   tried a new token, and a quiet renewal can serve it, that retry goes on a new token.
9. **Limited retries.** My request is never sent again more than `max_retries` times.
10. **One more try.** My request goes out again with a rejected token at most once, and only if that
    token was called invalid and its life has since been extended.
11. **Spent once, over a crash.** Whenever a client that saves stops or crashes, and however its saves
    fail, starting again from what's on disk never spends my single-use token twice.
12. **Signed out, over a restart.** Once a record made after my sign-out is stored, no restart brings
    that session back.
13. **Safe to quit.** If a client that saves quits when it's safe to, I come back under the same
    account with every usable token that I had.
14. **No endless renewal.** With a timeout set, no one renewal holds up my requests for longer than
    that while the machine stays awake.
15. **In time is safe.** A renewal that's answered in time is never cancelled. For the broker that means
    reported, and for the threaded client that the reply has reached it.
16. **A dropped client is done.** Dropping a client and starting another never spends my token twice,
    or undoes a stored sign-out.
17. **No retry on an old sign-in.** My challenged request never spends a retry on a sign-in that's
    known to be too old for it.

## Other rules
- A session is one sign-in of one account. Several can be open at once, and signing in after a
  sign-out makes a new one, even for the same account.
- Strength is one number, on a scale that the client chooses. A stronger token does for a weaker need.
- A lost reply spends a single-use token, since some servers end the whole session for a replay. The
  user signs in again once the access tokens run out.
- Of the suitable tokens, the weakest is picked, then the narrowest, then the longest-lasting.
- Requests of one session that resume in the same poll do so in the order that they came.
- A session is renewed early even when it's idle, and a renewal asks for all that its token allows.
- A renewal token has no expiry here. It's good until it's spent or the server denies it.
- Being offline never causes a prompt, unless a lost reply or a timeout spends a single-use token.
  Renewal is retried for as long as the token is unspent.
- If two sessions hold one single-use token, the first to renew gets it. The other's requests wait
  to see whether it comes back unspent, and need a sign-in if it doesn't.
- A reply with no live access token counts as a failure, though its renewal token is kept.
- A renewal that names another account is dropped, and its renewal token isn't used again.
- An access token that's granted again has just the access and expiry that it was last given. A
  spent renewal token that's granted again stays spent, and displaces no other.
- A sign-in that changes the renewal token, or only what it allows, overtakes a renewal in flight,
  whose tokens are then dropped.
- A request that's finished gets no answer, even if its session was signed out just before.
- A token is *new* for a request if a renewal or a sign-in brought it after the request first went
  out. That includes one that a reply only repeats or that was already on its way, even if the server
  had revoked it.
- When a rejection as invalid leaves a request exactly one retry, and it hasn't gone out with a new
  token, it keeps that retry for one. It takes the usual pick of the suitable new tokens, or else waits
  for a renewal, offline or asleep too. Where it would need a sign-in, it first takes an older token.
- No retry is kept when the server wants more, so the last one may then go on an older token.
- A token is extended if it now has a later expiry than the request was sent with, whether the
  rejection was reported before or after that. It's then new, takes its usual place in the pick, and
  costs a retry.
- A *challenge* is a rejection that wants more of a held token that already seems to allow it all. It
  shows that a sign-in is too old for that request: the one that the token stemmed from when the request
  went out. A renewed token stems from its renewal token's sign-in, and a token never displaces its like
  from a newer sign-in.
- From then on, whatever else is rejected, that request takes only tokens from a later sign-in. The
  latest comes first, and the usual pick breaks ties. Retries are counted and kept as for any other.
- With no such token, it waits for a renewal if a later sign-in has brought a usable renewal token that
  allows it. Otherwise it needs a sign-in.
- A request that a renewal came back without serving needs a sign-in, except that it gets one more
  renewal if the reply's token for it had expired or been rejected. A renewal whose sign-in is too old
  for the request doesn't count.
- When a sign-in brings a usable renewal token, every waiting request that it allows gets a renewal
  before another prompt, whatever the first prompt asked for.
- A prompt asks for all that its requests need, and all that the last renewal token allowed. A
  request that comes later shares it if it's covered, and otherwise waits for the next prompt.
- A prompt that's dismissed, is answered by somebody else or grants too little isn't shown again for
  the waiting requests that it covered. They're refused unless a renewal serves them, and the session
  stays signed in. A new request can prompt again.
- A prompt stays open even if all of its requests are given up, since the user may be typing.
- A broker keeps the label of each spent or denied renewal token for as long as it lives.
- In the Rust client, a renewal that panics counts as a lost reply, and a prompt that panics as
  dismissed. A save that panics has failed. A call that panics gives up its request. A cancel that
  panics or hangs holds nothing up.
- A save is owed when the open sessions, their tokens or the spent labels differ from the last
  record's, asleep too. A broker that starts empty or is restored owes none until then.
- One save is under way at a time, and changes made meanwhile share the next. A repeated or unknown
  report of a save changes nothing.
- After a failed save another is always owed. It comes one `renewal_gap` later, without doubling, and
  neither a wake nor a further change brings it forward.
- A single-use token is *about to be spent* while the last poll found its renewal due, with the machine
  awake and every delay over. A record that's made meanwhile counts it as spent.
- Its renewal starts once every record that could be on disk counts it as spent. That's the last one
  stored, and each failed or unreported one since. A record that doesn't know the token doesn't count
  it. Meanwhile its requests wait, with no prompt. Nothing else waits for a save.
- A record keeps the latest 1,000 spent labels, counting those about to be spent, and any other that
  an open session holds or is renewing with.
- It's safe to quit when no save is owed or under way, and no single-use token is in a renewal or
  about to be spent. A signed-out session's renewal doesn't count.
- Restoring counts as a wake. Sessions keep their ids, and a new one never gets the id of one that was
  opened before the record was made. A token that the record counts as spent stays spent.
- The Rust client won't start from a store whose record or secrets are damaged, and leaves it alone.
- A restored token keeps the margin and the renewal time that it had, even under other settings.
- A renewal's time runs from the poll that starts it, so a wait for a save doesn't count. It begins
  again at each wake, with no `wake_delay` added, and at a poll whose clock is before its beginning.
- The first poll that finds the time up, with the machine awake, cancels the renewal, once. It's then
  no longer under way, and no report of it counts, even `NotSpent`. A report before that poll counts,
  however late. A signed-out session's renewal gets no cancel.
- A renewal that times out counts as a lost reply at the time of that poll. A reusable token is tried
  again after the usual gap, and its requests go on waiting. A single-use one gets no extra time, and
  stays spent. From that poll no request of any session waits for it.
- A renewal that a sign-in has overtaken still times out. No gap follows, as for any other end of it,
  so the poll that cancels it may also start the new token's renewal.
