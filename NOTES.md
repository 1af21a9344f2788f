# Notes

## Rules that must always hold
README.md and the claims in broker.stet call these rules by the same names.

### Tokens and accounts
- **One renewal.** My session never has two renewals under way.
- **Spent once.** My single-use renewal token is never spent twice.
- **Replacements are safe.** A rejection of an old token never costs me its replacement.
- **Signed out stays out.** After I sign out, no late reply brings anything back.
- **Same account.** My request never goes out under somebody else's account.
- **Suitable token.** My request only goes out with an unexpired token that allows what it needs.

### Waiting and prompts
- **No needless wait.** My request isn't forgotten.
- **No needless prompt.** I'm only asked to sign in when a quiet renewal can't do the job.
- **One prompt at a time.** My session never has two prompts open.
- **No endless renewal.** With a timeout set, no one renewal holds up my requests for longer than that
  while the machine stays awake.
- **In time is safe.** A renewal that's answered in time is never cancelled. For the broker that means
  reported, and for the threaded client that the reply has reached it.

### Retries
- **Limited retries.** My request is never sent again more than `max_retries` times.
- **One more try.** My request goes out again with a rejected token at most once, and only if that
  token was called invalid and its life has since been extended.
- **A retry for the renewal.** If a rejection as invalid leaves my request one retry, it hasn't tried a
  new token, and a quiet renewal can serve it, that retry goes on a new token.
- **No retry on an old sign-in.** My challenged request never spends a retry on a sign-in that's known
  to be too old for it.

### Restarts
- **Spent once, over a crash.** Whenever a client that saves stops or crashes, and however its saves
  fail, starting again from what's on disk never spends my single-use token twice.
- **Signed out, over a restart.** Once a record made after my sign-out is stored, no restart brings
  that session back.
- **Safe to quit.** If a client that saves quits when it's safe to, I come back under the same account
  with every usable token that I had.
- **A dropped client is done.** Dropping a client and starting another never spends my token twice, or
  undoes a stored sign-out.

## Other rules

### Sessions and requests
- A session is one sign-in of one account. Several can be open at once, and signing in after a sign-out
  makes a new one, even for the same account.
- Requests of one session that resume in the same poll do so in the order that they came.
- A request that's finished gets no answer, even if its session was signed out just before.

### Access tokens
- Strength is one number, on a scale that the client chooses. A stronger token does for a weaker need.
- Of the suitable tokens, the weakest is picked, then the narrowest, then the longest-lasting.
- A token that's granted again has just the access and expiry that it was last given. A grant also
  displaces a token that's at or near its expiry, and one for which it brings another with the same
  access, as long a life and no older a sign-in. A renewed token stems from its renewal token's sign-in.
- Only a rejection as invalid discards a token. It spares one that's been *extended*, which means that it
  now has a later expiry than the request was sent with.

### Renewals
- A session is renewed early even when it's idle, and a renewal asks for all that its token allows.
- A renewal token has no expiry here. It's good until it's spent, the server denies it, or its renewal
  names another account, whose tokens are dropped. It then counts as spent in every session, and if it's
  granted again it stays spent and displaces no other.
- Being offline never causes a prompt, since renewal is retried for as long as the token is unspent. A
  reply with no live access token is a failure too, though its renewal token is kept.
- If two sessions hold one single-use token, the first to renew gets it. The other's requests wait to
  see whether it comes back unspent, and need a sign-in if it doesn't.
- A sign-in that changes the renewal token, or only what it allows, overtakes a renewal in flight. That
  one still has to end or time out, but its tokens are dropped and no gap follows it.
- A request that a renewal came back without serving needs a sign-in, except that it gets one more
  renewal if the reply's token for it had expired or been rejected. A renewal whose sign-in is too old
  for the request doesn't count.

### Lost replies and timeouts
- A timeout is a lost reply, at the time of the poll that cancels the renewal. From then on no request
  of any session waits for a single-use token, and no report of that renewal counts, even `NotSpent`.
  With a reusable token, requests go on waiting for the next try, which comes after the usual gap.
- A renewal's time runs from the poll that starts it, so a wait for a save doesn't count. It begins
  again at each wake, with no `wake_delay` added, and at a poll whose clock is before its beginning.
- A signed-out session's renewal gets no cancel, and no report of it counts.

### Retries
- A token is *new* for a request if a renewal or a sign-in brought it after the request first went out.
  That includes one that a reply only repeats or that was already on its way, even if the server had
  revoked it. An extended token is new, whether its rejection was reported before or after the
  extension. It takes its usual place in the pick, and costs a retry.
- Only a rejection as invalid makes a request keep its last retry, so that may go on an older token
  when the server wants more. A kept retry takes the usual pick of the suitable new tokens, or else
  waits for a renewal, offline or asleep too. Where it would need a sign-in, it first takes an older
  token.
- A *challenge* is a rejection that wants more of a token that's still held, and already seems to allow
  it all. It shows that a sign-in is too old for that request: the one that the token stemmed from when
  the request went out. From then on, whatever else is rejected, the request takes only tokens from a
  later sign-in. The latest comes first, and the usual pick breaks ties. With no such token, it waits for
  a renewal if a later sign-in has brought a usable renewal token that allows it, and otherwise needs a
  sign-in. Its retries are counted and kept as any other's are, and it needs one left to reach a prompt.

### Prompts
- A prompt asks for all that its requests need, and all that the last renewal token allowed. A request
  that comes later shares it if it's covered, and otherwise waits for the next prompt.
- When a sign-in brings a usable renewal token, every waiting request that it allows gets a renewal
  before another prompt, whatever the first prompt asked for.
- A prompt that's dismissed, is answered by somebody else or grants too little isn't shown again for the
  waiting requests that it covered. They're refused unless a renewal serves them, and the session stays
  signed in. A new request can prompt again.
- A prompt stays open even if all of its requests are given up, since the user may be typing.

### Saving and restoring
- A save is owed when the open sessions, their tokens or the spent labels differ from the last record's,
  asleep too. A broker that starts empty or is restored owes none until then.
- One save is under way at a time, and changes made meanwhile share the next. A repeated or unknown
  report of a save changes nothing.
- After a failed save another is always owed. It comes one `renewal_gap` later, without doubling, and
  neither a wake nor a further change brings it forward.
- A single-use token is *reserved* while the last poll found its renewal due, with the machine awake and
  every delay over. A record that's made meanwhile counts it as spent. The renewal starts once every
  record that could be on disk does: the last one stored, and each failed or unreported one since. A
  record that doesn't know the token doesn't count it. Nothing else waits for a save.
- The 1,000 spent labels that a record keeps include the reserved ones. It also keeps an older one that
  an open session is still renewing with.
- It's safe to quit when no save is owed or under way, and no single-use token is in a renewal or
  reserved. A signed-out session's renewal doesn't count.
- Restoring counts as a wake. A new session never gets the id of one that was opened before the record
  was made. A restored token keeps the margin and the renewal time that it had, even under other settings.

### The threaded client
- A renewal that panics counts as a lost reply, and a prompt that panics as dismissed. A save that panics
  has failed. A call that panics gives up its request. A cancel that panics or hangs holds nothing up.
- It won't start from a store whose record or secrets are damaged, and leaves that store alone.
