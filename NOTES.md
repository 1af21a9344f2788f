# Notes

## Open questions about the spec
- **Should the last retry also be kept when the server wanted more?** It's only kept after a
  rejection as invalid. So with `max_retries` at 1, a challenged request can spend its one retry on
  an older, stronger token that was revoked, which rule 8 would seem to forbid. Keeping it would make
  such a request wait for a renewal though nothing suggests that its token is bad.
- **Is a token new if a reply only repeats it, or was already on its way?** It is, since a renewal
  brought it after the request first went out. If the server had already revoked it, the kept retry
  is lost, in spite of rule 8. The broker can't tell that from a good token.

## Rules that must always hold
1. **One renewal.** My session never has two renewals under way.
2. **Spent once.** My single-use renewal token is never spent twice.
3. **Replacements are safe.** A rejection of an old token never costs me its replacement.
4. **Signed out stays out.** After I sign out, no late reply brings anything back.
5. **Same account.** My request never goes out under somebody else's account.
6. **Suitable token.** My request only goes out with an unexpired token that allows what it needs.
7. **No needless wait or prompt.** My request isn't forgotten, and I'm only asked to sign in when a
   quiet renewal can't do the job, one prompt at a time.
8. **A retry for the renewal.** If retries are allowed and a quiet renewal can serve my request, it
   doesn't lose them all to tokens that were revoked before it first went out.
9. **Limited retries.** My request is never sent again more than `max_retries` times.
10. **One more try.** My request goes out again with a rejected token at most once, and only if that
    token was called invalid and its life has since been extended.

## Other rules
- A session is one sign-in of one account. Several can be open at once, and signing in after a
  sign-out makes a new one, even for the same account.
- Strength is one number, on a scale that the client chooses. A stronger token does for a weaker need.
- A lost reply spends a single-use token, since some servers end the whole session for a replay. The
  user signs in again once the access tokens run out.
- Of the suitable tokens, the weakest is picked, then the narrowest, then the longest-lasting.
- Requests of one session that resume in the same poll do so in the order that they came.
- A session is renewed early even when it's idle, and a renewal asks for all that its token allows.
- A renewal token has no expiry here. It's good until it's spent or the server denies it.
- Being offline never causes a prompt. Renewal is retried for as long as the token is unspent.
- If two sessions hold one single-use token, the first to renew gets it. The other's requests wait
  to see whether it comes back unspent, and need a sign-in if it doesn't.
- A reply with no live access token counts as a failure, though its renewal token is kept.
- A renewal that names another account is dropped, and its renewal token isn't used again.
- An access token that's granted again has just the access and expiry that it was last given. A
  spent renewal token that's granted again stays spent, and displaces no other.
- A sign-in that changes the renewal token, or only what it allows, overtakes a renewal in flight,
  whose tokens are then dropped.
- A request that's finished gets no answer, even if its session was signed out just before.
- A token is *new* for a request if a renewal or a sign-in brought it after the request first went
  out, even if the session held it already.
- When a rejection as invalid leaves a request exactly one retry, and it hasn't gone out with a new
  token, it keeps that retry for one. It takes the usual pick of the suitable new tokens, or else waits
  for a renewal, offline or asleep too. Where it would need a sign-in, it first takes an older token.
- A token is extended if it now has a later expiry than the request was sent with, whether the
  rejection was reported before or after that. It's then new, takes its usual place in the pick, and
  costs a retry.
- If the server wants more of a token that already seemed to allow it, the sign-in is taken to be too
  old. The user is prompted without a renewal first, unless a newer sign-in has brought a renewal
  token. For the same reason, a token never displaces its like from a newer sign-in.
- A request that a renewal came back without serving needs a sign-in, except that it gets one more
  renewal if the reply's token for it had expired or been rejected.
- A prompt asks for all that its requests need, and all that the last renewal token allowed. A
  request that comes later shares it if it's covered, and otherwise waits for the next prompt.
- A prompt that's dismissed, is answered by somebody else or grants too little isn't shown again for
  the waiting requests that it covered. They're refused unless a renewal serves them, and the session
  stays signed in. A new request can prompt again.
- A prompt stays open even if all of its requests are given up, since the user may be typing.
- A broker keeps the label of each spent or denied renewal token for as long as it lives.
- In the Rust client, a renewal that panics counts as a lost reply, and a prompt that panics as
  dismissed. A call that panics gives up its request.
