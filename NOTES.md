# Notes

## Open questions about the spec
- **A renewal's reply is lost. Was its single-use token spent?** Nobody can tell, so it counts as
  spent, and the user signs in again once the access tokens run out. Some servers allow a replay
  for a few seconds, but others end the whole session for one, so the broker never tries.
- **What is a session?** One sign-in of one account. Several can be open at once, and signing in
  after a sign-out makes a new one, even for the same account.
- **What is a stronger sign-in?** A higher number, on a scale that the client chooses. A stronger
  token is taken to do for a weaker need.

## Rules that must always hold
1. **One renewal.** My session never has two renewals under way.
2. **Spent once.** My single-use renewal token is never spent twice.
3. **Replacements are safe.** A rejection of an old token never costs me its replacement.
4. **Signed out stays out.** After I sign out, no late reply brings anything back.
5. **Same account.** My request never goes out under somebody else's account.
6. **Suitable token.** My request only goes out with an unexpired token that allows what it needs.
7. **No needless wait or prompt.** My request isn't forgotten, and I'm only asked to sign in when a
   quiet renewal can't do the job, one prompt at a time.
