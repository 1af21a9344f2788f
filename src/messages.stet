// What the client and the broker say to each other.

import ./access { Access }
import ./tokens { AccessToken, Label }

// The client's name for a user, which is the same at each of their sign-ins.
pub type Account = Text

// One sign-in of one account. A broker never gives the same id twice.
pub type SessionId = distinct Int

pub data OpenSession { id: SessionId, account: Account }

pub data RequestId { session: SessionId, number: Int }
pub data RenewalId { session: SessionId, number: Int }
pub data PromptId { session: SessionId, number: Int }
pub type SaveId = distinct Int

pub type Mode =
  // The user may be asked to sign in for this request.
  | interactive
  // It's refused if it would need a prompt.
  | background

// A token that can be exchanged for access tokens without asking the user.
pub data RenewalToken {
  label: Label,
  // The most that it can be exchanged for.
  access: Access,
  is_single_use: Bool,
}

// What the server gave, at a sign-in or a renewal.
pub data Grant {
  // Whose tokens these are, according to the server.
  account: Account,
  access_tokens: List<AccessToken>,
  // If there's none, the session keeps the one that it had, unless that's spent.
  renewal_token: RenewalToken?,
}

pub fn Grant.has_live_token(self, now: Moment) -> Bool {
  @access_tokens.any(token => now < token.expires_at)
}

pub fn Grant.serves(self, need: Access, now: Moment) -> Bool {
  @access_tokens.any(token => now < token.expires_at and token.access.covers(need))
}

pub type RenewalOutcome =
  | granted(Grant)
  // The server says that the renewal token is no good.
  | denied
  // The token certainly wasn't used, as when no connection could be made. It will be tried again.
  | not_spent
  // The token may have been used, as after a timeout. If it's single-use, it's never tried again.
  | unknown

pub type PromptOutcome = granted(Grant) | dismissed

pub type SaveOutcome =
  // The record and its secrets are on disk, and would survive a power cut.
  | stored
  // They may or may not have reached the disk, but they won't reach it later.
  | failed

// Why the server turned a request away.
pub type Rejection =
  // The token has expired or been revoked.
  | invalid_token
  // The token is good, but this request needs more permissions, or a stronger or newer sign-in.
  | needs(Access)

// Send this request with this token, and then report `finish` or `rejected`.
pub data Resume { request: RequestId, account: Account, token: Label }

// Fail this request. The broker has forgotten it.
pub data Refusal { request: RequestId, reason: Reason }

pub type Reason =
  // Its session was signed out. If it's already on the network, drop its response.
  | signed_out
  // The user would have to sign in, and this is a background request.
  | sign_in_needed
  // The user closed the prompt.
  | dismissed
  // The user answered the prompt as somebody else.
  | wrong_account
  // The user signed in, but wasn't given what this request needs.
  | not_granted
  // It was rejected again after `max_retries` retries.
  | too_many_rejections

// Exchange this token for all that it allows, and then always report the outcome. The session
// starts no other renewal until you do, or until a poll cancels this one.
pub data Renewal { id: RenewalId, token: RenewalToken }

// Ask the user to sign in as this account with this access, and then always report the outcome.
pub data Prompt { id: PromptId, account: Account, access: Access }

// Replace what's stored with this record and the secrets of these labels, all or nothing. Then
// always report the outcome, since no other save starts until then.
pub data Save { id: SaveId, record: List<u8>, labels: Set<Label> }

// What the client has to do now. Each action is given once.
pub data Actions {
  resume: List<Resume> = [],
  refuse: List<Refusal> = [],
  // Stop these renewals, which have timed out. A report of one is ignored from now on.
  cancel_renewal: List<RenewalId> = [],
  renew: List<Renewal> = [],
  prompt: List<Prompt> = [],
  // Take these prompts off the screen, since their sessions were signed out.
  close_prompt: List<PromptId> = [],
  // Only a broker that saves gives one.
  save: Save? = none,
  // When to poll again, if there's nothing to report before then.
  next_poll: Moment? = none,
}
