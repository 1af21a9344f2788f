// One request, and what its rejections, renewals and prompts mean for its next try.

must only panic explicitly

import ./access { Access }
import ./history { History, Rejected, RejectionKind, is_recent_enough }
import ./messages { Grant, Mode, Reason, Rejection, RequestId }
import ./renewer { Renewer }
import ./settings { Settings }
import ./tokens { HeldToken, SentToken, SignIn, Wallet }

pub type PromptFailure = Reason where it is :dismissed | :wrong_account | :not_granted

pub data EndedPrompt {
  asked: Access,
  // What to tell a request that it covered, but didn't serve. After a sign-in, it's `not_granted`.
  failure: PromptFailure,
  // What the sign-in's renewal token allows, if the session has taken one.
  renewable: Access? = none,
}

// Whether a renewal is worth trying for a request.
type Prospect = good | last_try | hopeless

pub type Request {
  pub readonly id: RequestId,
  pub readonly need: Access,
  pub readonly mode: Mode,
  prospect: Prospect = :good,
  // Why a prompt didn't help it. It's refused for that reason, and the user isn't asked again.
  pub readonly failed_prompt: PromptFailure? = none,
  pub readonly history: History = History(),
}

pub fn Request.new(id: RequestId, take need: Access, mode: Mode) -> Request {
  Request { id, need, mode }
}

// Returns the token that it should take without waiting for a renewal.
pub fn Request.first_choice(
  self,
  wallet: Wallet,
  settings: Settings,
  now: Moment,
) -> read HeldToken? {
  from wallet

  wallet.pick(@need, @history, @history.keeps_retry(settings.max_retries), now)
}

pub fn Request.is_worth_renewing(self, renewer: Renewer) -> Bool {
  @prospect is not :hopeless and renewer.allows(@need) and @history.accepts(renewer.sign_in)
}

// A rejected request starts afresh, whatever renewals and prompts did for it before.
pub fn Request.note_rejection(
  edit self,
  take token: SentToken,
  rejection: Rejection,
  wallet: Wallet,
) {
  (@prospect, @failed_prompt) = (:good, none)
  kind: RejectionKind = match rejection {
    :invalid_token => :invalid
    :needs(more) => {
      @need = @need.combine(more)
      if wallet.claims_to_allow(token.label, @need) { :challenge } else { :too_little }
    }
  }

  @history.add(Rejected { token, kind })
}

// The renewal that it waited for has brought this grant, which the wallet now has.
pub fn Request.note_renewal(
  edit self,
  grant: Grant,
  sign_in: SignIn,
  wallet: Wallet,
  settings: Settings,
  now: Moment,
) {
  claim is_recent_enough(sign_in, @history.rejected) or identical(self, old self)

  if @first_choice(wallet, settings, now) is not none { return }

  // A challenged request may be waiting for the next renewal, which stems from a later sign-in.
  if not @history.accepts(sign_in) { return }

  // Access that the server withheld would be withheld again. But a token that it did give may have
  // expired or been revoked while the reply was on its way.
  was_given = grant.access_tokens.any(token => token.access.covers(@need))
  @prospect = if was_given and @prospect is :good { :last_try } else { :hopeless }
}

// A prompt has ended while it waited, and the wallet has any tokens that the user signed in for.
pub fn Request.note_prompt(
  edit self,
  prompt: EndedPrompt,
  wallet: Wallet,
  settings: Settings,
  now: Moment,
) {
  // One that came after the prompt opened, and needs more than it asked for, gets its own.
  is_covered = prompt.asked.covers(@need)
  if is_covered and @first_choice(wallet, settings, now) is none { @failed_prompt = prompt.failure }

  // The server may now give what it withheld, if the user has just signed in for that, or has
  // brought a renewal token that allows it.
  has_signed_in_for_it = is_covered and prompt.failure is :not_granted
  if has_signed_in_for_it or (prompt.renewable is some(access) and access.covers(@need)) {
    @prospect = :good
  }
}

// It no longer hopes for a renewal.
pub spec fn Request.is_let_down(self) -> Bool { @prospect is :hopeless }
