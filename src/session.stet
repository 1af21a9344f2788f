// One sign-in: its tokens, and the requests that use them. This file takes the client's reports.
// session/polling.stet acts on them, and session/terms.stet defines the terms that claims use.

must only panic explicitly

part session/polling, session/terms

import ./access { Access }
import ./history { Rejected, has_retry_to_keep, is_new_for, is_recent_enough, may_go_out_with }
import ./ledger { Ledger }
import ./messages {
  Account, Actions, Grant, Mode, Prompt, PromptId, PromptOutcome, Refusal, Rejection, Renewal,
  RenewalId, RenewalOutcome, RequestId, Resume, SessionId,
}
import ./prompter { Prompter }
import ./record { SavedSession }
import ./renewer { Flight, Renewer }
import ./request { EndedPrompt, Request }
import ./settings { Settings }
import ./timing { earliest, is_postponed }
import ./tokens { Label, SentToken, SignIn, Wallet }

data Sent { request: Request, token: SentToken }

// Each request is in exactly one of the collections below, until it's finished or refused.
pub type Session {
  pub readonly id: SessionId,
  pub readonly account: Account,
  pub readonly settings: Settings,
  pub readonly wallet: Wallet = Wallet(),
  pub readonly renewer: Renewer = Renewer(),
  pub readonly prompter: Prompter = Prompter(),
  // Whether the renewal token was alive at the last poll, which parked requests accordingly.
  could_renew: Bool = false,
  pub readonly next_number: Int = 0,
  // The next poll decides what happens to these.
  undecided: Map<RequestId, Request> = Map(),
  awaiting_renewal: Map<RequestId, Request> = Map(),
  awaiting_prompt: Map<RequestId, Request> = Map(),
  sent: Map<RequestId, Sent> = Map(),
}
  claim if @renewer.in_flight is some(flight) { flight.timer?.length == @settings.renewal_timeout }
  claim every id, request in @undecided { request.id == id and is_issued(id, @id, @next_number) }
  claim every id, request in @awaiting_renewal {
    request.id == id and is_issued(id, @id, @next_number) and not @undecided.has(id)
  }
  claim every id, request in @awaiting_prompt {
    request.id == id
      and is_issued(id, @id, @next_number)
      and not (@undecided.has(id) or @awaiting_renewal.has(id))
      and request.mode is :interactive
  }
  claim every id, sent in @sent {
    sent.request.id == id
      and is_issued(id, @id, @next_number)
      and not (@undecided.has(id) or @awaiting_renewal.has(id) or @awaiting_prompt.has(id))
  }

pub fn Session.new(
  id: SessionId,
  grant: Grant,
  settings: Settings,
  ledger: Ledger,
  now: Moment,
) -> Session {
  var session = Session { id, account: grant.account, settings }
  session.adopt_sign_in(grant, ledger, now)
  session
}

pub fn Session.restore(id: SessionId, saved: SavedSession, settings: Settings) -> Session {
  claim result.is_saved_as(saved)

  // The next sign-in has to count as newer than any that a token stems from.
  var latest_sign_in = saved.renewer.sign_in
  for token in saved.tokens { latest_sign_in = max(latest_sign_in, token.sign_in) }
  Session {
    id,
    account: saved.account,
    settings,
    wallet: Wallet.restore(saved.tokens),
    renewer: Renewer.restore(saved.renewer),
    prompter: Prompter(latest_sign_in),
  }
}

pub fn Session.saved(self) -> SavedSession {
  claim @is_saved_as(result)

  SavedSession { account: @account, tokens: @wallet.saved(), renewer: @renewer.saved() }
}

// Each sign-in after the first answers a prompt, so the count of prompts can number them.
pub fn Session.latest_sign_in(self) -> SignIn { @prompter.next_number }

// Returns whether the session has taken a renewal token from the grant.
fn Session.adopt_sign_in(edit self, grant: Grant, ledger: Ledger, now: Moment) -> ignorable Bool {
  claim @has_received(grant, @latest_sign_in(), old self, ledger, now)
  claim @renews_in_time() or identical(@renewer, old @renewer)

  sign_in = @latest_sign_in()
  @wallet.add(grant.access_tokens, sign_in, @settings, now)

  // A stronger sign-in often brings just a brief access token, which renewals can't replace.
  if not @renewer.adopt(grant.renewal_token, sign_in, ledger) { return false }
  @renewer.schedule(grant.access_tokens, @settings, now)
  @renewer.forget_failures()

  // An older token that the grant doesn't cover still has to be renewed in time.
  spec planned = @renewer.renew_at
  for at, held in @wallet.held {
    invariant @renewer.renew_at <= planned
    invariant every seen in @wallet.held[..at] {
      not @renewer.allows(seen.token.access)
        or grant.serves(seen.token.access, now)
        or @renewer.renew_at <= seen.token.expires_at
    }

    if @renewer.allows(held.token.access) and not grant.serves(held.token.access, now) {
      @renewer.bring_forward(held.token.expires_at, @settings, now)
    }
  }

  true
}

pub fn Session.request(edit self, take need: Access, mode: Mode) -> RequestId {
  id = RequestId { session: @id, number: @next_number }
  @next_number += 1
  @undecided[id] = Request(id, need, mode)
  id
}

pub fn Session.finish(edit self, id: RequestId) {
  @undecided.swap_remove(id)
  @awaiting_renewal.swap_remove(id)
  @awaiting_prompt.swap_remove(id)
  @sent.swap_remove(id)
}

// Returns whether the rejection has cost the session a token.
pub fn Session.rejected(edit self, id: RequestId, token: Label, rejection: Rejection) -> Bool {
  if @sent.get(id)?.token.label != token { return false }
  var sent = @sent.swap_remove(id) else panic("the request was just found")
  has_discarded = rejection is :invalid_token and @wallet.discard(sent.token)
  sent.request.note_rejection(sent.token, rejection, @wallet)
  @undecided[id] = sent.request
  has_discarded
}

// Returns false if that renewal isn't in flight, and then changes nothing.
pub fn Session.renewal_ended(
  edit self,
  number: Int,
  outcome: RenewalOutcome,
  edit ledger: Ledger,
  now: Moment,
) -> ignorable Bool {
  claim if outcome is :granted(grant)
      and grant.account == @account
      and (old self).awaited_flight(number) is some(flight) {
    @has_received(grant, flight.sign_in, old self, old ledger, now)
  } else {
    @has_same_tokens(old self)
  }

  claim identical(self, old self) or every id: RequestId { not @is_parked(id) }

  // If the user has signed in again meanwhile, the tokens from that are the newer ones.
  is_current = @renewer.is_renewing_current()
  Flight { token, sign_in, .. } = @renewer.end(number) else return false
  has_worked = outcome is :granted(reply) and reply.has_live_token(now)
  if is_current { @renewer.rest(not has_worked, @settings, now) }
  match outcome {
    :granted(grant) if grant.account == @account => if is_current {
      @adopt_renewal(grant, sign_in, ledger, now)
    }
    :granted(_) | :denied => ledger.deny(token)
    :not_spent => ledger.take_back(token)
    :unknown => {}
  }

  @reconsider()
  true
}

// Gives up on the renewal in flight if its time is up, and returns its id. The server may have used
// the token, so it ends as a lost reply does.
pub fn Session.time_out(edit self, edit ledger: Ledger, now: Moment) -> RenewalId? {
  claim result == (old self).overdue_renewal(now)
  claim identical(ledger, old ledger)

  deadline = try @renewer.deadline(now)
  if now < deadline { return none }
  number = try @renewer.in_flight?.number
  @renewal_ended(number, :unknown, edit ledger, now)
  RenewalId { session: @id, number }
}

fn Session.adopt_renewal(edit self, grant: Grant, sign_in: SignIn, ledger: Ledger, now: Moment) {
  claim @has_received(grant, sign_in, old self, ledger, now)
  claim every id, request in @awaiting_renewal {
    is_recent_enough(sign_in, request.history.rejected)
      or identical((old @awaiting_renewal).get(id), request)
  }

  @wallet.add(grant.access_tokens, sign_in, @settings, now)
  _ = @renewer.adopt(grant.renewal_token, sign_in, ledger)
  @renewer.schedule(grant.access_tokens, @settings, now)

  // A reply that was held up until it expired says nothing about what the next one will bring.
  if not grant.has_live_token(now) { return }
  for _, edit request in @awaiting_renewal {
    invariant every id, seen in @awaiting_renewal {
      is_recent_enough(sign_in, seen.history.rejected)
        or identical((old @awaiting_renewal).get(id), seen)
    }

    request.note_renewal(grant, sign_in, @wallet, @settings, now)
  }
}

// Returns false if that prompt isn't open, and then changes nothing.
pub fn Session.prompt_ended(
  edit self,
  number: Int,
  outcome: PromptOutcome,
  ledger: Ledger,
  now: Moment,
) -> Bool {
  claim if outcome is :granted(grant)
      and grant.account == @account
      and old @prompter.open?.number == number {
    @has_received(grant, @latest_sign_in(), old self, ledger, now)
  } else {
    @has_same_tokens(old self)
  }

  claim if outcome is :granted(grant)
      and grant.account == @account
      and old @prompter.open?.number == number
      and grant.renewal_token is some(token)
      and not ledger.spent.has(token.label) {
    @has_let_down_none_within(token.access)
  }

  asked = @prompter.end(number) else return false
  prompt = match outcome {
    :granted(grant) if grant.account == @account => {
      has_renewal_token = @adopt_sign_in(grant, ledger, now)
      renewable = if has_renewal_token { grant.renewal_token?.access } else { none }
      EndedPrompt { asked, failure: :not_granted, renewable }
    }
    :granted(_) => EndedPrompt { asked, failure: :wrong_account }
    :dismissed => EndedPrompt { asked, failure: :dismissed }
  }

  @reconsider()
  for _, edit request in @undecided {
    invariant every id, seen in @undecided {
      if prompt.renewable is some(access) and access.covers(seen.need) {
        _rest.has(id) or not seen.is_let_down()
      }
    }

    request.note_prompt(prompt, @wallet, @settings, now)
  }

  true
}

// Has the next poll decide again about every parked request. A poll doesn't otherwise look at them,
// so that its cost doesn't grow with their number.
fn Session.reconsider(edit self) {
  claim every id: RequestId { identical(@waiting(id), (old self).waiting(id)) }
  claim every id: RequestId { identical(@standing(id), (old self).standing(id)) }
  claim @awaiting_renewal.is_empty() and @awaiting_prompt.is_empty()

  for id, request in @awaiting_renewal {
    invariant every other: RequestId { identical(@waiting(other), (old self).waiting(other)) }
    invariant every other, _ in @awaiting_renewal { _rest.has(other) or @undecided.has(other) }

    @undecided[id] = request
  }

  for id, request in @awaiting_prompt {
    invariant every other: RequestId { identical(@waiting(other), (old self).waiting(other)) }
    invariant every other, _ in @awaiting_renewal { @undecided.has(other) }
    invariant every other, _ in @awaiting_prompt { _rest.has(other) or @undecided.has(other) }

    @undecided[id] = request
  }

  @awaiting_renewal.clear()
  @awaiting_prompt.clear()
}

pub fn Session.wake(edit self, now: Moment) {
  // The network may be a different one now, so old failures say nothing about it.
  @renewer.forget_failures()
  @renewer.restart_timer(now)
}

// Returns every request that hasn't been finished or refused, oldest first.
pub fn Session.open_requests(self) -> List<RequestId> {
  claim every id: RequestId { result.has(id) == (@standing(id) is not none) }

  ids = @undecided.keys() + @awaiting_renewal.keys() + @awaiting_prompt.keys() + @sent.keys()
  ids.sorted_by(id => id.number)
}

pub fn Session.labels_in_use(self, ledger: Ledger) -> List<Label> {
  @wallet.held.map(held => held.token.label) + @renewer.labels_in_use(ledger)
}
