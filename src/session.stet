// One sign-in: its tokens, and the requests that use them.

must only panic explicitly

import ./access { Access }
import ./history { Rejected, has_retry_to_keep, is_new_for, is_recent_enough, may_go_out_with }
import ./ledger { Ledger }
import ./messages {
  Account, Actions, Grant, Mode, Prompt, PromptId, PromptOutcome, Refusal, Rejection, Renewal,
  RenewalId, RenewalOutcome, RequestId, Resume, SessionId,
}
import ./prompter { Prompter }
import ./record { SavedSession }
import ./renewer { Flight, Renewer }
import ./request { EndedPrompt, Request }
import ./settings { Settings }
import ./timing { earliest }
import ./tokens { Label, SentToken, SignIn, Wallet }

data Sent { request: Request, token: SentToken }

// Each request is in exactly one of the collections below, until it's finished or refused.
pub type Session {
  pub readonly id: SessionId,
  pub readonly account: Account,
  pub readonly settings: Settings,
  pub readonly wallet: Wallet = Wallet(),
  pub readonly renewer: Renewer = Renewer(),
  pub readonly prompter: Prompter = Prompter(),
  // Whether the renewal token was alive at the last poll, which parked requests accordingly.
  could_renew: Bool = false,
  pub readonly next_number: Int = 0,
  // The next poll decides what happens to these.
  undecided: Map<RequestId, Request> = Map(),
  awaiting_renewal: Map<RequestId, Request> = Map(),
  awaiting_prompt: Map<RequestId, Request> = Map(),
  sent: Map<RequestId, Sent> = Map(),
}
  claim if @renewer.in_flight is some(flight) { flight.timer?.length == @settings.renewal_timeout }
  claim every id, request in @undecided { request.id == id and is_issued(id, @id, @next_number) }
  claim every id, request in @awaiting_renewal {
    request.id == id and is_issued(id, @id, @next_number) and not @undecided.has(id)
  }
  claim every id, request in @awaiting_prompt {
    request.id == id
      and is_issued(id, @id, @next_number)
      and not (@undecided.has(id) or @awaiting_renewal.has(id))
      and request.mode is :interactive
  }
  claim every id, sent in @sent {
    sent.request.id == id
      and is_issued(id, @id, @next_number)
      and not (@undecided.has(id) or @awaiting_renewal.has(id) or @awaiting_prompt.has(id))
  }

pub fn Session.new(
  id: SessionId,
  grant: Grant,
  settings: Settings,
  ledger: Ledger,
  now: Moment,
) -> Session {
  var session = Session { id, account: grant.account, settings }
  session.adopt_sign_in(grant, ledger, now)
  session
}

pub fn Session.restore(id: SessionId, saved: SavedSession, settings: Settings) -> Session {
  claim result.is_saved_as(saved)

  // The next sign-in has to count as newer than any that a token stems from.
  var latest_sign_in = saved.renewer.sign_in
  for token in saved.tokens { latest_sign_in = max(latest_sign_in, token.sign_in) }
  Session {
    id,
    account: saved.account,
    settings,
    wallet: Wallet.restore(saved.tokens),
    renewer: Renewer.restore(saved.renewer),
    prompter: Prompter(latest_sign_in),
  }
}

pub fn Session.saved(self) -> SavedSession {
  claim @is_saved_as(result)

  SavedSession { account: @account, tokens: @wallet.saved(), renewer: @renewer.saved() }
}

// Each sign-in after the first answers a prompt, so the count of prompts can number them.
pub fn Session.latest_sign_in(self) -> SignIn { @prompter.next_number }

// Returns whether the session has taken a renewal token from the grant.
fn Session.adopt_sign_in(edit self, grant: Grant, ledger: Ledger, now: Moment) -> ignorable Bool {
  claim @has_received(grant, @latest_sign_in(), old self, ledger, now)
  claim @renews_in_time() or identical(@renewer, old @renewer)

  sign_in = @latest_sign_in()
  @wallet.add(grant.access_tokens, sign_in, @settings, now)

  // A stronger sign-in often brings just a brief access token, which renewals can't replace.
  if not @renewer.adopt(grant.renewal_token, sign_in, ledger) { return false }
  @renewer.schedule(grant.access_tokens, @settings, now)
  @renewer.forget_failures()

  // An older token that the grant doesn't cover still has to be renewed in time.
  spec planned = @renewer.renew_at
  for at, held in @wallet.held {
    invariant @renewer.renew_at <= planned
    invariant every seen in @wallet.held[..at] {
      not @renewer.allows(seen.token.access)
        or grant.serves(seen.token.access, now)
        or @renewer.renew_at <= seen.token.expires_at
    }

    if @renewer.allows(held.token.access) and not grant.serves(held.token.access, now) {
      @renewer.bring_forward(held.token.expires_at, @settings, now)
    }
  }

  true
}

pub fn Session.request(edit self, take need: Access, mode: Mode) -> RequestId {
  id = RequestId { session: @id, number: @next_number }
  @next_number += 1
  @undecided[id] = Request(id, need, mode)
  id
}

pub fn Session.finish(edit self, id: RequestId) {
  @undecided.swap_remove(id)
  @awaiting_renewal.swap_remove(id)
  @awaiting_prompt.swap_remove(id)
  @sent.swap_remove(id)
}

pub fn Session.rejected(edit self, id: RequestId, token: Label, rejection: Rejection) {
  if @sent.get(id)?.token.label != token { return }
  var sent = @sent.swap_remove(id) else panic("the request was just found")
  if rejection is :invalid_token { @wallet.discard(sent.token) }
  sent.request.note_rejection(sent.token, rejection, @wallet)
  @undecided[id] = sent.request
}

pub fn Session.renewal_ended(
  edit self,
  number: Int,
  outcome: RenewalOutcome,
  edit ledger: Ledger,
  now: Moment,
) {
  claim if outcome is :granted(grant)
      and grant.account == @account
      and (old self).awaited_flight(number) is some(flight) {
    @has_received(grant, flight.sign_in, old self, old ledger, now)
  } else {
    @has_same_tokens(old self)
  }

  claim identical(self, old self) or every id: RequestId { not @is_parked(id) }

  // If the user has signed in again meanwhile, the tokens from that are the newer ones.
  is_current = @renewer.is_renewing_current()
  Flight { token, sign_in, .. } = @renewer.end(number) else return
  has_worked = outcome is :granted(reply) and reply.has_live_token(now)
  if is_current { @renewer.rest(not has_worked, @settings, now) }
  match outcome {
    :granted(grant) if grant.account == @account => if is_current {
      @adopt_renewal(grant, sign_in, ledger, now)
    }
    :granted(_) | :denied => ledger.deny(token)
    :not_spent => ledger.take_back(token)
    :unknown => {}
  }

  @reconsider()
}

// Gives up on the renewal in flight if its time is up, and returns its id. The server may have used
// the token, so it ends as a lost reply does.
pub fn Session.time_out(edit self, edit ledger: Ledger, now: Moment) -> RenewalId? {
  claim result == (old self).overdue_renewal(now)
  claim identical(ledger, old ledger)

  deadline = try @renewer.deadline(now)
  if now < deadline { return none }
  number = try @renewer.in_flight?.number
  @renewal_ended(number, :unknown, edit ledger, now)
  RenewalId { session: @id, number }
}

fn Session.adopt_renewal(edit self, grant: Grant, sign_in: SignIn, ledger: Ledger, now: Moment) {
  claim @has_received(grant, sign_in, old self, ledger, now)
  claim every id, request in @awaiting_renewal {
    is_recent_enough(sign_in, request.history.rejected)
      or identical((old @awaiting_renewal).get(id), request)
  }

  @wallet.add(grant.access_tokens, sign_in, @settings, now)
  _ = @renewer.adopt(grant.renewal_token, sign_in, ledger)
  @renewer.schedule(grant.access_tokens, @settings, now)

  // A reply that was held up until it expired says nothing about what the next one will bring.
  if not grant.has_live_token(now) { return }
  for _, edit request in @awaiting_renewal {
    invariant every id, seen in @awaiting_renewal {
      is_recent_enough(sign_in, seen.history.rejected)
        or identical((old @awaiting_renewal).get(id), seen)
    }

    request.note_renewal(grant, sign_in, @wallet, @settings, now)
  }
}

pub fn Session.prompt_ended(
  edit self,
  number: Int,
  outcome: PromptOutcome,
  ledger: Ledger,
  now: Moment,
) {
  claim if outcome is :granted(grant)
      and grant.account == @account
      and old @prompter.open?.number == number {
    @has_received(grant, @latest_sign_in(), old self, ledger, now)
  } else {
    @has_same_tokens(old self)
  }

  claim if outcome is :granted(grant)
      and grant.account == @account
      and old @prompter.open?.number == number
      and grant.renewal_token is some(token)
      and not ledger.spent.has(token.label) {
    @has_let_down_none_within(token.access)
  }

  asked = @prompter.end(number) else return
  prompt = match outcome {
    :granted(grant) if grant.account == @account => {
      has_renewal_token = @adopt_sign_in(grant, ledger, now)
      renewable = if has_renewal_token { grant.renewal_token?.access } else { none }
      EndedPrompt { asked, failure: :not_granted, renewable }
    }
    :granted(_) => EndedPrompt { asked, failure: :wrong_account }
    :dismissed => EndedPrompt { asked, failure: :dismissed }
  }

  @reconsider()
  for _, edit request in @undecided {
    invariant every id, seen in @undecided {
      if prompt.renewable is some(access) and access.covers(seen.need) {
        _rest.has(id) or not seen.is_let_down()
      }
    }

    request.note_prompt(prompt, @wallet, @settings, now)
  }
}

// Has the next poll decide again about every parked request. A poll doesn't otherwise look at them,
// so that its cost doesn't grow with their number.
fn Session.reconsider(edit self) {
  claim every id: RequestId { identical(@waiting(id), (old self).waiting(id)) }
  claim every id: RequestId { identical(@standing(id), (old self).standing(id)) }
  claim @awaiting_renewal.is_empty() and @awaiting_prompt.is_empty()

  for id, request in @awaiting_renewal {
    invariant every other: RequestId { identical(@waiting(other), (old self).waiting(other)) }
    invariant every other, _ in @awaiting_renewal { _rest.has(other) or @undecided.has(other) }

    @undecided[id] = request
  }

  for id, request in @awaiting_prompt {
    invariant every other: RequestId { identical(@waiting(other), (old self).waiting(other)) }
    invariant every other, _ in @awaiting_renewal { @undecided.has(other) }
    invariant every other, _ in @awaiting_prompt { _rest.has(other) or @undecided.has(other) }

    @undecided[id] = request
  }

  @awaiting_renewal.clear()
  @awaiting_prompt.clear()
}

pub fn Session.wake(edit self, now: Moment) {
  // The network may be a different one now, so old failures say nothing about it.
  @renewer.forget_failures()
  @renewer.restart_timer(now)
}

// `network_at` is when the network should be ready, or none while the machine sleeps.
pub fn Session.poll(
  edit self,
  edit actions: Actions,
  edit ledger: Ledger,
  network_at: Moment?,
  now: Moment,
) {
  claim every resume in actions.resume {
    (old actions.resume).has(resume)
      or (resume.request.session == @id and @has_resumed(resume, old self, now))
  }

  claim every refusal in actions.refuse {
    (old actions.refuse).has(refusal)
      or (refusal.request.session == @id and @has_refused(refusal, old self, now))
  }

  claim every id: RequestId {
    answer_count(actions, id) - answer_count(old actions, id)
      == if identical(@standing(id), (old self).standing(id)) { 0 } else { 1 }
  }

  claim every id: RequestId {
    id.session == @id or answer_count(actions, id) == answer_count(old actions, id)
  }

  claim @has_served_all_it_can(old self, now)
  claim @knows_it_can_renew(ledger)
  claim every id: RequestId {
    if @is_let_down(id) { (old self).is_let_down(id) }
  }

  claim @counts_on_from(old self)
  claim if network_at is none {
    identical(actions.renew, old actions.renew) and identical(actions.prompt, old actions.prompt)
  }

  claim identical(ledger.spent_on_disk, old ledger.spent_on_disk)
  claim every label in old ledger.spent { ledger.spent.has(label) }
  claim if old @renewer.in_flight is none and @renewer.in_flight is some(flight) {
    identical(
      actions.renew,
      old actions.renew
        + [Renewal { id: RenewalId { session: @id, number: flight.number }, token: flight.token }],
    )
      and old @renewer.token == flight.token
      and old @renewer.sign_in == flight.sign_in
      and old @renewer.next_number <= flight.number < @renewer.next_number
      and not (old ledger.spent).has(flight.token.label)
      and not (old ledger).holds_back(flight.token)
      and (not flight.token.is_single_use or ledger.spent.has(flight.token.label))
      and every label in ledger.spent {
        (old ledger.spent).has(label)
          or (flight.token.is_single_use and label == flight.token.label)
      }
  } else {
    identical(actions.renew, old actions.renew)
      and identical(@renewer.flight(), (old @renewer).flight())
      and identical(ledger.spent, old ledger.spent)
  }

  claim @has_kept_time(old self, now)
  claim if network_at is not none { @is_polled_in_time(actions.next_poll, now) }
  claim if old actions.next_poll is some(asked) {
    actions.next_poll is some(next) and next <= asked
  }

  claim if old @prompter.open is none and @prompter.open is not none {
    actions.prompt.last() is some(prompt)
      and identical(actions.prompt, old actions.prompt + [prompt])
      and prompt.id.session == @id
      and @has_opened(prompt, old self)
  } else {
    identical(actions.prompt, old actions.prompt) and identical(@prompter.open, old @prompter.open)
  }

  // Another session that was given the same renewal token may have used it up.
  can_renew = @renewer.is_alive(ledger)
  if can_renew != @could_renew { @reconsider() }
  @could_renew = can_renew

  var requests = @undecided.values()
  @undecided.clear()
  requests.sort_by_int(request => request.id.number)

  // Until its turn comes, a request is in this queue alone, so it has no standing.
  spec queue = requests
  for at, request in take requests {
    invariant every i in at..queue.size {
      @standing(queue[i].id) is none
        and answer_count(actions, queue[i].id) == answer_count(old actions, queue[i].id)
    }

    invariant every resume in actions.resume {
      (old actions.resume).has(resume) or @has_resumed(resume, old self, now)
    }

    invariant every refusal in actions.refuse {
      (old actions.refuse).has(refusal)
        or (@has_refused(refusal, old self, now)
          and every i in at..queue.size { queue[i].id != refusal.request })
    }

    invariant every id: RequestId {
      (any i in at..queue.size { queue[i].id == id })
        or answer_count(actions, id) - answer_count(old actions, id)
          == if identical(@standing(id), (old self).standing(id)) { 0 } else { 1 }
    }

    invariant every id: RequestId {
      if @standing(id) is some(waiting) and waiting.out_with is none {
        (old self).is_parked(id) or @has_reason_to_wait(id, waiting, now)
      }
    }

    invariant every id: RequestId {
      if @is_let_down(id) { (old self).is_let_down(id) }
    }

    @decide(request, edit actions, can_renew, now)
  }

  // A renewal that's cut off by sleep would lose a single-use token, and the session with it.
  not_before = network_at else return
  @renew_if_due(edit actions, edit ledger, not_before, now)
  actions.next_poll = earliest(actions.next_poll, @renewer.deadline(now))
  @prompt_if_due(edit actions, not_before, now)
}

fn Session.decide(
  edit self,
  take request: Request,
  edit actions: Actions,
  can_renew: Bool,
  now: Moment,
) {
  proved require is_issued(request.id, @id, @next_number) and @standing(request.id) is none

  claim every other: RequestId {
    other == request.id or identical(@standing(other), (old self).standing(other))
  }

  id = request.id
  if request.history.rejected.size > @settings.max_retries {
    actions.refuse.push(Refusal { request: id, reason: :too_many_rejections })
  } else if request.first_choice(@wallet, @settings, now) is some(held) {
    @resume(request, @wallet.as_sent(held), edit actions)
  } else if can_renew and request.is_worth_renewing(@renewer) {
    @awaiting_renewal[id] = request
  } else if @wallet.pick(request.need, request.history, must_be_new: false, now: now)
      is some(older) {
    @resume(request, @wallet.as_sent(older), edit actions)
  } else if request.mode is :background {
    actions.refuse.push(Refusal { request: id, reason: :sign_in_needed })
  } else if request.failed_prompt is some(reason) {
    actions.refuse.push(Refusal { request: id, reason })
  } else {
    @awaiting_prompt[id] = request
  }
}

fn Session.resume(edit self, take request: Request, take token: SentToken, edit actions: Actions) {
  proved require is_issued(request.id, @id, @next_number) and @standing(request.id) is none

  id = request.id
  actions.resume.push(Resume { request: id, account: @account, token: token.label })
  @sent[id] = Sent { request, token }
}

fn Session.renew_if_due(
  edit self,
  edit actions: Actions,
  edit ledger: Ledger,
  not_before: Moment,
  now: Moment,
) {
  due = @renewer.next_start(not @awaiting_renewal.is_empty(), ledger, now) else return
  if is_postponed(max(due, not_before), edit actions, now) { return }
  flight = @renewer.start(edit ledger, @settings, now) else return
  actions.renew.push(Renewal {
    id: RenewalId { session: @id, number: flight.number },
    token: flight.token,
  })
}

fn Session.prompt_if_due(edit self, edit actions: Actions, not_before: Moment, now: Moment) {
  due = @prompter.gather(not @awaiting_prompt.is_empty(), @settings, now) else return
  if is_postponed(max(due, not_before), edit actions, now) { return }

  // The new renewal token will replace the old one, so it mustn't allow less.
  var access = @renewer.token?.access else Access {}
  for _, request in @awaiting_prompt {
    invariant every id, waiting in @awaiting_prompt { _rest.has(id) or access.covers(waiting.need) }

    access = access.combine(request.need)
  }

  id = PromptId { session: @id, number: @prompter.show(access) }
  actions.prompt.push(Prompt { id, account: @account, access })
}

// If `start` is still to come, asks to be polled then.
pub fn is_postponed(start: Moment, edit actions: Actions, now: Moment) -> Bool {
  if now < start { actions.next_poll = earliest(actions.next_poll, start) }
  now < start
}

// Returns every request that hasn't been finished or refused, oldest first.
pub fn Session.open_requests(self) -> List<RequestId> {
  claim every id: RequestId { result.has(id) == (@standing(id) is not none) }

  ids = @undecided.keys() + @awaiting_renewal.keys() + @awaiting_prompt.keys() + @sent.keys()
  ids.sorted_by(id => id.number)
}

pub fn Session.labels_in_use(self, ledger: Ledger) -> List<Label> {
  @wallet.held.map(held => held.token.label) + @renewer.labels_in_use(ledger)
}

pub spec fn Session.has_secrets_among(self, labels: Set<Label>, ledger: Ledger) -> Bool {
  (every held in @wallet.held { labels.has(held.token.label) })
    and (if @renewer.token is some(token) {
      ledger.spent.has(token.label) or labels.has(token.label)
    } else {
      true
    })
    and if @renewer.in_flight is some(flight) { labels.has(flight.token.label) } else { true }
}

pub spec fn Session.is_saved_as(self, saved: SavedSession) -> Bool {
  saved.account == @account
    and @wallet.is_saved_as(saved.tokens)
    and saved.renewer.token == @renewer.token
    and saved.renewer.sign_in == @renewer.sign_in
    and saved.renewer.renew_at == @renewer.renew_at
}

pub spec fn Session.has_no_new_tokens(self, before: Session) -> Bool {
  identical(@renewer.token, before.renewer.token)
    and @wallet.latest_grant == before.wallet.latest_grant
    and every held in @wallet.held { before.wallet.held.has(held) }
}

// This renewal, if it's in flight and no sign-in has replaced its token since.
pub spec fn Session.awaited_flight(self, number: Int) -> Flight? {
  flight = try @renewer.in_flight
  if flight.number == number and flight.token == @renewer.token { flight } else { none }
}

// The renewal in flight, if there's a timeout and its time is up.
pub spec fn Session.overdue_renewal(self, now: Moment) -> RenewalId? {
  flight = try @renewer.in_flight
  timeout = try @settings.renewal_timeout
  start = try @renewer.timed_from()
  if now < start + timeout { return none }
  RenewalId { session: @id, number: flight.number }
}

pub spec fn Session.is_renewing_among(self, ids: [RenewalId]) -> Bool {
  @renewer.in_flight is some(flight) and ids.has(RenewalId { session: @id, number: flight.number })
}

// The renewal that was in flight no longer is if it's one of these, and otherwise still is.
pub spec fn Session.has_ended_just(self, cancelled: [RenewalId], before: Session) -> Bool {
  flight = before.renewer.flight() else return true
  if before.is_renewing_among(cancelled) {
    @renewer.in_flight?.number != flight.number
  } else {
    @renewer.flight() == flight
  }
}

// A new renewal's time began now. An older one's has only begun again if the clock was set back.
pub spec fn Session.has_kept_time(self, before: Session, now: Moment) -> Bool {
  start = @renewer.timed_from() else return true
  if before.renewer.in_flight?.number != @renewer.in_flight?.number { return start == now }
  before.renewer.timed_from() is some(was) and (start == was or (start == now and now < was))
}

// Any renewal that can time out has had its time begin, and the next poll is no later than its end.
pub spec fn Session.is_polled_in_time(self, next_poll: Moment?, now: Moment) -> Bool {
  timeout = @settings.renewal_timeout else return true
  @renewer.in_flight is none
    or (@renewer.timed_from() is some(start)
      and start <= now
      and next_poll is some(next)
      and next <= start + timeout)
}

pub spec fn Session.has_same_tokens(self, before: Session) -> Bool {
  identical(@renewer.token, before.renewer.token) and identical(@wallet, before.wallet)
}

// The session has taken the grant's tokens and no others, but a spent one has displaced nothing.
pub spec fn Session.has_received(
  self,
  grant: Grant,
  sign_in: SignIn,
  before: Session,
  ledger: Ledger,
  now: Moment,
) -> Bool {
  is_taken = grant.renewal_token is some(offered)
    and (not ledger.spent.has(offered.label) or before.renewer.token is none)

  identical(@renewer.token, if is_taken { grant.renewal_token } else { before.renewer.token })
    and @wallet.has_received(grant.access_tokens, sign_in, before.wallet, @settings, now)
}

// No access that a renewal could keep up runs out before the renewal is due.
spec fn Session.renews_in_time(self) -> Bool {
  every held in @wallet.held {
    not @renewer.allows(held.token.access) or any lasting in @wallet.held {
      lasting.token.access.covers(held.token.access)
        and @renewer.renew_at <= lasting.token.expires_at
    }
  }
}

spec fn is_issued(id: RequestId, session: SessionId, next_number: Int) -> Bool {
  id.session == session and id.number < next_number
}

// What the client knows of an open request, from its own reports and from polls.
pub spec data Standing { need: Access, mode: Mode, rejected: List<Rejected>, out_with: SentToken? }

spec fn standing_of(request: Request, out_with: SentToken?) -> Standing {
  Standing { need: request.need, mode: request.mode, rejected: request.history.rejected, out_with }
}

spec fn Session.waiting(self, id: RequestId) -> Request? {
  @undecided.get(id) else @awaiting_renewal.get(id) else @awaiting_prompt.get(id)
}

// This is none if the request is finished or refused, or was never made.
pub spec fn Session.standing(self, id: RequestId) -> Standing? {
  if @waiting(id) is some(request) { return standing_of(request, none) }
  sent = try @sent.get(id)
  standing_of(sent.request, sent.token)
}

// The request is waiting, and no longer hopes for a renewal.
pub spec fn Session.is_let_down(self, id: RequestId) -> Bool {
  @waiting(id) is some(request) and request.is_let_down()
}

pub spec fn Session.has_let_down_none_within(self, access: Access) -> Bool {
  every id: RequestId {
    if @waiting(id) is some(request) and access.covers(request.need) { not @is_let_down(id) }
  }
}

// The last poll didn't overlook a renewal token that's unspent, or that's in flight.
pub spec fn Session.knows_it_can_renew(self, ledger: Ledger) -> Bool {
  token = @renewer.token else return true
  @could_renew or (ledger.spent.has(token.label) and @renewer.in_flight?.token != token)
}

// The request was waiting, and is now out under this session's account with one of its tokens. That
// hasn't expired, allows all that the request needs, and isn't barred by a rejection. A retry that
// was kept has only gone on an older token if there's no new one, and no renewal to wait for.
pub spec fn Session.has_resumed(self, resume: Resume, before: Session, now: Moment) -> Bool {
  opaque
  before.standing(resume.request) is some(was)
    and was.out_with is none
    and @standing(resume.request)?.out_with is some(sent)
    and identical(@standing(resume.request), Standing { ..was, out_with: sent })
    and sent.label == resume.token
    and resume.account == before.account
    and sent.latest_grant == before.wallet.latest_grant
    and was.rejected.size <= before.settings.max_retries
    and (not has_retry_to_keep(was.rejected, before.settings.max_retries)
      or is_new_for(sent.grant, was.rejected)
      or (before.wallet.has_none_new_for(was.need, was.rejected, now)
        and (not @could_renew
          or not before.renewer.allows(was.need)
          or not is_recent_enough(before.renewer.sign_in, was.rejected)
          or before.is_let_down(resume.request))))
    and any held in before.wallet.held {
      held.token.label == resume.token
        and held.token.expires_at == sent.expires_at
        and held.sign_in == sent.sign_in
        and held.grant == sent.grant
        and may_go_out_with(held, was.rejected)
        and now < held.token.expires_at
        and held.token.access.covers(was.need)
    }
}

// The request was waiting, and is now forgotten. It had no retry left, or no token to go out with.
pub spec fn Session.has_refused(self, refusal: Refusal, before: Session, now: Moment) -> Bool {
  opaque
  before.standing(refusal.request) is some(was)
    and was.out_with is none
    and @standing(refusal.request) is none
    and (refusal.reason is :too_many_rejections
      or before.wallet.has_none_for(was.need, was.rejected, now))
    and match refusal.reason {
      :signed_out => false
      :too_many_rejections => was.rejected.size > before.settings.max_retries
      :sign_in_needed => was.mode is :background
      :dismissed | :wrong_account | :not_granted => was.mode is :interactive
    }
}

// The session had no prompt open, and now has this one. It's for the session's account, and asks
// for enough to serve a waiting request that's allowed to prompt.
pub spec fn Session.has_opened(self, prompt: Prompt, before: Session) -> Bool {
  opaque
  before.prompter.open is none
    and @prompter.open?.number == prompt.id.number
    and before.prompter.next_number <= prompt.id.number < @prompter.next_number
    and prompt.account == before.account
    and any _, request in @awaiting_prompt {
      request.mode is :interactive and prompt.access.covers(request.need)
    }
}

pub spec fn Session.counts_on_from(self, before: Session) -> Bool {
  before.next_number <= @next_number
    and before.renewer.next_number <= @renewer.next_number
    and before.prompter.next_number <= @prompter.next_number
}

// A poll has found no token for the request, and none has arrived since.
pub spec fn Session.is_parked(self, id: RequestId) -> Bool {
  @awaiting_renewal.has(id) or @awaiting_prompt.has(id)
}

// The request has no token to go out with, or waits for a renewal with the retry that it keeps.
spec fn Session.has_reason_to_wait(self, id: RequestId, waiting: Standing, now: Moment) -> Bool {
  @wallet.has_none_for(waiting.need, waiting.rejected, now)
    or (has_retry_to_keep(waiting.rejected, @settings.max_retries)
      and @wallet.has_none_new_for(waiting.need, waiting.rejected, now)
      and @awaiting_renewal.has(id)
      and @could_renew
      and @renewer.allows(waiting.need)
      and is_recent_enough(@renewer.sign_in, waiting.rejected))
}

// A request that's still waiting was parked already, or has a reason to wait.
pub spec fn Session.has_served_all_it_can(self, before: Session, now: Moment) -> Bool {
  opaque
  every id: RequestId {
    if @standing(id) is some(waiting) and waiting.out_with is none {
      before.is_parked(id) or @has_reason_to_wait(id, waiting, now)
    }
  }
}

pub spec fn Session.has_parked_none_since(self, before: Session) -> Bool {
  every id: RequestId { not @is_parked(id) or before.is_parked(id) }
}

pub proof fn unparking_hides_no_wait(
  first: Session,
  unparked: Session,
  polled: Session,
  now: Moment,
) {
  require unparked.has_parked_none_since(first), polled.has_served_all_it_can(unparked, now)

  claim polled.has_served_all_it_can(first, now)
}

// How many times these actions resume or refuse a request.
pub spec fn answer_count(actions: Actions, id: RequestId) -> Int {
  actions.resume.count(resume => resume.request == id)
    + actions.refuse.count(refusal => refusal.request == id)
}
