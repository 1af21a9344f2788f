// The terms that claims about a session use, by subject. None of this runs.

part of session

// ---- Tokens ----

pub spec fn Session.has_same_tokens(self, before: Session) -> Bool {
  identical(@renewer.token, before.renewer.token) and identical(@wallet, before.wallet)
}

pub spec fn Session.has_no_new_tokens(self, before: Session) -> Bool {
  identical(@renewer.token, before.renewer.token)
    and @wallet.latest_grant == before.wallet.latest_grant
    and every held in @wallet.held { before.wallet.held.has(held) }
}

// The session has taken the grant's tokens and no others, but a spent one has displaced nothing.
pub spec fn Session.has_received(
  self,
  grant: Grant,
  sign_in: SignIn,
  before: Session,
  ledger: Ledger,
  now: Moment,
) -> Bool {
  is_taken = grant.renewal_token is some(offered)
    and (not ledger.spent.has(offered.label) or before.renewer.token is none)

  identical(@renewer.token, if is_taken { grant.renewal_token } else { before.renewer.token })
    and @wallet.has_received(grant.access_tokens, sign_in, before.wallet, @settings, now)
}

// No access that a renewal could keep up runs out before the renewal is due.
spec fn Session.renews_in_time(self) -> Bool {
  every held in @wallet.held {
    not @renewer.allows(held.token.access) or any lasting in @wallet.held {
      lasting.token.access.covers(held.token.access)
        and @renewer.renew_at <= lasting.token.expires_at
    }
  }
}

pub spec fn Session.has_secrets_among(self, labels: Set<Label>, ledger: Ledger) -> Bool {
  (every held in @wallet.held { labels.has(held.token.label) })
    and (if @renewer.token is some(token) {
      ledger.spent.has(token.label) or labels.has(token.label)
    } else {
      true
    })
    and if @renewer.in_flight is some(flight) { labels.has(flight.token.label) } else { true }
}

pub spec fn Session.is_saved_as(self, saved: SavedSession) -> Bool {
  saved.account == @account
    and @wallet.is_saved_as(saved.tokens)
    and saved.renewer.token == @renewer.token
    and saved.renewer.sign_in == @renewer.sign_in
    and saved.renewer.renew_at == @renewer.renew_at
}

// ---- Ids ----

spec fn is_issued(id: RequestId, session: SessionId, next_number: Int) -> Bool {
  id.session == session and id.number < next_number
}

pub spec fn Session.counts_on_from(self, before: Session) -> Bool {
  before.next_number <= @next_number
    and before.renewer.next_number <= @renewer.next_number
    and before.prompter.next_number <= @prompter.next_number
}

// ---- Where a request stands ----

// What the client knows of an open request, from its own reports and from polls.
pub spec data Standing { need: Access, mode: Mode, rejected: List<Rejected>, out_with: SentToken? }

spec fn standing_of(request: Request, out_with: SentToken?) -> Standing {
  Standing { need: request.need, mode: request.mode, rejected: request.history.rejected, out_with }
}

spec fn Session.waiting(self, id: RequestId) -> Request? {
  @undecided.get(id) else @awaiting_renewal.get(id) else @awaiting_prompt.get(id)
}

// This is none if the request is finished or refused, or was never made.
pub spec fn Session.standing(self, id: RequestId) -> Standing? {
  if @waiting(id) is some(request) { return standing_of(request, none) }
  sent = try @sent.get(id)
  standing_of(sent.request, sent.token)
}

// A poll has found no token for the request, and none has arrived since.
pub spec fn Session.is_parked(self, id: RequestId) -> Bool {
  @awaiting_renewal.has(id) or @awaiting_prompt.has(id)
}

pub spec fn Session.has_parked_none_since(self, before: Session) -> Bool {
  every id: RequestId { not @is_parked(id) or before.is_parked(id) }
}

// The request is waiting, and no longer hopes for a renewal.
pub spec fn Session.is_let_down(self, id: RequestId) -> Bool {
  @waiting(id) is some(request) and request.is_let_down()
}

pub spec fn Session.has_let_down_none_within(self, access: Access) -> Bool {
  every id: RequestId {
    if @waiting(id) is some(request) and access.covers(request.need) { not @is_let_down(id) }
  }
}

// ---- What a poll does for requests ----

// How many times these actions resume or refuse a request.
pub spec fn answer_count(actions: Actions, id: RequestId) -> Int {
  actions.resume.count(resume => resume.request == id)
    + actions.refuse.count(refusal => refusal.request == id)
}

// The request was waiting, and is now out under this session's account with one of its tokens. That
// hasn't expired, allows all that the request needs, and isn't barred by a rejection. A retry that
// was kept has only gone on an older token if there's no new one, and no renewal to wait for.
pub spec fn Session.has_resumed(self, resume: Resume, before: Session, now: Moment) -> Bool {
  opaque
  before.standing(resume.request) is some(was)
    and was.out_with is none
    and @standing(resume.request)?.out_with is some(sent)
    and identical(@standing(resume.request), Standing { ..was, out_with: sent })
    and sent.label == resume.token
    and resume.account == before.account
    and sent.latest_grant == before.wallet.latest_grant
    and was.rejected.size <= before.settings.max_retries
    and (not has_retry_to_keep(was.rejected, before.settings.max_retries)
      or is_new_for(sent.grant, was.rejected)
      or (before.wallet.has_none_new_for(was.need, was.rejected, now)
        and (not @could_renew
          or not before.renewer.allows(was.need)
          or not is_recent_enough(before.renewer.sign_in, was.rejected)
          or before.is_let_down(resume.request))))
    and any held in before.wallet.held {
      held.token.label == resume.token
        and held.token.expires_at == sent.expires_at
        and held.sign_in == sent.sign_in
        and held.grant == sent.grant
        and may_go_out_with(held, was.rejected)
        and now < held.token.expires_at
        and held.token.access.covers(was.need)
    }
}

// The request was waiting, and is now forgotten. It had no retry left, or no token to go out with.
pub spec fn Session.has_refused(self, refusal: Refusal, before: Session, now: Moment) -> Bool {
  opaque
  before.standing(refusal.request) is some(was)
    and was.out_with is none
    and @standing(refusal.request) is none
    and (refusal.reason is :too_many_rejections
      or before.wallet.has_none_for(was.need, was.rejected, now))
    and match refusal.reason {
      :signed_out => false
      :too_many_rejections => was.rejected.size > before.settings.max_retries
      :sign_in_needed => was.mode is :background
      :dismissed | :wrong_account | :not_granted => was.mode is :interactive
    }
}

// The session had no prompt open, and now has this one. It's for the session's account, and asks
// for enough to serve a waiting request that's allowed to prompt.
pub spec fn Session.has_opened(self, prompt: Prompt, before: Session) -> Bool {
  opaque
  before.prompter.open is none
    and @prompter.open?.number == prompt.id.number
    and before.prompter.next_number <= prompt.id.number < @prompter.next_number
    and prompt.account == before.account
    and any _, request in @awaiting_prompt {
      request.mode is :interactive and prompt.access.covers(request.need)
    }
}

// The last poll didn't overlook a renewal token that's unspent, or that's in flight.
pub spec fn Session.knows_it_can_renew(self, ledger: Ledger) -> Bool {
  token = @renewer.token else return true
  @could_renew or (ledger.spent.has(token.label) and @renewer.in_flight?.token != token)
}

// The request has no token to go out with, or waits for a renewal with the retry that it keeps.
spec fn Session.has_reason_to_wait(self, id: RequestId, waiting: Standing, now: Moment) -> Bool {
  @wallet.has_none_for(waiting.need, waiting.rejected, now)
    or (has_retry_to_keep(waiting.rejected, @settings.max_retries)
      and @wallet.has_none_new_for(waiting.need, waiting.rejected, now)
      and @awaiting_renewal.has(id)
      and @could_renew
      and @renewer.allows(waiting.need)
      and is_recent_enough(@renewer.sign_in, waiting.rejected))
}

// A request that's still waiting was parked already, or has a reason to wait.
pub spec fn Session.has_served_all_it_can(self, before: Session, now: Moment) -> Bool {
  opaque
  every id: RequestId {
    if @standing(id) is some(waiting) and waiting.out_with is none {
      before.is_parked(id) or @has_reason_to_wait(id, waiting, now)
    }
  }
}

pub proof fn unparking_hides_no_wait(
  first: Session,
  unparked: Session,
  polled: Session,
  now: Moment,
) {
  require unparked.has_parked_none_since(first), polled.has_served_all_it_can(unparked, now)

  claim polled.has_served_all_it_can(first, now)
}

// ---- The renewal in flight, and its time ----

// This renewal, if it's in flight and no sign-in has replaced its token since.
pub spec fn Session.awaited_flight(self, number: Int) -> Flight? {
  flight = try @renewer.in_flight
  if flight.number == number and flight.token == @renewer.token { flight } else { none }
}

pub spec fn Session.is_renewing_among(self, ids: [RenewalId]) -> Bool {
  @renewer.in_flight is some(flight) and ids.has(RenewalId { session: @id, number: flight.number })
}

// The renewal that was in flight no longer is if it's one of these, and otherwise still is.
pub spec fn Session.has_ended_just(self, cancelled: [RenewalId], before: Session) -> Bool {
  flight = before.renewer.flight() else return true
  if before.is_renewing_among(cancelled) {
    @renewer.in_flight?.number != flight.number
  } else {
    @renewer.flight() == flight
  }
}

// The renewal in flight, if there's a timeout and its time is up.
pub spec fn Session.overdue_renewal(self, now: Moment) -> RenewalId? {
  flight = try @renewer.in_flight
  timeout = try @settings.renewal_timeout
  start = try @renewer.timed_from()
  if now < start + timeout { return none }
  RenewalId { session: @id, number: flight.number }
}

// A new renewal's time began now. An older one's has only begun again if the clock was set back.
pub spec fn Session.has_kept_time(self, before: Session, now: Moment) -> Bool {
  start = @renewer.timed_from() else return true
  if before.renewer.in_flight?.number != @renewer.in_flight?.number { return start == now }
  before.renewer.timed_from() is some(was) and (start == was or (start == now and now < was))
}

// Any renewal that can time out has had its time begin, and the next poll is no later than its end.
pub spec fn Session.is_polled_in_time(self, next_poll: Moment?, now: Moment) -> Bool {
  timeout = @settings.renewal_timeout else return true
  @renewer.in_flight is none
    or (@renewer.timed_from() is some(start)
      and start <= now
      and next_poll is some(next)
      and next <= start + timeout)
}
