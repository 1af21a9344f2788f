// One sign-in: its tokens, and the requests that use them.

must only panic explicitly

import ./access { Access }
import ./messages {
  Account, Actions, Grant, Reason, Refusal, Rejection, Renewal, RenewalId, RenewalOutcome,
  RequestId, Resume, SessionId,
}
import ./renewer { Renewer, Spent }
import ./settings { Settings }
import ./timing { Power, earliest }
import ./tokens { Label, Wallet }

data Request {
  id: RequestId,
  need: Access,
  // False once a renewal has come back without what it needs, since another would do the same.
  may_renew: Bool = true,
  // The tokens that the server has turned away for this request.
  rejected: List<Label> = [],
}

data Sent { request: Request, token: Label }

// Each request is in exactly one of the collections below, until it's finished or refused.
pub type Session {
  pub readonly id: SessionId,
  pub readonly account: Account,
  settings: Settings,
  pub readonly wallet: Wallet = Wallet(),
  pub readonly renewer: Renewer = Renewer(),
  next_number: Int = 0,
  // The next poll decides what happens to these.
  undecided: List<Request> = [],
  awaiting_renewal: Map<RequestId, Request> = Map(),
  sent: Map<RequestId, Sent> = Map(),
}

pub fn Session.new(
  id: SessionId,
  grant: Grant,
  settings: Settings,
  spent: Spent,
  now: Moment,
) -> Session {
  var session = Session { id, account: grant.account, settings }
  session.adopt(grant, spent, now)
  session
}

fn Session.adopt(edit self, grant: Grant, spent: Spent, now: Moment) {
  @wallet.add(grant.access_tokens, @settings, now)
  @renewer.adopt(grant.renewal_token, spent)
  @renewer.schedule(grant.access_tokens, @settings, now)
}

pub fn Session.request(edit self, take need: Access) -> RequestId {
  id = RequestId { session: @id, number: @next_number }
  @next_number += 1
  @undecided.push(Request { id, need })
  id
}

pub fn Session.finish(edit self, id: RequestId) {
  if @sent.swap_remove(id) is not none or @awaiting_renewal.swap_remove(id) is not none { return }
  @undecided.retain(request => request.id != id)
}

pub fn Session.rejected(edit self, id: RequestId, token: Label, rejection: Rejection) {
  if @sent.get(id)?.token != token { return }
  sent = @sent.swap_remove(id) else panic("the request was just found")
  var request = Request { ..sent.request, may_renew: true }
  request.rejected.push(token)
  match rejection {
    :invalid_token => @wallet.discard(token)
    :needs(more) => {
      request.need = request.need.combine(more)

      // If the token looked good enough, the sign-in behind it is too old, and a renewed one would
      // be turned away too.
      request.may_renew = not @wallet.claims_to_allow(token, request.need)
    }
  }

  @undecided.push(request)
}

pub fn Session.renewal_ended(
  edit self,
  number: Int,
  outcome: RenewalOutcome,
  edit spent: Spent,
  now: Moment,
) {
  token = @renewer.end(number) else return
  has_worked = outcome is :granted(reply) and reply.has_live_token(now)
  @renewer.rest(not has_worked, @settings, now)
  match outcome {
    :granted(grant) if grant.account == @account => @adopt_renewed(grant, spent, now)
    :granted(_) | :denied => spent.add(token.label)
    :not_spent => if token.is_single_use { spent.swap_remove(token.label) }
    :unknown => {}
  }

  @reconsider()
}

fn Session.adopt_renewed(edit self, grant: Grant, spent: Spent, now: Moment) {
  @adopt(grant, spent, now)

  // A reply that was held up until it expired says nothing about what the next one will bring.
  if not grant.has_live_token(now) { return }
  for _, edit request in @awaiting_renewal {
    if @wallet.pick(request.need, request.rejected, now) is none { request.may_renew = false }
  }
}

// Has the next poll decide again about every parked request. A poll doesn't otherwise look at them,
// so that its cost doesn't grow with their number.
fn Session.reconsider(edit self) {
  @undecided.append(@awaiting_renewal.values())
  @awaiting_renewal.clear()
}

// The network may be a different one now, so old failures say nothing about it.
pub fn Session.wake(edit self) { @renewer.forget_failures() }

pub fn Session.poll(
  edit self,
  edit actions: Actions,
  edit spent: Spent,
  power: Power,
  now: Moment,
) {
  // Another session that was given the same renewal token may have spent it.
  if not @awaiting_renewal.is_empty() and not @renewer.is_alive(spent) { @reconsider() }

  var requests = replace(edit @undecided, [])
  requests.sort_by_int(request => request.id.number)
  for request in take requests { @decide(request, edit actions, spent, now) }

  // A renewal that's cut off by sleep would lose a single-use token, and the session with it.
  :awake(waking) = power else return
  @renew_if_due(edit actions, edit spent, waking.end(now), now)
}

fn Session.decide(
  edit self,
  take request: Request,
  edit actions: Actions,
  spent: Spent,
  now: Moment,
) {
  id = request.id
  if request.rejected.size > @settings.max_retries {
    actions.refuse.push(Refusal { request: id, reason: :too_many_rejections })
  } else if @wallet.pick(request.need, request.rejected, now) is some(held) {
    actions.resume.push(Resume { request: id, account: @account, token: held.token.label })
    @sent[id] = Sent { request, token: held.token.label }
  } else if request.may_renew and @renewer.can_get(request.need, spent) {
    @awaiting_renewal[id] = request
  } else {
    actions.refuse.push(Refusal { request: id, reason: :sign_in_needed })
  }
}

fn Session.renew_if_due(
  edit self,
  edit actions: Actions,
  edit spent: Spent,
  not_before: Moment,
  now: Moment,
) {
  due = @renewer.next_start(not @awaiting_renewal.is_empty(), spent, now) else return
  start = max(due, not_before)
  if now < start {
    actions.next_poll = earliest(actions.next_poll, start)
    return
  }

  flight = @renewer.start(edit spent) else return
  actions.renew.push(Renewal {
    id: RenewalId { session: @id, number: flight.number },
    token: flight.token,
  })
}

// Returns every request that hasn't been finished or refused, oldest first.
pub fn Session.open_requests(self) -> List<RequestId> {
  ids = @undecided.map(request => request.id) + @awaiting_renewal.keys() + @sent.keys()
  ids.sorted_by(id => id.number)
}

pub fn Session.labels_in_use(self, spent: Spent) -> List<Label> {
  @wallet.held.map(held => held.token.label) + @renewer.labels_in_use(spent)
}
