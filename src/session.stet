// One sign-in: its tokens, and the requests that use them.

must only panic explicitly

import ./access { Access }
import ./messages { Account, Actions, Grant, Refusal, RequestId, Resume, SessionId }
import ./settings { Settings }
import ./tokens { Label, Wallet }

data Request { id: RequestId, need: Access }

data Sent { request: Request, token: Label }

// Each request is in exactly one of the collections below, until it's finished or refused.
pub type Session {
  pub readonly id: SessionId,
  pub readonly account: Account,
  settings: Settings,
  pub readonly wallet: Wallet = Wallet(),
  next_number: Int = 0,
  // The next poll decides what happens to these.
  undecided: List<Request> = [],
  sent: Map<RequestId, Sent> = Map(),
}

pub fn Session.new(id: SessionId, grant: Grant, settings: Settings, now: Moment) -> Session {
  var session = Session { id, account: grant.account, settings }
  session.wallet.add(grant.access_tokens, settings, now)
  session
}

pub fn Session.request(edit self, take need: Access) -> RequestId {
  id = RequestId { session: @id, number: @next_number }
  @next_number += 1
  @undecided.push(Request { id, need })
  id
}

pub fn Session.finish(edit self, id: RequestId) {
  if @sent.swap_remove(id) is none { @undecided.retain(request => request.id != id) }
}

pub fn Session.poll(edit self, edit actions: Actions, now: Moment) {
  var requests = replace(edit @undecided, [])
  for request in take requests { @decide(request, edit actions, now) }
}

fn Session.decide(edit self, take request: Request, edit actions: Actions, now: Moment) {
  id = request.id
  if @wallet.pick(request.need, now) is some(held) {
    actions.resume.push(Resume { request: id, account: @account, token: held.token.label })
    @sent[id] = Sent { request, token: held.token.label }
  } else {
    actions.refuse.push(Refusal { request: id, reason: :sign_in_needed })
  }
}

// Returns every request that hasn't been finished or refused, oldest first.
pub fn Session.open_requests(self) -> List<RequestId> {
  ids = @undecided.map(request => request.id) + @sent.keys()
  ids.sorted_by(id => id.number)
}

pub fn Session.labels_in_use(self) -> List<Label> { @wallet.held.map(held => held.token.label) }
