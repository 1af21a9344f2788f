// The same label comes twice, because a server echoes a token or two sessions share one.

import /broker { Broker }
import /src/messages { Actions, RenewalToken, SessionId }
import /src/samples {
  allow, at, grant, refused, renewal_with, resumed, reusable, single_use, token,
}
import /src/settings { Settings }

test "a spent token that a renewal echoes doesn't displace a good one" {
  var broker = Broker(Settings {})
  _ = broker.sign_in(grant([], single_use("r1")), at(0))
  first = renewal_with("r1", broker.poll(at(0)))
  broker.renewal_ended(first, :granted(grant([], reusable("r2"))), at(0))
  second = renewal_with("r2", broker.poll(at(10)))
  broker.renewal_ended(second, :granted(grant([], single_use("r1"))), at(10))
  _ = renewal_with("r2", broker.poll(at(20)))
}

test "a spent token that a prompt echoes doesn't displace a good one" {
  var broker = Broker(Settings { prompt_delay: 0s })
  session = broker.sign_in(grant([], single_use("r1")), at(0))
  renewal = renewal_with("r1", broker.poll(at(0)))
  broker.renewal_ended(renewal, :granted(grant([token("a2")], single_use("r2"))), at(0))
  _ = broker.request(session, allow("pay"), :interactive)
  echo = grant([token("s", allow("pay"), 300)], single_use("r1"))
  broker.prompt_ended(broker.poll(at(1)).prompt[0].id, :granted(echo), at(2))
  expect broker.poll(at(2)).next_poll == at(3540)
  _ = renewal_with("r2", broker.poll(at(3540)))
}

test "an access token that's echoed with less time or less access has only that" {
  echo = each(
    token("a1", allow("mail files"), 100),
    token("a1", allow("mail files"), 2),
    token("a1", allow("mail")),
  )

  var broker = Broker(Settings { prompt_delay: 0s })
  session = broker.sign_in(grant([token("a1", allow("mail files"))]), at(0))
  _ = broker.request(session, allow("pay"), :interactive)
  broker.prompt_ended(broker.poll(at(1)).prompt[0].id, :granted(grant([echo])), at(2))
  _ = broker.poll(at(2))
  request = broker.request(session, allow("files"), :background)
  expect refused(broker.poll(at(100))) == [(request, :sign_in_needed)]
}

test "a rejected token that a renewal echoes serves only other requests" {
  var broker = Broker(Settings {})
  session = broker.sign_in(grant([token("a1")], reusable("r1")), at(0))
  first = broker.request(session, allow("mail"), :background)
  _ = broker.poll(at(0))
  broker.rejected(first, "a1", :invalid_token)
  second = broker.request(session, allow("mail"), :background)
  renewal = renewal_with("r1", broker.poll(at(1)))
  broker.renewal_ended(renewal, :granted(grant([token("a1")])), at(1))
  actions = broker.poll(at(1))
  expect resumed(actions) == [(second, "a1")] and actions.refuse.is_empty()

  again = renewal_with("r1", broker.poll(at(2)))
  broker.renewal_ended(again, :granted(grant([token("a1")])), at(2))
  expect refused(broker.poll(at(2))) == [(first, :sign_in_needed)]
}

test "a reusable token that's denied to one session stays dead, however another's renewal ends" {
  var broker = Broker(Settings {})
  for _ in 0..2 { _ = broker.sign_in(grant([], reusable("r1")), at(0)) }
  renewals = broker.poll(at(0)).renew
  broker.renewal_ended(renewals[0].id, :denied, at(1))
  broker.renewal_ended(
    renewals[1].id,
    each(:not_spent, :unknown, :granted(grant([], reusable("r1")))),
    at(1),
  )
  expect broker.poll(at(100)) == Actions {} and broker.labels_in_use().is_empty()
}

test "a rejection in one session doesn't take a shared access token from another" {
  var broker = Broker(Settings {})
  sessions = [0, 1].map(_ => broker.sign_in(grant([token("a1")]), at(0)))
  first = broker.request(sessions[0], allow("mail"), :background)
  _ = broker.poll(at(0))
  broker.rejected(first, "a1", :invalid_token)
  second = broker.request(sessions[1], allow("mail"), :background)
  expect resumed(broker.poll(at(1))) == [(second, "a1")]
}

test "nobody is prompted once a shared single-use token has come back unspent" {
  var broker = Broker(Settings {})
  sessions = [0, 1].map(_ => broker.sign_in(grant([], single_use("r1")), at(0)))
  _ = broker.request(sessions[1], allow("mail"), :interactive)
  broker.renewal_ended(renewal_with("r1", broker.poll(at(0))), :not_spent, at(0))
  expect renewal_with("r1", broker.poll(at(0))).session == sessions[1]
  expect broker.poll(at(5)) == Actions {}
}

test "an old renewal's reply doesn't undo a sign-in that widened the same token" {
  var broker = Broker(Settings { prompt_delay: 0s })
  session = broker.sign_in(grant([], reusable("r1")), at(0))
  _ = broker.request(session, allow("pay"), :interactive)
  started = broker.poll(at(0))
  wider = RenewalToken { ..reusable("r1"), access: allow("mail pay") }
  broker.prompt_ended(started.prompt[0].id, :granted(grant([], wider)), at(1))
  broker.renewal_ended(started.renew[0].id, :granted(grant([token("a1")], reusable("r1"))), at(2))
  actions = broker.poll(at(10))
  expect actions.refuse.is_empty() and actions.renew.map(renewal => renewal.token) == [wider]
}

test "being offline prompts or refuses nobody, however two sessions came to share a token" {
  var broker = Broker(Settings { prompt_delay: 0s })
  stored = grant([], single_use("r1"))
  var sessions: List<SessionId> = [broker.sign_in(stored, at(0))]
  if each(true, false) { sessions.push(broker.sign_in(stored, at(0))) }
  var renewal = renewal_with("r1", broker.poll(at(0)))
  if sessions.size == 1 { sessions.push(broker.sign_in(stored, at(0))) }

  _ = broker.request(sessions[each(0, 1)], allow("mail"), each(:interactive, :background))
  expect broker.poll(at(0)) == Actions {}
  for round in 1..=4 {
    now = at(100 * round)
    broker.renewal_ended(renewal, :not_spent, now)
    actions = broker.poll(now)
    renewal = renewal_with("r1", actions)
    expect actions.prompt.is_empty() and actions.refuse.is_empty()
    expect broker.poll(now) == Actions {}
  }
}

test "a session waits for another's renewal with their shared token, and no longer" {
  var broker = Broker(Settings {})
  sessions = [0, 1].map(_ => broker.sign_in(grant([], single_use("r1")), at(0)))
  request = broker.request(sessions[1], allow("mail"), :background)
  actions = broker.poll(at(0))
  renewal = renewal_with("r1", actions)
  expect renewal.session == sessions[0] and actions.refuse.is_empty()

  if each(true, false) { broker.sign_out(sessions[0]) }
  renewed = grant([token("a2")], single_use("r2"))
  broker.renewal_ended(renewal, each(:denied, :unknown, :granted(renewed)), at(1))
  after = broker.poll(at(1))
  expect after.renew.is_empty() and refused(after) == [(request, :sign_in_needed)]
}

test "a shared token stays spent if its renewal comes back unspent after a sign-out" {
  var broker = Broker(Settings {})
  sessions = [0, 1].map(_ => broker.sign_in(grant([token("a1")], single_use("r1")), at(0)))
  renewal = renewal_with("r1", broker.poll(at(3540)))
  expect renewal.session == sessions[0]
  broker.sign_out(sessions[0])
  expect broker.poll(at(3540)) == Actions {}
  broker.renewal_ended(renewal, :not_spent, at(3541))
  expect broker.poll(at(3541)) == Actions {}
  request = broker.request(sessions[1], allow("mail"), :background)
  actions = broker.poll(at(3600))
  expect refused(actions) == [(request, :sign_in_needed)] and actions.renew.is_empty()
}

test "nobody waits for a reusable token that's denied, though another session has it in flight" {
  var broker = Broker(Settings {})
  sessions = [0, 1].map(_ => broker.sign_in(grant([], reusable("r1")), at(0)))
  request = broker.request(sessions[0], allow("mail"), :background)
  broker.renewal_ended(broker.poll(at(0)).renew[0].id, :denied, at(1))
  expect refused(broker.poll(at(1))) == [(request, :sign_in_needed)]
}
