import /broker { Broker }
import /src/messages { Actions }
import /src/samples { allow, at, grant, renewal_with, resumed, reusable, single_use, token }
import /src/settings { Settings }
import ./scene { signed_in }

test "a renewal starts a minute early, or halfway through a short life" {
  (expires, due) = each((3600, 3540), (40, 20))
  var scene = signed_in(grant([token("a1", expires: expires)], single_use("r1")))
  expect scene.poll(due - 1) == Actions { next_poll: at(due) }
  _ = renewal_with("r1", scene.poll(due))
}

test "a renewal is planned by the first of a grant's live tokens to expire" {
  expiries = each([1000, 2000, 3000], [3000, 1000, 2000], [50, 2000, 1000], [1000, 100, 1000])
  tokens = List.filled_by(3, n => token("a{n}", allow("scope{n}"), expiries[n]))
  var broker = Broker(Settings {})
  if each(true, false) {
    _ = broker.sign_in(grant(tokens, reusable("r1")), at(100))
  } else {
    _ = broker.sign_in(grant([], reusable("r1")), at(100))
    broker.renewal_ended(renewal_with("r1", broker.poll(at(100))), :granted(grant(tokens)), at(100))
  }

  expect broker.poll(at(100)) == Actions { next_poll: at(940) }
}

test "requests don't wait for an early renewal" {
  var scene = signed_in()
  renewal = renewal_with("r1", scene.poll(3540))
  during = scene.ask(mode: :background)
  expect resumed(scene.poll(3541)) == [(during, "a1")]

  scene.broker.renewal_ended(
    renewal,
    :granted(grant([token("a2", expires: 7200)], single_use("r2"))),
    at(3542),
  )
  after = scene.ask(mode: :background)
  actions = scene.poll(3542)
  expect resumed(actions) == [(after, "a2")] and actions.next_poll == at(7140)
}

test "a failed early renewal doesn't cost the token that still works" {
  var scene = signed_in()
  renewal = renewal_with("r1", scene.poll(3540))
  scene.broker.renewal_ended(renewal, each(:denied, :unknown, :not_spent), at(3541))
  request = scene.ask(mode: :background)
  expect resumed(scene.poll(3541)) == [(request, "a1")]
}

test "the next poll is the earliest that any session needs" {
  var scene = signed_in()
  _ = scene.broker.sign_in(grant([token("b", expires: 1000)], single_use("rb"), "bob"), at(0))
  _ = scene.broker.sign_in(grant([token("c", expires: 2000)], single_use("rc"), "cy"), at(0))
  _ = scene.broker.sign_in(grant([token("d", expires: 500)], account: "di"), at(0))
  expect scene.poll(0).next_poll == at(940)
}

test "failures back off up to a minute, and a success starts over" {
  var broker = Broker(Settings {}), now = at(0), gaps = List<Duration>()
  _ = broker.sign_in(grant([], reusable("r1")), now)
  for round in 0..11 {
    renewal = renewal_with("r1", broker.poll(now))
    fresh = grant([token("a", expires: now.seconds() + 600)])
    broker.renewal_ended(renewal, if round == 8 { :granted(fresh) } else { :not_spent }, now)
    next = broker.poll(now).next_poll else panic("a renewal is planned")
    gaps.push(next - now)
    now = next
  }

  expect gaps == [1s, 2s, 4s, 8s, 16s, 32s, 60s, 60s, 540s, 1s, 2s]
}

test "a token that arrives expired is renewed again after a pause, and the request waits" {
  var scene = signed_in()
  _ = scene.ask(mode: :background)
  renewal = renewal_with("r1", scene.poll(3600))
  scene.broker.renewal_ended(
    renewal,
    :granted(grant([token("a2", expires: 7200)], single_use("r2"))),
    at(9000),
  )
  expect scene.poll(9000) == Actions { next_poll: at(9001) }
  _ = renewal_with("r2", scene.poll(9001))
}

test "setting the clock back doesn't stretch a pause" {
  var broker = Broker(Settings {})
  session = broker.sign_in(grant([], single_use("r1")), at(90_000))
  _ = broker.request(session, allow("mail"), :background)
  broker.renewal_ended(renewal_with("r1", broker.poll(at(90_000))), :not_spent, at(90_000))
  expect broker.poll(at(0)) == Actions { next_poll: at(1) }
  _ = renewal_with("r1", broker.poll(at(1)))
}

test "a pause that's over doesn't come back as a clock that was set back catches up" {
  var broker = Broker(Settings {})
  session = broker.sign_in(grant([token("a1", expires: 660)], single_use("r1")), at(0))
  broker.wake(at(600))
  expect broker.poll(at(0)).next_poll == at(600)
  expect renewal_with("r1", broker.poll(at(600))).session == session
}

test "a token that lasts until the end of time is usable" {
  var scene = signed_in(grant([token("a1", expires: 576_460_752_303)], single_use("r1")))
  request = scene.ask(mode: :background)
  actions = scene.poll(0)
  expect resumed(actions) == [(request, "a1")] and actions.renew.is_empty()
}

test "no renewal starts during sleep, or until the network has had time to come back" {
  var scene = signed_in()
  scene.broker.sleep()
  early = scene.ask(mode: :background)
  actions = scene.poll(3550)
  expect resumed(actions) == [(early, "a1")] and actions.renew.is_empty()

  _ = scene.ask(mode: :background)
  expect scene.poll(9000) == Actions {}
  scene.broker.wake(at(9000))
  expect scene.poll(9000) == Actions { next_poll: at(9002) }
  _ = renewal_with("r1", scene.poll(9002))
}

test "a renewal that spans a sleep isn't repeated, and its reply still counts" {
  var scene = signed_in()
  renewal = renewal_with("r1", scene.poll(3540))
  scene.broker.sleep()
  scene.broker.wake(at(4000))
  request = scene.ask(mode: :background)
  expect scene.poll(4010) == Actions {}
  scene.broker.renewal_ended(renewal, :granted(grant([token("a2", expires: 7200)])), at(4011))
  expect resumed(scene.poll(4011)) == [(request, "a2")]
}

test "waking ends a long backoff" {
  var broker = Broker(Settings { renewal_gap: 50s })
  _ = broker.sign_in(grant([], single_use("r1")), at(0))
  broker.renewal_ended(renewal_with("r1", broker.poll(at(0))), :not_spent, at(0))
  broker.sleep()
  broker.wake(at(10))
  expect broker.poll(at(10)).next_poll == at(12)
}

test "a sign-in only puts off a token's early renewal if it brings a token that covers it" {
  (permissions, due) = each(("pay", 3540), ("mail pay", 6540))
  var scene = signed_in()
  _ = scene.ask(allow("pay"))
  scene.poll(2990)
  prompt = scene.poll(2991).prompt[0]
  newer = grant([token("s", allow(permissions), 6600)], single_use("r2", prompt.access))
  scene.broker.prompt_ended(prompt.id, :granted(newer), at(3000))
  expect scene.poll(3000).next_poll == at(due)
}
