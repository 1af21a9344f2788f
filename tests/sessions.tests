import /broker { Broker, SignedOut }
import /src/messages { Actions, Resume }
import /src/samples { allow, at, grant, refused, resumed, token }
import /src/settings { Settings }

test "each request is resumed once, under its own session's account" {
  var broker = Broker(Settings {})
  ann = broker.sign_in(grant([token("a")]), at(0))
  bob = broker.sign_in(grant([token("b")], account: "bob"), at(0))
  for_bob = broker.request(bob, allow("mail"), :background)
  for_ann = broker.request(ann, allow("mail"), :background)
  expect broker.poll(at(1)).resume == [
    Resume { request: for_ann, account: "ann", token: "a" },
    Resume { request: for_bob, account: "bob", token: "b" },
  ]

  expect broker.poll(at(1)) == Actions {}
}

test "a background request that no token suits is refused" {
  var broker = Broker(Settings {})
  session = broker.sign_in(grant([token("a")]), at(0))
  (need, seconds) = each(("pay", 1), ("mail", 3600))
  request = broker.request(session, allow(need), :background)
  expect refused(broker.poll(at(seconds))) == [(request, :sign_in_needed)]
}

test "a request that's given up is never resumed" {
  var broker = Broker(Settings {})
  session = broker.sign_in(grant([token("a")]), at(0))
  first = broker.request(session, allow("mail"), :background)
  second = broker.request(session, allow("mail"), :background)
  broker.finish(first)
  expect resumed(broker.poll(at(1))) == [(second, "a")]
}

test "sign-out refuses the open requests, and the next sign-in doesn't inherit them" {
  var broker = Broker(Settings {})
  session = broker.sign_in(grant([token("a")]), at(0))
  finished = broker.request(session, allow("mail"), :background)
  sent = broker.request(session, allow("mail"), :background)
  _ = broker.poll(at(1))
  broker.finish(finished)
  waiting = broker.request(session, allow("mail"), :background)
  broker.sign_out(session)
  broker.sign_out(session)

  next = broker.sign_in(grant([token("b")], account: each("ann", "bob")), at(2))
  actions = broker.poll(at(2))
  expect next != session and actions.resume.is_empty()
  expect refused(actions) == [(sent, :signed_out), (waiting, :signed_out)]
  expect broker.request(session, allow("mail"), :background) fails SignedOut {}
  expect broker.labels_in_use().keys() == ["b"]
}

test "a request that's finished between a sign-out and the next poll isn't refused" {
  var broker = Broker(Settings {})
  session = broker.sign_in(grant([token("a")]), at(0))
  finished = broker.request(session, allow("mail"), :background)
  open = broker.request(session, allow("mail"), :background)
  broker.sign_out(session)
  broker.finish(finished)
  expect refused(broker.poll(at(1))) == [(open, :signed_out)]
}
