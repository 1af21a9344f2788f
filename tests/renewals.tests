import /broker { Broker }
import /src/messages { Actions, RenewalId, RenewalOutcome, RenewalToken, RequestId, SessionId }
import /src/samples {
  allow, at, grant, refused, renewal_with, resumed, reusable, single_use, token,
}
import /src/settings { Settings }
import /src/tokens { AccessToken }

data Scene { broker: Broker, session: SessionId, request: RequestId, renewal: RenewalId }

// A session whose token has expired, with one request parked behind a renewal.
fn renewing(renewal_token: RenewalToken = single_use("r1")) -> Scene {
  var broker = Broker(Settings {})
  session = broker.sign_in(grant([token("a1", expires: 100)], renewal_token), at(0))
  request = broker.request(session, allow("mail"), :background)
  renewal = renewal_with(renewal_token.label, broker.poll(at(100)))
  Scene { broker, session, request, renewal }
}

fn Scene.end(edit self, outcome: RenewalOutcome) {
  @broker.renewal_ended(@renewal, outcome, at(101))
}

// Polls a while after the renewal ended.
fn Scene.poll(edit self) -> Actions { @broker.poll(at(110)) }

test "many requests share one renewal, and resume in the order that they came" {
  var scene = renewing(), requests: List<RequestId> = [scene.request]
  for _ in 0..50 {
    requests.push(scene.broker.request(scene.session, allow("mail"), :background))
    expect scene.broker.poll(at(100)) == Actions {}
  }

  scene.broker.finish(requests.remove(3))
  scene.end(:granted(grant([token("a2")], single_use("r2"))))
  expect resumed(scene.poll()) == requests.map(request => (request, Text("a2")))
  expect scene.broker.labels_in_use().keys().sorted() == ["a2", "r2"]
}

test "the next renewal uses the new renewal token, or else a reusable old one" {
  is_rotated = each(true, false)
  var scene = renewing(reusable("r1"))
  scene.end(:granted(grant([token("a2")], if is_rotated { single_use("r2") } else { none })))
  _ = scene.poll()
  _ = scene.broker.request(scene.session, allow("mail"), :background)
  _ = renewal_with(if is_rotated { "r2" } else { "r1" }, scene.broker.poll(at(3600)))
}

test "a single-use token that may have been spent isn't sent again" {
  var scene = renewing()
  scene.end(each(:unknown, :denied, :granted(grant([])), :granted(grant([], single_use("r1")))))
  actions = scene.poll()
  expect actions.renew.is_empty() and refused(actions) == [(scene.request, :sign_in_needed)]
  expect not scene.broker.labels_in_use().has("r1")
}

test "a token that wasn't spent is tried again" {
  var scene = renewing(each(single_use("r1"), reusable("r1")))
  scene.end(:not_spent)
  expect renewal_with("r1", scene.poll()) != scene.renewal
}

test "a reusable token is tried again after a lost reply, but not after it's denied" {
  is_denied = each(true, false)
  var scene = renewing(reusable("r1"))
  scene.end(if is_denied { :denied } else { :unknown })
  expect scene.poll().renew.size == if is_denied { 0 } else { 1 }
}

test "a repeated report doesn't end the next renewal" {
  var scene = renewing()
  scene.end(:not_spent)
  _ = renewal_with("r1", scene.poll())
  scene.end(each(:not_spent, :denied, :granted(grant([token("a2")]))))
  expect scene.broker.poll(at(1000)) == Actions {}
}

test "a spent token that's loaded again, after a sign-out or not, isn't sent again" {
  var scene = renewing()
  is_signed_out = each(true, false)
  if is_signed_out { scene.broker.sign_out(scene.session) }
  again = scene.broker.sign_in(grant([], single_use("r1")), at(101))
  request = scene.broker.request(again, allow("mail"), :background)
  if not is_signed_out {
    expect scene.poll() == Actions {}
    scene.end(:unknown)
  }

  actions = scene.poll()
  expect actions.renew.is_empty() and refused(actions).has((request, :sign_in_needed))
}

test "a reply after sign-out revives nothing" {
  var scene = renewing()
  scene.broker.sign_out(scene.session)
  _ = scene.broker.sign_in(grant([token("b1")], account: "bob"), at(101))
  scene.end(:granted(grant([token("a2")], single_use("r2"))))
  actions = scene.poll()
  expect actions.resume.is_empty() and refused(actions) == [(scene.request, :signed_out)]
  expect scene.broker.labels_in_use().keys() == ["b1"]
}

test "a reply with another account's tokens is dropped" {
  var scene = renewing(reusable("r1"))
  scene.end(:granted(grant([token("b1")], single_use("r2"), "bob")))
  actions = scene.poll()
  expect actions.resume.is_empty() and actions.renew.is_empty()
  expect not scene.broker.labels_in_use().has_any(Set.of(["b1", "r1", "r2"]))
}

test "a renewal that brings too little isn't repeated for the same request" {
  var scene = renewing()
  scene.end(:granted(grant([token("a2", allow("files"))], single_use("r2"))))
  actions = scene.poll()
  expect actions.renew.is_empty() and refused(actions) == [(scene.request, :sign_in_needed)]
}

test "a reply in which just this request's token has expired is tried again, once" {
  both = allow("mail files")
  var scene = renewing(single_use("r1", both))
  late: List<AccessToken> = [token("mail", expires: 101), token("files", allow("files"))]
  scene.end(:granted(grant(late, single_use("r2", both))))
  actions = scene.poll()
  expect actions.refuse.is_empty()

  scene.renewal = renewal_with("r2", actions)
  scene.end(:granted(grant(late, single_use("r3", both))))
  expect refused(scene.poll()) == [(scene.request, :sign_in_needed)]
}
