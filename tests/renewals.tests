import /src/messages { Actions, RenewalId, RenewalOutcome, RenewalToken, RequestId }
import /src/samples {
  allow, at, grant, refused, renewal_with, resumed, reusable, single_use, token,
}
import /src/tokens { AccessToken }
import ./scene { Scene, signed_in }

// A session whose token has expired, with one request parked behind a renewal.
fn renewing(renewal_token: RenewalToken = single_use("r1")) -> (Scene, RequestId, RenewalId) {
  var scene = signed_in(grant([token("a1", expires: 100)], renewal_token))
  request = scene.ask(mode: :background)
  renewal = renewal_with(renewal_token.label, scene.poll(100))
  (scene, request, renewal)
}

// Ends the renewal, and polls once the gap after it is over.
fn after_gap(edit scene: Scene, renewal: RenewalId, outcome: RenewalOutcome) -> ignorable Actions {
  scene.broker.renewal_ended(renewal, outcome, at(101))
  scene.poll(110)
}

test "many requests share one renewal, and resume in the order that they came" {
  var (scene, request, renewal) = renewing()
  var requests: List<RequestId> = [request]
  for _ in 0..50 {
    requests.push(scene.ask(mode: :background))
    expect scene.poll(100) == Actions {}
  }

  scene.broker.finish(requests.remove(3))
  actions = after_gap(edit scene, renewal, :granted(grant([token("a2")], single_use("r2"))))
  expect resumed(actions) == requests.map(served => (served, Text("a2")))
  expect scene.broker.labels_in_use().keys().sorted() == ["a2", "r2"]
}

test "the next renewal uses the new renewal token, or else a reusable old one" {
  is_rotated = each(true, false)
  var (scene, _, renewal) = renewing(reusable("r1"))
  after_gap(
    edit scene,
    renewal,
    :granted(grant([token("a2")], if is_rotated { single_use("r2") } else { none })),
  )
  _ = scene.ask(mode: :background)
  _ = renewal_with(if is_rotated { "r2" } else { "r1" }, scene.poll(3600))
}

test "a single-use token that may have been spent isn't sent again" {
  var (scene, request, renewal) = renewing()
  actions = after_gap(
    edit scene,
    renewal,
    each(:unknown, :denied, :granted(grant([])), :granted(grant([], single_use("r1")))),
  )
  expect actions.renew.is_empty() and refused(actions) == [(request, :sign_in_needed)]
  expect not scene.broker.labels_in_use().has("r1")
}

test "a token that wasn't spent is tried again" {
  var (scene, _, renewal) = renewing(each(single_use("r1"), reusable("r1")))
  actions = after_gap(edit scene, renewal, :not_spent)
  expect renewal_with("r1", actions) != renewal
}

test "a reusable token is tried again after a lost reply, but not after it's denied" {
  is_denied = each(true, false)
  var (scene, _, renewal) = renewing(reusable("r1"))
  actions = after_gap(edit scene, renewal, if is_denied { :denied } else { :unknown })
  expect actions.renew.size == if is_denied { 0 } else { 1 }
}

test "a repeated report doesn't end the next renewal" {
  var (scene, _, renewal) = renewing()
  actions = after_gap(edit scene, renewal, :not_spent)
  _ = renewal_with("r1", actions)
  scene.broker.renewal_ended(
    renewal,
    each(:not_spent, :denied, :granted(grant([token("a2")]))),
    at(101),
  )
  expect scene.poll(1000) == Actions {}
}

test "a spent token that's loaded again, after a sign-out or not, isn't sent again" {
  var (scene, _, renewal) = renewing()
  is_signed_out = each(true, false)
  if is_signed_out { scene.broker.sign_out(scene.session) }
  again = scene.broker.sign_in(grant([], single_use("r1")), at(101))
  request = scene.broker.request(again, allow("mail"), :background)
  if not is_signed_out {
    expect scene.poll(110) == Actions {}
    scene.broker.renewal_ended(renewal, :unknown, at(101))
  }

  actions = scene.poll(110)
  expect actions.renew.is_empty() and refused(actions).has((request, :sign_in_needed))
}

test "a reply after sign-out revives nothing" {
  var (scene, request, renewal) = renewing()
  scene.broker.sign_out(scene.session)
  _ = scene.broker.sign_in(grant([token("b1")], account: "bob"), at(101))
  actions = after_gap(edit scene, renewal, :granted(grant([token("a2")], single_use("r2"))))
  expect actions.resume.is_empty() and refused(actions) == [(request, :signed_out)]
  expect scene.broker.labels_in_use().keys() == ["b1"]
}

test "a reply with another account's tokens is dropped" {
  var (scene, _, renewal) = renewing(reusable("r1"))
  actions = after_gap(edit scene, renewal, :granted(grant([token("b1")], single_use("r2"), "bob")))
  expect actions.resume.is_empty() and actions.renew.is_empty()
  expect not scene.broker.labels_in_use().has_any(Set.of(["b1", "r1", "r2"]))
}

test "a renewal that brings too little isn't repeated for the same request" {
  var (scene, request, renewal) = renewing()
  actions =
    after_gap(edit scene, renewal, :granted(grant([token("a2", allow("files"))], single_use("r2"))))
  expect actions.renew.is_empty() and refused(actions) == [(request, :sign_in_needed)]
}

test "a reply in which just this request's token has expired is tried again, once" {
  both = allow("mail files")
  var (scene, request, renewal) = renewing(single_use("r1", both))
  late: List<AccessToken> = [token("mail", expires: 101), token("files", allow("files"))]
  actions = after_gap(edit scene, renewal, :granted(grant(late, single_use("r2", both))))
  expect actions.refuse.is_empty()

  again = RenewalOutcome.granted(grant(late, single_use("r3", both)))
  expect refused(after_gap(edit scene, renewal_with("r2", actions), again))
    == [(request, :sign_in_needed)]
}
