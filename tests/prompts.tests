import /src/messages { Actions, PromptOutcome, Reason }
import /src/samples { allow, at, grant, refused, renewal_with, resumed, single_use, token }
import ./scene { signed_in }

test "a burst of requests shares one prompt, which keeps what the session had" {
  var scene = signed_in()
  pay = scene.ask(allow("pay", 3))
  expect scene.poll(1).prompt.is_empty()
  admin = scene.ask(allow("admin", 2))
  scene.broker.finish(scene.ask(allow("given-up", 9)))
  expect scene.broker.poll(at(1) + 199ms).prompt.is_empty()
  prompt = scene.broker.poll(at(1) + 200ms).prompt[0]
  expect prompt.account == "ann" and prompt.access == allow("mail pay admin", 3)

  late = scene.ask(allow("pay", 2))
  ordinary = scene.ask(allow("mail"))
  actions = scene.poll(5)
  expect resumed(actions) == [(ordinary, "a1")] and actions.prompt.is_empty()

  scene.broker.prompt_ended(prompt.id, :granted(grant([token("s", prompt.access, 300)])), at(9))
  after = scene.poll(9)
  expect resumed(after) == [(pay, "s"), (admin, "s"), (late, "s")] and after.next_poll == at(3540)
}

test "a late request that needs more waits for a prompt of its own" {
  var scene = signed_in()
  first = scene.ask(allow("pay"))
  prompt = scene.prompt(1)
  _ = scene.ask(allow("admin"))
  expect scene.poll(2).prompt.is_empty()
  scene.broker.prompt_ended(prompt.id, :dismissed, at(3))
  expect refused(scene.poll(3)) == [(first, :dismissed)]
  expect scene.prompt(3).access == allow("mail admin")
}

test "a prompt that doesn't help refuses its requests, and leaves the session as it was" {
  (outcome, reason): (PromptOutcome, Reason) = each(
    (PromptOutcome.dismissed, Reason.dismissed),
    (PromptOutcome.granted(grant([token("a1")])), Reason.not_granted),
    (
      PromptOutcome.granted(grant([token("b", allow("pay"))], single_use("rb"), "bob")),
      Reason.wrong_account,
    ),
  )

  var scene = signed_in()
  request = scene.ask(allow("pay"))
  scene.broker.prompt_ended(scene.prompt(1).id, outcome, at(2))
  expect refused(scene.poll(2)) == [(request, reason)]
  expect scene.poll(9).prompt.is_empty()
  expect scene.broker.labels_in_use() == Set.of(["a1", "r1"])
}

test "the user signs in again only once the renewal has failed for good" {
  var scene = signed_in()
  request = scene.ask(allow("mail"))
  renewal = renewal_with("r1", scene.poll(4000))
  expect scene.poll(4100) == Actions {}
  scene.broker.renewal_ended(renewal, each(:denied, :unknown), at(4100))

  // This sign-in brings only a renewal token, which is then used.
  scene.broker.prompt_ended(scene.prompt(4100).id, :granted(grant([], single_use("r2"))), at(4200))
  next = renewal_with("r2", scene.poll(4200))
  scene.broker.renewal_ended(next, :granted(grant([token("a2", expires: 9000)])), at(4201))
  expect resumed(scene.poll(4201)) == [(request, "a2")]
}

test "an old renewal's reply doesn't undo a newer sign-in" {
  var scene = signed_in()
  request = scene.ask(allow("pay"))
  prompt = scene.prompt(3500)
  renewal = renewal_with("r1", scene.poll(3540))
  newer = grant([token("s", prompt.access, 3700)], single_use("r2", prompt.access))
  scene.broker.prompt_ended(prompt.id, :granted(newer), at(3545))
  expect resumed(scene.poll(3545)) == [(request, "s")]
  expect scene.poll(3650).renew.is_empty()

  older = grant([token("x", prompt.access, 9000)], single_use("rx"))
  scene.broker.renewal_ended(
    renewal,
    each(:denied, :unknown, :not_spent, :granted(older)),
    at(3650),
  )
  _ = renewal_with("r2", scene.poll(3650))
  expect scene.broker.labels_in_use() == Set.of(["a1", "s", "r2"])
}

test "a renewal that ends just before a dismissal doesn't bring the prompt back" {
  var scene = signed_in()
  request = scene.ask(allow("pay"))
  prompt = scene.prompt(3500)
  scene.broker.renewal_ended(renewal_with("r1", scene.poll(3540)), :not_spent, at(3541))
  scene.broker.prompt_ended(prompt.id, :dismissed, at(3541))
  expect refused(scene.poll(3541)) == [(request, :dismissed)]
}

test "sign-out closes the prompt, and its answer revives nothing" {
  var scene = signed_in()
  request = scene.ask(allow("pay"))
  prompt = scene.prompt(1)
  scene.broker.sign_out(scene.session)
  scene.broker.prompt_ended(prompt.id, :granted(grant([token("s", prompt.access)])), at(2))
  actions = scene.poll(2)
  expect actions.close_prompt == [prompt.id] and refused(actions) == [(request, :signed_out)]
  expect scene.poll(3) == Actions {} and scene.broker.labels_in_use().is_empty()
}

test "no prompt opens during sleep" {
  var scene = signed_in()
  scene.broker.sleep()
  _ = scene.ask(allow("pay"))
  expect scene.poll(1) == Actions {}
  scene.broker.wake(at(50))
  expect scene.poll(50) == Actions { next_poll: at(52) }
  expect scene.poll(52).prompt.size == 1
}

test "a request that's rejected after a prompt starts afresh, with a renewal and then a prompt" {
  var scene = signed_in()
  request = scene.ask(allow("pay"))
  prompt = scene.prompt(1)
  scene.broker.prompt_ended(prompt.id, :granted(grant([], single_use("r2", prompt.access))), at(2))
  renewal = renewal_with("r2", scene.poll(2))
  renewed = grant([token("a2", prompt.access)], single_use("r3", prompt.access))
  scene.broker.renewal_ended(renewal, :granted(renewed), at(2))
  expect resumed(scene.poll(2)) == [(request, "a2")]

  scene.broker.rejected(request, "a2", :invalid_token)
  scene.broker.renewal_ended(renewal_with("r3", scene.poll(9)), :denied, at(9))
  expect scene.prompt(9).access == prompt.access
}

test "a prompt whose token expires before the next poll isn't held against the request" {
  var scene = signed_in()
  _ = scene.ask(allow("pay"))
  prompt = scene.prompt(1)
  scene.broker.prompt_ended(prompt.id, :granted(grant([token("s", prompt.access, 300)])), at(2))
  expect scene.prompt(1000).access == prompt.access
}

test "a request that gave up on renewals gets one after a prompt that was open for another" {
  var scene = signed_in()
  pay = scene.ask(allow("pay"))
  prompt = scene.prompt(1)

  // The renewal token comes to allow files, but the server withholds them.
  wider = grant([token("a2", expires: 7200)], single_use("r2", allow("mail files")))
  scene.broker.renewal_ended(renewal_with("r1", scene.poll(3540)), :granted(wider), at(3540))
  files = scene.ask(allow("files"))
  withheld = grant([token("a3", expires: 7200)])
  scene.broker.renewal_ended(renewal_with("r2", scene.poll(3550)), :granted(withheld), at(3550))
  expect scene.poll(3550) == Actions {}

  all = grant([token("p1", allow("pay"), 7200)], single_use("r3", allow("mail files pay")))
  scene.broker.prompt_ended(prompt.id, :granted(all), at(3560))
  actions = scene.poll(3560)
  expect resumed(actions) == [(pay, "p1")]
  renewed = grant([token("f", allow("files"), 7200)])
  scene.broker.renewal_ended(renewal_with("r3", actions), :granted(renewed), at(3561))
  expect resumed(scene.poll(3561)) == [(files, "f")]
}

test "a sign-in that widens a single-use token during its renewal is ignored for that token" {
  var scene = signed_in()
  request = scene.ask(allow("pay"))
  expect scene.broker.poll(at(3531) - 200ms).prompt.is_empty()
  prompt = scene.poll(3531).prompt[0]
  renewal = renewal_with("r1", scene.poll(3540))
  wider = grant([], single_use("r1", allow("mail pay")))
  expect refused(scene.answer(prompt.id, wider, 3541)) == [(request, :not_granted)]
  expect scene.end_renewal(renewal, :not_spent, 3542) == Actions { next_poll: at(3543) }
  expect scene.poll(3543).renew.map(again => again.token) == [single_use("r1")]
  _ = scene.ask(allow("pay"))
  _ = scene.prompt(3543)
}

test "a sign-in's renewal token replaces the old one, even if it allows less" {
  var scene = signed_in()
  (pay, request) = (allow("pay"), scene.ask(allow("pay")))
  narrower = grant([token("p1", pay, 9000)], single_use("r2", pay))
  actions = scene.answer(scene.prompt(1).id, narrower, 3)
  expect resumed(actions) == [(request, "p1")] and actions.next_poll == at(8940)

  background = scene.ask(mode: :background)
  expect refused(scene.poll(3600)) == [(background, :sign_in_needed)]
  _ = scene.ask()
  expect scene.prompt(3600).access == allow("mail pay")
  expect scene.poll(8939) == Actions { next_poll: at(8940) }
  _ = renewal_with("r2", scene.poll(8940))
}
