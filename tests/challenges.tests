// The server wants a newer sign-in for a request.

import /src/messages { Actions, Grant, Mode }
import /src/samples {
  allow, at, grant, refused, renewal_with, resumed, reusable, single_use, token,
}
import /src/settings { Settings }
import ./scene { Scene, signed_in }

// Signs in again, at a prompt for another request, which is given up.
fn sign_in_for(edit scene: Scene, permission: Str, given: Grant, seconds: Int) {
  request = scene.ask(allow(permission))
  prompt = scene.prompt(seconds - 1)
  scene.broker.finish(request)
  scene.answer(prompt.id, given, seconds)
}

fn after_three_prompts(max_retries: Size = 3) -> Scene {
  var scene = signed_in(settings: Settings { max_retries }), all = "mail"
  for index, permission in ["files", "chat", "pay"] {
    all += " {permission}"
    (n, seconds) = (index + 2, 10 * (index + 1))
    given = grant([token("a{n}", allow(all), 3600 + seconds)], single_use("r{n}", allow(all)))
    sign_in_for(edit scene, permission, given, seconds)
  }

  scene
}

test "a challenged request tries the latest sign-in's token, and then needs a sign-in" {
  var scene = after_three_prompts()
  mode = each(Mode.all)
  request = scene.send("a1", 100, mode)
  expect resumed(scene.challenge(request, "a1", at(101))) == [(request, "a4")]
  actions = scene.challenge(request, "a4", at(102))
  if mode is :background {
    expect refused(actions) == [(request, :sign_in_needed)]
    return
  }

  expect actions == Actions { next_poll: at(102) + 200ms }
  all = allow("mail files chat pay")
  fifth = grant([token("a5", all, 3710)], single_use("r5", all))
  expect resumed(scene.answer(scene.prompt(102).id, fifth, 110)) == [(request, "a5")]
  next = scene.send("a1", 111)
  expect resumed(scene.challenge(next, "a1", at(112))) == [(next, "a5")]
}

test "an early renewal doesn't send out a challenged request that's waiting at its prompt" {
  var scene = signed_in()
  request = scene.send("a1", 3500)
  scene.challenge(request, "a1", at(3501))
  prompt = scene.prompt(3501)
  early = renewal_with("r1", scene.poll(3540))
  renewed = grant([token("a2", expires: 7200)], single_use("r2"))
  expect scene.renew(early, renewed, 3541) == Actions { next_poll: at(7140) }
  _ = scene.send("a2", 3542)
  expect resumed(scene.answer(prompt.id, grant([token("a3", expires: 7150)]), 3550))
    == [(request, "a3")]
}

test "it's no challenge if the server wants more than the token seems to allow" {
  var scene = signed_in(grant([token("a1"), token("a2", allow("mail", 2))], single_use("r1")))
  request = scene.send("a1", 1)
  scene.broker.rejected(request, "a1", :needs(allow("mail", 2)))
  expect resumed(scene.poll(2)) == [(request, "a2")]
}

test "the usual pick breaks a tie among the latest sign-in's tokens" {
  var scene = after_three_prompts()
  sign_in_for(
    edit scene,
    "admin",
    grant([token("strongest", allow("mail", 3)), token("strong", allow("mail", 2))]),
    40,
  )
  request = scene.send("a1", 100)
  expect resumed(scene.challenge(request, "a1", at(101))) == [(request, "strong")]
}

test "one retry is too few to reach a prompt if there's a later sign-in to try first" {
  var scene = after_three_prompts(max_retries: 1)
  request = scene.send("a1", 100)
  expect resumed(scene.challenge(request, "a1", at(101))) == [(request, "a4")]
  expect refused(scene.challenge(request, "a4", at(102))) == [(request, :too_many_rejections)]
}

test "it takes three retries to reach a prompt if the latest sign-in only brought a renewal token" {
  max_retries = each(2, 3)
  var scene = signed_in(settings: Settings { max_retries })
  sign_in_for(edit scene, "files", grant([token("a2", allow("mail files"), 3610)]), 10)
  both = allow("mail chat")
  third = grant([token("c1", allow("chat"), 3620)], single_use("r2", both))
  sign_in_for(edit scene, "chat", third, 20)
  request = scene.send("a1", 100)
  expect resumed(scene.challenge(request, "a1", at(101))) == [(request, "a2")]
  renewal = renewal_with("r2", scene.challenge(request, "a2", at(102)))
  renewed = grant([token("a3", both, 3703)], single_use("r3", both))
  expect resumed(scene.renew(renewal, renewed, 103)) == [(request, "a3")]
  actions = scene.challenge(request, "a3", at(104))
  if max_retries == 2 {
    expect refused(actions) == [(request, :too_many_rejections)]
  } else {
    _ = scene.prompt(104)
  }
}

test "a challenged request only keeps its last retry for a renewal that's recent enough" {
  var scene = signed_in(settings: Settings { max_retries: 2 })
  var later = grant([token("a2", allow("mail", 2)), token("a3", allow("mail", 3))])
  if each(false, true) { later.renewal_token = single_use("r2") }
  sign_in_for(edit scene, "pay", later, 10)
  request = scene.send("a1", 100)
  expect resumed(scene.challenge(request, "a1", at(101))) == [(request, "a2")]
  scene.broker.rejected(request, "a2", :invalid_token)
  var actions = scene.poll(102)
  if later.renewal_token is not none {
    expect actions.resume.is_empty()
    scene.broker.renewal_ended(renewal_with("r2", actions), :denied, at(103))
    actions = scene.poll(103)
  }

  expect resumed(actions) == [(request, "a3")] and actions.renew.is_empty()
}

test "if a sign-in brings nothing for a challenged request, the old renewal token isn't tried" {
  var scene = signed_in()
  request = scene.send("a1", 1)
  scene.challenge(request, "a1", at(2))
  actions = scene.answer(scene.prompt(2).id, grant([token("p1", allow("pay"))]), 4)
  expect refused(actions) == [(request, :not_granted)] and actions.renew.is_empty()
}

test "it's no challenge if the token is no longer held" {
  var scene = signed_in()
  request = scene.send("a1", 3539)
  early = renewal_with("r1", scene.poll(3540))
  scene.renew(early, grant([token("a2", expires: 7200)]), 3541)
  expect resumed(scene.challenge(request, "a1", at(3542))) == [(request, "a2")]
}

test "it's no challenge if another request's rejection has discarded the token" {
  var scene = signed_in()
  (first, second) = (scene.send("a1", 1), scene.send("a1", 1))
  renewal = renewal_with("r1", scene.reject(first, "a1", 2))
  expect scene.challenge(second, "a1", at(2)) == Actions {}
  expect resumed(scene.renew(renewal, grant([token("a2")], single_use("r2")), 3))
    == [(first, "a2"), (second, "a2")]
  scene.challenge(second, "a2", at(4))
  _ = scene.prompt(4)
}

test "a challenge that was on its way doesn't count against a sign-in that repeats its token" {
  var scene = signed_in()
  (first, second) = (scene.send("a1", 1), scene.send("a1", 1, each(Mode.all)))
  scene.challenge(first, "a1", at(2))
  repeated = grant([token("a1")], single_use("r2"))
  renewal = renewal_with("r2", scene.answer(scene.prompt(2).id, repeated, 4))
  expect scene.challenge(second, "a1", at(4) + 100ms) == Actions {}
  expect scene.broker.poll(at(4) + 300ms) == Actions {}
  expect resumed(scene.renew(renewal, grant([token("a2")]), 5)) == [(first, "a2"), (second, "a2")]
  expect scene.poll(6) == Actions {}
}

test "a challenged request is renewed with the token from a prompt that was open for another" {
  var scene = signed_in(grant([token("a1")]))
  pay = scene.ask(allow("pay"))
  prompt = scene.prompt(1)
  mail = scene.send("a1", 2)
  expect scene.challenge(mail, "a1", at(3)) == Actions {}
  both = allow("mail pay")
  actions = scene.answer(prompt.id, grant([token("p1", allow("pay"))], single_use("r1", both)), 4)
  expect resumed(actions) == [(pay, "p1")] and scene.broker.poll(at(4) + 200ms) == Actions {}
  renewed = grant([token("a2", both)])
  expect resumed(scene.renew(renewal_with("r1", actions), renewed, 5)) == [(mail, "a2")]
}

test "a renewal from before the sign-in doesn't cost a challenged request the one after it" {
  var scene = signed_in(grant([token("a1")], reusable("r1")))
  request = scene.send("a1", 3500)
  scene.challenge(request, "a1", at(3501))
  prompt = scene.prompt(3501)
  early = renewal_with("r1", scene.poll(3540))
  expect scene.answer(prompt.id, grant([], reusable("r1")), 3541) == Actions {}
  too_little = grant([token("f", allow("files"), 7200)])
  expect scene.renew(early, too_little, 3542) == Actions { next_poll: at(3543) }
  next = renewal_with("r1", scene.poll(3543))
  expect resumed(scene.renew(next, grant([token("a2", expires: 7200)]), 3544)) == [(request, "a2")]
}

test "no renewal is wasted when the server wants a stronger or a newer sign-in" {
  var scene = signed_in(grant([token("a1")], single_use("r1", allow("mail files"))))
  (first, _) = (scene.send("a1", 0, :background), scene.send("a1", 0, :background))
  scene.broker.rejected(first, "a1", :needs(allow("", each(1, 2))))
  actions = scene.poll(1)
  expect actions.renew.is_empty() and refused(actions) == [(first, :sign_in_needed)]
}

test "a request that needs a newer sign-in resumes with the prompt's token, and not the old one" {
  var scene = signed_in()
  request = scene.send("a1", 1)
  scene.challenge(request, "a1", at(2))
  recent = grant([token("recent", expires: 300)])
  expect resumed(scene.answer(scene.prompt(2).id, recent, 3)) == [(request, "recent")]
}

test "a sign-in that brings only a renewal token is renewed at once, even for a challenged request" {
  var scene = signed_in()
  request = scene.send("a1", 1)
  scene.challenge(request, "a1", at(2))
  prompt = scene.prompt(2)

  // This leaves a pause, which the new sign-in ends.
  scene.broker.renewal_ended(renewal_with("r1", scene.poll(3540)), :not_spent, at(3541))
  actions = scene.answer(prompt.id, grant([], single_use("r2")), 3541)
  _ = renewal_with("r2", actions)
  expect actions.refuse.is_empty()
}

test "a challenge of a token from before the latest sign-in doesn't prompt again" {
  var scene = signed_in()
  (first, slow) = (scene.send("a1", 1), scene.send("a1", 1))
  scene.challenge(first, "a1", at(2))
  renewal = renewal_with("r2", scene.answer(scene.prompt(2).id, grant([], single_use("r2")), 5))

  expect scene.challenge(slow, "a1", at(5)).prompt.is_empty() and scene.poll(6).prompt.is_empty()
  expect resumed(scene.renew(renewal, grant([token("a2")], single_use("r3")), 6))
    == [(first, "a2"), (slow, "a2")]

  // This token does stem from the latest sign-in, so only a newer one can help.
  scene.broker.rejected(slow, "a2", :needs(allow("mail")))
  _ = scene.prompt(1000)
}

test "a challenged request whose next token turns out to be revoked is renewed quietly" {
  first = grant([token("a1"), token("wide", allow("mail files"))], single_use("r1"))
  var scene = signed_in(first, Settings { prompt_delay: 0s })
  (request, pay) = (scene.ask(mode: :background), scene.ask(allow("pay")))
  later = grant([token("later", allow("mail pay"))], single_use("r2"))
  scene.broker.prompt_ended(scene.poll(0).prompt[0].id, :granted(later), at(1))
  expect resumed(scene.challenge(request, "a1", at(1))) == [(request, "later"), (pay, "later")]
  actions = scene.reject(request, "later", 2)
  _ = renewal_with("r2", actions)
  expect actions.resume.is_empty()
}

test "a renewal from an older sign-in doesn't displace the token that the user just signed in for" {
  var scene = signed_in()
  request = scene.ask()
  renewal = renewal_with("r1", scene.poll(3540))
  scene.challenge(request, "a1", at(3541))
  recent = grant([token("recent", expires: 3850)])
  scene.broker.prompt_ended(scene.prompt(3541).id, :granted(recent), at(3550))
  renewed = grant([token("a2", expires: 7200)], single_use("r2"))
  expect resumed(scene.renew(renewal, renewed, 3550)) == [(request, "recent")]
}

test "a renewal stems from the older sign-in, even if a newer one has since echoed its token" {
  var scene = signed_in(grant([token("a1")], reusable("r1")), Settings { prompt_delay: 0s })
  request = scene.ask()
  renewal = renewal_with("r1", scene.poll(3540))
  prompt = scene.challenge(request, "a1", at(3541)).prompt[0]
  recent = grant([token("recent", expires: 3850)], reusable("r1"))
  scene.broker.prompt_ended(prompt.id, :granted(recent), at(3550))
  renewed = grant([token("a2", expires: 7200)], reusable("r1"))
  scene.broker.renewal_ended(renewal, :granted(renewed), at(3550))
  expect scene.broker.labels_in_use() == Set.of(["recent", "a2", "r1"])

  // The next renewal does stem from the newer one, so it's worth trying.
  actions = scene.poll(4000)
  expect actions.resume.is_empty()
  next = grant([token("a3", expires: 7600)])
  expect resumed(scene.renew(renewal_with("r1", actions), next, 4001)) == [(request, "a3")]
}
