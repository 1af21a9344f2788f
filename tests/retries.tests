// Which token a rejected request spends its retries on.

import /src/messages { Actions, Grant, Mode, RenewalId, RenewalToken, RequestId }
import /src/samples { allow, at, grant, refused, renewal_with, resumed, single_use, token }
import /src/settings { Settings }
import /src/tokens { AccessToken }
import ./scene { Scene, signed_in }

// Ann signs in at 0 s, and makes a request that goes out with a1 at 1 s.
fn sent(
  tokens: List<AccessToken>,
  max_retries: Size = 3,
  renewal_token: RenewalToken? = single_use("r1"),
  mode: Mode = :interactive,
) -> (Scene, RequestId) {
  var scene = signed_in(grant(tokens, renewal_token), Settings { max_retries })
  request = scene.send("a1", 1, mode)
  (scene, request)
}

// The request goes out with a1 in the poll that starts r1's early renewal.
fn sent_while_renewing(
  tokens: List<AccessToken>,
  max_retries: Size,
  seconds: Int,
) -> (Scene, RequestId, RenewalId) {
  var scene = signed_in(grant(tokens, single_use("r1")), Settings { max_retries })
  request = scene.ask()
  actions = scene.poll(seconds)
  expect resumed(actions) == [(request, "a1")]
  (scene, request, renewal_with("r1", actions))
}

fn plain_and_strong() -> List<AccessToken> { [token("a1"), token("a2", allow("mail pay", 2), 300)] }

fn four_tokens() -> List<AccessToken> {
  List.filled_by(4, n => token("a{n + 1}", expires: 3900 - 100 * n))
}

fn with_r2(tokens: List<AccessToken>) -> Grant { grant(tokens, single_use("r2")) }

fn only_resumes(actions: Actions, request: RequestId, label: Str) -> Bool {
  resumed(actions) == [(request, label)]
    and actions == Actions { resume: actions.resume, next_poll: actions.next_poll }
}

// Expects one renewal, and nothing else.
fn only_renewal(actions: Actions) -> ignorable RenewalId {
  expect actions.renew.size == 1 and actions == Actions { renew: actions.renew }
  actions.renew[0].id
}

test "the last retry is kept for a token that a renewal brings" {
  var (scene, request) = sent(four_tokens())
  for n in 1..=2 {
    expect only_resumes(scene.reject(request, "a{n}", 2), request, "a{n + 1}")
  }

  renewal = only_renewal(scene.reject(request, "a3", 2))
  expect only_resumes(scene.renew(renewal, with_r2([token("a5", expires: 3000)]), 3), request, "a5")
}

test "fifty requests keep their only retry for one renewal, and get no other" {
  var (scene, first) = sent(plain_and_strong(), max_retries: 1)
  var requests: List<RequestId> = [first]
  for _ in 1..50 { requests.push(scene.ask()) }
  scene.poll(1)
  renewal = only_renewal(scene.reject(first, "a1", 2))
  for request in requests[1..] { expect scene.reject(request, "a1", 2) == Actions {} }

  actions = scene.renew(renewal, with_r2([token("a3", expires: 7200)]), 3)
  expect resumed(actions) == requests.map(request => (request, Text("a3")))
  expect refused(scene.reject(first, "a3", 4)) == [(first, :too_many_rejections)]
}

test "a kept retry falls back on an older token if the renewal is no help" {
  var (scene, request) = sent(plain_and_strong(), max_retries: 1, mode: each(Mode.all))
  renewal = only_renewal(scene.reject(request, "a1", 2))
  too_little = with_r2([token("a3", allow("files"))])
  for_bob = grant([token("b1")], account: "bob")
  actions =
    scene.end_renewal(renewal, each(:denied, :unknown, :granted(too_little), :granted(for_bob)), 3)
  expect only_resumes(actions, request, "a2") and scene.poll(9).prompt.is_empty()
}

test "a retry isn't kept if no renewal token allows what the request needs" {
  var (scene, request) = sent(plain_and_strong(), 1, each(none, single_use("r1", allow("files"))))
  expect only_resumes(scene.reject(request, "a1", 2), request, "a2")
}

test "a kept retry goes at once on the best token that has come since the request first went out" {
  var (scene, request, early) = sent_while_renewing(plain_and_strong(), 1, 240)
  renewed = with_r2([token("wide", allow("mail pay files", 3)), token("a3", allow("mail", 3))])
  scene.renew(early, renewed, 241)
  expect only_resumes(scene.reject(request, "a1", 242), request, "a3")
}

test "a token isn't new if it came while the request was waiting to go out for the first time" {
  var scene = signed_in(grant([], single_use("r1")), Settings { max_retries: 1 })
  request = scene.ask()
  renewal = renewal_with("r1", scene.poll(0))
  expect only_resumes(scene.renew(renewal, with_r2(plain_and_strong()), 1), request, "a1")
  only_renewal(scene.reject(request, "a1", 2))
}

test "a kept retry takes a token that a sign-in brings while the renewal is under way" {
  var (scene, request) = sent(plain_and_strong(), max_retries: 1)
  scene.reject(request, "a1", 2)
  other = scene.ask(allow("admin", 3))
  prompt = scene.prompt(3)
  expect resumed(scene.answer(prompt.id, grant([token("s", prompt.access)]), 5))
    == [(request, "s"), (other, "s")]
}

test "a kept retry waits for as long as the client is offline" {
  var (scene, request) = sent(plain_and_strong(), max_retries: 1)
  var renewal = only_renewal(scene.reject(request, "a1", 2))
  for (failed_at, due) in [(2, 3), (3, 5), (5, 9)] {
    expect scene.end_renewal(renewal, :not_spent, failed_at) == Actions { next_poll: at(due) }
    renewal = only_renewal(scene.poll(due))
  }

  expect only_resumes(scene.renew(renewal, with_r2([token("a3")]), 10), request, "a3")
}

test "a kept retry falls back after two renewals that only echo the rejected token" {
  var (scene, request) = sent(plain_and_strong(), max_retries: 1)
  first = only_renewal(scene.reject(request, "a1", 2))
  expect scene.renew(first, with_r2([token("a1")]), 3) == Actions { next_poll: at(4) }
  second = only_renewal(scene.poll(4))
  expect only_resumes(scene.renew(second, grant([token("a1")], single_use("r3")), 4), request, "a2")
}

test "no retry is kept once a new token has been tried" {
  var (scene, request, early) = sent_while_renewing(plain_and_strong(), 2, 240)
  scene.renew(early, with_r2([token("a3")]), 241)
  expect only_resumes(scene.reject(request, "a1", 242), request, "a3")
  expect only_resumes(scene.reject(request, "a3", 243), request, "a2")
}

test "no retry is kept when the server wants more" {
  var (scene, request) = sent(plain_and_strong(), 1, single_use("r1", allow("mail pay")))
  scene.broker.rejected(request, "a1", :needs(allow("pay")))
  expect only_resumes(scene.poll(2), request, "a2")
}

// The request is rejected with a1, and a renewal extends that by an hour.
fn reject_and_extend(edit scene: Scene, request: RequestId) -> ignorable Actions {
  renewal = only_renewal(scene.reject(request, "a1", 2))
  scene.renew(renewal, with_r2([token("a1", expires: 7200)]), 3)
}

test "a rejected token is tried again once a renewal has extended its life" {
  var (scene, request) = sent([token("a1")])
  actions = reject_and_extend(edit scene, request)
  expect only_resumes(actions, request, "a1") and actions.next_poll == at(7140)
  expect scene.poll(7139) == Actions { next_poll: at(7140) }
}

test "a token that's extended again and again is only tried again once, and then the user is asked" {
  var (scene, request) = sent([token("a1")])
  reject_and_extend(edit scene, request)
  second = only_renewal(scene.reject(request, "a1", 4))
  expect scene.renew(second, grant([token("a1", expires: 7300)], single_use("r3")), 5)
    == Actions { next_poll: at(6) }
  third = only_renewal(scene.poll(6))
  expect scene.renew(third, grant([token("a1", expires: 7400)], single_use("r4")), 7)
    == Actions { next_poll: at(7) + 200ms }
  expect scene.broker.poll(at(7) + 200ms).prompt.size == 1
  expect scene.poll(100) == Actions { next_poll: at(7340) }
}

test "a rejection that's reported after the extension needs no further renewal" {
  var (scene, request, early) = sent_while_renewing([token("a1")], 1, 3540)
  scene.renew(early, with_r2([token("a1", expires: 7200)]), 3541)
  expect only_resumes(scene.reject(request, "a1", 3542), request, "a1")
}

test "a rejected token that comes back with no longer a life isn't tried again" {
  echo = token("a1", expires: each(3600, 3599))
  var (scene, request) = sent([token("a1")], mode: :background)
  first = only_renewal(scene.reject(request, "a1", 2))
  expect scene.renew(first, with_r2([echo]), 3) == Actions { next_poll: at(4) }
  second = only_renewal(scene.poll(4))
  expect refused(scene.renew(second, grant([echo], single_use("r3")), 5))
    == [(request, :sign_in_needed)]
}

test "a token isn't tried again if the server wanted more of it, even once it's extended" {
  var (scene, request) = sent([token("a1")])
  scene.challenge(request, "a1", at(2))
  expect scene.poll(3).prompt.size == 1
  early = renewal_with("r1", scene.poll(3540))
  expect scene.renew(early, with_r2([token("a1", expires: 7200)]), 3541)
    == Actions { next_poll: at(7140) }
}

test "an extended token takes its usual place in the pick" {
  (expires, best) = each((7100, "a1"), (7300, "a2"))
  var (scene, request) = sent([token("a1")], max_retries: each(1, 3))
  renewal = only_renewal(scene.reject(request, "a1", 2))
  renewed = with_r2([token("a1", expires: 7200), token("a2", expires: expires)])
  expect only_resumes(scene.renew(renewal, renewed, 3), request, best)
}

test "a request gets one more try in all, and not one for each extended token" {
  var (scene, request) = sent([token("a1"), token("a2", expires: 3500)], max_retries: 9)
  scene.reject(request, "a1", 2)
  renewal = only_renewal(scene.reject(request, "a2", 2))
  renewed = with_r2([token("a1", expires: 7200), token("a2", expires: 7100)])
  expect only_resumes(scene.renew(renewal, renewed, 3), request, "a1")
  only_renewal(scene.reject(request, "a1", 4))
}

test "with `max_retries` at 0, not even a new or an extended token is tried" {
  var (scene, request, early) = sent_while_renewing([token("a1")], 0, 3540)
  scene.renew(early, with_r2([token(each("a1", "a2"), expires: 7200)]), 3541)
  expect refused(scene.reject(request, "a1", 3542)) == [(request, :too_many_rejections)]
}

test "a token that one grant lists with two expiries hasn't been extended" {
  var (scene, request) = sent([token("a1"), token("a1", allow("mail", 2), 7200)])
  only_renewal(scene.reject(request, "a1", 2))
}

test "a prompt that's dismissed while a retry is kept isn't shown again, and doesn't bar the fallback" {
  var (scene, request) = sent(plain_and_strong(), max_retries: 1)
  renewal = only_renewal(scene.reject(request, "a1", 2))
  other = scene.ask(allow("admin"))
  scene.broker.prompt_ended(scene.prompt(3).id, :dismissed, at(5))
  expect refused(scene.poll(5)) == [(other, :dismissed)]

  has_expired = each(false, true)
  actions = scene.end_renewal(renewal, :denied, if has_expired { 300 } else { 6 })
  expect if has_expired {
    refused(actions) == [(request, :dismissed)]
  } else {
    only_resumes(actions, request, "a2")
  }
}
