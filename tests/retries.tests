// Which token a rejected request spends its retries on.

import /broker { Broker }
import /src/messages { Actions, Mode, RenewalOutcome, RenewalToken, RequestId, SessionId }
import /src/samples { allow, at, grant, refused, renewal_with, resumed, single_use, token }
import /src/settings { Settings }
import /src/tokens { AccessToken }

// `actions` is what the last poll returned.
data Scene { broker: Broker, session: SessionId, request: RequestId, actions: Actions }

// Ann signs in at 0 s, and makes a request that goes out with a1.
fn sent(
  tokens: List<AccessToken>,
  max_retries: Size = 3,
  renewal_token: RenewalToken? = single_use("r1"),
  mode: Mode = :interactive,
  seconds: Int = 1,
) -> Scene {
  var broker = Broker(Settings { max_retries })
  session = broker.sign_in(grant(tokens, renewal_token), at(0))
  request = broker.request(session, allow("mail"), mode)
  actions = broker.poll(at(seconds))
  expect resumed(actions) == [(request, "a1")]
  Scene { broker, session, request, actions }
}

fn plain_and_strong() -> List<AccessToken> { [token("a1"), token("a2", allow("mail pay", 2), 300)] }

fn four_tokens() -> List<AccessToken> {
  List.filled_by(4, n => token("a{n + 1}", expires: 3900 - 100 * n))
}

fn Scene.poll(edit self, seconds: Int) { @actions = @broker.poll(at(seconds)) }

fn Scene.reject(edit self, label: Str, seconds: Int) {
  @broker.rejected(@request, label, :invalid_token)
  @poll(seconds)
}

// Ends the renewal that the last poll started.
fn Scene.end_renewal(edit self, outcome: RenewalOutcome, seconds: Int) {
  expect @actions.renew.size == 1
  @broker.renewal_ended(@actions.renew[0].id, outcome, at(seconds))
  @poll(seconds)
}

fn Scene.renew(edit self, tokens: List<AccessToken>, seconds: Int) {
  @end_renewal(:granted(grant(tokens, single_use("r at {seconds}"))), seconds)
}

fn Scene.only_resumes(self, label: Str) -> Bool {
  resumed(@actions) == [(@request, label)]
    and @actions == Actions { resume: @actions.resume, next_poll: @actions.next_poll }
}

fn Scene.only_renews(self) -> Bool {
  @actions.renew.size == 1 and @actions == Actions { renew: @actions.renew }
}

test "the last retry is kept for a token that a renewal brings" {
  var scene = sent(four_tokens())
  for n in 1..=2 {
    scene.reject("a{n}", 2)
    expect scene.only_resumes("a{n + 1}")
  }

  scene.reject("a3", 2)
  expect scene.only_renews()
  scene.renew([token("a5", expires: 3000)], 3)
  expect scene.only_resumes("a5")
}

test "fifty requests keep their only retry for one renewal, and get no other" {
  var scene = sent(plain_and_strong(), max_retries: 1), requests: List<RequestId> = [scene.request]
  for _ in 1..50 {
    requests.push(scene.broker.request(scene.session, allow("mail"), :interactive))
  }

  scene.poll(1)
  scene.reject("a1", 2)
  expect scene.only_renews()
  for request in requests[1..] {
    scene.broker.rejected(request, "a1", :invalid_token)
    expect scene.broker.poll(at(2)) == Actions {}
  }

  scene.renew([token("a3", expires: 7200)], 3)
  expect resumed(scene.actions) == requests.map(request => (request, Text("a3")))
  scene.reject("a3", 4)
  expect refused(scene.actions) == [(scene.request, :too_many_rejections)]
}

test "a kept retry falls back on an older token if the renewal is no help" {
  var scene = sent(plain_and_strong(), max_retries: 1, mode: each(:interactive, :background))
  scene.reject("a1", 2)
  expect scene.only_renews()
  too_little = grant([token("a3", allow("files"))], single_use("r2"))
  for_bob = grant([token("b1")], account: "bob")
  scene.end_renewal(each(:denied, :unknown, :granted(too_little), :granted(for_bob)), 3)
  expect scene.only_resumes("a2") and scene.broker.poll(at(9)).prompt.is_empty()
}

test "a retry isn't kept if no renewal token allows what the request needs" {
  var scene = sent(plain_and_strong(), 1, each(none, single_use("r1", allow("files"))))
  scene.reject("a1", 2)
  expect scene.only_resumes("a2")
}

test "a kept retry goes at once on the best token that has come since the request first went out" {
  var scene = sent(plain_and_strong(), max_retries: 1, seconds: 240)
  scene.renew([token("wide", allow("mail pay files", 3)), token("a3", allow("mail", 3))], 241)
  scene.reject("a1", 242)
  expect scene.only_resumes("a3")
}

test "a token isn't new if it came while the request was waiting to go out for the first time" {
  var broker = Broker(Settings { max_retries: 1 })
  session = broker.sign_in(grant([], single_use("r1")), at(0))
  request = broker.request(session, allow("mail"), :interactive)
  actions = broker.poll(at(0))
  var scene = Scene { broker, session, request, actions }
  scene.renew(plain_and_strong(), 1)
  expect scene.only_resumes("a1")
  scene.reject("a1", 2)
  expect scene.only_renews()
}

test "a kept retry takes a token that a sign-in brings while the renewal is under way" {
  var scene = sent(plain_and_strong(), max_retries: 1)
  scene.reject("a1", 2)
  other = scene.broker.request(scene.session, allow("admin", 3), :interactive)
  for seconds in 3..=4 { scene.poll(seconds) }
  prompt = scene.actions.prompt[0]
  scene.broker.prompt_ended(prompt.id, :granted(grant([token("s", prompt.access)])), at(5))
  scene.poll(5)
  expect resumed(scene.actions) == [(scene.request, "s"), (other, "s")]
}

test "a kept retry waits for as long as the client is offline" {
  var scene = sent(plain_and_strong(), max_retries: 1)
  scene.reject("a1", 2)
  for (failed_at, due) in [(2, 3), (3, 5), (5, 9)] {
    scene.end_renewal(:not_spent, failed_at)
    expect scene.actions == Actions { next_poll: at(due) }
    scene.poll(due)
  }

  scene.renew([token("a3")], 10)
  expect scene.only_resumes("a3")
}

test "a kept retry falls back after two renewals that only echo the rejected token" {
  var scene = sent(plain_and_strong(), max_retries: 1)
  scene.reject("a1", 2)
  scene.renew([token("a1")], 3)
  expect scene.actions == Actions { next_poll: at(4) }
  scene.poll(4)
  scene.renew([token("a1")], 4)
  expect scene.only_resumes("a2")
}

test "no retry is kept once a new token has been tried" {
  var scene = sent(plain_and_strong(), max_retries: 2, seconds: 240)
  scene.renew([token("a3")], 241)
  scene.reject("a1", 242)
  expect scene.only_resumes("a3")
  scene.reject("a3", 243)
  expect scene.only_resumes("a2")
}

test "no retry is kept when the server wants more" {
  var scene = sent(plain_and_strong(), 1, single_use("r1", allow("mail pay")))
  scene.broker.rejected(scene.request, "a1", :needs(allow("pay")))
  scene.poll(2)
  expect scene.only_resumes("a2")
}

// The request was rejected with a1, and a renewal has extended that by an hour.
fn extended() -> Scene {
  var scene = sent([token("a1")])
  scene.reject("a1", 2)
  scene.renew([token("a1", expires: 7200)], 3)
  scene
}

test "a rejected token is tried again once a renewal has extended its life" {
  var scene = extended()
  expect scene.only_resumes("a1") and scene.actions.next_poll == at(7140)
  expect scene.broker.poll(at(7139)) == Actions { next_poll: at(7140) }
}

test "a token that's extended again and again is only tried again once, and then the user is asked" {
  var scene = extended()
  scene.reject("a1", 4)
  scene.renew([token("a1", expires: 7300)], 5)
  expect scene.actions == Actions { next_poll: at(6) }
  scene.poll(6)
  scene.renew([token("a1", expires: 7400)], 7)
  expect scene.actions == Actions { next_poll: at(7) + 200ms }
  expect scene.broker.poll(at(7) + 200ms).prompt.size == 1
  expect scene.broker.poll(at(100)) == Actions { next_poll: at(7340) }
}

test "a rejection that's reported after the extension needs no further renewal" {
  var scene = sent([token("a1")], max_retries: 1, seconds: 3540)
  scene.renew([token("a1", expires: 7200)], 3541)
  scene.reject("a1", 3542)
  expect scene.only_resumes("a1")
}

test "a rejected token that comes back with no longer a life isn't tried again" {
  echo = token("a1", expires: each(3600, 3599))
  var scene = sent([token("a1")], mode: :background)
  scene.reject("a1", 2)
  scene.renew([echo], 3)
  expect scene.actions == Actions { next_poll: at(4) }
  scene.poll(4)
  scene.renew([echo], 5)
  expect refused(scene.actions) == [(scene.request, :sign_in_needed)]
}

test "a token isn't tried again if the server wanted more of it, even once it's extended" {
  var scene = sent([token("a1")])
  scene.broker.rejected(scene.request, "a1", :needs(allow("mail")))
  for seconds in 2..=3 { scene.poll(seconds) }
  expect scene.actions.prompt.size == 1
  scene.poll(3540)
  scene.renew([token("a1", expires: 7200)], 3541)
  expect scene.actions == Actions { next_poll: at(7140) }
}

test "an extended token takes its usual place in the pick" {
  (expires, best) = each((7100, "a1"), (7300, "a2"))
  var scene = sent([token("a1")], max_retries: each(1, 3))
  scene.reject("a1", 2)
  scene.renew([token("a1", expires: 7200), token("a2", expires: expires)], 3)
  expect scene.only_resumes(best)
}

test "a request gets one more try in all, and not one for each extended token" {
  var scene = sent([token("a1"), token("a2", expires: 3500)], max_retries: 9)
  for label in ["a1", "a2"] { scene.reject(label, 2) }
  scene.renew([token("a1", expires: 7200), token("a2", expires: 7100)], 3)
  expect scene.only_resumes("a1")
  scene.reject("a1", 4)
  expect scene.only_renews()
}

test "with `max_retries` at 0, not even a new or an extended token is tried" {
  var scene = sent([token("a1")], max_retries: 0, seconds: 3540)
  scene.renew([token(each("a1", "a2"), expires: 7200)], 3541)
  scene.reject("a1", 3542)
  expect refused(scene.actions) == [(scene.request, :too_many_rejections)]
}

test "a token that one grant lists with two expiries hasn't been extended" {
  var scene = sent([token("a1"), token("a1", allow("mail", 2), 7200)])
  scene.reject("a1", 2)
  expect scene.only_renews()
}

test "a prompt that's dismissed while a retry is kept isn't shown again, and doesn't bar the fallback" {
  var scene = sent(plain_and_strong(), max_retries: 1)
  scene.reject("a1", 2)
  other = scene.broker.request(scene.session, allow("admin"), :interactive)
  _ = scene.broker.poll(at(3))
  scene.broker.prompt_ended(scene.broker.poll(at(4)).prompt[0].id, :dismissed, at(5))
  expect refused(scene.broker.poll(at(5))) == [(other, :dismissed)]

  has_expired = each(false, true)
  scene.end_renewal(:denied, if has_expired { 300 } else { 6 })
  expect if has_expired {
    refused(scene.actions) == [(scene.request, :dismissed)]
  } else {
    scene.only_resumes("a2")
  }
}
