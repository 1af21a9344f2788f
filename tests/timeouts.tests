// A renewal that isn't reported in time.

import codec

import /broker { Broker }
import /src/messages { Actions, Reason, RenewalId, RenewalToken, SessionId }
import /src/samples {
  allow, at, grant, refused, renewal_with, resumed, reusable, save_of, single_use, token,
}
import /src/settings { Settings, Timeout }
import ./disk { sign_in_ann, store }

const timed = Settings { renewal_timeout: 30s }

// Ann signs in at 0 s with a1 and r1, and her renewal starts at 3540 s.
fn renewing(
  r1: RenewalToken = reusable("r1"),
  settings: Settings = timed,
) -> (Broker, SessionId, RenewalId) {
  var broker = Broker(settings)
  ann = broker.sign_in(grant([token("a1")], r1), at(0))
  actions = broker.poll(at(3540))
  expect actions.next_poll == settings.renewal_timeout.map(timeout => at(3540) + timeout)
  (broker, ann, renewal_with("r1", actions))
}

// Expects the renewal to be cancelled at just this time, and the next poll to be asked for then.
fn expect_cancel(edit broker: Broker, renewal: RenewalId, seconds: Int, next: Int?) {
  expect broker.poll(at(seconds) - 1ms) == Actions { next_poll: at(seconds) }
  next_poll = next.map(time => at(time))
  expect broker.poll(at(seconds)) == Actions { cancel_renewal: [renewal], next_poll }
  expect broker.poll(at(seconds)) == Actions { next_poll }
}

test "a renewal that hangs is cancelled, and the next one serves a request" {
  var (broker, ann, first) = renewing()
  expect_cancel(edit broker, first, 3570, next: 3571)
  second = renewal_with("r1", broker.poll(at(3571)))
  expect second != first

  request = broker.request(ann, allow("mail"), :interactive)
  expect broker.poll(at(3595)) == Actions { next_poll: at(3601) }
  broker.renewal_ended(second, :granted(grant([token("a2", expires: 7200)])), at(3596))
  actions = broker.poll(at(3596))
  expect resumed(actions) == [(request, "a2")] and actions.next_poll == at(7140)
}

test "renewals that keep hanging back off, and a request waits with no prompt" {
  var (broker, ann, first) = renewing()
  expect_cancel(edit broker, first, 3570, next: 3571)
  second = renewal_with("r1", broker.poll(at(3571)))
  request = broker.request(ann, allow("mail"), each(:interactive, :background))
  expect broker.poll(at(3600)) == Actions { next_poll: at(3601) }
  expect_cancel(edit broker, second, 3601, next: 3603)
  for (start, next) in [(3603, 3637), (3637, 3675)] {
    renewal = renewal_with("r1", broker.poll(at(start)))
    expect_cancel(edit broker, renewal, start + 30, next)
  }

  last = renewal_with("r1", broker.poll(at(3675)))
  broker.renewal_ended(last, :granted(grant([token("a2", expires: 7200)])), at(3676))
  expect resumed(broker.poll(at(3676))) == [(request, "a2")]
}

test "a report of a cancelled renewal changes nothing" {
  var (broker, _, first) = renewing()
  expect_cancel(edit broker, first, 3570, next: 3571)
  second = renewal_with("r1", broker.poll(at(3571)))
  reply = grant([token("a2", expires: 7200)], reusable("r2"))
  broker.renewal_ended(first, each(:denied, :not_spent, :unknown, :granted(reply)), at(3572))
  expect broker.poll(at(3572)) == Actions { next_poll: at(3601) }
  expect_cancel(edit broker, second, 3601, next: 3603)
  _ = renewal_with("r1", broker.poll(at(3603)))
}

test "a late report counts if it comes before the poll" {
  var (broker, ann, renewal) = renewing()
  broker.renewal_ended(renewal, :granted(grant([token("a2", expires: 7200)])), at(3575))
  expect broker.poll(at(3575)) == Actions { next_poll: at(7140) }
  request = broker.request(ann, allow("mail"), :interactive)
  expect resumed(broker.poll(at(3600))) == [(request, "a2")]
}

test "the gap runs from the poll that cancels, and doubles along with other failures" {
  var (broker, _, first) = renewing()
  expect broker.poll(at(4000)) == Actions { cancel_renewal: [first], next_poll: at(4001) }
  broker.renewal_ended(renewal_with("r1", broker.poll(at(4001))), :not_spent, at(4001))
  expect broker.poll(at(4001)) == Actions { next_poll: at(4003) }
  third = renewal_with("r1", broker.poll(at(4003)))
  expect_cancel(edit broker, third, 4033, next: 4037)
}

test "nothing times out during sleep, and a wake gives the full time again" {
  var (broker, _, renewal) = renewing()
  broker.sleep()
  for seconds in [3550, 5000] { expect broker.poll(at(seconds)) == Actions {} }
  broker.wake(at(9000))
  if each(true, false) {
    expect broker.poll(at(9000)) == Actions { next_poll: at(9030) }
  }

  expect_cancel(edit broker, renewal, 9030, next: 9031)
  _ = renewal_with("r1", broker.poll(at(9031)))
}

test "a long `wake_delay` puts off the next try, but not the cancel" {
  var (broker, _, renewal) = renewing(settings: Settings { ..timed, wake_delay: 100s })
  broker.wake(at(3560))
  expect_cancel(edit broker, renewal, 3590, next: 3660)
}

test "the time begins again only if the clock is set back to before it began" {
  (set_to, due) = each((1000, 1030), (3539, 3569), (3545, 3570))
  var (broker, _, renewal) = renewing()
  _ = broker.poll(at(3560))
  expect broker.poll(at(set_to)) == Actions { next_poll: at(due) }
  expect_cancel(edit broker, renewal, due, next: max(due + 1, 3540))
}

test "a signed-out session's renewal gets no cancel" {
  var (broker, ann, _) = renewing()
  broker.sign_out(ann)
  for seconds in [3550, 3570] { expect broker.poll(at(seconds)) == Actions {} }
}

test "with no timeout, a renewal is waited for however long it takes" {
  var (broker, ann, renewal) = renewing(settings: Settings {})
  expect broker.poll(at(90_000)) == Actions {}
  broker.renewal_ended(renewal, :granted(grant([token("a2", expires: 93_600)])), at(90_000))
  request = broker.request(ann, allow("mail"), :interactive)
  expect resumed(broker.poll(at(90_000))) == [(request, "a2")]
}

test "a timeout has to be more than zero" {
  expect Timeout.of(each(0s, -1us)) is none and Timeout.of(1us) is not none
}

test "the wait for a save isn't part of a renewal's time" {
  var broker = Broker.saving(timed)
  sign_in_ann(edit broker)
  actions = broker.poll(at(3540))
  expect actions.next_poll is none
  broker.save_ended(save_of("a1", actions).id, :stored, at(3600))
  started = broker.poll(at(3600))
  expect started.cancel_renewal.is_empty() and started.next_poll == at(3630)

  reply = grant([token("a2", expires: 7200)], single_use("r2"))
  broker.renewal_ended(renewal_with("r1", started), :granted(reply), at(3620))
  ended = broker.poll(at(3620))
  expect ended == Actions { save: save_of("a2 r2", ended), next_poll: at(7140) }
  expect broker.poll(at(3630)) == Actions { next_poll: at(7140) }
}

test "a single-use token whose renewal times out is never sent again, whatever is reported later" {
  var (broker, ann, renewal) = renewing(single_use("r1"))
  expect_cancel(edit broker, renewal, 3570, next: none)
  reply = grant([token("a2", expires: 7200)], single_use("r2"))
  broker.renewal_ended(renewal, each(:not_spent, :granted(reply)), at(3571))
  _ = broker.sign_in(grant([], single_use("r1")), at(3571))
  expect broker.poll(at(3571)) == Actions {} and broker.labels_in_use() == Set.of(["a1"])

  request = broker.request(ann, allow("mail"), :background)
  expect resumed(broker.poll(at(3580))) == [(request, "a1")]
}

test "requests that waited for a single-use token need a sign-in from the poll that cancels" {
  var broker = Broker(Settings { ..timed, prompt_delay: 0s })
  ann = broker.sign_in(grant([], single_use("r1")), at(0))
  background = broker.request(ann, allow("mail"), :background)
  _ = broker.request(ann, allow("mail"), :interactive)
  renewal = renewal_with("r1", broker.poll(at(0)))
  actions = broker.poll(at(30))
  expect actions.cancel_renewal == [renewal] and actions.renew.is_empty()
  expect refused(actions) == [(background, :sign_in_needed)] and actions.prompt.size == 1
}

test "that poll also frees the requests of earlier and later sessions that share the token" {
  var broker = Broker(timed)
  idle = grant([token("a1", allow("files"))], single_use("r1"))
  earlier = broker.sign_in(idle, at(0))
  _ = broker.sign_in(grant([], single_use("r1")), at(0))
  later = broker.sign_in(idle, at(0))
  renewal = renewal_with("r1", broker.poll(at(0)))
  requests = [earlier, later].map(session => broker.request(session, allow("mail"), :background))
  expect broker.poll(at(1)) == Actions { next_poll: at(30) }
  actions = broker.poll(at(30))
  expect actions.cancel_renewal == [renewal] and actions.renew.is_empty()
  expect refused(actions) == requests.map(request => (request, Reason.sign_in_needed))
}

test "a request that keeps its last retry only takes an older token if the timeout ends renewals" {
  r1 = each(reusable("r1"), single_use("r1"))
  var broker = Broker(Settings { ..timed, max_retries: 1 })
  ann = broker.sign_in(grant([token("a1"), token("older", expires: 3000)], r1), at(0))
  request = broker.request(ann, allow("mail"), :interactive)
  expect resumed(broker.poll(at(0))) == [(request, "a1")]
  broker.rejected(request, "a1", :invalid_token)
  renewal = renewal_with("r1", broker.poll(at(0)))
  actions = broker.poll(at(30))
  expect actions.cancel_renewal == [renewal]
  expect (resumed(actions) == [(request, "older")]) == r1.is_single_use
}

test "a renewal that a sign-in overtook is cancelled, and the new token's starts with no gap" {
  var broker = Broker(Settings { ..timed, prompt_delay: 0s })
  ann = broker.sign_in(grant([], each(reusable("r1"), single_use("r1"))), at(0))
  _ = broker.request(ann, allow("pay"), :interactive)
  started = broker.poll(at(0))
  newer = grant([], single_use("r2", allow("mail pay")))
  broker.prompt_ended(started.prompt[0].id, :granted(newer), at(10))
  expect broker.poll(at(10)) == Actions { next_poll: at(30) }
  actions = broker.poll(at(30))
  expect actions.cancel_renewal == [renewal_with("r1", started)]
  _ = renewal_with("r2", actions)
}

test "each session's renewal has its own time" {
  var (broker, _, anns) = renewing(single_use("r1"))
  _ = broker.sign_in(grant([], single_use("rb"), "bob"), at(3550))
  bobs = renewal_with("rb", broker.poll(at(3550)))
  if each(true, false) {
    expect_cancel(edit broker, anns, 3570, next: 3580)
    expect_cancel(edit broker, bobs, 3580, next: none)
  } else {
    expect broker.poll(at(3580)) == Actions { cancel_renewal: [anns, bobs] }
  }
}

test "a timeout makes it safe to quit, and its single-use token stays spent over the restart" {
  var broker = Broker.saving(timed)
  sign_in_ann(edit broker)
  record = store(edit broker, "a1", 3540)
  renewal = renewal_with("r1", broker.poll(at(3540)))
  expect not broker.is_safe_to_quit()
  expect_cancel(edit broker, renewal, 3570, next: none)
  expect broker.is_safe_to_quit()
  broker = Broker.restore(record, timed, at(3580))
  expect broker.poll(at(9000)) == Actions {}
}

test "a record from before there were timeouts restores, and its renewal times out" {
  // Ann has a1 and the reusable r1.
  hex = "0a8775698d4b973e839627c960b46560620083b83867de13eea103fd324b7ecf8700836f"
    + "18cddb6ae11b00a493d682dc72caf861446d61696c014261311b800dfbd583fd324b7e83"
    + "c90083624dcddb6ae10082dc72caf861446d61696c014272311b001d00d343616e6e01"

  var broker = Broker.restore(codec.from_hex(hex) else panic("it's hex"), timed, at(100))
  renewal = renewal_with("r1", broker.poll(at(3540)))
  expect_cancel(edit broker, renewal, 3570, next: 3571)
}
