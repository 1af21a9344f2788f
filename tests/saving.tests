// When a save is given, and what it lists.

import /broker { Broker }
import /src/messages { Actions, RenewalOutcome, SaveId, SaveOutcome }
import /src/samples {
  allow, at, grant, refused, renewal_with, resumed, reusable, save_of, single_use, token,
}
import /src/settings { Settings }
import ./disk { sign_in_ann, store }

test "a broker that starts empty owes no save" {
  var broker = Broker.saving(Settings {})
  expect broker.poll(at(0)) == Actions {}
}

test "a broker that doesn't save gives no save, and ignores a report of one" {
  var broker = Broker(Settings {})
  _ = broker.sign_in(grant([token("a1")], single_use("r1")), at(0))
  broker.save_ended(SaveId(0), each(SaveOutcome.all), at(0))
  expect broker.poll(at(0)) == Actions { next_poll: at(3540) }
}

test "a sign-in is saved once, and a thousand requests owe no save" {
  var broker = Broker.saving(Settings {})
  (ann, _) = sign_in_ann(edit broker)
  for _ in 0..1000 {
    request = broker.request(ann, allow("mail"), :interactive)
    actions = broker.poll(at(1))
    expect resumed(actions) == [(request, "a1")] and actions.save is none
    broker.finish(request)
    expect broker.poll(at(1)) == Actions { next_poll: at(3540) }
  }
}

test "only the rejection that discards a token owes a save" {
  var broker = Broker.saving(Settings {})
  ann = broker.sign_in(grant([token("a1"), token("a2", expires: 3000)]), at(0))
  requests = List.filled_by(3, _ => broker.request(ann, allow("mail"), :background))
  store(edit broker, "a1 a2", 0)
  broker.rejected(requests[0], "a1", :needs(allow("pay")))
  expect broker.poll(at(1)).save is none
  broker.rejected(requests[1], "a1", :invalid_token)
  store(edit broker, "a2", 1)
  broker.rejected(requests[2], "a1", :invalid_token)
  expect broker.poll(at(1)).save is none
}

test "a prompt only owes a save if it brings tokens" {
  var broker = Broker.saving(Settings { prompt_delay: 0s })
  (ann, _) = sign_in_ann(edit broker)
  _ = broker.request(ann, allow("pay"), :interactive)
  actions = broker.poll(at(1))
  broker.prompt_ended(actions.prompt[0].id, :dismissed, at(1))
  expect actions.save is none and broker.poll(at(1)).save is none

  _ = broker.request(ann, allow("pay"), :interactive)
  prompt = broker.poll(at(2)).prompt[0]
  broker.prompt_ended(prompt.id, :granted(grant([token("p", allow("pay"))])), at(2))
  store(edit broker, "a1 p r1", 2)
}

test "a reusable token's renewal needs no save before it, nor after if it changes nothing" {
  var broker = Broker.saving(Settings {})
  ann = broker.sign_in(grant([token("a1", allow("files"))], reusable("r1")), at(0))
  store(edit broker, "a1 r1", 0)
  _ = broker.request(ann, allow("mail"), :background)
  actions = broker.poll(at(1))
  echo = RenewalOutcome.granted(grant([token("a1", allow("files"))]))
  broker.renewal_ended(renewal_with("r1", actions), each(echo, :not_spent, :unknown), at(1))
  expect actions.save is none and broker.poll(at(1)).save is none
}

test "a denied token is saved as spent" {
  var broker = Broker.saving(Settings {})
  sign_in_ann(edit broker, reusable("r1"))
  actions = broker.poll(at(3540))
  expect actions.save is none
  broker.renewal_ended(renewal_with("r1", actions), :denied, at(3541))
  store(edit broker, "a1", 3541)
}

test "a sign-out refuses its requests at once, and is saved, asleep too" {
  var broker = Broker.saving(Settings {})
  sign_in_ann(edit broker)
  bob = broker.sign_in(grant([token("b1")], single_use("s1"), "bob"), at(5))
  request = broker.request(bob, allow("mail"), :interactive)
  store(edit broker, "a1 r1 b1 s1", 5)
  if each(false, true) { broker.sleep() }
  broker.sign_out(bob)
  actions = broker.poll(at(10))
  expect refused(actions) == [(request, :signed_out)]
  _ = save_of("a1 r1", actions)
}

test "changes made during a save share the next, which no repeated or unknown report starts" {
  var broker = Broker.saving(Settings {})
  ann = broker.sign_in(grant([token("a")]), at(0))
  first = save_of("a", broker.poll(at(0)))
  broker.save_ended(first.id, :stored, at(0))
  broker.save_ended(first.id, :failed, at(0))
  expect broker.poll(at(1)) == Actions {}

  _ = broker.sign_in(grant([token("b")]), at(1))
  second = save_of("a b", broker.poll(at(1)))
  _ = broker.sign_in(grant([token("c")]), at(2))
  broker.sign_out(ann)
  broker.save_ended(each(first.id, SaveId(2), SaveId(-1)), each(SaveOutcome.all), at(2))
  expect broker.poll(at(9)) == Actions {}

  broker.save_ended(second.id, :stored, at(9))
  store(edit broker, "b c", 9)
  expect broker.poll(at(9)) == Actions {}
}

test "a failed save is made again one renewal gap later, whatever happens meanwhile" {
  var broker = Broker.saving(Settings { renewal_gap: 5s })
  _ = broker.sign_in(grant([token("a")]), at(0))
  meanwhile = each("nothing", "sleep", "wake", "sign-in")
  for seconds in 0..20 by 5 {
    broker.save_ended(save_of("a", broker.poll(at(seconds))).id, :failed, at(seconds))
    if meanwhile == "sleep" { broker.sleep() }
    if meanwhile == "wake" { broker.wake(at(seconds + 4)) }
    if meanwhile == "sign-in" { _ = broker.sign_in(grant([]), at(seconds + 4)) }
    expect broker.poll(at(seconds + 4)) == Actions { next_poll: at(seconds + 5) }
  }
}

test "setting the clock back doesn't put off the save after a failure" {
  var broker = Broker.saving(Settings {})
  _ = broker.sign_in(grant([token("a")]), at(1000))
  broker.save_ended(save_of("a", broker.poll(at(1000))).id, :failed, at(1000))
  expect broker.poll(at(10)) == Actions { next_poll: at(11) }
  store(edit broker, "a", 11)
}
