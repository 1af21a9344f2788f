// A single-use token is saved as spent before it's sent.

import /broker { Broker }
import /src/messages { Actions, RenewalId, RenewalOutcome, SessionId }
import /src/samples {
  allow, at, grant, refused, renewal_with, resumed, reusable, save_of, single_use, token,
}
import /src/settings { Settings }
import ./disk { sign_in_ann, store }

// Takes Ann up to her renewal at 3540 s. Returns her session, it, and the record that allowed it.
fn start_renewal(edit broker: Broker) -> (SessionId, RenewalId, List<u8>) {
  (ann, _) = sign_in_ann(edit broker)
  record = store(edit broker, "a1", 3540)
  (ann, renewal_with("r1", broker.poll(at(3540))), record)
}

// A broker that has just been restored saves these labels after its wake delay, and then renews.
fn expect_late_renewal(edit broker: Broker, seconds: Int, labels: Str, renewal_token: Str) {
  expect broker.poll(at(seconds)) == Actions { next_poll: at(seconds + 2) }
  store(edit broker, labels, seconds + 2)
  _ = renewal_with(renewal_token, broker.poll(at(seconds + 2)))
}

test "a renewal waits for its save, though a request that has a token doesn't" {
  var broker = Broker.saving(Settings {})
  (ann, _) = sign_in_ann(edit broker)
  save = save_of("a1", broker.poll(at(3540)))
  expect broker.labels_in_use().has("r1")
  request = broker.request(ann, allow("mail"), :interactive)
  meanwhile = broker.poll(at(3541))
  expect resumed(meanwhile) == [(request, "a1")] and meanwhile.renew.is_empty()

  broker.save_ended(save.id, :stored, at(3542))
  actions = broker.poll(at(3542))
  expect actions.save is none
  reply = grant([token("a2", expires: 7200)], single_use("r2"))
  broker.renewal_ended(renewal_with("r1", actions), :granted(reply), at(3543))

  broker = Broker.restore(store(edit broker, "a2 r2", 3543), Settings {}, at(8000))
  _ = broker.request(ann, allow("mail"), :interactive)
  expect_late_renewal(edit broker, 8000, "a2", "r2")
}

test "a crash during a renewal costs a sign-in, and the token is never sent again" {
  var broker = Broker.saving(Settings {})
  (ann, _, record) = start_renewal(edit broker)
  broker = Broker.restore(record, Settings {}, at(3550))
  request = broker.request(ann, allow("mail"), :background)
  expect resumed(broker.poll(at(3550))) == [(request, "a1")]

  background = broker.request(ann, allow("mail"), :background)
  _ = broker.request(ann, allow("mail"), :interactive)
  actions = broker.poll(at(3600))
  expect refused(actions) == [(background, :sign_in_needed)]
    and actions.next_poll == at(3600) + 200ms
  prompt = broker.poll(at(3600) + 200ms).prompt[0]
  broker.prompt_ended(
    prompt.id,
    :granted(grant([token("a2", expires: 7200)], single_use("r1"))),
    at(3601),
  )
  _ = broker.sign_in(grant([], single_use("r1")), at(3601))
  store(edit broker, "a2", 3601)
  expect broker.poll(at(9000)) == Actions {}
}

test "a lost reply or a denial owes no save, since the token is saved as spent already" {
  var broker = Broker.saving(Settings {})
  (_, renewal, _) = start_renewal(edit broker)
  broker.renewal_ended(renewal, each(RenewalOutcome.unknown, :denied), at(3541))
  expect broker.poll(at(3541)) == Actions {}
}

test "a token that comes back unspent is saved again" {
  var broker = Broker.saving(Settings {})
  (_, renewal, _) = start_renewal(edit broker)
  broker.renewal_ended(renewal, :not_spent, at(3541))
  broker = Broker.restore(store(edit broker, "a1 r1", 3541), Settings {}, at(4000))
  expect_late_renewal(edit broker, 4000, "a1", "r1")
}

test "an unreported or failed save that has the token unspent holds its renewal back" {
  var broker = Broker.saving(Settings {})
  (_, renewal, _) = start_renewal(edit broker)
  broker.renewal_ended(renewal, :not_spent, at(3541))
  unspent = save_of("a1 r1", broker.poll(at(3541)))
  expect broker.poll(at(3542)) == Actions {}
  broker.save_ended(unspent.id, :failed, at(3545))
  broker.save_ended(unspent.id, :stored, at(3545))
  expect broker.poll(at(3545)) == Actions { next_poll: at(3546) }
  spent = save_of("a1", broker.poll(at(3546)))
  expect broker.poll(at(3547)) == Actions {}
  broker.save_ended(spent.id, :stored, at(3548))
  _ = renewal_with("r1", broker.poll(at(3548)))
}

test "while saves fail, a request waits with no renewal and no prompt" {
  var broker = Broker.saving(Settings {})
  (ann, _) = sign_in_ann(edit broker)
  for seconds in 3540..3700 {
    if seconds == 3600 {
      _ = broker.request(ann, allow("mail"), each(:interactive, :background))
    }

    actions = broker.poll(at(seconds))
    expect actions == Actions { save: actions.save }
    broker.save_ended(save_of("a1", actions).id, :failed, at(seconds))
    expect broker.poll(at(seconds)) == Actions { next_poll: at(seconds + 1) }
  }

  store(edit broker, "a1", 3700)
  _ = renewal_with("r1", broker.poll(at(3700)))
}

test "a sleep gives back the token that was reserved" {
  var broker = Broker.saving(Settings {})
  sign_in_ann(edit broker)
  save = save_of("a1", broker.poll(at(3540)))
  broker.sleep()
  expect broker.poll(at(3540)) == Actions {}
  broker.save_ended(save.id, :stored, at(3540))
  broker = Broker.restore(store(edit broker, "a1 r1", 3540), Settings {}, at(9000))
  expect_late_renewal(edit broker, 9000, "a1", "r1")
}

test "so does a wake, or giving up the one request that needed the renewal" {
  var broker = Broker.saving(Settings {})
  ann = broker.sign_in(grant([token("a1", allow("files"))], single_use("r1")), at(0))
  request = broker.request(ann, allow("mail"), :interactive)
  store(edit broker, "a1", 0)
  if each(false, true) { broker.finish(request) } else { broker.wake(at(0)) }
  store(edit broker, "a1 r1", 0)
}

test "a token whose session is signed out before its renewal starts isn't spent" {
  var broker = Broker.saving(Settings {})
  (ann, _) = sign_in_ann(edit broker)
  store(edit broker, "a1", 3540)
  broker.sign_out(ann)
  broker = Broker.restore(store(edit broker, "", 3540), Settings {}, at(4000))
  _ = broker.sign_in(grant([], single_use("r1")), at(4000))
  store(edit broker, "r1", 4000)
}

test "a token that's saved as spent doesn't wait for another session's change" {
  var broker = Broker.saving(Settings {})
  sign_in_ann(edit broker)
  store(edit broker, "a1", 3540)
  _ = broker.sign_in(grant([], single_use("s1"), "bob"), at(3540))
  actions = broker.poll(at(3540))
  _ = renewal_with("r1", actions)
  expect actions.save?.labels == Set.of(["a1"])
}

test "two sessions that hold one token share a save, and only one renews" {
  var broker = Broker.saving(Settings {})
  for _ in 0..2 { sign_in_ann(edit broker) }
  store(edit broker, "a1", 3540)
  _ = renewal_with("r1", broker.poll(at(3540)))
  expect broker.poll(at(3541)) == Actions {}
}

// Signs in with r1, and has that many renewals spend r1, r2 and so on, one each minute. Returns the
// last record.
fn spend_in_turn(edit broker: Broker, count: Int) -> List<u8> {
  _ = broker.sign_in(grant([], single_use("r1")), at(0))
  var record = List<u8>()
  for number in 1..=count {
    seconds = 60 * number
    store(edit broker, "", seconds)
    actions = broker.poll(at(seconds))
    expect actions.save is none
    reply = grant([], single_use("r{number + 1}"))
    broker.renewal_ended(renewal_with("r{number}", actions), :granted(reply), at(seconds))
    record = store(edit broker, "r{number + 1}", seconds)
  }

  record
}

// Signs in a session with each of these tokens, long afterward, and returns the tokens that then
// renew.
fn renewals_after_sign_ins(take broker: Broker, labels: [Str]) -> List<Text> {
  now = at(100_000)
  for label in labels { _ = broker.sign_in(grant([], single_use(label)), now) }
  save = broker.poll(now).save else panic("a sign-in is saved")
  broker.save_ended(save.id, :stored, now)
  broker.poll(now).renew.map(renewal => renewal.token.label)
}

test "a record keeps the latest 1,000 spent labels, and a running broker keeps them all" {
  var broker = Broker.saving(Settings {})
  restored = Broker.restore(spend_in_turn(edit broker, 1500), Settings {}, at(90_000))
  expect renewals_after_sign_ins(restored, ["r500", "r501", "r1500"]) == ["r1501", "r500"]
  expect renewals_after_sign_ins(broker, ["r1", "r500"]) == ["r1501"]
}

test "an older spent label is kept while a session holds it, over any number of restarts" {
  var broker = Broker.saving(Settings {})
  bob = broker.sign_in(grant([], single_use("old"), "bob"), at(0))
  store(edit broker, "", 0)
  broker.renewal_ended(renewal_with("old", broker.poll(at(0))), :unknown, at(0))
  broker = Broker.restore(spend_in_turn(edit broker, 1001), Settings {}, at(90_000))

  is_held = each(true, false)
  if is_held { _ = broker.sign_in(grant([]), at(90_000)) } else { broker.sign_out(bob) }
  broker = Broker.restore(store(edit broker, "r1002", 90_000), Settings {}, at(90_000))
  expect renewals_after_sign_ins(broker, ["old", "r1", "r2"]).join(" ")
    == if is_held { "r1002 r1" } else { "r1002 old r1" }
}

test "a save is owed when the renewal that kept an older spent label times out" {
  var broker = Broker.saving(Settings { renewal_timeout: 24h, prompt_delay: 0s })
  bob = broker.sign_in(grant([], single_use("old"), "bob"), at(0))
  store(edit broker, "", 0)
  _ = broker.request(bob, allow("pay"), :interactive)
  newer = grant([token("b", allow("pay"), 900_000)], reusable("new"), "bob")
  broker.prompt_ended(broker.poll(at(0)).prompt[0].id, :granted(newer), at(0))
  for number in 0..1000 {
    _ = broker.sign_in(grant([], single_use("r{number}")), at(60))
  }

  store(edit broker, "b new", 60)
  expect broker.poll(at(60)).renew.size == 1000

  expect broker.poll(at(86_399)).save is none
  store(edit broker, "b new", 86_400)
}

test "a token that comes back unspent leaves the others in the order that they were spent" {
  var broker = Broker.saving(Settings {})
  sessions = ["s1", "s2", "s3"].map(label => broker.sign_in(grant([], single_use(label)), at(0)))
  store(edit broker, "", 0)
  broker.renewal_ended(broker.poll(at(0)).renew[0].id, :not_spent, at(0))
  for session in sessions { broker.sign_out(session) }
  broker = Broker.restore(spend_in_turn(edit broker, 999), Settings {}, at(90_000))
  expect renewals_after_sign_ins(broker, ["s1", "s2", "s3"]) == ["r1000", "s1", "s2"]
}
