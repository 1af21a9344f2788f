// A broker that starts from a stored record.

import codec

import /broker { BadRecord, Broker, SignedOut }
import /src/messages { Actions, Grant, OpenSession, SessionId }
import /src/samples {
  allow, at, grant, refused, renewal_with, resumed, reusable, single_use, token,
}
import /src/settings { Settings }
import ./disk { sign_in_ann, store }

test "a restored session has its id and its token, and owes no save" {
  var broker = Broker.saving(Settings {})
  (ann, record) = sign_in_ann(edit broker)
  broker = Broker.restore(record, Settings {}, at(100))
  expect broker.open_sessions() == [OpenSession { id: ann, account: "ann" }]
  request = broker.request(ann, allow("mail"), :background)
  actions = broker.poll(at(100))
  expect resumed(actions) == [(request, "a1")] and actions.save is none
  expect broker.poll(at(3539)) == Actions { next_poll: at(3540) }
}

test "a session that was signed out doesn't come back, and nor does its id" {
  var broker = Broker.saving(Settings {})
  (ann, _) = sign_in_ann(edit broker)
  bob = broker.sign_in(grant([token("b1")], single_use("s1"), "bob"), at(5))
  if each(false, true) { store(edit broker, "a1 r1 b1 s1", 5) }
  broker.sign_out(bob)
  broker = Broker.restore(store(edit broker, "a1 r1", 10), Settings {}, at(20))
  expect broker.open_sessions() == [OpenSession { id: ann, account: "ann" }]
  cy = broker.sign_in(grant([token("c1")], account: "cy"), at(20))
  expect cy != ann and cy != bob
  expect broker.request(bob, allow("mail"), :interactive) fails SignedOut {}
}

test "sessions are listed oldest first, before and after a restart" {
  var broker = Broker.saving(Settings {})
  ids = ["ann", "di", "cy", "bob"].map(name => broker.sign_in(grant([], account: name), at(0)))
  broker.sign_out(ids[0])
  if each(false, true) {
    broker = Broker.restore(store(edit broker, "", 0), Settings {}, at(0))
  }

  expect broker.open_sessions().map(open => (open.id, open.account))
    == [(ids[1], "di"), (ids[2], "cy"), (ids[3], "bob")]
}

test "a record is refused if it's cut short anywhere, runs on, or has any one byte changed" {
  var broker = Broker.saving(Settings {})
  sign_in_ann(edit broker)
  broker.sign_out(broker.sign_in(grant([token("b1")], account: "bob"), at(5)))
  record = store(edit broker, "a1 r1", 10)
  expect Broker.restore(record + [0], Settings {}, at(0)) fails BadRecord {}
  for position in 0..record.size {
    expect Broker.restore(record[..position], Settings {}, at(0)) fails BadRecord {}
    for flipped in 1..=255 {
      var damaged = copy record
      damaged[position] ^= u8(flipped)
      expect Broker.restore(damaged, Settings {}, at(0)) fails BadRecord {}
    }
  }
}

test "any sign-ins can be restored" (grants: List<Grant>, settings: Settings, now: Moment) {
  var broker = Broker.saving(settings)
  for given in grants + [grant([])] { _ = broker.sign_in(given, now) }
  broker.sleep()
  save = broker.poll(now).save else panic("a sign-in is saved")
  restored = Broker.restore(save.record, settings, now)
  expect restored.open_sessions() == broker.open_sessions()
  expect restored.labels_in_use() == save.labels and save.labels == broker.labels_in_use()
}

test "times that were worked out stand under other settings, which apply from then on" {
  var broker = Broker.saving(Settings {})
  (ann, record) = sign_in_ann(edit broker, reusable("r1"))
  broker = Broker.restore(record, Settings { expiry_margin: 5m, renew_early: 10m }, at(100))
  expect broker.poll(at(100)).next_poll == at(3540)
  renewal = renewal_with("r1", broker.poll(at(3540)))
  request = broker.request(ann, allow("mail"), :background)
  expect resumed(broker.poll(at(3589))) == [(request, "a1")]
  _ = broker.request(ann, allow("mail"), :background)
  expect broker.poll(at(3590)) == Actions {}
  broker.renewal_ended(renewal, :granted(grant([token("a2", expires: 7200)])), at(3590))
  expect broker.poll(at(3590)).next_poll == at(6600)
}

test "restoring counts as a wake, even from a record that was made asleep" {
  var broker = Broker.saving(Settings {})
  broker.sleep()
  (_, record) = sign_in_ann(edit broker, reusable("r1"))
  broker = Broker.restore(record, Settings {}, at(8000))
  expect broker.poll(at(8000)) == Actions { next_poll: at(8002) }
  _ = renewal_with("r1", broker.poll(at(8002)))
}

test "requests and prompts aren't restored" {
  var broker = Broker.saving(Settings { prompt_delay: 0s })
  ann = broker.sign_in(grant([token("a1")]), at(0))
  _ = broker.request(ann, allow("pay"), :interactive)
  broker = Broker.restore(store(edit broker, "a1", 0), Settings {}, at(10))
  expect broker.poll(at(20)) == Actions {}
  broker.sign_out(ann)
  actions = broker.poll(at(20))
  expect refused(actions).is_empty() and actions.close_prompt.is_empty()
}

test "a sign-in after a restart is newer than those before it" {
  settings = Settings { prompt_delay: 0s, wake_delay: 0s }
  var broker = Broker.saving(settings)
  ann = broker.sign_in(grant([]), at(0))
  store(edit broker, "", 0)
  for (need, answer, labels) in [
    ("mail", grant([token("a1")], reusable("r1")), "a1 r1"),
    ("pay", grant([token("fresh", allow("pay"), 5000)]), "a1 r1 fresh"),
  ] {
    _ = broker.request(ann, allow(need), :interactive)
    broker.prompt_ended(broker.poll(at(0)).prompt[0].id, :granted(answer), at(0))
    broker = Broker.restore(store(edit broker, labels, 0), settings, at(0))
  }

  // So a token that's renewed from the older sign-in doesn't displace its like from the newer one.
  renewal = renewal_with("r1", broker.poll(at(3540)))
  broker.renewal_ended(renewal, :granted(grant([token("renewed", allow("pay"), 7200)])), at(3540))
  store(edit broker, "a1 r1 fresh renewed", 3540)
}

// Returns the record at 3541 s, and the ids of Ann, Bob and Cy, who has signed out.
fn after_three_sign_ins() -> (List<u8>, List<SessionId>) {
  var broker = Broker.saving(Settings {})
  (ann, _) = sign_in_ann(edit broker)
  bob = broker.sign_in(grant([token("b1", expires: 3605)], reusable("s1"), "bob"), at(5))
  store(edit broker, "a1 r1 b1 s1", 5)
  cy = broker.sign_in(grant([token("c1", expires: 3605)], account: "cy"), at(5))
  store(edit broker, "a1 r1 b1 s1 c1", 5)
  broker.sign_out(cy)
  store(edit broker, "a1 r1 b1 s1", 5)
  store(edit broker, "a1 b1 s1", 3540)
  reply = grant([token("a2", expires: 7200)], single_use("r2"))
  broker.renewal_ended(renewal_with("r1", broker.poll(at(3540))), :granted(reply), at(3541))
  (store(edit broker, "a2 r2 b1 s1", 3541), [ann, bob, cy])
}

test "a record that an earlier version wrote restores its sessions, tokens and spent labels" {
  hex = "060a79315487efb6839627c960b46561427231640083b83867de13eea103fd324b7ecf8700836f18cd"
    + "db6ae11c004827ad0182dc72caf861446d61696c014261321c80b18eac0183fd324b7e83c90083624d"
    + "cddb6ae10182dc72caf861446d61696c014272321c00c193a90143616e6e0183b83867de13eea103fd"
    + "324b7ecf8700836f18cddb6ae11b40efdfd682dc72caf861446d61696c014262311bc05847d683fd32"
    + "4b7e83c90083624dcddb6ae10082dc72caf861446d61696c014273311b40684cd343626f6203"

  (todays, ids) = after_three_sign_ins()
  record = codec.from_hex(hex) else panic("it's hex")
  expect todays == record

  var broker = Broker.restore(record, Settings {}, at(3550))
  expect broker.open_sessions()
    == [OpenSession { id: ids[0], account: "ann" }, OpenSession { id: ids[1], account: "bob" }]
  expect broker.labels_in_use() == Set.of(["a2", "b1", "r2", "s1"])
  request = broker.request(ids[0], allow("mail"), :interactive)
  actions = broker.poll(at(3550))
  expect resumed(actions) == [(request, "a2")] and actions.next_poll == at(3552)
  _ = renewal_with("s1", broker.poll(at(3552)))

  again = broker.sign_in(grant([], single_use("r1")), at(3560))
  expect not ids.has(again)
  background = broker.request(again, allow("mail"), :background)
  expect refused(broker.poll(at(3560))) == [(background, :sign_in_needed)]
}
