// When it's safe to quit.

import /broker { Broker }
import /src/samples { allow, at, grant, renewal_with, reusable, save_of, single_use, token }
import /src/settings { Settings }
import ./disk { sign_in_ann, store }

test "it isn't safe while a save is owed, under way or failed" {
  var broker = Broker.saving(Settings {})
  expect broker.is_safe_to_quit()
  _ = broker.sign_in(grant([token("a1")]), at(0))
  expect not broker.is_safe_to_quit()
  save = save_of("a1", broker.poll(at(0)))
  expect not broker.is_safe_to_quit()
  broker.save_ended(save.id, :failed, at(0))
  expect not broker.is_safe_to_quit()
  record = store(edit broker, "a1", 1)
  expect broker.is_safe_to_quit() and Broker.restore(record, Settings {}, at(2)).is_safe_to_quit()
}

test "it isn't safe from when a single-use renewal is due until its reply is stored" {
  var broker = Broker.saving(Settings {})
  sign_in_ann(edit broker)
  save = save_of("a1", broker.poll(at(3540)))
  expect not broker.is_safe_to_quit()
  broker.save_ended(save.id, :stored, at(3542))
  expect not broker.is_safe_to_quit()
  renewal = renewal_with("r1", broker.poll(at(3542)))
  expect not broker.is_safe_to_quit()
  reply = grant([token("a2", expires: 7200)], single_use("r2"))
  broker.renewal_ended(renewal, :granted(reply), at(3543))
  expect not broker.is_safe_to_quit()
  store(edit broker, "a2 r2", 3543)
  expect broker.is_safe_to_quit()
}

test "after a sleep, it's safe once the token is saved as unspent again" {
  var broker = Broker.saving(Settings {})
  sign_in_ann(edit broker)
  save = save_of("a1", broker.poll(at(3540)))
  broker.sleep()
  if each(false, true) { _ = broker.poll(at(3540)) }
  broker.save_ended(save.id, :stored, at(3540))
  expect not broker.is_safe_to_quit()
  store(edit broker, "a1 r1", 3540)
  expect broker.is_safe_to_quit()
}

test "requests, prompts and a reusable token's renewal leave it safe" {
  var broker = Broker.saving(Settings { prompt_delay: 0s })
  (ann, _) = sign_in_ann(edit broker, reusable("r1"))
  for need in ["mail", "pay"] { _ = broker.request(ann, allow(need), :interactive) }
  actions = broker.poll(at(3540))
  expect broker.is_safe_to_quit()
  broker.renewal_ended(renewal_with("r1", actions), :unknown, at(3541))
  broker.prompt_ended(actions.prompt[0].id, :dismissed, at(3541))
  expect broker.is_safe_to_quit()
}

test "a broker that doesn't save is only unsafe to quit during a single-use renewal" {
  var broker = Broker(Settings {})
  _ = broker.sign_in(grant([], single_use("r1")), at(0))
  expect broker.is_safe_to_quit()
  renewal = renewal_with("r1", broker.poll(at(0)))
  expect not broker.is_safe_to_quit()
  broker.renewal_ended(renewal, :unknown, at(1))
  expect broker.is_safe_to_quit()
}
