// Each setting is tried at values other than its default, including zero.

import /broker { Broker }
import /src/messages { Actions }
import /src/samples { allow, at, grant, refused, renewal_with, resumed, reusable, token }
import /src/settings { Settings }

// Expects that nothing happens from `start` until `delay` has passed, and returns what does then.
fn poll_after(edit broker: Broker, start: Moment, delay: Duration) -> Actions {
  if delay > 0s {
    expect broker.poll(start) == Actions { next_poll: start + delay }
    expect broker.poll(start + delay - 1us) == Actions { next_poll: start + delay }
  }

  broker.poll(start + delay)
}

test "a request is sent again `max_retries` times" {
  max_retries = each(0, 1, 7)
  var broker = Broker(Settings { max_retries })
  tokens = List.filled_by(9, n => token("a{n}", expires: 3600 - n))
  request = broker.request(broker.sign_in(grant(tokens), at(0)), allow("mail"), :background)
  for n in 0..=max_retries {
    expect resumed(broker.poll(at(0))) == [(request, "a{n}")]
    broker.rejected(request, "a{n}", :invalid_token)
  }

  expect refused(broker.poll(at(0))) == [(request, :too_many_rejections)]
}

test "renewals and prompts wait for `wake_delay`" {
  wake_delay = each(0s, 500ms, 30s)
  var broker = Broker(Settings { wake_delay, prompt_delay: 0s })
  session = broker.sign_in(grant([], reusable("r1")), at(0))
  _ = broker.request(session, allow("pay"), :interactive)
  broker.sleep()
  broker.wake(at(100))
  actions = poll_after(edit broker, at(100), wake_delay)
  expect actions.renew.size == 1 and actions.prompt.size == 1
}

test "each prompt waits for `prompt_delay`, even if an earlier wait was given up" {
  prompt_delay = each(0s, 50ms, 5s)
  var broker = Broker(Settings { prompt_delay })
  session = broker.sign_in(grant([]), at(0))
  broker.wake(at(0))
  given_up = broker.request(session, allow("pay"), :interactive)
  expect broker.poll(at(0)).prompt.is_empty()
  broker.finish(given_up)
  expect broker.poll(at(0)) == Actions {}

  _ = broker.request(session, allow("pay"), :interactive)
  expect poll_after(edit broker, at(100), prompt_delay).prompt.size == 1
}

test "a token isn't used within `expiry_margin` of its end" {
  expiry_margin = each(0s, 3s, 5m)
  var broker = Broker(Settings { expiry_margin })
  session = broker.sign_in(grant([token("a1")]), at(0))
  in_time = broker.request(session, allow("mail"), :background)
  expect resumed(broker.poll(at(3600) - expiry_margin - 1us)) == [(in_time, "a1")]
  late = broker.request(session, allow("mail"), :background)
  expect refused(broker.poll(at(3600) - expiry_margin)) == [(late, :sign_in_needed)]
}

test "a renewal starts `renew_early` before a token's end" {
  renew_early = each(0s, 20s, 10m)
  var broker = Broker(Settings { renew_early })
  _ = broker.sign_in(grant([token("a1")], reusable("r1")), at(0))
  _ = renewal_with("r1", poll_after(edit broker, at(0), 1h - renew_early))
}

test "failures back off from `renewal_gap` to `max_renewal_gap`, and the first wins if it's longer" {
  (renewal_gap, max_renewal_gap, gaps) = each(
    (3s, 20s, [3s, 6s, 12s, 20s]),
    (50s, 1h, [50s, 100s, 200s, 400s]),
    (5s, 0s, [5s, 5s, 5s, 5s]),
    (0s, 20s, [0s, 0s, 0s, 0s]),
  )

  var broker = Broker(Settings { renewal_gap, max_renewal_gap }), now = at(0)
  _ = broker.sign_in(grant([], reusable("r1")), now)
  var renewal = renewal_with("r1", broker.poll(now))
  for gap in gaps {
    broker.renewal_ended(renewal, each(:not_spent, :unknown, :granted(grant([]))), now)
    renewal = renewal_with("r1", poll_after(edit broker, now, gap))
    now += gap
  }
}
