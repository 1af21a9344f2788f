// Plays an honest server that has revoked all of a session's access tokens, but still renews, with
// a fresh token or by extending an old one. This knows nothing of how the broker spends retries,
// and only asks that nobody comes to harm.

import random

import /broker { Broker }
import /src/access { Access }
import /src/messages { Renewal, Resume }
import /src/samples { allow, at, grant, single_use, token }
import /src/settings { Settings }
import /src/tokens { AccessToken }

type Message = call(Resume) | rejection(Resume) | renewal(Renewal)

fn some_access(edit rng: random.Rng) -> Access {
  words = ["mail", "mail pay", "mail pay files"]
  allow(words[rng.below(words.size)], if rng.below(2) == 0 { 1 } else { 2 })
}

test "if retries are allowed, revoked tokens fail no request and prompt nobody" (seed: u64) {
  var rng = random.new(seed), now = at(1)
  everything = allow("mail pay files", 2)
  revoked = List.filled_by(
    1 + rng.below(8),
    n => token("a{n}", some_access(edit rng), 3600 + rng.below(3600)),
  )

  var broker = Broker(Settings { max_retries: 1 + rng.below(5), prompt_delay: 0s })
  session = broker.sign_in(grant(revoked, single_use("r", everything)), at(0))
  var unserved = 1 + rng.below(20)
  for _ in 0..unserved {
    _ = broker.request(
      session,
      some_access(edit rng),
      if rng.below(2) == 0 { :interactive } else { :background },
    )
  }

  // Messages arrive in any order.
  var network = List<Message>(), valid = Set<Text>()
  for _ in 0..1000 {
    actions = broker.poll(now)
    expect actions.refuse.is_empty() and actions.prompt.is_empty()
    for resume in actions.resume { network.push(:call(resume)) }
    for renewal in actions.renew { network.push(:renewal(renewal)) }
    if unserved == 0 { return }
    if network.is_empty() {
      now = actions.next_poll else panic("a request was left waiting for nothing")
      continue
    }

    match network.swap_remove(rng.below(network.size)) {
      :call(resume) => if valid.has(resume.token) {
        broker.finish(resume.request)
        unserved -= 1
      } else {
        network.push(:rejection(resume))
      }
      :rejection(resume) => broker.rejected(resume.request, resume.token, :invalid_token)
      :renewal(renewal) => if rng.below(3) == 0 {
        broker.renewal_ended(renewal.id, :not_spent, now)
      } else {
        expect valid.is_empty()  // One renewal is enough.
        label: Text = if rng.below(2) == 0 {
          "fresh"
        } else {
          revoked[rng.below(revoked.size)].label
        }

        renewed = AccessToken { label, access: everything, expires_at: now + 2h }
        valid.add(renewed.label)
        broker.renewal_ended(
          renewal.id,
          :granted(grant([renewed], single_use("r2", everything))),
          now,
        )
      }
    }
  }

  panic("a request is still waiting")
}
