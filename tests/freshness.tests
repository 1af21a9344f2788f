// Plays an honest server that sometimes stops accepting a session's sign-ins so far, and a user who
// is slow at each prompt. Tokens pile up, and are renewed meanwhile. This knows nothing of how the
// broker picks among them, and only asks that nobody comes to harm.

import random

import /broker { Broker }
import /src/access { Access }
import /src/messages { Grant, Prompt, SessionId }
import /src/samples { allow, at, grant, single_use, token }
import /src/settings { Settings }

data Server {
  token_life: Int,
  seconds: Int = 0,
  sign_ins: Int = 0,
  oldest_accepted: Int = 0,
  // The sign-in behind each label.
  origins: Map<Text, Int> = Map(),
}

fn Server.issue(edit self, access: Access, sign_in: Int) -> Grant {
  (label, renewal_label) = ("a{@origins.size}", "r{@origins.size}")
  @origins[label] = sign_in
  @origins[renewal_label] = sign_in
  grant([token(label, access, @seconds + @token_life)], single_use(renewal_label, access))
}

// Expects a request to be served, after one prompt at most, without ever going out with a sign-in
// that's no later than one that it was turned away for.
fn Server.serve(
  edit self,
  edit broker: Broker,
  session: SessionId,
  need: Access,
  typing_time: Int,
) {
  request = broker.request(session, need, :interactive)
  var prompted: (Prompt, Int)? = none, turned_away = -1
  for _ in 0..1000 {
    actions = broker.poll(at(@seconds))
    expect actions.refuse.is_empty()
    @seconds += 1
    for resume in actions.resume {
      sign_in = @origins[resume.token]
      if sign_in >= @oldest_accepted { return broker.finish(request) }
      expect sign_in > turned_away
      turned_away = sign_in
      broker.rejected(request, resume.token, :needs(need))
    }

    for renewal in actions.renew {
      renewed = @issue(renewal.token.access, @origins[renewal.token.label])
      broker.renewal_ended(renewal.id, :granted(renewed), at(@seconds))
    }

    for prompt in actions.prompt {
      expect prompted is none
      prompted = (prompt, @seconds + typing_time)
    }

    if prompted is some((prompt, answered_at)) and answered_at == @seconds {
      @sign_ins += 1
      broker.prompt_ended(prompt.id, :granted(@issue(prompt.access, @sign_ins)), at(@seconds))
    }
  }

  panic("the request is still waiting")
}

test "a server that wants a newer sign-in fails no request, and wastes no retry" (seed: u64) {
  var rng = random.new(seed)
  var server = Server { token_life: if rng.below(2) == 0 { 20 } else { 3600 } }
  var broker = Broker(Settings { max_retries: 2 + rng.below(3) })
  session = broker.sign_in(server.issue(allow("mail"), 0), at(0))
  permissions = ["mail", "files", "chat", "pay", "admin"]
  for _ in 0..12 {
    if rng.below(3) == 0 { server.oldest_accepted = server.sign_ins + 1 }
    need = allow(permissions[rng.below(permissions.size)])
    server.serve(edit broker, session, need, typing_time: rng.below(100))
  }
}
