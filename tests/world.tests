// Plays an unruly client, server and user against the broker: replies come late, twice and for the
// wrong account, and the clock jumps. The world keeps its own books, and checks each poll against
// the rules in NOTES.md.

import random

import /broker { Broker }
import /src/access { Access }
import /src/messages {
  Actions, Grant, Mode, Prompt, PromptId, Refusal, Renewal, RenewalId, RenewalToken, RequestId,
  Resume, SessionId,
}
import /src/samples { allow, at }
import /src/settings { Settings }
import /src/tokens { AccessToken }

// What the world knows of a session that's signed in.
data Login {
  account: Text,
  // The latest renewal token, while it's known to be good.
  renewal_token: RenewalToken?,
  renewal: RenewalId? = none,
  prompt: PromptId? = none,
}

data Asked {
  need: Access,
  mode: Mode,
  sent_with: Text? = none,
  rejected: List<Text> = [],
  // The server challenged it or renewed with too little, so a prompt may be its only way forward.
  was_let_down: Bool = false,
}

data Issued { session: SessionId, account: Text, token: AccessToken }

data World {
  rng: random.Rng,
  broker: Broker = Broker(Settings {}),
  now: Moment = at(1_000_000),
  is_asleep: Bool = false,
  next_label: Int = 0,
  logins: Map<SessionId, Login> = Map(),
  open: Map<RequestId, Asked> = Map(),
  issued: Map<Text, Issued> = Map(),
  spent: Set<Text> = Set(),
  // All that the broker has ever asked for, any of which may be answered at any time.
  resumes: List<Resume> = [],
  renewals: List<Renewal> = [],
  prompts: List<Prompt> = [],
}

fn allows(have: Access, need: Access) -> Bool {
  have.strength >= need.strength and need.permissions.difference(have.permissions).is_empty()
}

fn World.one_in(edit self, n: Int) -> Bool { @rng.below(n) == 0 }

fn World.any_of<T: Copy + Owned>(edit self, items: [T]) -> T? {
  // The latest ones are the most likely to be still open.
  recent = if @one_in(4) { items } else { items.last_items(2) }
  if recent.is_empty() { none } else { recent[@rng.below(recent.size)] }
}

fn World.some_access(edit self) -> Access {
  words = ["mail", "mail", "mail", "", "pay", "mail files"]
  allow(words[@rng.below(words.size)], if @one_in(6) { 2 } else { 1 })
}

fn World.label(edit self) -> Text {
  @next_label += 1
  "t{@next_label}"
}

fn World.grant(edit self, account: Str, access: Access, is_honest: Bool) -> Grant {
  lives = [-5s, 3s, 100s, 1h, 1h]
  life = if is_honest { 1h } else { lives[@rng.below(lives.size)] }
  var renewal_token: RenewalToken? = RenewalToken {
    label: @label(),
    access,
    is_single_use: not @one_in(4),
  }

  if not is_honest and @one_in(8) { renewal_token = none }
  token = AccessToken { label: @label(), access, expires_at: @now + life }
  Grant { account, access_tokens: [token], renewal_token }
}

fn World.issue(edit self, session: SessionId, grant: Grant) {
  for token in grant.access_tokens {
    @issued[token.label] = Issued { session, account: grant.account, token }
  }
}

fn World.sign_in(edit self) {
  grant = @grant(if @one_in(2) { "ann" } else { "bob" }, allow("mail files"), false)
  session = @broker.sign_in(grant, @now)
  @issue(session, grant)
  @logins[session] = Login { account: grant.account, renewal_token: grant.renewal_token }
}

fn World.sign_out(edit self) {
  session = @any_of(@logins.keys()) else return
  @broker.sign_out(session)
  @logins.swap_remove(session)
}

fn World.ask(edit self) {
  session = @any_of(@logins.keys()) else return
  asked = Asked { need: @some_access(), mode: if @one_in(4) { :background } else { :interactive } }
  id = @broker.request(session, asked.need, asked.mode)
  expect @open.put(id, asked) is none
}

fn World.finish(edit self) {
  id = @any_of(@open.keys()) else return
  @broker.finish(id)
  @open.swap_remove(id)
}

fn World.reject(edit self) {
  resume = @any_of(@resumes) else return
  more = @some_access()
  is_challenge = @one_in(3)
  before = @broker.labels_in_use()
  @broker.rejected(
    resume.request,
    resume.token,
    if is_challenge { :needs(more) } else { :invalid_token },
  )
  expect before.difference(@broker.labels_in_use()).all(lost => lost == resume.token)

  edit asked = @open.get(resume.request) else return
  if asked.sent_with != resume.token { return }
  asked.sent_with = none
  asked.rejected.push(resume.token)
  if is_challenge {
    asked.need.permissions.add_all(more.permissions)
    asked.need.strength = max(asked.need.strength, more.strength)
    asked.was_let_down = true
  }
}

fn World.answer_renewal(edit self, renewal: Renewal, is_honest: Bool) {
  id = renewal.id
  luck = if is_honest { 9 } else { @rng.below(10) }
  account = if luck == 3 { "eve" } else { @logins.get(id.session)?.account else "ann" }
  grant = @grant(account, if luck == 4 { allow("") } else { renewal.token.access }, is_honest)
  @issue(id.session, grant)
  before = @broker.labels_in_use()
  @broker.renewal_ended(
    id,
    match luck {
      0 => :denied
      1 => :unknown
      2 => :not_spent
      else => :granted(grant)
    },
    @now,
  )

  if @logins.get(id.session)?.renewal != id {
    expect @broker.labels_in_use() == before
    return
  }

  edit login = @logins[id.session]
  login.renewal = none
  if luck == 2 { @spent.swap_remove(renewal.token.label) }
  if login.renewal_token != renewal.token { return }
  is_lost = luck is 0 | 3 or (renewal.token.is_single_use and luck != 2)
  if is_lost { login.renewal_token = none }
  if luck >= 4 and grant.renewal_token is some(next) { login.renewal_token = next }
  if luck == 4 {
    for request, edit asked in @open {
      if request.session == id.session { asked.was_let_down = true }
    }
  }
}

fn World.answer_prompt(edit self, prompt: Prompt, is_honest: Bool) {
  id = prompt.id
  luck = if is_honest { 9 } else { @rng.below(6) }
  grant = @grant(
    if luck == 1 { "eve" } else { prompt.account },
    if luck == 2 { allow("mail") } else { prompt.access },
    is_honest,
  )
  @issue(id.session, grant)
  before = @broker.labels_in_use()
  @broker.prompt_ended(id, if luck == 0 { :dismissed } else { :granted(grant) }, @now)

  is_open = @logins.get(id.session)?.prompt == id
  if not is_open or luck < 2 { expect @broker.labels_in_use() == before }
  if not is_open { return }
  edit login = @logins[id.session]
  login.prompt = none
  if luck >= 2 and grant.renewal_token is some(next) { login.renewal_token = next }
}

fn World.step(edit self) {
  match @rng.below(40) {
    0 => @sign_in()
    1 => if @one_in(2) { @sign_out() }
    2..=12 => @ask()
    13..=14 => @finish()
    15..=20 => @reject()
    21..=26 => if @any_of(@renewals) is some(renewal) { @answer_renewal(renewal, false) }
    27..=30 => if @any_of(@prompts) is some(prompt) { @answer_prompt(prompt, false) }
    31 => {
      @broker.sleep()
      @is_asleep = true
    }
    32..=33 => @wake()
    else => {
      jumps = [300ms, 2s, 2s, 55s, 1h, -10m]
      @now += jumps[@rng.below(jumps.size)]
    }
  }
}

fn World.wake(edit self) {
  @broker.wake(@now)
  @is_asleep = false
}

fn World.poll(edit self) -> Actions {
  kept = @broker.labels_in_use()
  actions = @broker.poll(@now)
  expect actions.resume.all(resume => kept.has(resume.token))
  expect actions.renew.all(renewal => kept.has(renewal.token.label))
  if @is_asleep {
    expect actions.renew.is_empty() and actions.prompt.is_empty()
  }

  for resume in actions.resume { @check_resume(resume) }
  for refusal in actions.refuse { @check_refusal(refusal) }
  for renewal in actions.renew { @check_renewal(renewal) }
  for prompt in actions.prompt { @check_prompt(prompt) }
  expect @open.all((id, _) => @logins.has(id.session))

  // Nothing is due before the next poll that the broker asked for.
  next = actions.next_poll else @now + 1000h
  expect next > @now
  var twin = copy @broker
  expect twin.poll(next - 1us) == Actions { next_poll: actions.next_poll }
  actions
}

fn World.check_resume(edit self, resume: Resume) {
  issued = @issued[resume.token]
  expect issued.session == resume.request.session and @now < issued.token.expires_at
  expect issued.account == @logins[issued.session].account and resume.account == issued.account
  edit asked = @open[resume.request]
  expect asked.sent_with is none and not asked.rejected.has(resume.token)
  expect allows(issued.token.access, asked.need)
  asked.sent_with = resume.token
  @resumes.push(resume)
}

fn World.needs_user(self, id: RequestId, asked: Asked) -> Bool {
  token = @logins[id.session].renewal_token
  asked.sent_with is none
    and (asked.was_let_down or not (token is some(good) and allows(good.access, asked.need)))
}

fn World.check_refusal(edit self, refusal: Refusal) {
  id = refusal.request
  asked = @open.swap_remove(id) else panic("only an open request is refused")
  expect match refusal.reason {
    :signed_out => not @logins.has(id.session)
    :too_many_rejections => asked.rejected.size == 4
    :sign_in_needed => asked.mode is :background and @needs_user(id, asked)
    :dismissed | :wrong_account | :not_granted =>
      asked.mode is :interactive and @needs_user(id, asked)
  }
}

fn World.check_renewal(edit self, renewal: Renewal) {
  edit login = @logins[renewal.id.session]
  expect login.renewal is none and login.renewal_token == renewal.token
  login.renewal = renewal.id
  if renewal.token.is_single_use { expect @spent.add(renewal.token.label) }
  @renewals.push(renewal)
}

fn World.check_prompt(edit self, prompt: Prompt) {
  expect @open.any(
    (id, asked) => (id.session == prompt.id.session
      and asked.mode is :interactive
      and allows(prompt.access, asked.need)
      and @needs_user(id, asked))
  )

  edit login = @logins[prompt.id.session]
  expect login.prompt is none and login.account == prompt.account
  login.prompt = prompt.id
  @prompts.push(prompt)
}

// Once the server and the user behave, every request gets its answer.
fn World.settle(edit self) {
  @wake()
  for _ in 0..10 {
    for renewal in replace(edit @renewals, []) { @answer_renewal(renewal, true) }
    for prompt in replace(edit @prompts, []) { @answer_prompt(prompt, true) }
    actions = @poll()
    if @open.all((_, asked) => asked.sent_with is not none) { return }
    if actions.renew.is_empty() and actions.prompt.is_empty() {
      @now = actions.next_poll else panic("a request was left waiting for nothing")
    }
  }

  panic("a request is still waiting")
}

test "the rules hold whatever the client, the server and the user do" (seed: u64) {
  set_time_limit(120s)
  var world = World { rng: random.new(seed) }
  world.sign_in()
  for _ in 0..150 {
    world.step()
    if not world.one_in(3) { _ = world.poll() }
  }

  world.settle()
}
