// Plays an unruly client, server and user against the broker: replies come late, twice and for the
// wrong account, tokens are echoed and shared, and the clock jumps. If the broker saves, saves fail
// and the client crashes too. The world keeps its own books, in world_books.tests, and checks each
// poll against the rules in NOTES.md.

import random

import /broker { Broker }
import /src/access { Access }
import /src/messages {
  Actions, Grant, Prompt, PromptId, Refusal, Renewal, RenewalId, RenewalToken, RequestId, Resume,
  Save, SaveId, SaveOutcome, SessionId,
}
import /src/samples { allow, at }
import /src/settings { Settings }
import /src/tokens { AccessToken }
import ./world_books { Asked, Issued, Login, allows }

// How the server answers a renewal, and the user a prompt. `too_little` grants less than was asked.
type RenewalReply = denied | lost | not_spent | wrong_account | too_little | granted
type PromptReply = dismissed | wrong_account | too_little | granted

// Each is drawn from these, half of which are full grants.
const renewal_replies = RenewalReply.all + List.filled(4, RenewalReply.granted)
const prompt_replies = PromptReply.all + List.filled(2, PromptReply.granted)

// A record, or none for an empty disk, and what the books said when it was made.
data Snapshot {
  record: List<u8>? = none,
  logins: Map<SessionId, Login> = Map(),
  session_ids: Set<SessionId> = Set(),
  spent: Set<Text> = Set(),
}

data Storage {
  // All that could be on disk, oldest first.
  snapshots: List<Snapshot> = [Snapshot {}],
  save_ids: List<SaveId> = [],
  under_way: SaveId? = none,
  failed_at: Moment? = none,
}

data World {
  rng: random.Rng,
  settings: Settings,
  broker: Broker,
  is_saving: Bool,
  storage: Storage = Storage {},
  // The single-use tokens that may have reached the server, which no crash makes it forget.
  used_up: Set<Text> = Set(),
  session_ids: Set<SessionId> = Set(),
  now: Moment = at(1_000_000),
  // The latest that the clock has ever shown.
  latest: Moment = at(1_000_000),
  woke_at: Moment = at(0),
  is_asleep: Bool = false,
  labels: List<Text> = [],
  logins: Map<SessionId, Login> = Map(),
  open: Map<RequestId, Asked> = Map(),
  prompts_to_close: List<PromptId> = [],
  spent: Set<Text> = Set(),
  denied: Set<Text> = Set(),
  // All that the broker has ever asked for, any of which may be answered at any time.
  resumes: List<Resume> = [],
  renewals: List<Renewal> = [],
  prompts: List<Prompt> = [],
}

fn World.new(seed: u64, is_saving: Bool = false, has_timeout: Bool = false) -> World {
  var rng = random.new(seed), settings = Settings {}
  if rng.below(4) > 0 {
    settings = Settings {
      expiry_margin: some_delay(edit rng),
      renew_early: some_delay(edit rng),
      renewal_gap: some_delay(edit rng),
      max_renewal_gap: some_delay(edit rng),
      wake_delay: some_delay(edit rng),
      prompt_delay: some_delay(edit rng),
      max_retries: rng.below(6),
    }
  }

  if has_timeout { settings.renewal_timeout = max(some_delay(edit rng), 1us) }
  broker = if is_saving { Broker.saving(settings) } else { Broker(settings) }
  World { rng, settings, broker, is_saving }
}

fn some_delay(edit rng: random.Rng) -> Duration {
  delays = [0s, 100ms, 1s, 3s, 30s, 5m]
  delays[rng.below(delays.size)]
}

fn World.one_in(edit self, n: Int) -> Bool { @rng.below(n) == 0 }

fn World.draw<T: Copy + Owned>(edit self, items: [T]) -> T { items[@rng.below(items.size)] }

fn World.any_of<T: Copy + Owned>(edit self, items: [T]) -> T? {
  // The latest ones are the most likely to be still open.
  recent = if @one_in(4) { items } else { items.last_items(2) }
  if recent.is_empty() { none } else { @draw(recent) }
}

fn World.some_access(edit self) -> Access {
  words = ["mail", "mail", "mail", "", "pay", "mail files"]
  allow(words[@rng.below(words.size)], if @one_in(6) { 2 } else { 1 })
}

// Returns a new label, or sometimes one that this kind of token has had before.
fn World.label(edit self, kind: Str, is_honest: Bool) -> Text {
  earlier = @labels.filter(label => label.starts_with(kind))
  if not is_honest and @one_in(3) and @any_of(earlier) is some(label) { return label }
  label = "{kind} {@labels.size}"
  @labels.push(label)
  label
}

fn World.access_token(edit self, account: Str, access: Access, is_honest: Bool) -> AccessToken {
  lives = [-5s, 3s, 100s, 1h, 1h]
  life = if is_honest { 1h } else { @draw(lives) }
  AccessToken { label: @label("{account} access", is_honest), access, expires_at: @now + life }
}

fn World.grant(edit self, account: Str, access: Access, is_honest: Bool) -> Grant {
  is_single_use = not @one_in(3)
  label = @label("{account} {if is_single_use { "single-use" } else { "reusable" }}", is_honest)
  var grant = Grant {
    account,
    access_tokens: [@access_token(account, access, is_honest)],
    renewal_token: RenewalToken { label, access, is_single_use },
  }

  if is_honest { return grant }
  if @one_in(8) { grant.renewal_token = none }
  if @one_in(10) { grant.access_tokens.clear() }
  while @one_in(3) {
    other = @some_access()
    grant.access_tokens.push(@access_token(account, other, false))
  }

  grant
}

fn World.is_good(self, token: RenewalToken) -> Bool {
  not @spent.has(token.label) and not @denied.has(token.label)
}

fn World.may_come_back(self, token: RenewalToken) -> Bool {
  token.is_single_use and @logins.any((_, login) => login.renewal?.token.label == token.label)
}

// Enters a grant that the broker should have taken. Returns whether it has a new renewal token.
fn World.accept(edit self, session: SessionId, grant: Grant, sign_in: Int) -> Bool {
  @logins[session].receive(grant, sign_in, @settings, @now)
  for id, edit asked in @open {
    if id.session != session or (asked.sent_with is none and asked.rejected.is_empty()) { continue }
    labels = grant.access_tokens.map(token => token.label)
    asked.new_labels.extend(labels)
    asked.granted_again.extend(labels)
  }

  token = grant.renewal_token else return false
  if not @is_good(token) and @logins[session].renewal_token is not none { return false }
  @logins[session].renewal_token = token
  true
}

fn World.accept_sign_in(edit self, session: SessionId, grant: Grant) {
  @logins[session].sign_ins += 1
  sign_in = @logins[session].sign_ins
  if not @accept(session, grant, sign_in) { return }
  @logins[session].token_sign_in = sign_in
  @logins[session].plan_renewal(grant, @settings, @now)
  @logins[session].plan_for_older_tokens(@settings, @now)
  @logins[session].resting_since = none
  for id, edit asked in @open {
    if id.session == session
        and grant.renewal_token is some(token)
        and allows(token.access, asked.need) {
      (asked.useless_replies, asked.was_let_down) = (0, false)
    }
  }
}

fn World.accept_renewal(edit self, session: SessionId, grant: Grant) {
  _ = @accept(session, grant, @logins[session].renewal_sign_in)
  @logins[session].plan_renewal(grant, @settings, @now)
  if grant.access_tokens.all(token => token.expires_at <= @now) { return }
  for id, edit asked in @open {
    if id.session != session { continue }
    if not asked.first_choices(@logins[session], @now).is_empty() { continue }
    if not asked.is_recent_enough(@logins[session].renewal_sign_in) { continue }
    asked.useless_replies += 1
    is_withheld = not grant.access_tokens.any(token => allows(token.access, asked.need))
    if is_withheld or asked.useless_replies > 1 { asked.was_let_down = true }
  }
}

fn World.sign_in(edit self) {
  grant = @grant(if @one_in(2) { "ann" } else { "bob" }, allow("mail files"), false)
  session = @broker.sign_in(grant, @now)
  expect @session_ids.add(session)
  @logins[session] = Login { account: grant.account }
  @accept_sign_in(session, grant)
}

fn World.sign_out(edit self) {
  session = @any_of(@logins.keys()) else return
  @broker.sign_out(session)
  if @logins.swap_remove(session)?.prompt is some(id) { @prompts_to_close.push(id) }
}

fn World.ask(edit self) {
  session = @any_of(@logins.keys()) else return
  asked = Asked { need: @some_access(), mode: if @one_in(4) { :background } else { :interactive } }
  id = @broker.request(session, asked.need, asked.mode)
  expect @open.put(id, asked) is none
}

fn World.finish(edit self) {
  id = @any_of(@open.keys()) else return
  @broker.finish(id)
  @open.swap_remove(id)
}

fn World.reject(edit self) {
  resume = @any_of(@resumes) else return
  more = @some_access()
  wants_more = @one_in(3)
  before = @broker.labels_in_use()
  @broker.rejected(
    resume.request,
    resume.token,
    if wants_more { :needs(more) } else { :invalid_token },
  )
  expect before.difference(@broker.labels_in_use()).all(lost => lost == resume.token)

  edit asked = @open.get(resume.request) else return
  Issued { token: sent, sign_in, .. } = copy asked.sent_with else return
  if sent.label != resume.token or not @logins.has(resume.request.session) { return }
  asked.sent_with = none
  asked.rejected.push(resume.token)
  retries_left = @settings.max_retries - (asked.rejected.size - 1)
  asked.keeps_retry = not wants_more and retries_left == 1 and not asked.has_tried_new
  (asked.useless_replies, asked.was_let_down) = (0, false)
  edit login = @logins[resume.request.session]
  if wants_more {
    asked.need.permissions.add_all(more.permissions)
    asked.need.strength = max(asked.need.strength, more.strength)
    if login.seems_to_allow(sent.label, asked.need) { asked.too_old.push(sign_in) }
  } else {
    if not asked.has_repeated { asked.second_chances[sent.label] = sent.expires_at }
    login.access_tokens.retain(
      issued => issued.token.label != sent.label or issued.token.expires_at > sent.expires_at
    )
  }
}

fn World.answer_renewal(edit self, renewal: Renewal, is_honest: Bool) {
  id = renewal.id
  reply: RenewalReply = if is_honest { :granted } else { @draw(renewal_replies) }
  owner = @logins.get(id.session)?.account else "ann"
  account = if reply is :wrong_account { "eve" } else { owner }
  access = if reply is :too_little { allow("") } else { renewal.token.access }
  var grant = @grant(account, access, is_honest)

  // Some servers renew by giving a token that's been used a new life.
  used = @resumes.filter(resume => resume.request.session == id.session)
  if not is_honest and @one_in(3) and @any_of(used) is some(resume) {
    lives = [100s, 1h, 2h]
    expires_at = @now + @draw(lives)
    grant.access_tokens.push(AccessToken {
      label: resume.token,
      access: renewal.token.access,
      expires_at,
    })
  }

  before = @broker.labels_in_use()
  @broker.renewal_ended(
    id,
    match reply {
      :denied => :denied
      :lost => :unknown
      :not_spent => :not_spent
      :wrong_account | :too_little | :granted => :granted(grant)
    },
    @now,
  )

  if @logins.get(id.session)?.renewal?.id != id {
    expect @broker.labels_in_use() == before
    return
  }

  edit login = @logins[id.session]
  login.renewal = none
  if reply is :not_spent {
    @spent.swap_remove(renewal.token.label)
    @used_up.swap_remove(renewal.token.label)
  }

  if reply is :denied | :wrong_account { @denied.add(renewal.token.label) }
  if login.renewal_token != renewal.token { return }
  login.resting_since = @now
  if reply is :too_little | :granted { @accept_renewal(id.session, grant) }
}

fn World.answer_prompt(edit self, prompt: Prompt, is_honest: Bool) {
  id = prompt.id
  reply: PromptReply = if is_honest { :granted } else { @draw(prompt_replies) }
  grant = @grant(
    if reply is :wrong_account { "eve" } else { prompt.account },
    if reply is :too_little { allow("mail") } else { prompt.access },
    is_honest,
  )
  before = @broker.labels_in_use()
  @broker.prompt_ended(id, if reply is :dismissed { :dismissed } else { :granted(grant) }, @now)

  is_open = @logins.get(id.session)?.prompt == id
  has_signed_in = reply is :too_little | :granted
  if not is_open or not has_signed_in { expect @broker.labels_in_use() == before }
  if not is_open { return }
  @logins[id.session].prompt = none
  if has_signed_in { @accept_sign_in(id.session, grant) }
}

fn World.step(edit self) {
  match @rng.below(40) {
    0 => @sign_in()
    1 => if @one_in(2) { @sign_out() }
    2..=12 => @ask()
    13..=14 => @finish()
    15..=20 => @reject()
    21..=26 => if @any_of(@renewals) is some(renewal) { @answer_renewal(renewal, false) }
    27..=30 => if @any_of(@prompts) is some(prompt) { @answer_prompt(prompt, false) }
    31 => {
      @broker.sleep()
      @is_asleep = true
    }
    32..=33 => @wake()
    else => {
      jumps = [300ms, 2s, 2s, 55s, 1h, -10m]
      @set_clock(@now + @draw(jumps))
    }
  }
}

fn World.set_clock(edit self, now: Moment) {
  (@now, @latest, @woke_at) = (now, max(@latest, now), min(@woke_at, now))
  for _, edit login in @logins {
    login.resting_since = login.resting_since.map(since => min(since, now))
  }
}

fn World.wake(edit self) {
  @broker.wake(@now)
  (@is_asleep, @woke_at) = (false, @now)
  for _, edit login in @logins { (login.resting_since, login.renewing_since) = (none, @now) }
}

fn World.poll(edit self) -> Actions {
  kept = @broker.labels_in_use()
  actions = @broker.poll(@now)
  expect actions.resume.all(resume => kept.has(resume.token))
  expect actions.renew.all(renewal => kept.has(renewal.token.label))
  if @is_asleep or @now < @woke_at + @settings.wake_delay {
    expect actions.renew.is_empty() and actions.prompt.is_empty()
  }

  @check_cancels(actions.cancel_renewal)
  for resume in actions.resume { @check_resume(resume) }
  for renewal in actions.renew { @check_renewal(renewal) }
  for refusal in actions.refuse { @check_refusal(refusal) }
  for prompt in actions.prompt { @check_prompt(prompt) }
  expect actions.close_prompt == replace(edit @prompts_to_close, [])
  if @is_saving { @check_saving(actions) } else { expect actions.save is none }
  @check_waiting(actions.next_poll)

  // Nothing is due before the next poll that the broker asked for.
  next = actions.next_poll else @now + 1000h
  expect next > @now
  var twin = copy @broker
  early = twin.poll(next - 1us)
  expect early == Actions { next_poll: early.next_poll }

  // A session may have asked for that poll just before another took their shared token.
  if actions.renew.any(renewal => @takes_shared_token(renewal)) {
    expect (early.next_poll else next) >= next
  } else {
    expect early.next_poll == actions.next_poll
  }

  actions
}

fn World.takes_shared_token(self, renewal: Renewal) -> Bool {
  renewal.token.is_single_use
    and @logins.count((_, login) => login.renewal_token?.label == renewal.token.label) > 1
}

// Just the renewals whose time is up are cancelled. A single-use token stays spent.
fn World.check_cancels(edit self, cancels: [RenewalId]) {
  var overdue = Set<RenewalId>()
  for _, edit login in @logins {
    renewal = login.renewal else continue
    timeout = @settings.renewal_timeout else continue
    if @now < login.renewing_since { login.renewing_since = @now }
    if @is_asleep or @now - login.renewing_since < timeout { continue }
    overdue.add(renewal.id)
    login.renewal = none
    if login.renewal_token == renewal.token { login.resting_since = @now }
  }

  expect Set.of(cancels) == overdue and cancels.size == overdue.size
}

fn World.check_resume(edit self, resume: Resume) {
  login = @logins[resume.request.session]
  may_fall_back = @needs_user(resume.request, @open[resume.request])
  edit asked = @open[resume.request]
  expect asked.sent_with is none and resume.account == login.account
  var choices = asked.first_choices(login, @now)
  if choices.is_empty() {
    expect may_fall_back
    choices = asked.choices(login, @now)
  }

  best = choices[0].token
  expect resume.token == best.label
  expect asked.rejected.size <= @settings.max_retries
  if asked.new_labels.has(best.label) { asked.has_tried_new = true }
  if asked.rejected.has(best.label) {
    asked.has_repeated = true
    asked.second_chances.clear()
  }

  asked.granted_again.swap_remove(best.label)
  asked.sent_with = choices[0]
  @resumes.push(resume)
}

fn World.can_renew(self, login: Login, asked: Asked) -> Bool {
  login.renewal_token is some(token)
    and allows(token.access, asked.need)
    and asked.is_recent_enough(login.token_sign_in)
    and (@is_good(token) or login.renewal?.token == token or @may_come_back(token))
}

fn World.needs_user(self, id: RequestId, asked: Asked) -> Bool {
  asked.sent_with is none and (asked.was_let_down or not @can_renew(@logins[id.session], asked))
}

fn World.check_refusal(edit self, refusal: Refusal) {
  id = refusal.request
  asked = @open.swap_remove(id) else panic("only an open request is refused")
  expect match refusal.reason {
    :signed_out => not @logins.has(id.session)
    :too_many_rejections => asked.rejected.size == @settings.max_retries + 1
    :sign_in_needed => asked.mode is :background and @needs_user(id, asked)
    :dismissed | :wrong_account | :not_granted =>
      asked.mode is :interactive and @needs_user(id, asked)
  }
}

fn World.check_renewal(edit self, renewal: Renewal) {
  expect @is_good(renewal.token) and @may_be_due(renewal.id.session)
  edit login = @logins[renewal.id.session]
  expect login.renewal is none and login.renewal_token == renewal.token
  (login.renewal, login.renewing_since) = (renewal, @now)
  login.renewal_sign_in = login.token_sign_in
  if renewal.token.is_single_use {
    expect @spent.add(renewal.token.label) and @used_up.add(renewal.token.label)
    expect not @is_saving or @is_spent_on_disk(renewal.token)
  }

  @renewals.push(renewal)
}

fn World.is_spent_on_disk(self, token: RenewalToken) -> Bool {
  @storage.snapshots.all(snapshot => snapshot.spent.has(token.label))
}

fn World.may_be_due(self, session: SessionId) -> Bool {
  login = @logins[session]
  is_awaited = @open.any((id, asked) => id.session == session and asked.sent_with is none)
  if login.resting_since is some(since) and @now < since + @settings.renewal_gap { return false }
  if @is_asleep or @now < @woke_at + @settings.wake_delay { return false }
  login.renewal is none and (is_awaited or @now >= login.renew_at)
}

fn World.check_saving(edit self, actions: Actions) {
  // The broker only learns from a poll that the clock was set back.
  @storage.failed_at = @storage.failed_at.map(since => min(since, @now))
  if @storage.failed_at is some(since) {
    due = since + @settings.renewal_gap
    expect (actions.save is not none) == (@now >= due)
    expect @now >= due or (actions.next_poll is some(next) and next <= due)
  } else if actions.save is some(save) {
    expect @storage.snapshots.last()?.record != save.record
  }

  if actions.save is some(save) { @check_save(save) }
  is_spending = @logins.any((_, login) => login.renewal?.token.is_single_use == true)
  expect @broker.is_safe_to_quit()
    == (@storage.under_way is none and @storage.failed_at is none and not is_spending)
}

// A save lists every good token, apart from a single-use one whose renewal is due.
fn World.check_save(edit self, save: Save) {
  var labels = Set<Text>(), due = Set<Text>()
  for session, login in @logins {
    labels.extend(login.access_tokens.map(issued => issued.token.label))
    token = login.renewal_token else continue
    if @is_good(token) { labels.add(token.label) }
    if token.is_single_use and @may_be_due(session) { due.add(token.label) }
  }

  left_out = labels.difference(save.labels)
  expect @storage.under_way is none and labels.has_all(save.labels) and due.has_all(left_out)
  expect @broker.labels_in_use().has_all(labels)
  @storage.snapshots.push(@snapshot(save.record, also_spent: left_out))
  @storage.save_ids.push(save.id)
  (@storage.under_way, @storage.failed_at) = (save.id, none)
}

fn World.snapshot(self, record: List<u8>?, also_spent: Set<Text>) -> Snapshot {
  spent = @spent.union(@denied).union(also_spent)
  Snapshot { record, logins: @logins, session_ids: @session_ids, spent }
}

fn World.answer_save(edit self, id: SaveId, outcome: SaveOutcome) {
  @broker.save_ended(id, outcome, @now)
  if @storage.under_way != id { return }
  @storage.under_way = none
  match outcome {
    :stored => @storage.snapshots = copy @storage.snapshots.last_items(1)
    :failed => @storage.failed_at = @now
  }
}

// Starts again from any record that could be on disk. The books go back to when that was made,
// unless it was safe to quit, in which case nothing may have been lost.
fn World.restart(edit self) {
  var snapshot = @storage.snapshots[@rng.below(@storage.snapshots.size)]
  if @broker.is_safe_to_quit() { snapshot = @snapshot(snapshot.record, also_spent: Set()) }
  (@logins, @session_ids, @spent, @denied) =
    (snapshot.logins, snapshot.session_ids, snapshot.spent, Set())
  (@open, @resumes, @renewals, @prompts, @prompts_to_close) = (Map(), [], [], [], [])
  for _, edit login in @logins {
    (login.renewal, login.prompt, login.resting_since) = (none, none, none)
  }

  @is_asleep = false
  (@broker, @woke_at) = if snapshot.record is some(record) {
    (Broker.restore(record, @settings, @now), @now)
  } else {
    (Broker.saving(@settings), at(0))
  }

  @storage = Storage { snapshots: [snapshot] }
  expect @broker.open_sessions().map(open => (open.id, open.account))
    == @logins.map((id, login) => (id, login.account)).sorted_by(pair => Int(pair.0))
}

fn World.check_prompt(edit self, prompt: Prompt) {
  expect @open.any(
    (id, asked) => (id.session == prompt.id.session
      and asked.mode is :interactive
      and allows(prompt.access, asked.need)
      and @needs_user(id, asked))
  )

  edit login = @logins[prompt.id.session]
  expect login.prompt is none and login.account == prompt.account
  login.prompt = prompt.id
  @prompts.push(prompt)
}

// No request waits while there's a token for it, unless it keeps its last retry for a renewal. No
// early renewal or timeout is overlooked.
fn World.check_waiting(self, next_poll: Moment?) {
  for id, asked in @open {
    login = @logins[id.session]
    if asked.sent_with is not none { continue }

    // A token that's only fresh again because the clock was set back doesn't count.
    expect asked.first_choices(login, @latest).is_empty()
    expect @can_renew(login, asked) or asked.choices(login, @latest).is_empty()
  }

  if @is_asleep { return }
  longest_pause = max(@settings.wake_delay, max(@settings.renewal_gap, @settings.max_renewal_gap))
  for _, login in @logins {
    if login.renewal is not none and @settings.renewal_timeout is some(timeout) {
      expect next_poll is some(next) and next <= login.renewing_since + timeout
    }

    token = login.renewal_token else continue
    if login.renewal is not none or not @is_good(token) { continue }
    if token.is_single_use and @storage.under_way is not none and not @is_spent_on_disk(token) {
      continue
    }

    expect next_poll is some(next) and next <= max(login.renew_at, @now + longest_pause)
  }
}

// Once the server, the disk and the user behave, every request gets its answer, for at most one
// more prompt in each session.
fn World.settle(edit self) {
  @wake()
  var prompted = Set<SessionId>()
  for _ in 0..=10 * @logins.size {
    for renewal in replace(edit @renewals, []) { @answer_renewal(renewal, true) }
    for prompt in replace(edit @prompts, []) { @answer_prompt(prompt, true) }
    if @storage.under_way is some(id) { @answer_save(id, :stored) }
    actions = @poll()
    for prompt in actions.prompt { expect prompted.add(prompt.id.session) }
    if @open.all((_, asked) => asked.sent_with is not none) { return }
    if actions.renew.is_empty() and actions.prompt.is_empty() and actions.save is none {
      @set_clock(actions.next_poll else panic("a request was left waiting for nothing"))
    }
  }

  panic("a request is still waiting")
}

fn World.run(edit self) {
  @sign_in()
  for _ in 0..150 {
    @step()
    if not @one_in(3) { _ = @poll() }
  }

  @settle()
}

fn World.run_with_crashes(edit self) {
  for _ in 0..200 {
    if @logins.is_empty() { @sign_in() }
    @step()
    if @one_in(2) and @any_of(@storage.save_ids) is some(id) {
      @answer_save(id, if @one_in(4) { :failed } else { :stored })
    }

    if not @one_in(3) { _ = @poll() }
    if @one_in(40) { @restart() }
  }

  @settle()
}

test "the rules hold whatever the client, the server and the user do" (seed: u64) {
  set_time_limit(120s)
  var world = World(seed)
  world.run()
}

test "the rules hold however saves fail, and whenever the client crashes" (seed: u64) {
  set_time_limit(120s)
  var world = World(seed, is_saving: true)
  world.run_with_crashes()
}

test "the rules hold when renewals time out too" (seed: u64, is_saving: Bool) {
  set_time_limit(120s)
  var world = World(seed, is_saving, has_timeout: true)
  if is_saving { world.run_with_crashes() } else { world.run() }
}
