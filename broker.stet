// Coordinates the renewal of short-lived tokens for many waiting requests.
//
// The client reports what happens, then calls `poll` and does what that returns. It keeps the
// secrets, the network, the disk and the clock, and the broker sees only labels.
//
// A name in bold above a claim is the rule that it serves, as NOTES.md and README.md call it.

// A panic would cost the client its handle, and sign everybody out.
must only panic explicitly

import ./src/access { Access }
import ./src/history { RejectionKind, is_recent_enough }
import ./src/ledger { Ledger }
import ./src/messages {
  Actions, Grant, Mode, OpenSession, Prompt, PromptId, PromptOutcome, Refusal, Rejection, Renewal,
  RenewalId, RenewalOutcome, RenewalToken, RequestId, Resume, Save, SaveId, SaveOutcome, SessionId,
}
import ./src/prompter { OpenPrompt }
import ./src/record { Record, SavedSession }
import ./src/renewer { Flight }
import ./src/saver { Progress, Saver, note_change }
import ./src/session { Session, Standing, answer_count, unparking_hides_no_wait }
import ./src/settings { Settings }
import ./src/timing { Pause, is_postponed }
import ./src/tokens { Label, Wallet }

// The session has been signed out, or never existed.
pub data SignedOut {}

SignedOut is Shown {
  fn text(self) -> Text { "the session is signed out" }
}

// The record is empty, cut short or damaged.
pub data BadRecord {}

BadRecord is Shown {
  fn text(self) -> Text { "the stored record is empty, cut short or damaged" }
}

// All of a client's sessions.
pub type Broker {
  settings: Settings,
  sessions: Map<SessionId, Session> = Map(),
  next_session: Int = 0,
  ledger: Ledger = Ledger(),
  is_asleep: Bool = false,
  waking: Pause = Pause {},
  // What sign-outs have left for the next poll to report.
  orphaned_requests: Set<RequestId> = Set(),
  orphaned_prompts: List<PromptId> = [],
  // This is none if the broker doesn't save.
  saver: Saver? = none,
}
  claim every id, session in @sessions { session.id == id and Int(id) < @next_session }
  claim every _, session in @sessions { session.settings == @settings }
  claim every method { @settings == old @settings }
  claim every id in @orphaned_requests {
    not @sessions.has(id.session) and Int(id.session) < @next_session
  }
  // **Signed out stays out.** Only a sign-in adds a session, and under an id that's never been
  // used.
  // **Same account.** A session's account never changes.
  claim every method { old @next_session <= @next_session }
  claim every method except [sign_in] {
    every id, session in @sessions { (old @sessions).get(id)?.account == session.account }
  }
  // Tokens only come from a grant, and the methods that take one say whose it has to be.
  claim every method except [sign_in, renewal_ended, prompt_ended] {
    every id, session in @sessions { session.has_no_new_tokens((old @sessions)[id]) }
  }
  // **Replacements are safe.** Only a rejection or a grant costs an access token, and only a
  // renewal costs a renewal token. Each of those methods says which.
  claim every method except [sign_in, rejected, renewal_ended, prompt_ended] {
    every id, session in @sessions { session.has_same_tokens((old @sessions)[id]) }
  }
  claim every method except [renewal_ended, poll] { identical(@ledger.spent, old @ledger.spent) }
  // **One renewal.** A renewal stays in flight until its end is reported, or a poll cancels it.
  claim every method except [renewal_ended, poll, time_out_renewals] {
    every id, session in @sessions {
      if (old self).flight(id) is some(flight) { @flight(id) == flight }
    }
  }
  // **No endless renewal.** **In time is safe.** Only a poll or a wake moves a renewal's time.
  claim every method except [sign_in, wake, poll, time_out_renewals] {
    every id, session in @sessions {
      session.renewer.in_flight is none
        or session.renewer.timed_from() == (old @sessions)[id].renewer.timed_from()
    }
  }
  // **Spent once.**
  claim every method except [renewal_ended] {
    every label in old @ledger.spent { @ledger.spent.has(label) }
  }
  // **Suitable token.** No other method opens, changes or forgets a request.
  claim every method except [sign_out, request, finish, rejected, poll] {
    every id: RequestId { @keeps_request(id, old self) }
  }
  // **No needless wait.** Only a poll parks a request, and a new token has it looked at again.
  claim every method except [poll] {
    every id: RequestId {
      if @is_parked(id) {
        (old self).is_parked(id)
          and @sessions[id.session].has_no_new_tokens((old @sessions)[id.session])
      }
    }
  }
  // **A retry for the renewal.** Only a renewal's reply makes a request give up on renewals.
  claim every method except [renewal_ended] {
    every id: RequestId { not @has_let_down(id, old self) }
  }
  // No id is given twice, so a late report can't be taken for a newer request, renewal or prompt.
  claim every method except [sign_in] {
    every id, session in @sessions { session.counts_on_from((old @sessions)[id]) }
  }
  // **One prompt at a time.** A prompt stays open until its end is reported, or its session's.
  claim every method except [prompt_ended] {
    every id, session in @sessions {
      if (old self).prompt(id) is some(prompt) { identical(session.prompter.open, prompt) }
    }
  }
  claim every method except [sign_out, poll] { @orphaned_prompts == old @orphaned_prompts }
  claim every method except [sleep, wake] { @is_asleep == old @is_asleep }
  // **Safe to quit.** No change goes unnoticed.
  claim if @saver is some(saver) and not saver.may_be_behind { @is_saved_as(saver.latest) }
  // **Spent once, over a crash.** The ledger is right about the disk.
  claim (@saver is none) == (@ledger.spent_on_disk is none)
  claim if @saver is some(saver) and @ledger.spent_on_disk is some(labels) {
    every record in saver.on_disk {
      every label in labels { record.spent.has(label) }
    }
  }
  // Only a save or its report changes what could be on disk.
  claim every method except [poll, save_if_owed, save_ended] { @has_same_saves(old self) }
  claim every method { (@saver is none) == (old @saver is none) }
  // Nothing but a sign-out ends a session.
  claim every method except [sign_out] {
    every id, _ in old @sessions { @sessions.has(id) }
  }

// Starts a broker that saves nothing.
export fn Broker.new(settings: Settings) -> Broker {
  claim result.settings == settings and result.sessions.is_empty()

  Broker { settings }
}

// Starts an empty broker whose polls say what to save.
export fn Broker.saving(settings: Settings) -> Broker {
  claim result.sessions.is_empty() and result.on_disk() == [Record.empty()]

  Broker { settings, ledger: Ledger.restore(Set()), saver: Saver(Record.empty()) }
}

// Starts a broker that saves, from the record that's on disk. This counts as a wake.
export fn Broker.restore(record: [u8], settings: Settings, now: Moment) -> Broker fails BadRecord {
  // **Spent once, over a crash.** **Signed out, over a restart.** It has just what was saved.
  claim fails == (Record.decode(record) is none)
  claim if succeeds and Record.decode(record) is some(found) {
    result.is_saved_as(found)
      and result.ledger.spent == found.spent
      and identical(result.on_disk(), [found])
      and result.settings == settings
  }

  stored = Record.decode(record) else fail BadRecord {}
  var sessions = Map<SessionId, Session>()
  for id, saved in stored.sessions {
    invariant every done, session in sessions {
      session.id == done
        and session.settings == settings
        and stored.sessions.has(done)
        and session.is_saved_as(stored.sessions[done])
    }

    sessions[id] = Session.restore(id, saved, settings)
  }

  var broker = Broker {
    settings,
    sessions,
    next_session: stored.next_session,
    ledger: Ledger.restore(stored.spent),
    saver: Saver(stored),
  }

  broker.wake(now)
  broker
}

// Returns the sessions that haven't been signed out, oldest first.
export fn Broker.open_sessions(self) -> List<OpenSession> {
  @sessions
    .map((id, session) => OpenSession { id, account: session.account })
    .sorted_by(open => Int(open.id))
}

// Starts a new session, from a sign-in or from tokens that the client had stored.
export fn Broker.sign_in(edit self, grant: Grant, now: Moment) -> SessionId {
  claim Int(result) >= old @next_session and @sessions.get(result)?.account == grant.account
  claim @leaves_alone_all_but(result, old self)
  claim @sessions[result].wallet.has_received(grant.access_tokens, 0, Wallet(), @settings, now)
  claim @sessions[result].renewer.token == grant.renewal_token

  id = SessionId(@next_session)
  @next_session += 1
  @sessions[id] = Session(id, grant, @settings, @ledger, now)
  note_change(edit @saver)
  id
}

// Ends a session for good. The next poll refuses all of its requests, and closes its prompt.
export fn Broker.sign_out(edit self, id: SessionId) {
  claim not @sessions.has(id) and @leaves_alone_all_but(id, old self)
  claim every request: RequestId {
    @orphaned_requests.has(request)
      == ((old @orphaned_requests).has(request)
        or (request.session == id and (old self).standing(request) is not none))
  }

  claim @orphaned_prompts
    == if (old self).prompt(id) is some(open) {
      old @orphaned_prompts + [PromptId { session: id, number: open.number }]
    } else {
      old @orphaned_prompts
    }

  session = @sessions.swap_remove(id) else return
  note_change(edit @saver)
  @orphaned_requests.extend(session.open_requests())
  if session.prompter.open is some(prompt) {
    @orphaned_prompts.push(PromptId { session: id, number: prompt.number })
  }
}

// Asks for a token. A later poll resumes or refuses the request.
export fn Broker.request(edit self, id: SessionId, need: Access, mode: Mode) -> RequestId
    fails SignedOut {
  claim fails == not (old @sessions).has(id)
  claim @leaves_alone_all_but(id, old self)
  claim if succeeds {
    result.session == id
      and (old @sessions)[id].next_number <= result.number < @sessions[id].next_number
      and identical(@standing(result), Standing { need, mode, rejected: [], out_with: none })
      and @keeps_requests_but(result, old self)
  } else {
    identical(self, old self)
  }

  edit session = @sessions.get(id) else fail SignedOut {}
  session.request(need, mode)
}

// Forgets a request, because it has had its response or its caller has stopped waiting.
export fn Broker.finish(edit self, request: RequestId) {
  claim @leaves_alone_all_but(request.session, old self)
  claim @standing(request) is none and not @orphaned_requests.has(request)
  claim @keeps_requests_but(request, old self)

  @orphaned_requests.swap_remove(request)
  if edit @sessions.get(request.session) is some(session) { session.finish(request) }
}

// Reports that the server turned a request away, which then waits for another token, or for this
// one to be extended. The report is ignored unless the request is out with this very token. Make it
// just once, since the request may go out with that token again.
export fn Broker.rejected(edit self, request: RequestId, token: Label, rejection: Rejection) {
  // **Signed out stays out.**
  claim if not (old @sessions).has(request.session) { identical(self, old self) }
  claim @leaves_alone_all_but(request.session, old self)

  // **Replacements are safe.** That includes one with the same label and a longer life.
  claim if (old @sessions).get(request.session) is some(before) {
    identical(@sessions[request.session].renewer, before.renewer)
      and every held in before.wallet.held {
        @sessions[request.session].wallet.held.has(held)
          or (held.token.label == token
            and rejection is :invalid_token
            and before.standing(request)?.out_with is some(sent)
            and held.token.expires_at <= sent.expires_at)
      }
  }

  // **Suitable token.** The request remembers the token, and whatever more the server demands. A
  // token that's invalid is discarded.
  claim @keeps_requests_but(request, old self)
  claim if (old self).standing(request) is some(was)
      and was.out_with is some(sent)
      and sent.label == token {
    @standing(request) is some(waiting)
      and waiting.out_with is none
      and waiting.mode == was.mode
      and waiting.rejected.last() is some(last)
      and waiting.rejected == was.rejected + [last]
      and last.token == sent
      and (last.kind is :invalid) == (rejection is :invalid_token)
      and match rejection {
        :invalid_token => identical(waiting.need, was.need)
          and every held in @sessions[request.session].wallet.held {
            held.token.label != token or held.token.expires_at > sent.expires_at
          }
        :needs(more) => waiting.need.covers(was.need) and waiting.need.covers(more)
      }
  } else {
    identical(self, old self)
  }

  // **No retry on an old sign-in.** It's a challenge just if the server wants more of a held token
  // that seems to allow it all.
  claim if (old self).standing(request) is some(was)
      and was.out_with?.label == token
      and @standing(request) is some(waiting) {
    (waiting.rejected.last()?.kind == RejectionKind.challenge)
      == (rejection is :needs(more) and any held in (old @sessions)[request.session].wallet.held {
        held.token.label == token
          and held.token.access.covers(was.need)
          and held.token.access.covers(more)
      })
  }

  edit session = @sessions.get(request.session) else return

  // Requests aren't saved, so of many rejections of one token, only the first changes the record.
  has_lost_token = session.rejected(request, token, rejection)
  if has_lost_token { note_change(edit @saver) }
}

// Reports how a renewal ended. A second report, or one after sign-out, is ignored.
export fn Broker.renewal_ended(edit self, id: RenewalId, outcome: RenewalOutcome, now: Moment) {
  // **Signed out stays out.**
  claim if not (old @sessions).has(id.session) { identical(self, old self) }
  claim @leaves_alone_all_but(id.session, old self)

  // **One renewal.** Only a report of the very renewal that's in flight counts.
  spec flight = (old self).flight(id.session)
  claim if flight?.number == id.number {
    @flight(id.session) is none
  } else {
    identical(self, old self)
  }

  // **Spent once.** Only the client's word that a single-use token wasn't used brings it back.
  claim every label in old @ledger.spent {
    @ledger.spent.has(label)
      or (outcome is :not_spent
        and flight is some(ended)
        and ended.token.is_single_use
        and ended.token.label == label)
  }

  // **Replacements are safe.** A denial only costs the token that was denied.
  spec is_denial = outcome is :denied
    or (outcome is :granted(reply) and (old @sessions).get(id.session)?.account != reply.account)

  claim every label in @ledger.spent {
    (old @ledger.spent).has(label) or (is_denial and flight?.token.label == label)
  }

  // A denied token is never tried again, and one that wasn't used can be.
  claim if flight is some(ended) and ended.number == id.number {
    (not is_denial or @ledger.spent.has(ended.token.label))
      and not (outcome is :not_spent
        and ended.token.is_single_use
        and @ledger.spent.has(ended.token.label))
  }

  // **Same account.** **Replacements are safe.** A renewal that fails, names another account or has
  // been overtaken by a sign-in touches none of the session's tokens.
  claim if (old @sessions).get(id.session) is some(before) {
    if outcome is :granted(grant)
        and grant.account == before.account
        and before.awaited_flight(id.number) is some(awaited) {
      @sessions[id.session].has_received(grant, awaited.sign_in, before, old @ledger, now)
    } else {
      @sessions[id.session].has_same_tokens(before)
    }
  }

  // **A retry for the renewal.** **No needless prompt.** Being offline makes no request give up on
  // renewals, and nor does a reply whose sign-in is too old for it.
  claim every request: RequestId {
    if @has_let_down(request, old self) {
      outcome is :granted(_)
        and flight is some(ended)
        and @standing(request) is some(waiting)
        and is_recent_enough(ended.sign_in, waiting.rejected)
    }
  }

  edit session = @sessions.get(id.session) else return
  if session.renewal_ended(id.number, outcome, edit @ledger, now) { note_change(edit @saver) }
}

// Reports how a prompt ended. A second report, or one after sign-out, is ignored. So are another
// account's tokens: to switch to that account, pass them to `sign_in`.
export fn Broker.prompt_ended(edit self, id: PromptId, outcome: PromptOutcome, now: Moment) {
  // **Signed out stays out.**
  claim if not (old @sessions).has(id.session) { identical(self, old self) }
  claim @leaves_alone_all_but(id.session, old self)

  // **One prompt at a time.** Only a report of the very prompt that's open counts.
  claim if (old self).prompt(id.session)?.number == id.number {
    @prompt(id.session) is none
  } else {
    identical(self, old self)
  }

  // **Same account.** **Replacements are safe.**
  claim if (old @sessions).get(id.session) is some(before) {
    if outcome is :granted(grant)
        and grant.account == before.account
        and before.prompter.open?.number == id.number {
      @sessions[id.session].has_received(grant, before.latest_sign_in(), before, old @ledger, now)
    } else {
      @sessions[id.session].has_same_tokens(before)
    }
  }

  // **No needless prompt.** No request that the sign-in's renewal token allows has given up on
  // renewals, whatever the prompt asked for.
  claim if outcome is :granted(grant)
      and (old @sessions).get(id.session)?.account == grant.account
      and (old self).prompt(id.session)?.number == id.number
      and grant.renewal_token is some(token)
      and not @ledger.spent.has(token.label) {
    @sessions[id.session].has_let_down_none_within(token.access)
  }

  edit session = @sessions.get(id.session) else return
  if session.prompt_ended(id.number, outcome, @ledger, now) { note_change(edit @saver) }
}

// Reports how a save ended. The report is ignored unless that save is under way.
export fn Broker.save_ended(edit self, id: SaveId, outcome: SaveOutcome, now: Moment) {
  // Only the client's word that the save under way is stored rules out the earlier records.
  claim if old @saver?.progress != Progress.under_way(id) { identical(self, old self) }
  claim if old @saver is some(was) and was.progress == :under_way(id) {
    identical(@on_disk(), if outcome is :stored { [was.latest] } else { (old self).on_disk() })
  }

  if edit @saver is some(saver) { saver.end(id, outcome, edit @ledger, @settings, now) }
}

// Reports that the machine is about to sleep. No renewal or prompt starts until `wake`, though
// saves go on, and requests that need neither still resume. A renewal in flight stays in flight,
// and doesn't time out.
export fn Broker.sleep(edit self) {
  claim @is_asleep

  @is_asleep = true
}

// Reports that the machine has woken. Each renewal in flight gets its full time again.
export fn Broker.wake(edit self, now: Moment) {
  claim not @is_asleep
  claim every _, session in @sessions {
    if session.renewer.timed_from() is some(start) { start == now }
  }

  @is_asleep = false
  @waking = Pause { start: now, length: @settings.wake_delay }
  for _, edit session in @sessions { session.wake(now) }
}

// Returns what the client has to do now. Call it after each report or batch of reports, and at the
// `next_poll` that it last returned.
export fn Broker.poll(edit self, now: Moment) -> Actions {
  // **Signed out stays out.** **Same account.** **Suitable token.** **One more try.**
  // **Limited retries.** **A retry for the renewal.** **No retry on an old sign-in.**
  claim every resume in result.resume { @has_resumed(resume, old self, now) }

  // **A retry for the renewal.**
  claim every _, session in @sessions { session.knows_it_can_renew(@ledger) }

  // **No needless wait.** A request only stops waiting by getting exactly one answer.
  claim every refusal in result.refuse { @has_refused(refusal, old self, now) }
  claim every id: RequestId { answer_count(result, id) == @answers_owed(id, old self) }
  claim @orphaned_requests.is_empty()
  claim every id, session in @sessions { session.has_served_all_it_can((old @sessions)[id], now) }

  // **One renewal.** **Spent once.** **Same account.**
  claim every renewal in result.renew { @has_started(renewal, old self, result.cancel_renewal) }
  claim are_apart(result.renew)

  // **In time is safe.** Only overdue renewals are cancelled, and once each.
  // **No endless renewal.** All of those are, and the next poll comes in time for the rest.
  claim (old self).are_the_overdue(result.cancel_renewal, now)
  claim every id, session in @sessions { session.has_kept_time((old @sessions)[id], now) }
  claim every _, session in @sessions {
    @is_asleep or session.is_polled_in_time(result.next_poll, now)
  }

  // **One renewal.** A cancelled renewal is no longer in flight, and any other still is.
  claim every id, session in @sessions {
    session.has_ended_just(result.cancel_renewal, (old @sessions)[id])
  }

  // **Spent once, over a crash.**
  claim every renewal in result.renew { (old self).is_safe_to_send(renewal.token) }

  // **Replacements are safe.**
  claim every label in @ledger.spent {
    (old @ledger.spent).has(label) or spends(result.renew, label)
  }

  // **One prompt at a time.** **Signed out stays out.** **Same account.**
  claim every prompt in result.prompt { @has_opened(prompt, old self) }
  claim result.prompt.all_distinct(prompt => prompt.id.session)
  claim result.close_prompt == old @orphaned_prompts and @orphaned_prompts.is_empty()

  // **Spent once, over a crash.** **Signed out, over a restart.**
  claim if result.save is some(save) {
    @has_given(save, old self)
  } else {
    @has_given_no_save(old self)
  }

  claim if result.save is some(save) and @saver is some(saver) {
    save.record == saver.latest.encode() and save.labels == saver.latest.labels()
  }

  // Sleep could cut a renewal off, and so lose its token.
  claim if @is_asleep { result.renew.is_empty() and result.prompt.is_empty() }

  var actions = Actions {
    refuse: @orphaned_requests.map(request => Refusal { request, reason: :signed_out }),
    close_prompt: replace(edit @orphaned_prompts, []),
  }

  @orphaned_requests.clear()

  // This comes first, since one session's requests may be waiting on another's renewal.
  actions.cancel_renewal = @time_out_renewals(now)
  spec unpolled = @sessions
  prove every id, session in @sessions { session.has_parked_none_since((old @sessions)[id]) }
  prove every id, session in @sessions {
    session.has_ended_just(actions.cancel_renewal, (old @sessions)[id])
  }

  network_at: Moment? = if @is_asleep { none } else { @waking.end(now) }
  for _, session in @sessions {
    if session.renewer.unsettled_token() is some(token) { @ledger.note_unsettled(token) }
  }

  for _, edit session in @sessions {
    invariant every id, waiting in @sessions {
      not _rest.has(id) or identical(waiting, unpolled[id])
    }

    invariant identical(@ledger.spent_on_disk, old @ledger.spent_on_disk)
    invariant every label in old @ledger.spent { @ledger.spent.has(label) }
    invariant every id, polled in @sessions {
      polled.has_ended_just(actions.cancel_renewal, (old @sessions)[id])
    }

    invariant every id, polled in @sessions { polled.has_kept_time((old @sessions)[id], now) }
    invariant every id, polled in @sessions {
      _rest.has(id) or @is_asleep or polled.is_polled_in_time(actions.next_poll, now)
    }

    invariant every renewal in actions.renew {
      not _rest.has(renewal.id.session) and @has_started(renewal, old self, actions.cancel_renewal)
    }

    invariant every label in @ledger.spent {
      (old @ledger.spent).has(label) or spends(actions.renew, label)
    }

    invariant are_apart(actions.renew)
    invariant every resume in actions.resume {
      not _rest.has(resume.request.session) and @has_resumed(resume, old self, now)
    }

    invariant every refusal in actions.refuse {
      not _rest.has(refusal.request.session) and @has_refused(refusal, old self, now)
    }

    invariant every id: RequestId { answer_count(actions, id) == @answers_owed(id, old self) }
    invariant every id, _ in @sessions {
      if (old self).prompt(id) is some(prompt) { identical(@prompt(id), prompt) }
    }

    invariant every prompt in actions.prompt {
      not _rest.has(prompt.id.session) and @has_opened(prompt, old self)
    }

    invariant actions.prompt.all_distinct(prompt => prompt.id.session)

    invariant every id, polled in @sessions { _rest.has(id) or polled.knows_it_can_renew(@ledger) }

    // A session's claims start from after the timeouts, and these steps carry them back to before.
    spec before = session
    spec first = (old @sessions)[session.id]
    prove before.has_kept_time(first, now) and before.counts_on_from(first)
    session.poll(edit actions, edit @ledger, network_at, now)
    proof unparking_hides_no_wait(first, before, session, now)
    prove session.has_ended_just(actions.cancel_renewal, first)
  }

  // A record's spent labels depend on which tokens are reserved or in flight.
  has_other_reserved = @ledger.end_poll()
  has_other_flights = not actions.renew.is_empty() or not actions.cancel_renewal.is_empty()
  if has_other_reserved or has_other_flights { note_change(edit @saver) }
  @save_if_owed(edit actions, now)
  actions
}

// Gives up on each renewal whose time is up, and returns their ids.
fn Broker.time_out_renewals(edit self, now: Moment) -> List<RenewalId> {
  claim (old self).are_the_overdue(result, now)
  claim identical(@ledger, old @ledger)
  claim every id, session in @sessions {
    session.renewer.sign_in == (old @sessions)[id].renewer.sign_in
  }

  claim every id, session in @sessions { session.has_kept_time((old @sessions)[id], now) }
  claim every id, _ in @sessions {
    identical(
      @flight(id),
      if (old self).overdue_renewal(id, now) is none { (old self).flight(id) } else { none },
    )
  }

  if @is_asleep or @settings.renewal_timeout is none { return [] }
  var ids = List<RenewalId>()
  for _, edit session in @sessions {
    invariant every id, seen in @sessions {
      if _rest.has(id) {
        identical(seen, (old @sessions)[id])
      } else if (old self).overdue_renewal(id, now) is some(overdue) {
        ids.has(overdue) and seen.renewer.in_flight is none
      } else {
        identical(seen.renewer.flight(), (old self).flight(id))
      }
    }

    invariant every id in ids {
      not _rest.has(id.session) and (old self).overdue_renewal(id.session, now) == id
    }

    if session.time_out(edit @ledger, now) is some(id) { ids.push(id) }
  }

  ids
}

fn Broker.save_if_owed(edit self, edit actions: Actions, now: Moment) {
  proved require actions.save is none

  claim if old actions.next_poll is some(asked) {
    actions.next_poll is some(next) and next <= asked
  }

  claim if actions.save is some(save) {
    @has_given(save, old self)
  } else {
    @has_given_no_save(old self)
  }

  claim if actions.save is some(save) and @saver is some(saver) {
    save.record == saver.latest.encode() and save.labels == saver.latest.labels()
  }

  edit saver = @saver else return
  if saver.is_up_to_date() { return }
  due = saver.next_start(now) else return
  if is_postponed(due, edit actions, now) { return }
  record = record_of(@sessions, @next_session, @ledger)
  proof equal_records_agree(saver.latest, record, @sessions)
  actions.save = saver.offer(record, edit @ledger)
}

fn record_of(sessions: Map<SessionId, Session>, next_session: Int, ledger: Ledger) -> Record {
  claim is_record_of(result, sessions, next_session, ledger)

  var saved = Map<SessionId, SavedSession>(), held = List<Label>()
  for id, session in sessions {
    invariant every done, _ in saved { sessions.has(done) }
    invariant every done, seen in sessions {
      _rest.has(done) or (saved.has(done) and seen.is_saved_as(saved[done]))
    }

    invariant every done, seen in sessions {
      if seen.renewer.token is some(token) { _rest.has(done) or held.has(token.label) }
    }

    saved[id] = session.saved()
    held.append(session.renewer.held_labels())
  }

  Record { sessions: saved, next_session, spent: ledger.labels_to_save(held) }
}

// Whether no save is owed or under way, and no single-use token is in a renewal or reserved. A
// later poll may find a renewal due, so report `sleep` first if you go on polling.
export fn Broker.is_safe_to_quit(self) -> Bool {
  // **Safe to quit.** The disk has each session's tokens, and calls none spent that may yet be
  // good.
  claim if result {
    @ledger.reserved.is_empty()
      and (every id, _ in @sessions { @flight(id)?.token.is_single_use != true })
      and every record in @on_disk() { @is_saved_as(record) }
  }

  is_spending = @sessions.any((_, session) => session.renewer.unsettled_token() is not none)
  if is_spending or not @ledger.reserved.is_empty() { return false }
  saver = @saver else return true
  if saver.is_up_to_date() { return true }
  if saver.progress is not :stored { return false }
  record = record_of(@sessions, @next_session, @ledger)
  proof equal_records_agree(saver.latest, record, @sessions)
  saver.has_stored(record)
}

// Returns the labels that a later poll may name. The client can erase every other secret.
export fn Broker.labels_in_use(self) -> Set<Label> {
  // **Replacements are safe.**
  claim every _, session in @sessions { session.has_secrets_among(result, @ledger) }

  var labels = Set<Label>()
  for _, session in @sessions {
    invariant every id, listed in @sessions {
      _rest.has(id) or listed.has_secrets_among(labels, @ledger)
    }

    labels.extend(session.labels_in_use(@ledger))
  }

  labels
}

spec fn Broker.leaves_alone_all_but(self, changed: SessionId, before: Broker) -> Bool {
  every id: SessionId {
    id == changed or identical(@sessions.get(id), before.sessions.get(id))
  }
}

spec fn Broker.standing(self, id: RequestId) -> Standing? {
  (try @sessions.get(id.session)).standing(id)
}

spec fn Broker.is_parked(self, id: RequestId) -> Bool {
  @sessions.get(id.session) is some(session) and session.is_parked(id)
}

spec fn Broker.has_let_down(self, id: RequestId, before: Broker) -> Bool {
  @sessions.get(id.session) is some(session)
    and session.is_let_down(id)
    and not (before.sessions.get(id.session) is some(was) and was.is_let_down(id))
}

spec fn Broker.keeps_request(self, id: RequestId, before: Broker) -> Bool {
  identical(@standing(id), before.standing(id))
    and @orphaned_requests.has(id) == before.orphaned_requests.has(id)
}

spec fn Broker.keeps_requests_but(self, changed: RequestId, before: Broker) -> Bool {
  every id: RequestId { id == changed or @keeps_request(id, before) }
}

spec fn Broker.has_resumed(self, resume: Resume, before: Broker, now: Moment) -> Bool {
  before.sessions.get(resume.request.session) is some(was)
    and @sessions.get(resume.request.session) is some(session)
    and session.has_resumed(resume, was, now)
}

spec fn Broker.has_refused(self, refusal: Refusal, before: Broker, now: Moment) -> Bool {
  if before.sessions.get(refusal.request.session) is some(was) {
    @sessions.get(refusal.request.session) is some(session)
      and session.has_refused(refusal, was, now)
  } else {
    refusal.reason is :signed_out
  }
}

// A poll owes one answer to each request that it changed or that a sign-out left, and none to
// others.
spec fn Broker.answers_owed(self, id: RequestId, before: Broker) -> Int {
  if before.orphaned_requests.has(id) or not identical(@standing(id), before.standing(id)) {
    1
  } else {
    0
  }
}

spec fn Broker.prompt(self, id: SessionId) -> OpenPrompt? { (try @sessions.get(id)).prompter.open }

spec fn Broker.has_opened(self, prompt: Prompt, before: Broker) -> Bool {
  before.sessions.get(prompt.id.session) is some(was)
    and @sessions.get(prompt.id.session) is some(session)
    and session.has_opened(prompt, was)
}

spec fn Broker.flight(self, id: SessionId) -> Flight? { (try @sessions.get(id)).renewer.flight() }

spec fn Broker.overdue_renewal(self, id: SessionId, now: Moment) -> RenewalId? {
  if @is_asleep { none } else { (try @sessions.get(id)).overdue_renewal(now) }
}

spec fn Broker.are_the_overdue(self, ids: [RenewalId], now: Moment) -> Bool {
  (every id in ids { @overdue_renewal(id.session, now) == id })
    and ids.all_distinct(id => id.session)
    and every session, _ in @sessions {
      if @overdue_renewal(session, now) is some(id) { ids.has(id) }
    }
}

// The session had no renewal in flight, or a cancelled one, and now has this one. Its token is the
// session's own, wasn't spent, and now is if it's single-use.
spec fn Broker.has_started(self, renewal: Renewal, before: Broker, cancelled: [RenewalId]) -> Bool {
  before.sessions.get(renewal.id.session) is some(session)
    and session.renewer.token == renewal.token
    and @sessions.get(renewal.id.session) is some(after)
    and session.renewer.next_number <= renewal.id.number < after.renewer.next_number
    and (before.flight(renewal.id.session) is none or session.is_renewing_among(cancelled))
    and @flight(renewal.id.session) == Flight {
      number: renewal.id.number,
      token: renewal.token,
      sign_in: session.renewer.sign_in,
    }
    and not before.ledger.spent.has(renewal.token.label)
    and (not renewal.token.is_single_use or @ledger.spent.has(renewal.token.label))
}

spec fn spends(renewals: [Renewal], label: Label) -> Bool {
  any renewal in renewals { renewal.token.is_single_use and renewal.token.label == label }
}

// No two of these are for one session, and none repeats an earlier one's single-use token.
spec fn are_apart(renewals: [Renewal]) -> Bool {
  every j in 0..renewals.size {
    every i in 0..j {
      renewals[i].id.session != renewals[j].id.session
        and not (renewals[i].token.is_single_use
          and renewals[i].token.label == renewals[j].token.label)
    }
  }
}

// The records that could be on disk.
spec fn Broker.on_disk(self) -> [Record] {
  saver = @saver else return []
  saver.on_disk
}

spec fn Broker.is_safe_to_send(self, token: RenewalToken) -> Bool {
  not token.is_single_use or every record in @on_disk() { record.spent.has(token.label) }
}

// No save was under way, and now this one is. Its record is of the broker as it is now.
spec fn Broker.has_given(self, save: Save, before: Broker) -> Bool {
  before.saver is some(was)
    and was.progress is not :under_way(_)
    and @saver is some(saver)
    and saver.progress == :under_way(save.id)
    and was.next_number <= Int(save.id) < saver.next_number
    and @is_saved_as(saver.latest)
    and identical(@on_disk(), before.on_disk() + [saver.latest])
}

spec fn Broker.has_same_saves(self, before: Broker) -> Bool {
  was = before.saver else return @saver is none
  @saver is some(saver) and saver.has_same_saves(was)
}

spec fn Broker.has_given_no_save(self, before: Broker) -> Bool {
  @has_same_saves(before)
    or (before.saver is some(was)
      and was.progress is :failed(_)
      and @saver is some(saver)
      and saver.progress is :failed(_)
      and saver.next_number == was.next_number
      and identical(@on_disk(), before.on_disk()))
}

spec fn Broker.is_saved_as(self, record: Record) -> Bool {
  is_record_of(record, @sessions, @next_session, @ledger)
}

// The record has just these sessions, with their tokens. It counts each spent token that they hold
// as spent, and none that's neither spent nor reserved.
spec fn is_record_of(
  record: Record,
  sessions: Map<SessionId, Session>,
  next_session: Int,
  ledger: Ledger,
) -> Bool {
  record.next_session == next_session
    and (every id, _ in record.sessions { sessions.has(id) })
    and (every id, session in sessions {
      record.sessions.get(id) is some(saved) and session.is_saved_as(saved)
    })
    and (every label in record.spent { ledger.spent.has(label) or ledger.reserved.has(label) })
    and every _, session in sessions {
      if session.renewer.token is some(token) and ledger.spent.has(token.label) {
        record.spent.has(token.label)
      }
    }
}

proof fn equal_records_agree(a: Record, b: Record, sessions: Map<SessionId, Session>) {
  require every id, session in sessions {
    b.sessions.has(id) and session.is_saved_as(b.sessions[id])
  }

  claim every id, session in sessions {
    if b == a { a.sessions.has(id) and session.is_saved_as(a.sessions[id]) }
  } by {
    if b == a {
      equal_sessions_agree(a.sessions[id], b.sessions[id], session)
    }
  }
}

proof fn equal_sessions_agree(a: SavedSession, b: SavedSession, session: Session) {
  require b == a and session.is_saved_as(b)

  claim session.is_saved_as(a)
}
