// What a poll does for one session: it answers or parks each request, and then starts any renewal
// or prompt that's due.

part of session

// `network_at` is when the network should be ready, or none while the machine sleeps.
pub fn Session.poll(
  edit self,
  edit actions: Actions,
  edit ledger: Ledger,
  network_at: Moment?,
  now: Moment,
) {
  claim every resume in actions.resume {
    (old actions.resume).has(resume)
      or (resume.request.session == @id and @has_resumed(resume, old self, now))
  }

  claim every refusal in actions.refuse {
    (old actions.refuse).has(refusal)
      or (refusal.request.session == @id and @has_refused(refusal, old self, now))
  }

  claim every id: RequestId {
    answer_count(actions, id) - answer_count(old actions, id)
      == if identical(@standing(id), (old self).standing(id)) { 0 } else { 1 }
  }

  claim every id: RequestId {
    id.session == @id or answer_count(actions, id) == answer_count(old actions, id)
  }

  claim @has_served_all_it_can(old self, now)
  claim @knows_it_can_renew(ledger)
  claim every id: RequestId {
    if @is_let_down(id) { (old self).is_let_down(id) }
  }

  claim @counts_on_from(old self)
  claim if network_at is none {
    identical(actions.renew, old actions.renew) and identical(actions.prompt, old actions.prompt)
  }

  claim identical(ledger.spent_on_disk, old ledger.spent_on_disk)
  claim every label in old ledger.spent { ledger.spent.has(label) }
  claim if old @renewer.in_flight is none and @renewer.in_flight is some(flight) {
    identical(
      actions.renew,
      old actions.renew
        + [Renewal { id: RenewalId { session: @id, number: flight.number }, token: flight.token }],
    )
      and old @renewer.token == flight.token
      and old @renewer.sign_in == flight.sign_in
      and old @renewer.next_number <= flight.number < @renewer.next_number
      and not (old ledger.spent).has(flight.token.label)
      and not (old ledger).holds_back(flight.token)
      and (not flight.token.is_single_use or ledger.spent.has(flight.token.label))
      and every label in ledger.spent {
        (old ledger.spent).has(label)
          or (flight.token.is_single_use and label == flight.token.label)
      }
  } else {
    identical(actions.renew, old actions.renew)
      and identical(@renewer.flight(), (old @renewer).flight())
      and identical(ledger.spent, old ledger.spent)
  }

  claim @has_kept_time(old self, now)
  claim if network_at is not none { @is_polled_in_time(actions.next_poll, now) }
  claim if old actions.next_poll is some(asked) {
    actions.next_poll is some(next) and next <= asked
  }

  claim if old @prompter.open is none and @prompter.open is not none {
    actions.prompt.last() is some(prompt)
      and identical(actions.prompt, old actions.prompt + [prompt])
      and prompt.id.session == @id
      and @has_opened(prompt, old self)
  } else {
    identical(actions.prompt, old actions.prompt) and identical(@prompter.open, old @prompter.open)
  }

  // Another session that was given the same renewal token may have used it up.
  can_renew = @renewer.is_alive(ledger)
  if can_renew != @could_renew { @reconsider() }
  @could_renew = can_renew

  var requests = @undecided.values()
  @undecided.clear()
  requests.sort_by_int(request => request.id.number)

  // Until its turn comes, a request is in this queue alone, so it has no standing.
  spec queue = requests
  for at, request in take requests {
    invariant every i in at..queue.size {
      @standing(queue[i].id) is none
        and answer_count(actions, queue[i].id) == answer_count(old actions, queue[i].id)
    }

    invariant every resume in actions.resume {
      (old actions.resume).has(resume) or @has_resumed(resume, old self, now)
    }

    invariant every refusal in actions.refuse {
      (old actions.refuse).has(refusal)
        or (@has_refused(refusal, old self, now)
          and every i in at..queue.size { queue[i].id != refusal.request })
    }

    invariant every id: RequestId {
      (any i in at..queue.size { queue[i].id == id })
        or answer_count(actions, id) - answer_count(old actions, id)
          == if identical(@standing(id), (old self).standing(id)) { 0 } else { 1 }
    }

    invariant every id: RequestId {
      if @standing(id) is some(waiting) and waiting.out_with is none {
        (old self).is_parked(id) or @has_reason_to_wait(id, waiting, now)
      }
    }

    invariant every id: RequestId {
      if @is_let_down(id) { (old self).is_let_down(id) }
    }

    @decide(request, edit actions, can_renew, now)
  }

  // A renewal that's cut off by sleep would lose a single-use token, and the session with it.
  not_before = network_at else return
  @renew_if_due(edit actions, edit ledger, not_before, now)
  actions.next_poll = earliest(actions.next_poll, @renewer.deadline(now))
  @prompt_if_due(edit actions, not_before, now)
}

fn Session.decide(
  edit self,
  take request: Request,
  edit actions: Actions,
  can_renew: Bool,
  now: Moment,
) {
  proved require is_issued(request.id, @id, @next_number) and @standing(request.id) is none

  claim every other: RequestId {
    other == request.id or identical(@standing(other), (old self).standing(other))
  }

  id = request.id
  if request.history.rejected.size > @settings.max_retries {
    actions.refuse.push(Refusal { request: id, reason: :too_many_rejections })
  } else if request.first_choice(@wallet, @settings, now) is some(held) {
    @resume(request, @wallet.as_sent(held), edit actions)
  } else if can_renew and request.is_worth_renewing(@renewer) {
    @awaiting_renewal[id] = request
  } else if @wallet.pick(request.need, request.history, must_be_new: false, now: now)
      is some(older) {
    @resume(request, @wallet.as_sent(older), edit actions)
  } else if request.mode is :background {
    actions.refuse.push(Refusal { request: id, reason: :sign_in_needed })
  } else if request.failed_prompt is some(reason) {
    actions.refuse.push(Refusal { request: id, reason })
  } else {
    @awaiting_prompt[id] = request
  }
}

fn Session.resume(edit self, take request: Request, take token: SentToken, edit actions: Actions) {
  proved require is_issued(request.id, @id, @next_number) and @standing(request.id) is none

  id = request.id
  actions.resume.push(Resume { request: id, account: @account, token: token.label })
  @sent[id] = Sent { request, token }
}

fn Session.renew_if_due(
  edit self,
  edit actions: Actions,
  edit ledger: Ledger,
  not_before: Moment,
  now: Moment,
) {
  due = @renewer.next_start(not @awaiting_renewal.is_empty(), ledger, now) else return
  if is_postponed(max(due, not_before), edit actions, now) { return }
  flight = @renewer.start(edit ledger, @settings, now) else return
  actions.renew.push(Renewal {
    id: RenewalId { session: @id, number: flight.number },
    token: flight.token,
  })
}

fn Session.prompt_if_due(edit self, edit actions: Actions, not_before: Moment, now: Moment) {
  due = @prompter.gather(not @awaiting_prompt.is_empty(), @settings, now) else return
  if is_postponed(max(due, not_before), edit actions, now) { return }

  // The new renewal token will replace the old one, so it mustn't allow less.
  var access = @renewer.token?.access else Access {}
  for _, request in @awaiting_prompt {
    invariant every id, waiting in @awaiting_prompt { _rest.has(id) or access.covers(waiting.need) }

    access = access.combine(request.need)
  }

  id = PromptId { session: @id, number: @prompter.show(access) }
  actions.prompt.push(Prompt { id, account: @account, access })
}
