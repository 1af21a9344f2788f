// A session's renewal token, and the one renewal that may be in flight.

must only panic explicitly

import ./access { Access }
import ./messages { RenewalToken }
import ./record { SavedRenewer }
import ./settings { Settings }
import ./timing { Pause }
import ./tokens { AccessToken, Label, SignIn }

// The renewal tokens that must never be sent again. All sessions share these, and they outlive a
// sign-out, so that a client that reloads an old token from its store can't replay it. A broker
// that saves keeps them in the order that they were spent.
pub type Spent = Set<Label>

// Takes back a token that turned out not to be spent. Keeping the order means moving all the later
// ones.
pub fn unspend(edit spent: Spent, label: Label, keeps_order: Bool) {
  claim every other: Label {
    spent.has(other) == ((old spent).has(other) and other != label)
  }

  at = spent.position(label) else return
  count = if keeps_order { spent.size - at - 1 } else { 0 }
  later = List.filled_by(count, i => copy spent.key_at(at + 1 + i))
  spent.swap_remove(label)
  for moved in later {
    invariant every other in old spent { spent.has(other) or other == label or later.has(other) }

    spent.swap_remove(moved)
  }

  spent.extend(later)
}

// The single-use tokens that are in flight, in any session. They count as spent, but may come back.
pub type Unsettled = Set<Label>

// The single-use tokens whose renewals are due, and only wait for a save. A record counts them as
// spent, but the running broker doesn't.
pub type Reserved = Set<Label>

pub data Flight { number: Int, token: RenewalToken, sign_in: SignIn }

pub type Renewer {
  // This stays after it's spent, until another takes its place.
  pub readonly token: RenewalToken? = none,
  // The latest sign-in that brought a renewal token, which the next renewal will stem from.
  pub readonly sign_in: SignIn = 0,
  pub readonly in_flight: Flight? = none,
  // When the time began for the renewal in flight.
  pub readonly timed_from: Moment = Moment.epoch(),
  pub readonly next_number: Int = 0,
  // When to renew, even if no request is waiting.
  pub readonly renew_at: Moment = Moment.epoch(),
  pause: Pause = Pause {},
  is_failing: Bool = false,
}
  claim if @in_flight is some(flight) { flight.number < @next_number }

pub fn Renewer.new() -> Renewer { Renewer {} }

pub fn Renewer.restore(saved: SavedRenewer) -> Renewer {
  Renewer { token: saved.token, sign_in: saved.sign_in, renew_at: saved.renew_at }
}

// Failures aren't saved, since a restart counts as a wake.
pub fn Renewer.saved(self) -> SavedRenewer {
  SavedRenewer { token: @token, sign_in: @sign_in, renew_at: @renew_at }
}

// Takes the renewal token from a grant. One that's spent never displaces another, but it's better
// than none, since it may be in flight and come back unspent. Returns whether it took one.
pub fn Renewer.adopt(edit self, offered: RenewalToken?, sign_in: SignIn, spent: Spent) -> Bool {
  token = offered else return false
  if spent.has(token.label) and @token is not none { return false }
  @token = token
  @sign_in = max(@sign_in, sign_in)
  true
}

// Plans the next renewal, ahead of the first of these new tokens to expire. If none is live, it's
// due now.
pub fn Renewer.schedule(edit self, tokens: [AccessToken], settings: Settings, now: Moment) {
  // No live token runs out before the renewal is due.
  claim every token in tokens { token.expires_at <= now or @renew_at <= token.expires_at }

  expiries = tokens.map(token => token.expires_at).filter(expiry => now < expiry)
  @renew_at = renewal_time(expiries.min() else now, settings, now)
}

// Makes sure that the next renewal is also ahead of this expiry.
pub fn Renewer.bring_forward(edit self, expiry: Moment, settings: Settings, now: Moment) {
  @renew_at = min(@renew_at, renewal_time(expiry, settings, now))
}

fn renewal_time(expiry: Moment, settings: Settings, now: Moment) -> Moment {
  expiry - min(settings.renew_early, (expiry - now) / 2)
}

// Holds back the next renewal. Even a success does, so that a server whose tokens are all rejected
// or about to expire isn't asked in a tight loop.
pub fn Renewer.rest(edit self, has_failed: Bool, settings: Settings, now: Moment) {
  doubled = min(@pause.length * 2, settings.max_renewal_gap)
  length = if has_failed and @is_failing {
    max(doubled, settings.renewal_gap)
  } else {
    settings.renewal_gap
  }

  @pause = Pause { start: now, length }
  @is_failing = has_failed
}

pub fn Renewer.forget_failures(edit self) { (@pause, @is_failing) = (Pause {}, false) }

// Returns when the next renewal should start, or none if one can't.
pub fn Renewer.next_start(edit self, is_awaited: Bool, spent: Spent, now: Moment) -> Moment? {
  token = try @token
  if @in_flight is not none or spent.has(token.label) { return none }
  max(@pause.end(now), if is_awaited { now } else { @renew_at })
}

// Whether the current token is the one in flight, and not a later one from a new sign-in. That
// may have the same label and allow more.
pub fn Renewer.is_renewing_current(self) -> Bool {
  @in_flight is some(flight) and @token is some(token) and flight.token == token
}

// Whether a renewal is under way with the current token, or could still be made with it.
pub fn Renewer.is_alive(self, spent: Spent, unsettled: Unsettled) -> Bool {
  token = @token else return false
  not spent.has(token.label) or unsettled.has(token.label) or @is_renewing_current()
}

pub fn Renewer.allows(self, need: Access) -> Bool {
  @token is some(token) and token.access.covers(need)
}

pub fn Renewer.is_spending(self) -> Bool {
  @in_flight is some(flight) and flight.token.is_single_use
}

pub fn Renewer.note_unsettled(self, edit unsettled: Unsettled) {
  if @in_flight is some(flight) and flight.token.is_single_use { unsettled.add(flight.token.label) }
}

// Starts a renewal, unless one is in flight or there's no token to make it with.
pub fn Renewer.start(edit self, edit spent: Spent, now: Moment) -> Flight? {
  token = try @token
  if @in_flight is not none or spent.has(token.label) { return none }
  if token.is_single_use { spent.add(token.label) }
  flight = Flight { number: @next_number, token, sign_in: @sign_in }
  @next_number += 1
  @in_flight = flight
  @timed_from = now
  flight
}

pub fn Renewer.restart_time(edit self, now: Moment) { @timed_from = now }

// Returns when the renewal in flight times out, if there's one and it can. As with a pause, its
// time begins again if the clock has been set back to before it began.
pub fn Renewer.deadline(edit self, settings: Settings, now: Moment) -> Moment? {
  timeout = try settings.renewal_timeout
  if @in_flight is none { return none }
  @timed_from = min(@timed_from, now)
  @timed_from + timeout
}

// Ends the renewal with this number, and returns it. Returns none if it isn't in flight.
pub fn Renewer.end(edit self, number: Int) -> Flight? {
  if @in_flight?.number != number { return none }
  @in_flight.take()
}

// Returns the labels of the token and of the one in flight, spent or not.
pub fn Renewer.held_labels(self) -> List<Label> { @labels_in_use(spent: Set()) }

pub fn Renewer.labels_in_use(self, spent: Spent) -> List<Label> {
  var labels = List<Label>()
  if @in_flight is some(flight) { labels.push(flight.token.label) }
  if @token is some(token) and not spent.has(token.label) { labels.push(token.label) }
  labels
}
