// A session's renewal token, and the one renewal that may be in flight.

must only panic explicitly

import ./access { Access }
import ./ledger { Ledger }
import ./messages { RenewalToken }
import ./record { SavedRenewer }
import ./settings { Settings }
import ./timing { Pause }
import ./tokens { AccessToken, Label, SignIn }

// A renewal that's under way.
pub data Flight {
  number: Int,
  token: RenewalToken,
  sign_in: SignIn,
  // It times out when this ends. There's none if renewals have no timeout.
  timer: Pause? = none,
}

pub type Renewer {
  // This stays after it's spent, until another takes its place.
  pub readonly token: RenewalToken? = none,
  // The latest sign-in that brought a renewal token, which the next renewal will stem from.
  pub readonly sign_in: SignIn = 0,
  pub readonly in_flight: Flight? = none,
  pub readonly next_number: Int = 0,
  // When to renew, even if no request is waiting.
  pub readonly renew_at: Moment = Moment.epoch(),
  pause: Pause = Pause {},
  is_failing: Bool = false,
}
  claim if @in_flight is some(flight) { flight.number < @next_number }

pub fn Renewer.new() -> Renewer { Renewer {} }

pub fn Renewer.restore(saved: SavedRenewer) -> Renewer {
  Renewer { token: saved.token, sign_in: saved.sign_in, renew_at: saved.renew_at }
}

// Failures aren't saved, since a restart counts as a wake.
pub fn Renewer.saved(self) -> SavedRenewer {
  SavedRenewer { token: @token, sign_in: @sign_in, renew_at: @renew_at }
}

// Takes the renewal token from a grant. One that's spent never displaces another, but it's better
// than none, since it may be in flight and come back unspent. Returns whether it took one.
pub fn Renewer.adopt(edit self, offered: RenewalToken?, sign_in: SignIn, ledger: Ledger) -> Bool {
  token = offered else return false
  if ledger.is_spent(token) and @token is not none { return false }
  @token = token
  @sign_in = max(@sign_in, sign_in)
  true
}

// Plans the next renewal, ahead of the first of these new tokens to expire. If none is live, it's
// due now.
pub fn Renewer.schedule(edit self, tokens: [AccessToken], settings: Settings, now: Moment) {
  // No live token runs out before the renewal is due.
  claim every token in tokens { token.expires_at <= now or @renew_at <= token.expires_at }

  expiries = tokens.map(token => token.expires_at).filter(expiry => now < expiry)
  @renew_at = renewal_time(expiries.min() else now, settings, now)
}

// Makes sure that the next renewal is also ahead of this expiry.
pub fn Renewer.bring_forward(edit self, expiry: Moment, settings: Settings, now: Moment) {
  @renew_at = min(@renew_at, renewal_time(expiry, settings, now))
}

fn renewal_time(expiry: Moment, settings: Settings, now: Moment) -> Moment {
  expiry - min(settings.renew_early, (expiry - now) / 2)
}

// Holds back the next renewal. Even a success does, so that a server whose tokens are all rejected
// or about to expire isn't asked in a tight loop.
pub fn Renewer.rest(edit self, has_failed: Bool, settings: Settings, now: Moment) {
  doubled = min(@pause.length * 2, settings.max_renewal_gap)
  length = if has_failed and @is_failing {
    max(doubled, settings.renewal_gap)
  } else {
    settings.renewal_gap
  }

  @pause = Pause { start: now, length }
  @is_failing = has_failed
}

pub fn Renewer.forget_failures(edit self) { (@pause, @is_failing) = (Pause {}, false) }

fn Renewer.can_start(self, ledger: Ledger) -> Bool {
  @in_flight is none and @token is some(token) and not ledger.is_spent(token)
}

// Returns when the next renewal should start, or none if one can't.
pub fn Renewer.next_start(edit self, is_awaited: Bool, ledger: Ledger, now: Moment) -> Moment? {
  if not @can_start(ledger) { return none }
  max(@pause.end(now), if is_awaited { now } else { @renew_at })
}

// Whether the current token is the one in flight, and not a later one from a new sign-in. That
// may have the same label and allow more.
pub fn Renewer.is_renewing_current(self) -> Bool {
  @in_flight is some(flight) and @token is some(token) and flight.token == token
}

// Whether a renewal is under way with the current token, or could still be made with it.
pub fn Renewer.is_alive(self, ledger: Ledger) -> Bool {
  token = @token else return false
  not ledger.is_lost(token) or @is_renewing_current()
}

pub fn Renewer.allows(self, need: Access) -> Bool {
  @token is some(token) and token.access.covers(need)
}

// Returns the token in flight, if it's single-use.
pub fn Renewer.unsettled_token(self) -> read RenewalToken? {
  if @in_flight is some(flight) and flight.token.is_single_use { flight.token } else { none }
}

// Starts the renewal that `next_start` has found due, unless its token has to wait for a save.
pub fn Renewer.start(edit self, edit ledger: Ledger, settings: Settings, now: Moment) -> Flight? {
  proved require @can_start(ledger)

  token = try @token
  if not ledger.spend_or_reserve(token) { return none }
  timer = settings.renewal_timeout.map(length => Pause { start: now, length })
  flight = Flight { number: @next_number, token, sign_in: @sign_in, timer }
  @next_number += 1
  @in_flight = flight
  flight
}

// Gives any renewal in flight its full time again.
pub fn Renewer.restart_timer(edit self, now: Moment) {
  edit flight = @in_flight else return
  if edit flight.timer is some(timer) { timer.start = now }
}

// Returns when the renewal in flight times out, if there's one and it can.
pub fn Renewer.deadline(edit self, now: Moment) -> Moment? {
  edit flight = @in_flight else return none
  edit timer = flight.timer else return none
  timer.end(now)
}

// Ends the renewal with this number, and returns it. Returns none if it isn't in flight.
pub fn Renewer.end(edit self, number: Int) -> Flight? {
  if @in_flight?.number != number { return none }
  @in_flight.take()
}

// Returns the labels of the token and of the one in flight, spent or not.
pub fn Renewer.held_labels(self) -> List<Label> {
  var labels = List<Label>()
  if @in_flight is some(flight) { labels.push(flight.token.label) }
  if @token is some(token) { labels.push(token.label) }
  labels
}

// Returns the labels whose secrets a renewal has taken, or may yet take.
pub fn Renewer.labels_in_use(self, ledger: Ledger) -> List<Label> {
  var labels = List<Label>()
  if @in_flight is some(flight) { labels.push(flight.token.label) }
  if @token is some(token) and not ledger.is_spent(token) { labels.push(token.label) }
  labels
}

// The renewal in flight, leaving aside its timer, which may begin again.
pub spec fn Renewer.flight(self) -> Flight? {
  flight = try @in_flight
  Flight { ..flight, timer: none }
}

// When the time began for the renewal in flight, if it can time out.
pub spec fn Renewer.timed_from(self) -> Moment? { @in_flight?.timer?.start }
