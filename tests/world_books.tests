// The books that the random runs in world.tests keep on each session and each request. They share
// no code with the broker.

import /src/access { Access }
import /src/messages { Grant, Mode, PromptId, Renewal, RenewalToken }
import /src/settings { Settings }
import /src/tokens { AccessToken }

pub data Issued { token: AccessToken, stale_at: Moment, sign_in: Int }

pub data Login {
  account: Text,
  access_tokens: List<Issued> = [],
  // The latest renewal token that was good when it came, or else the first.
  renewal_token: RenewalToken? = none,
  renewal: Renewal? = none,
  // When that renewal's time began.
  renewing_since: Moment = Moment.epoch(),
  // How often the user has signed in, and which of those the renewal token and the renewal stem
  // from.
  sign_ins: Int = 0,
  token_sign_in: Int = 0,
  renewal_sign_in: Int = 0,
  prompt: PromptId? = none,
  // When an early renewal is due.
  renew_at: Moment = Moment.epoch(),
  // When the last renewal ended, unless a wake or a sign-in has come since.
  resting_since: Moment? = none,
}

pub fn allows(have: Access, need: Access) -> Bool {
  have.strength >= need.strength and need.permissions.difference(have.permissions).is_empty()
}

pub fn Login.receive(edit self, grant: Grant, sign_in: Int, settings: Settings, now: Moment) {
  for new in grant.access_tokens {
    @access_tokens.retain(issued => issued.token.label != new.label)
    @access_tokens.retain(
      issued => (issued.token.access != new.access
        or issued.token.expires_at > new.expires_at
        or issued.sign_in > sign_in)
    )
  }

  for token in grant.access_tokens {
    life = token.expires_at - now
    stale_at = max(token.expires_at - settings.expiry_margin, now + life * 3 / 4)
    @access_tokens.push(Issued { token, stale_at, sign_in })
  }

  @access_tokens.retain(issued => now < issued.stale_at)
}

pub fn Login.plan_renewal(edit self, grant: Grant, settings: Settings, now: Moment) {
  lives = grant.access_tokens.map(token => token.expires_at - now).filter(life => life > 0s)
  @renew_at = now + (lives.map(life => time_to_renewal(life, settings)).min() else 0s)
}

// After a sign-in, the plan also covers the renewable tokens that it brought no match for.
pub fn Login.plan_for_older_tokens(edit self, settings: Settings, now: Moment) {
  renewal_token = @renewal_token else return
  new = @access_tokens.filter(issued => issued.sign_in == @sign_ins)
  for issued in @access_tokens {
    older = issued.token
    if new.any(newer => allows(newer.token.access, older.access)) { continue }
    if not allows(renewal_token.access, older.access) { continue }
    @renew_at = min(@renew_at, now + time_to_renewal(older.expires_at - now, settings))
  }
}

fn time_to_renewal(life: Duration, settings: Settings) -> Duration {
  max(life - settings.renew_early, life / 2)
}

pub fn Login.seems_to_allow(self, label: Text, need: Access) -> Bool {
  @access_tokens.any(issued => issued.token.label == label and allows(issued.token.access, need))
}

// Returns the tokens that are fresh and allow this, best first.
pub fn Login.suitable(self, need: Access, now: Moment) -> List<Issued> {
  @access_tokens
    .filter(issued => now < issued.stale_at and allows(issued.token.access, need))
    .sorted_by(issued => now - issued.stale_at)
    .sorted_by(issued => (issued.token.access.strength, issued.token.access.permissions.size))
}

pub data Asked {
  need: Access,
  mode: Mode,
  sent_with: Issued? = none,
  rejected: List<Text> = [],
  // The labels that its session has been granted since it first went out.
  new_labels: Set<Text> = Set(),
  // The tokens that it may try again if they're extended, with the expiries that they were sent
  // with, and the labels that have been granted since they were last sent.
  second_chances: Map<Text, Moment> = Map(),
  granted_again: Set<Text> = Set(),
  has_repeated: Bool = false,
  has_tried_new: Bool = false,
  keeps_retry: Bool = false,
  useless_replies: Int = 0,
  // The server renewed with too little, or twice in vain, so a prompt may be its only way forward.
  was_let_down: Bool = false,
  // The sign-ins that challenges have shown to be too old for it.
  too_old: List<Int> = [],
}

pub fn Asked.is_recent_enough(self, sign_in: Int) -> Bool { @too_old.all(known => known < sign_in) }

fn Asked.is_extended(self, token: AccessToken) -> Bool {
  @second_chances.get(token.label) is some(expiry)
    and token.expires_at > expiry
    and @granted_again.has(token.label)
}

// Returns the tokens that a request could go out with, best first.
pub fn Asked.choices(self, login: Login, now: Moment) -> List<Issued> {
  login.suitable(@need, now)
    .filter(issued => not @rejected.has(issued.token.label) or @is_extended(issued.token))
    .filter(issued => @is_recent_enough(issued.sign_in))
    .sorted_by(issued => if @too_old.is_empty() { 0 } else { login.sign_ins - issued.sign_in })
}

// Returns the tokens that a request should take without waiting for a renewal, best first.
pub fn Asked.first_choices(self, login: Login, now: Moment) -> List<Issued> {
  @choices(login, now).filter(issued => not @keeps_retry or @new_labels.has(issued.token.label))
}
