// A session's access tokens, and the choice among them.

must only panic explicitly

import ./access { Access }
import ./history { History, Rejected, is_new_for, may_go_out_with }
import ./record { SavedToken }
import ./settings { Settings }

// The client's name for one secret, such as a keyed hash of it. The same secret must always get the
// same label, and two secrets must never share one.
pub type Label = Text

pub data AccessToken { label: Label, access: Access, expires_at: Moment }

// Which of its session's sign-ins a token stems from. A later one has a higher number.
pub type SignIn = Int

// A session's grants are counted as they arrive, from sign-ins and renewals alike. The clock can't
// say which came first, since it may jump.
pub type GrantNumber = Int

// `grant` is the last one that brought this token.
pub data HeldToken { token: AccessToken, usable_until: Moment, sign_in: SignIn, grant: GrantNumber }

// A token as it was when a request went out with it. The server may since have extended its life,
// or granted it again from another sign-in.
pub data SentToken {
  label: Label,
  expires_at: Moment,
  sign_in: SignIn,
  grant: GrantNumber,
  // The last grant that its session had had by then.
  latest_grant: GrantNumber,
}

// A grant that lists one label twice, with two expiries, hasn't extended anything.
pub fn HeldToken.extends(self, sent: SentToken) -> Bool {
  @token.label == sent.label and @grant > sent.latest_grant and @token.expires_at > sent.expires_at
}

fn HeldToken.suits(self, need: Access, history: History, must_be_new: Bool, now: Moment) -> Bool {
  now < @usable_until
    and @token.access.covers(need)
    and history.permits(self)
    and (not must_be_new or history.is_new(@grant))
}

pub type Wallet {
  pub readonly held: List<HeldToken> = [],
  pub readonly latest_grant: GrantNumber = 0,
}
  claim every held in @held { held.usable_until <= held.token.expires_at }
  claim every held in @held { held.grant <= @latest_grant }

pub fn Wallet.new() -> Wallet { Wallet {} }

pub fn Wallet.restore(tokens: [SavedToken]) -> Wallet {
  held = tokens.map(saved => HeldToken {
    token: saved.token,
    usable_until: saved.usable_until,
    sign_in: saved.sign_in,
    grant: 0,
  })

  Wallet { held }
}

pub fn Wallet.saved(self) -> List<SavedToken> {
  @held.map(held => SavedToken {
    token: held.token,
    usable_until: held.usable_until,
    sign_in: held.sign_in,
  })
}

// Adds tokens that have just arrived. Each replaces any older one that allows the same things,
// unless that outlasts it or stems from a newer sign-in, which a server may insist on. One that's
// echoed replaces what was known of it, even if it has now expired.
pub fn Wallet.add(
  edit self,
  tokens: [AccessToken],
  sign_in: SignIn,
  settings: Settings,
  now: Moment,
) {
  claim @has_received(tokens, sign_in, old self, settings, now)
  claim every held in @held { now < held.token.expires_at }

  @latest_grant += 1
  live = tokens.filter(token => now < token.expires_at)
  @held.retain(
    held => now < held.usable_until and not tokens.any(new => replaces(new, sign_in, held))
  )
  for token in live {
    margin = min(settings.expiry_margin, (token.expires_at - now) / 4)
    @held.push(HeldToken {
      token,
      usable_until: token.expires_at - margin,
      sign_in,
      grant: @latest_grant,
    })
  }
}

fn replaces(new: AccessToken, sign_in: SignIn, held: HeldToken) -> Bool {
  new.label == held.token.label
    or (new.access == held.token.access
      and new.expires_at >= held.token.expires_at
      and sign_in >= held.sign_in)
}

// Discards a token that was rejected, unless its life has been extended since it was sent. Returns
// false if it's been extended or had gone already.
pub fn Wallet.discard(edit self, sent: SentToken) -> Bool {
  claim result or identical(self, old self)

  count = @held.size
  @held.retain(held => held.token.label != sent.label or held.token.expires_at > sent.expires_at)
  @held.size < count
}

// Whether this token is held, and seems to allow the need.
pub fn Wallet.claims_to_allow(self, label: Label, need: Access) -> Bool {
  @held.any(held => held.token.label == label and held.token.access.covers(need))
}

// Returns the least powerful token that suits the need, so that a leak costs the least. Among
// equals, that's the one that lasts longest. But after a challenge the latest sign-in comes first,
// since that one try rules out all the others.
pub fn Wallet.pick(
  self,
  need: Access,
  history: History,
  must_be_new: Bool,
  now: Moment,
) -> read HeldToken? {
  from self

  claim if result is some(held) {
    @held.has(held)
      and now < held.token.expires_at
      and held.token.access.covers(need)
      and may_go_out_with(held, history.rejected)
      and (not must_be_new or is_new_for(held.grant, history.rejected))
  } else if must_be_new {
    @has_none_new_for(need, history.rejected, now)
  } else {
    @has_none_for(need, history.rejected, now)
  }

  // This runs for each request, so it mustn't copy a token's permissions.
  claim never allocates

  is_challenged = history.is_challenged()
  best = try @held.min_by(
    held => (
      if held.suits(need, history, must_be_new, now) { 0 } else { 1 },
      if is_challenged { -1 - held.sign_in } else { 0 },  // Unlike negation, this can't overflow.
      held.token.access.strength,
      held.token.access.permissions.size,
      now - held.usable_until,
    )
  )

  if best.suits(need, history, must_be_new, now) { best } else { none }
}

pub fn Wallet.as_sent(self, held: HeldToken) -> SentToken {
  SentToken {
    label: held.token.label,
    expires_at: held.token.expires_at,
    sign_in: held.sign_in,
    grant: held.grant,
    latest_grant: @latest_grant,
  }
}

// Each of these tokens that's live is held as part of the next grant, and is usable up to the
// margin. Any other was held before, under another label. An older token has only gone if it was
// stale, was echoed, or has a like one that lasts as long and whose sign-in is no older.
pub spec fn Wallet.has_received(
  self,
  tokens: [AccessToken],
  sign_in: SignIn,
  before: Wallet,
  settings: Settings,
  now: Moment,
) -> Bool {
  (every token in tokens {
    token.expires_at <= now or any held in @held {
      identical(held.token, token)
        and held.sign_in == sign_in
        and held.usable_until >= token.expires_at - settings.expiry_margin
    }
  })
    and @latest_grant == before.latest_grant + 1
    and (every held in @held {
      (tokens.has(held.token) and held.grant == @latest_grant)
        or (before.held.has(held) and every token in tokens { token.label != held.token.label })
    })
    and every held in before.held {
      @held.has(held) or held.usable_until <= now or any token in tokens {
        token.label == held.token.label
          or (token.access == held.token.access
            and token.expires_at >= held.token.expires_at
            and sign_in >= held.sign_in)
      }
    }
}

pub spec fn Wallet.is_saved_as(self, tokens: [SavedToken]) -> Bool {
  tokens.size == @held.size and every i in 0..tokens.size {
    tokens[i].token == @held[i].token
      and tokens[i].usable_until == @held[i].usable_until
      and tokens[i].sign_in == @held[i].sign_in
  }
}

spec fn HeldToken.could_serve(self, need: Access, rejected: [Rejected], now: Moment) -> Bool {
  now < @usable_until and @token.access.covers(need) and may_go_out_with(self, rejected)
}

pub spec fn Wallet.has_none_for(self, need: Access, rejected: [Rejected], now: Moment) -> Bool {
  every held in @held { not held.could_serve(need, rejected, now) }
}

pub spec fn Wallet.has_none_new_for(self, need: Access, rejected: [Rejected], now: Moment) -> Bool {
  every held in @held {
    not (held.could_serve(need, rejected, now) and is_new_for(held.grant, rejected))
  }
}
