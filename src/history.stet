// The tokens that the server has turned away for one request, and what they mean for its next try.

must only panic explicitly

import ./tokens { GrantNumber, HeldToken, SentToken, SignIn }

pub type RejectionKind =
  // The token has expired or been revoked.
  | invalid
  // The server wanted more than the token seemed to allow, or more of one that was no longer held.
  | too_little
  // It wanted more of a held token that seemed to allow it all, so the token's sign-in is too old.
  | challenge

pub data Rejected { token: SentToken, kind: RejectionKind }

pub type History { pub readonly rejected: List<Rejected> = [], has_repeat: Bool = false }
  claim @has_repeat == not are_all_different(@rejected)

pub fn History.new() -> History { History {} }

pub fn History.add(edit self, take rejected: Rejected) {
  if @rejected.any(earlier => earlier.token.label == rejected.token.label) { @has_repeat = true }
  @rejected.push(rejected)
}

// A request only gets one more try with an extended token. Otherwise a server that kept extending a
// revoked one would use up its retries, and the user would never be asked to sign in.
pub fn History.permits(self, held: HeldToken) -> Bool {
  claim result == may_go_out_with(held, @rejected)

  @accepts(held.sign_in)
    and @rejected.all(
      earlier => (earlier.token.label != held.token.label
        or (earlier.kind is :invalid and held.extends(earlier.token) and not @has_repeat))
    )
}

pub fn History.is_challenged(self) -> Bool { @rejected.any(earlier => earlier.kind is :challenge) }

pub fn History.accepts(self, sign_in: SignIn) -> Bool {
  claim result == is_recent_enough(sign_in, @rejected)

  not @rejected.any(earlier => earlier.kind is :challenge and sign_in <= earlier.token.sign_in)
}

// Whether this grant came after the request first went out.
pub fn History.is_new(self, grant: GrantNumber) -> Bool {
  claim result == is_new_for(grant, @rejected)

  @rejected.first() is some(first) and grant > first.token.latest_grant
}

// Whatever revoked the tokens that were tried may have revoked the other old ones too, so the last
// retry is kept for a new one.
pub fn History.keeps_retry(self, max_retries: Size) -> Bool {
  claim result == has_retry_to_keep(@rejected, max_retries)

  @rejected.size == max_retries
    and @rejected.last() is some(last)
    and last.kind is :invalid
    and not @rejected.any(earlier => @is_new(earlier.token.grant))
}

// The token's sign-in is recent enough. If it's been rejected for the request, it was called
// invalid, a later grant has extended its life, and the request has never yet gone out with a token
// twice.
pub spec fn may_go_out_with(held: HeldToken, rejected: [Rejected]) -> Bool {
  is_recent_enough(held.sign_in, rejected) and every earlier in rejected {
    earlier.token.label != held.token.label
      or (earlier.kind is :invalid
        and held.grant > earlier.token.latest_grant
        and held.token.expires_at > earlier.token.expires_at
        and are_all_different(rejected))
  }
}

// The sign-in is later than each that a challenge has shown to be too old.
pub spec fn is_recent_enough(sign_in: SignIn, rejected: [Rejected]) -> Bool {
  every earlier in rejected {
    if earlier.kind is :challenge { earlier.token.sign_in < sign_in }
  }
}

spec fn are_all_different(rejected: [Rejected]) -> Bool {
  rejected.all_distinct(earlier => earlier.token.label)
}

pub spec fn is_new_for(grant: GrantNumber, rejected: [Rejected]) -> Bool {
  rejected.size > 0 and grant > rejected[0].token.latest_grant
}

// A rejection as invalid has left exactly one retry, and no new token has been tried.
pub spec fn has_retry_to_keep(rejected: [Rejected], max_retries: Int) -> Bool {
  retries_made = rejected.size - 1

  retries_made >= 0
    and max_retries - retries_made == 1
    and rejected[retries_made].kind is :invalid
    and every earlier in rejected { not is_new_for(earlier.token.grant, rejected) }
}
