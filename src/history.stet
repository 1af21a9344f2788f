// The tokens that the server has turned away for one request, and what they mean for its next try.

must only panic explicitly

import ./tokens { GrantNumber, HeldToken, SentToken }

// If the token wasn't invalid, the server wanted more.
pub data Rejected { token: SentToken, was_invalid: Bool }

pub type History { pub readonly rejected: List<Rejected> = [] }

pub fn History.new() -> History { History {} }

pub fn History.add(edit self, take rejected: Rejected) { @rejected.push(rejected) }

pub fn History.permits(self, held: HeldToken) -> Bool {
  claim result == may_go_out_with(held, @rejected)

  @rejected.all(earlier => earlier.token.label != held.token.label)
}

// Whether this grant came after the request first went out.
pub fn History.is_new(self, grant: GrantNumber) -> Bool {
  claim result == is_new_for(grant, @rejected)

  @rejected.first() is some(first) and grant > first.token.latest_grant
}

// Whatever revoked the tokens that were tried may have revoked the other old ones too, so the last
// retry is kept for a new one.
pub fn History.keeps_retry(self, max_retries: Size) -> Bool {
  claim result == has_retry_to_keep(@rejected, max_retries)

  @rejected.size == max_retries
    and @rejected.last() is some(last)
    and last.was_invalid
    and not @rejected.any(earlier => @is_new(earlier.token.grant))
}

pub spec fn may_go_out_with(held: HeldToken, rejected: [Rejected]) -> Bool {
  every earlier in rejected { earlier.token.label != held.token.label }
}

pub spec fn is_new_for(grant: GrantNumber, rejected: [Rejected]) -> Bool {
  rejected.size > 0 and grant > rejected[0].token.latest_grant
}

// A rejection as invalid has left exactly one retry, and no new token has been tried.
pub spec fn has_retry_to_keep(rejected: [Rejected], max_retries: Int) -> Bool {
  retries_made = rejected.size - 1

  retries_made >= 0
    and max_retries - retries_made == 1
    and rejected[retries_made].was_invalid
    and every earlier in rejected { not is_new_for(earlier.token.grant, rejected) }
}
