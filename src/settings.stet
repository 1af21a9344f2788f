// The broker's timing and limits, all of which the client can change.

pub type Delay = Duration where it >= 0s
pub type Timeout = Duration where it > 0s

pub data Settings {
  // A token isn't handed out this close to its expiry, since the request takes time to arrive. For
  // a short-lived token, the margin is at most a quarter of its life.
  expiry_margin: Delay = 10s,
  // A renewal starts this long before a token expires, but not in the first half of its life.
  renew_early: Delay = 60s,
  // The least time from the end of one renewal to the start of the next. It doubles with each
  // further failure in a row, until it reaches `max_renewal_gap`.
  renewal_gap: Delay = 1s,
  max_renewal_gap: Delay = 60s,
  // How long renewals and prompts wait after a wake, for the network to come back.
  wake_delay: Delay = 2s,
  // How long a prompt waits for other requests that could share it.
  prompt_delay: Delay = 200ms,
  // How often one request is sent again after a rejection.
  max_retries: Size = 3,
  // How long a renewal may go unreported before it's cancelled, and counts as a lost reply. That
  // spends a single-use token, so be generous. With none, it's waited for however long it takes.
  renewal_timeout: Timeout? = none,
}
