// The broker's timing and limits, all of which the client can change.

pub type Delay = Duration where it >= 0s

pub data Settings {
  // A token isn't handed out this close to its expiry, since the request takes time to arrive. For
  // a short-lived token, the margin is at most a quarter of its life.
  expiry_margin: Delay = 10s,
}
