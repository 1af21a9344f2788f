// Waiting, by a clock that the client owns and that may jump.

must only panic explicitly

pub data Pause { start: Moment = Moment.epoch(), length: Duration = 0s }

// Returns the first time from `now` on that's clear of the pause. It's also over if the clock has
// been set back by its length, or setting the clock back a day would make it last a day.
pub fn Pause.end(self, now: Moment) -> Moment {
  if (now - @start).abs() < @length { @start + @length } else { now }
}

pub fn earliest(a: Moment?, b: Moment?) -> Moment? {
  first = a else return b
  min(first, b else first)
}

// A machine that's awake has a pause from when it woke, while its network comes back.
pub type Power = asleep | awake(Pause)
