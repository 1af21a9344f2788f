// Waiting, by a clock that the client owns and that may jump.

must only panic explicitly

import ./messages { Actions }

pub data Pause { start: Moment = Moment.epoch(), length: Duration = 0s }

// Returns when the pause ends. If the clock has been set back to before its start, it starts again,
// or setting the clock back a day would make it last a day.
pub fn Pause.end(edit self, now: Moment) -> Moment {
  @start = min(@start, now)
  @start + @length
}

pub fn earliest(a: Moment?, b: Moment?) -> Moment? {
  first = a else return b
  min(first, b else first)
}

// If `start` is still to come, asks to be polled then.
pub fn is_postponed(start: Moment, edit actions: Actions, now: Moment) -> Bool {
  if now < start { actions.next_poll = earliest(actions.next_poll, start) }
  now < start
}
