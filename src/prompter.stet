// The one sign-in prompt that a session may have open.

must only panic explicitly

import ./access { Access }
import ./settings { Settings }
import ./timing { Pause }

pub data OpenPrompt { number: Int, access: Access }

pub type Prompter {
  pub readonly open: OpenPrompt? = none,
  // Runs from when a prompt was first needed, so that a burst of requests can share it.
  gathering: Pause? = none,
  pub readonly next_number: Int = 0,
}

pub fn Prompter.new(next_number: Int = 0) -> Prompter { Prompter { next_number } }

// Notes whether any request is waiting for a prompt, and returns when one should be shown.
pub fn Prompter.gather(edit self, is_awaited: Bool, settings: Settings, now: Moment) -> Moment? {
  if @open is not none or not is_awaited {
    @gathering = none
    return none
  }

  var pause = @gathering else Pause { start: now, length: settings.prompt_delay }
  due = pause.end(now)
  @gathering = pause
  due
}

// Opens a prompt, and returns its number.
pub fn Prompter.show(edit self, take access: Access) -> Int {
  require @open is none

  number = @next_number
  @next_number += 1
  (@open, @gathering) = (OpenPrompt { number, access }, none)
  number
}

// Closes the prompt with this number, and returns what it asked for. Returns none if it isn't open.
pub fn Prompter.end(edit self, number: Int) -> Access? {
  if @open?.number != number { return none }
  @open.take()?.access
}
