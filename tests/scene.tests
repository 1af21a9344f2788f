// Ann's session, and the steps that example tests take with it. A step that returns `Actions` has
// reported something and then polled.

import /broker { Broker }
import /src/access { Access }
import /src/messages {
  Actions, Grant, Mode, Prompt, PromptId, RenewalId, RenewalOutcome, RequestId, SessionId,
}
import /src/samples { allow, at, grant, resumed, single_use, token }
import /src/settings { Settings }

pub data Scene { broker: Broker, session: SessionId }

// Ann signs in at 0 s.
pub fn signed_in(
  first: Grant = grant([token("a1")], single_use("r1")),
  settings: Settings = Settings {},
) -> Scene {
  var broker = Broker(settings)
  session = broker.sign_in(first, at(0))
  Scene { broker, session }
}

pub fn Scene.poll(edit self, seconds: Int) -> ignorable Actions { @broker.poll(at(seconds)) }

pub fn Scene.ask(edit self, need: Access = allow("mail"), mode: Mode = :interactive) -> RequestId {
  @broker.request(@session, need, mode)
}

// Makes a request for mail, and expects it to go out with this token.
pub fn Scene.send(edit self, label: Str, seconds: Int, mode: Mode = :interactive) -> RequestId {
  request = @ask(mode: mode)
  expect resumed(@poll(seconds)) == [(request, label)]
  request
}

pub fn Scene.reject(edit self, request: RequestId, label: Str, seconds: Int) -> ignorable Actions {
  @broker.rejected(request, label, :invalid_token)
  @poll(seconds)
}

// The server wants mail, which the token seems to allow already.
pub fn Scene.challenge(
  edit self,
  request: RequestId,
  label: Str,
  now: Moment,
) -> ignorable Actions {
  @broker.rejected(request, label, :needs(allow("mail")))
  @broker.poll(now)
}

// Expects one prompt, 200 ms after this time and no sooner.
pub fn Scene.prompt(edit self, seconds: Int) -> Prompt {
  expect @poll(seconds) == Actions { next_poll: at(seconds) + 200ms }
  prompts = @broker.poll(at(seconds) + 200ms).prompt
  expect prompts.size == 1
  prompts[0]
}

pub fn Scene.answer(edit self, prompt: PromptId, given: Grant, seconds: Int) -> ignorable Actions {
  @broker.prompt_ended(prompt, :granted(given), at(seconds))
  @poll(seconds)
}

pub fn Scene.end_renewal(
  edit self,
  renewal: RenewalId,
  outcome: RenewalOutcome,
  seconds: Int,
) -> ignorable Actions {
  @broker.renewal_ended(renewal, outcome, at(seconds))
  @poll(seconds)
}

pub fn Scene.renew(edit self, renewal: RenewalId, given: Grant, seconds: Int) -> ignorable Actions {
  @end_renewal(renewal, :granted(given), seconds)
}
