// Short ways to write the values that tests use.

import ./access { Access }
import ./messages { Actions, Grant, Reason, RenewalId, RenewalToken, RequestId, Save }
import ./tokens { AccessToken }

pub fn at(seconds: Int) -> Moment { Moment.from_seconds(seconds) }

// `permissions` is a list of words, such as "mail files".
pub fn allow(permissions: Str, strength: u8 = 1) -> Access {
  Access { permissions: Set.of(permissions.words().map(word => "{word}")), strength }
}

pub fn token(label: Str, access: Access = allow("mail"), expires: Int = 3600) -> AccessToken {
  AccessToken { label, access, expires_at: at(expires) }
}

pub fn single_use(label: Str, access: Access = allow("mail")) -> RenewalToken {
  RenewalToken { label, access, is_single_use: true }
}

pub fn reusable(label: Str) -> RenewalToken {
  RenewalToken { label, access: allow("mail"), is_single_use: false }
}

pub fn grant(
  access_tokens: List<AccessToken>,
  renewal_token: RenewalToken? = none,
  account: Str = "ann",
) -> Grant {
  Grant { account, access_tokens, renewal_token }
}

// Expects exactly one renewal, made with this token.
pub fn renewal_with(label: Str, actions: Actions) -> RenewalId {
  expect actions.renew.map(renewal => renewal.token.label) == [label]
  actions.renew[0].id
}

// Expects a save that lists just these labels, such as "a1 r1", and no renewal.
pub fn save_of(labels: Str, actions: Actions) -> Save {
  save = actions.save else panic("there's no save")
  expect save.labels == Set.of(labels.words().map(word => "{word}")) and actions.renew.is_empty()
  save
}

pub fn resumed(actions: Actions) -> List<(RequestId, Text)> {
  actions.resume.map(resume => (resume.request, resume.token))
}

pub fn refused(actions: Actions) -> List<(RequestId, Reason)> {
  actions.refuse.map(refusal => (refusal.request, refusal.reason))
}
