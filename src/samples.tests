// Short ways to write the values that tests use.

import ./access { Access }
import ./messages { Actions, Grant, Reason, RequestId }
import ./tokens { AccessToken }

pub fn at(seconds: Int) -> Moment { Moment.from_seconds(seconds) }

// `permissions` is a list of words, such as "mail files".
pub fn allow(permissions: Str, strength: u8 = 1) -> Access {
  Access { permissions: Set.of(permissions.words().map(word => "{word}")), strength }
}

pub fn token(label: Str, access: Access = allow("mail"), expires: Int = 3600) -> AccessToken {
  AccessToken { label, access, expires_at: at(expires) }
}

pub fn grant(access_tokens: List<AccessToken>, account: Str = "ann") -> Grant {
  Grant { account, access_tokens }
}

pub fn resumed(actions: Actions) -> List<(RequestId, Text)> {
  actions.resume.map(resume => (resume.request, resume.token))
}

pub fn refused(actions: Actions) -> List<(RequestId, Reason)> {
  actions.refuse.map(refusal => (refusal.request, refusal.reason))
}
