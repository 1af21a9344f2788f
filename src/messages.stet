// What the client and the broker say to each other.

import ./tokens { AccessToken, Label }

// The client's name for a user, which is the same at each of their sign-ins.
pub type Account = Text

// One sign-in of one account. A broker never gives the same id twice.
pub type SessionId = distinct Int

pub data RequestId { session: SessionId, number: Int }

// What the server gave.
pub data Grant {
  // Whose tokens these are, according to the server.
  account: Account,
  access_tokens: List<AccessToken>,
}

// Send this request with this token.
pub data Resume { request: RequestId, account: Account, token: Label }

// Fail this request. The broker has forgotten it.
pub data Refusal { request: RequestId, reason: Reason }

pub type Reason =
  // Its session was signed out. If it's already on the network, drop its response.
  | signed_out
  // The user would have to sign in.
  | sign_in_needed

// What the client has to do now. Each action is given once.
pub data Actions { resume: List<Resume> = [], refuse: List<Refusal> = [] }
