// What a broker keeps over a restart, and how it's written for the disk.

must only panic explicitly

import bytes { Bytes }
import crc

import ./messages { Account, RenewalToken, SessionId }
import ./tokens { AccessToken, Label, SignIn }

// It has no grant number, since those only matter to requests that have gone out.
pub data SavedToken { token: AccessToken, usable_until: Moment, sign_in: SignIn }
  where usable_until <= token.expires_at

pub data SavedRenewer { token: RenewalToken?, sign_in: SignIn, renew_at: Moment }

pub data SavedSession { account: Account, tokens: List<SavedToken>, renewer: SavedRenewer }

pub data Record {
  sessions: Map<SessionId, SavedSession>,
  next_session: Int,
  // The latest comes last.
  spent: Set<Label>,
}

Record is Bytes

pub fn Record.empty() -> Record { Record { sessions: Map(), next_session: 0, spent: Set() } }

// Returns the labels whose secrets a broker that's restored from this record may name.
pub fn Record.labels(self) -> Set<Label> {
  claim every _, session in @sessions { session.has_secrets_among(result, @spent) }

  var labels = Set<Label>()
  for _, session in @sessions {
    invariant every id, listed in @sessions {
      _rest.has(id) or listed.has_secrets_among(labels, @spent)
    }

    labels.extend(session.tokens.map(saved => saved.token.label))
    if session.renewer.token is some(token) and not @spent.has(token.label) {
      labels.add(token.label)
    }
  }

  labels
}

// Returns a checksum, followed by the record in Stet's binary format.
pub fn Record.encode(self) -> List<u8> {
  body = bytes.encode(self)
  concat([crc.crc64(0, body).le_bytes(), body])
}

// Returns none if the bytes are cut short or damaged.
pub fn Record.decode(encoded: [u8]) -> Record? {
  checksum = try encoded.le64(0)
  body = encoded[8..]
  if checksum != crc.crc64(0, body) { return none }
  record = try bytes.try_decode<Record>(body)
  if record.sessions.all((id, _) => Int(id) < record.next_session) { record } else { none }
}

spec fn SavedSession.has_secrets_among(self, labels: Set<Label>, spent: Set<Label>) -> Bool {
  (every saved in @tokens { labels.has(saved.token.label) })
    and if @renewer.token is some(token) {
      spent.has(token.label) or labels.has(token.label)
    } else {
      true
    }
}

pub proof fn reads_back(record: Record) {
  require every id, _ in record.sessions { Int(id) < record.next_session }

  claim bytes.is_copy(Record.decode(record.encode()), record)

  body = bytes.encode(record)
  encoded = record.encode()
  prove encoded.le64(0) == crc.crc64(0, body)
  prove encoded[8..] == body
  prove bytes.is_copy(bytes.try_decode<Record>(body), record)
}
