// Steps that the tests of a broker that saves have in common.

import /broker { Broker }
import /src/messages { RenewalToken, SessionId }
import /src/samples { at, grant, save_of, single_use, token }

// Expects a poll to give a save of these labels, reports it as stored, and returns its record.
pub fn store(edit broker: Broker, labels: Str, seconds: Int) -> ignorable List<u8> {
  save = save_of(labels, broker.poll(at(seconds)))
  broker.save_ended(save.id, :stored, at(seconds))
  save.record
}

// Ann signs in at 0 s with a1 and r1, and that's stored. Returns her session and the record.
pub fn sign_in_ann(edit broker: Broker, r1: RenewalToken = single_use("r1")) -> ignorable (
  SessionId,
  List<u8>,
) {
  ann = broker.sign_in(grant([token("a1")], r1), at(0))
  (ann, store(edit broker, "a1 r1", 0))
}
