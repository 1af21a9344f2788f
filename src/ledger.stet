// Which renewal tokens are spent, and when another may be.

must only panic explicitly

import ./messages { RenewalToken }
import ./tokens { Label }

const spent_labels_kept = 1000

// All sessions share one ledger. It outlives a sign-out, so that a client that reloads an old token
// from its store can't replay it.
pub type Ledger {
  // The tokens that must never be sent again. A broker that saves keeps them in the order that they
  // were spent.
  pub readonly spent: Set<Label> = Set(),
  // The single-use tokens whose renewals the last poll found due, and only wait for a save. A
  // record counts them as spent, but the running broker doesn't.
  pub readonly reserved: Set<Label> = Set(),
  // The labels that every record that could be on disk counts as spent, if the broker saves.
  pub readonly spent_on_disk: Set<Label>? = none,
  // Each poll works these two out anew. `unsettled` has the single-use tokens that are in flight,
  // which count as spent but may come back. `reserving` becomes `reserved` when the poll ends.
  unsettled: Set<Label> = Set(),
  reserving: Set<Label> = Set(),
}

// Starts the ledger of a broker that saves nothing.
pub fn Ledger.new() -> Ledger { Ledger {} }

// Starts the ledger of a broker that saves, from the labels that its stored record counts as spent.
pub fn Ledger.restore(take spent: Set<Label>) -> Ledger { Ledger { spent_on_disk: spent, spent } }

pub fn Ledger.is_spent(self, token: RenewalToken) -> Bool { @spent.has(token.label) }

// Whether the token is spent, and no renewal in flight can bring it back. Only a poll can tell.
pub fn Ledger.is_lost(self, token: RenewalToken) -> Bool {
  @is_spent(token) and not @unsettled.has(token.label)
}

// Whether a crash could bring this token back after a renewal has spent it.
pub fn Ledger.holds_back(self, token: RenewalToken) -> Bool {
  token.is_single_use and @spent_on_disk is some(on_disk) and not on_disk.has(token.label)
}

// A poll begins by noting each single-use token that's in flight.
pub fn Ledger.note_unsettled(edit self, token: RenewalToken) { @unsettled.add(token.label) }

// Returns whether a renewal may start with this token, which is then spent if it's single-use. One
// that has to wait for a save is reserved instead.
pub fn Ledger.spend_or_reserve(edit self, token: RenewalToken) -> Bool {
  if @holds_back(token) {
    @reserving.add(token.label)
    return false
  }

  if token.is_single_use {
    @spent.add(token.label)
    @unsettled.add(token.label)
  }

  true
}

// Returns whether this poll has reserved other tokens than the last one did.
pub fn Ledger.end_poll(edit self) -> Bool {
  has_changed = @reserving != @reserved
  @reserved = replace(edit @reserving, Set())
  @unsettled = Set()
  has_changed
}

// A token that the server has denied counts as spent, even if it's reusable.
pub fn Ledger.deny(edit self, token: RenewalToken) { @spent.add(token.label) }

// Takes back a token that its renewal turned out not to use. A reusable one was never spent by that
// renewal, and stays spent if it's been denied to another session.
pub fn Ledger.take_back(edit self, token: RenewalToken) {
  claim every other: Label {
    @spent.has(other)
      == ((old @spent).has(other) and not (token.is_single_use and other == token.label))
  }

  if not token.is_single_use { return }

  // Keeping the order means moving all the later labels, and only a record needs it.
  if @spent_on_disk is none {
    @spent.swap_remove(token.label)
  } else {
    remove_in_order(edit @spent, token.label)
  }
}

fn remove_in_order(edit labels: Set<Label>, label: Label) {
  claim every other: Label {
    labels.has(other) == ((old labels).has(other) and other != label)
  }

  at = labels.position(label) else return
  later = List.filled_by(labels.size - at - 1, i => copy labels.key_at(at + 1 + i))
  labels.swap_remove(label)
  for moved in later { labels.swap_remove(moved) }

  spec moving = later
  for done, moved in take later {
    invariant every other: Label {
      labels.has(other)
        == ((old labels).has(other) and other != label and not moving[done..].has(other))
    }

    labels.put(moved)
  }
}

// Returns the labels that a record counts as spent, oldest first: any old ones that sessions still
// hold, and then the latest, of which the reserved ones are the last.
pub fn Ledger.labels_to_save(self, held: [Label]) -> Set<Label> {
  claim every label in result { @spent.has(label) or @reserved.has(label) }
  claim every label in held { result.has(label) or not @spent.has(label) }

  forgotten = (@spent.size + @reserved.size - spent_labels_kept).clamp(0, @spent.size)
  var kept = Set.of(held.filter(label => @spent.position(label) is some(at) and at < forgotten))
  for next in forgotten..@spent.size {
    invariant every label in held {
      if @spent.position(label) is some(at) and at < next { kept.has(label) }
    }

    kept.add(@spent.key_at(next))
  }

  kept.union(@reserved)
}

// A record that counts these as spent may now reach the disk, or the earlier ones may stay there.
pub fn Ledger.note_save_started(edit self, spent: Set<Label>) {
  if edit @spent_on_disk is some(on_disk) { on_disk.retain_all(spent) }
}

// A record that counts these as spent is now the only one that can be on disk.
pub fn Ledger.note_save_stored(edit self, take spent: Set<Label>) { @spent_on_disk = spent }
