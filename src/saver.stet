// The one save that may be under way, and what's known of the disk.

must only panic explicitly

import ./ledger { Ledger }
import ./messages { Save, SaveId, SaveOutcome }
import ./record { Record }
import ./settings { Settings }
import ./timing { Pause }

// How the latest record's save stands. After a failure, the next one waits for the pause.
pub type Progress = under_way(SaveId) | stored | failed(Pause)

pub type Saver {
  // The last record that was given to the client, or else the one that the broker started from.
  pub readonly latest: Record,
  // Whether a record made now could differ from that one. The broker only makes one to compare if
  // so, since that takes far longer than a request does.
  pub readonly may_be_behind: Bool = false,
  pub readonly progress: Progress = :stored,
  pub readonly next_number: Int = 0,
  // The records that could be on disk: the last one that was stored, and each given since.
  pub readonly on_disk: ProofOnly<List<Record>>,
}
  claim if @progress is :stored { identical(@on_disk, [@latest]) }

pub fn Saver.new(take stored: Record) -> Saver {
  Saver { on_disk: proof_only([stored]), latest: stored }
}

// The broker calls this whenever a session, one of its tokens, a renewal in flight or the ledger
// may have changed. A call too many only costs time, since an unchanged record isn't saved again.
pub fn note_change(edit saver: Saver?) {
  if edit saver is some(saving) { saving.may_be_behind = true }
}

// Whether it's plain, without making a record, that no save is owed or under way.
pub fn Saver.is_up_to_date(self) -> Bool { @progress is :stored and not @may_be_behind }

// Returns the earliest that another save can start, or none while one is under way.
pub fn Saver.next_start(edit self, now: Moment) -> Moment? {
  match edit @progress {
    :under_way(_) => none
    :stored => now
    :failed(pause) => pause.end(now)
  }
}

// Whether the disk is known to hold just this.
pub fn Saver.has_stored(self, record: Record) -> Bool { @progress is :stored and record == @latest }

// Takes a record of the broker as it is now, and starts its save unless the disk has it already.
pub fn Saver.offer(edit self, take record: Record, edit ledger: Ledger) -> Save? {
  @may_be_behind = false
  if @has_stored(record) { return none }
  save = Save { id: SaveId(@next_number), record: record.encode(), labels: record.labels() }
  @next_number += 1
  @progress = :under_way(save.id)
  ledger.note_save_started(record.spent)
  @on_disk = proof_only(@on_disk + [record])
  @latest = record
  save
}

// Ends the save with this id, if it's under way.
pub fn Saver.end(
  edit self,
  id: SaveId,
  outcome: SaveOutcome,
  edit ledger: Ledger,
  settings: Settings,
  now: Moment,
) {
  if @progress != :under_way(id) { return }
  match outcome {
    :stored => {
      @progress = :stored
      ledger.note_save_stored(@latest.spent)
      @on_disk = proof_only([@latest])
    }
    :failed => @progress = :failed(Pause { start: now, length: settings.renewal_gap })
  }
}

// No save has started or ended since.
pub spec fn Saver.has_same_saves(self, before: Saver) -> Bool {
  identical(@latest, before.latest)
    and @progress == before.progress
    and @next_number == before.next_number
    and identical(@on_disk, before.on_disk)
}
