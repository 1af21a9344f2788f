// The one save that may be under way, and what's known of the disk.

must only panic explicitly

import ./ledger { Ledger }
import ./messages { Save, SaveId, SaveOutcome }
import ./record { Record }
import ./settings { Settings }
import ./timing { Pause }

// How the latest record's save stands. After a failure, the next one waits for the pause.
pub type Progress = under_way(SaveId) | stored | failed(Pause)

pub type Saver {
  // The last record that was given to the client, or else the one that the broker started from.
  pub readonly latest: Record,
  pub readonly progress: Progress = :stored,
  pub readonly next_number: Int = 0,
  // The records that could be on disk: the last one that was stored, and each given since.
  pub readonly on_disk: ProofOnly<List<Record>>,
}
  claim if @progress is :stored { identical(@on_disk, [@latest]) }

pub fn Saver.new(take stored: Record) -> Saver {
  Saver { on_disk: proof_only([stored]), latest: stored }
}

// Returns the earliest that another save can start, or none while one is under way.
pub fn Saver.next_start(edit self, now: Moment) -> Moment? {
  match edit @progress {
    :under_way(_) => none
    :stored => now
    :failed(pause) => pause.end(now)
  }
}

// Whether the disk is known to hold just this.
pub fn Saver.has_stored(self, record: Record) -> Bool { @progress is :stored and record == @latest }

pub fn Saver.start(edit self, take record: Record, edit ledger: Ledger) -> Save {
  save = Save { id: SaveId(@next_number), record: record.encode(), labels: record.labels() }
  @next_number += 1
  @progress = :under_way(save.id)
  ledger.note_save_started(record.spent)
  @on_disk = proof_only(@on_disk + [record])
  @latest = record
  save
}

// Ends the save with this id, if it's under way.
pub fn Saver.end(
  edit self,
  id: SaveId,
  outcome: SaveOutcome,
  edit ledger: Ledger,
  settings: Settings,
  now: Moment,
) {
  if @progress != :under_way(id) { return }
  match outcome {
    :stored => {
      @progress = :stored
      ledger.note_save_stored(@latest.spent)
      @on_disk = proof_only([@latest])
    }
    :failed => @progress = :failed(Pause { start: now, length: settings.renewal_gap })
  }
}
