// The one save that may be under way, and what's known of the disk.

must only panic explicitly

import ./messages { RenewalToken, Save, SaveId, SaveOutcome }
import ./record { Record }
import ./renewer { Spent }
import ./settings { Settings }
import ./timing { Pause }

// How the latest record's save stands. After a failure, the next one waits for the pause.
pub type Progress = under_way(SaveId) | stored | failed(Pause)

pub type Saver {
  // The last record that was given to the client, or else the one that the broker started from.
  pub readonly latest: Record,
  pub readonly progress: Progress = :stored,
  pub readonly next_number: Int = 0,
  // The labels that every record that could be on disk counts as spent.
  pub readonly spent_on_disk: Spent,
  // Those records: the last one that was stored, and each that's been given since.
  pub readonly on_disk: ProofOnly<List<Record>>,
}
  claim every record in @on_disk {
    every label in @spent_on_disk { record.spent.has(label) }
  }
  claim if @progress is :stored { identical(@on_disk, [@latest]) }

pub fn Saver.new(take stored: Record) -> Saver {
  Saver { spent_on_disk: stored.spent, on_disk: proof_only([stored]), latest: stored }
}

// Whether a crash could bring this token back after a renewal has spent it.
pub fn Saver.holds_back(self, token: RenewalToken) -> Bool {
  token.is_single_use and not @spent_on_disk.has(token.label)
}

// Returns the earliest that another save can start, or none while one is under way.
pub fn Saver.next_start(edit self, now: Moment) -> Moment? {
  match edit @progress {
    :under_way(_) => none
    :stored => now
    :failed(pause) => pause.end(now)
  }
}

// Whether the disk is known to hold just this.
pub fn Saver.has_stored(self, record: Record) -> Bool { @progress is :stored and record == @latest }

pub fn Saver.start(edit self, take record: Record) -> Save {
  save = Save { id: SaveId(@next_number), record: record.encode(), labels: record.labels() }
  @next_number += 1
  @progress = :under_way(save.id)
  @spent_on_disk.retain_all(record.spent)
  @on_disk = proof_only(@on_disk + [record])
  @latest = record
  save
}

// Ends the save with this id, if it's under way.
pub fn Saver.end(edit self, id: SaveId, outcome: SaveOutcome, settings: Settings, now: Moment) {
  if @progress != :under_way(id) { return }
  match outcome {
    :stored => {
      @progress = :stored
      @spent_on_disk = @latest.spent
      @on_disk = proof_only([@latest])
    }
    :failed => @progress = :failed(Pause { start: now, length: settings.renewal_gap })
  }
}
