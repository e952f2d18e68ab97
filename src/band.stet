// The ringers that a touch is wanted for.
import ./conductor { Conductor }
import ./definition { moves_learner, row_after }
import ./method { Section, plain }
import ./numbers { Count, Positive }
import ./rows { Row }

pub data Band {
  learners: List<Int> = [],  // The bells that learners ring.
  max_calls: Count? = none,
  max_disturbances: Count? = none,  // The most calls that may disturb a learner.
  conductor: Conductor = Conductor {},
}

pub fn Band.can_manage(self, calls: Int, disturbances: Int) -> Bool {
  if @max_calls is some(most) and calls > most { return false }
  if @max_disturbances is some(most) and disturbances > most { return false }
  true
}

pub fn Band.has_learners(self) -> Bool { not @learners.is_empty() }

// It has learners, and will ring touches that disturb them more often than this.
pub fn Band.allows_more_than(self, disturbances: Int) -> Bool {
  @has_learners() and (@max_disturbances else Int.max_value()) > disturbances
}

pub fn Band.allowing(self, disturbances: Count) -> Band {
  Band { ..self, max_disturbances: disturbances }
}

pub fn Band.in_parts(self, parts: Positive) -> Band {
  Band { ..self, conductor: Conductor { ..@conductor, parts } }
}

// Returns the learners' bells that a choice puts in another place than the plain method would, in
// any of the first `length` rows after `start`.
pub fn Band.disturbed_by(
  self,
  section: Section,
  choice: Int,
  start: Row,
  length: Int,
) -> List<Int> {
  require 0 <= choice < section.choices.size
  spec changes = section.choices[choice].changes
  spec plain_changes = section.choices[plain].changes
  claim result.is_empty() == every at in 0..length {
    not moves_learner(
      self,
      row_after(start, changes, at + 1),
      row_after(start, plain_changes, at + 1),
    )
  }

  var disturbed = List<Int>(), row = start, plain_row = start
  for at in 0..length {
    invariant row == row_after(start, changes, at)
      and plain_row == row_after(start, plain_changes, at)
    invariant disturbed.is_empty() == every done in 0..at {
      not moves_learner(
        self,
        row_after(start, changes, done + 1),
        row_after(start, plain_changes, done + 1),
      )
    }

    row = row.after(section.choices[choice].changes[at])
    plain_row = plain_row.after(section.choices[plain].changes[at])
    for place, bell in row.bells {
      if @learners.has(bell) and plain_row.bells[place] != bell { disturbed.push_unique(bell) }
    }
  }

  disturbed.sorted()
}
