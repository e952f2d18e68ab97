// The ringers that a touch is wanted for.
import ./method { Section, plain }
import ./rows { Row }

pub data Band {
  learners: List<Int> = [],  // The bells that learners ring.
  max_calls: Count? = none,
  max_disturbances: Count? = none,  // The most calls that may disturb a learner.
}

pub type Count = Int where it >= 0, "can't be negative"

pub fn Band.can_manage(self, calls: Int, disturbances: Int) -> Bool {
  if @max_calls is some(most) and calls > most { return false }
  if @max_disturbances is some(most) and disturbances > most { return false }
  true
}

pub fn Band.has_learners(self) -> Bool { not @learners.is_empty() }

// Returns the learners' bells that a choice puts in another place than the plain method would, in
// any of the first `length` rows after `start`.
pub fn Band.disturbed_by(
  self,
  section: Section,
  choice: Int,
  start: Row,
  length: Int,
) -> List<Int> {
  var disturbed = List<Int>(), row = start, plain_row = start
  for at in 0..length {
    row = row.after(section.choices[choice].changes[at])
    plain_row = plain_row.after(section.choices[plain].changes[at])
    for place, bell in row.bells {
      if @learners.has(bell) and plain_row.bells[place] != bell { disturbed.push_unique(bell) }
    }
  }

  disturbed.sorted()
}
