// Which touches are wanted, and how hard to look for them.
import ./band { Band }
import ./numbers { Positive }
import ./score { Score }

// This takes a few seconds.
pub const default_work = 200_000_000

pub data Limits {
  min_length: Positive = 1,
  max_length: Positive,
  band: Band = Band {},
  work: Positive = default_work,  // How many legs may be tried.
}

// Returns true if a touch with at least this score breaks a limit.
pub fn Limits.rule_out(self, score: Score) -> Bool {
  score.length > @max_length or not @band.can_manage(score.calls, score.disturbances)
}
