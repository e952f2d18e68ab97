// Which touches `list --skip-rotations` leaves out. There may be many millions, so nothing is
// remembered: each touch is judged by asking the census about its rotations.
import ./census { Census }
import ./graph { Score }

// Of each set of rotations that were counted, just the one with the lowest number is listed. That's
// the one whose calling comes first, unless another disturbs the learners less.
pub fn is_first_rotation(census: Census, score: Score, calling: [Int]) -> Bool {
  if score.length % census.method.lead_size() != 0 { return true }

  per_lead = census.method.sections.size
  twice = calling + calling
  for lead in 1..calling.size / per_lead {
    rotated = twice[lead * per_lead..lead * per_lead + calling.size]
    other = census.score_of(rotated) else continue
    if other < score or (other == score and rotated < calling) { return false }
  }

  true
}
