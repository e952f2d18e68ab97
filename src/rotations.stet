// Which touches `list --skip-rotations` leaves out. There may be many millions, so nothing is
// remembered: each touch is judged by asking the census about its rotations.
part proofs/rotations

import ./census { Census }
import ./definition {
  are_rotations, comes_before, ends_with_lead, length_of, one_comes_first, rotated,
}
import ./method { Method, is_earlier }
import ./score { Score }
import ./tally { Found }

// The order in which touches are numbered.
spec fn precedes(first: Found, second: Found) -> Bool {
  first.score < second.score
    or (first.score == second.score and comes_before(first.calling, second.calling))
}

spec fn is_listed(census: Census, touch: Found) -> Bool {
  not any other in census.found {
    are_rotations(census.method, touch.calling, other.calling) and precedes(other, touch)
  }
}

// Of each set of rotations that were counted, just the one with the lowest number is listed. That's
// the one whose calling comes first, unless another disturbs the learners less.
pub fn is_first_rotation(census: Census, score: Score, calling: [Int]) -> Bool {
  claim every touch in census.found {
    if touch.score == score and touch.calling == calling { result == is_listed(census, touch) }
  }

  if not is_whole_leads(census.method, score, calling) { return true }

  twice = calling + calling
  for start in 0..calling.size {
    invariant every touch in census.found {
      every other in census.found {
        every before in 0..start {
          if touch.score == score
              and touch.calling == calling
              and before % census.method.sections.size == 0
              and other.calling == rotated(calling, before)
              and ends_with_lead(census.method, other.calling) {
            not precedes(other, touch)
          }
        }
      }
    }

    if start == 0 or start % census.method.sections.size != 0 { continue }
    rotation = twice[start..start + calling.size]
    prove rotation == rotated(calling, start)
    its_score = census.score_of(rotation) else continue
    is_before = its_score < score or (its_score == score and is_earlier(rotation, calling))
    if is_before and is_whole_leads(census.method, its_score, rotation) { return false }
  }

  true
}

fn is_whole_leads(method: Method, score: Score, calling: [Int]) -> Bool {
  claim if score.length == length_of(method, calling) { result == ends_with_lead(method, calling) }

  calling.size % method.sections.size == 0 and score.length % method.lead_size() == 0
}

// Every touch that's counted is listed, or else has a rotation that is, and that disturbs the
// learners no more.
pub proof fn no_set_is_lost(census: Census, touch: Found) {
  require census.found.has(touch)
  claim is_listed(census, touch) or any other in census.found {
    is_listed(census, other)
      and are_rotations(census.method, touch.calling, other.calling)
      and other.score.disturbances <= touch.score.disturbances
  }

  has_listed_rotation(census, touch)
}

// No two touches that are listed are rotations of each other.
pub proof fn no_set_is_listed_twice(census: Census, a: Found, b: Found) {
  require census.found.has(a), census.found.has(b)
  require is_listed(census, a), is_listed(census, b)
  claim if are_rotations(census.method, a.calling, b.calling) { a == b }

  one_comes_first(census.method, a.calling, b.calling)
  rotates_back(census.method, a.calling, b.calling)
}
