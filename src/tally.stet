// How many touches of each score have been found. The touches themselves are only kept for proofs.
import ./graph { Score }

pub spec data Found { score: Score, calling: List<Int> }

pub type Tally { pub readonly counts: Map<Score, Int>, pub readonly found: ProofOnly<List<Found>> }
  // Each count is the number of touches found with that score, and none of them is there twice.
  claim every score: Score {
    (@counts.get(score) else 0) == count_with_score(@found, score)
  }
  claim every _, count in @counts { count > 0 }
  claim @found.all_distinct(touch => touch.calling)

pub spec fn count_with_score(found: [Found], score: Score) -> Int {
  opaque

  claim result <= found.size

  found.count(touch => touch.score == score)
}

pub fn Tally.new() -> Tally {
  claim result.found.is_empty()

  Tally { counts: Map(), found: proof_only([]) }
}

pub fn Tally.is_empty(self) -> Bool {
  claim if result { @found.is_empty() }

  @counts.is_empty()
}

pub fn Tally.add(edit self, score: Score, calling: ProofOnly<List<Int>>) {
  proved require every touch in @found { touch.calling != calling }
  proved require @found.size < Int.max_value()  // Otherwise `increment` might not add one.
  claim @found == old @found + [Found { score, calling }]

  @counts.increment(score)
  @found = proof_only(@found + [Found { score, calling }])
}

// Adds the touches that only another search found. Each finds those of one score in the order of
// their callings, so the one with more of them has all that the other has. Returns the scores of
// which the other search has every touch that's now counted.
pub fn Tally.merge(edit self, other: Tally) -> Set<Score> {
  proved require have_same_scores(@found, other.found)

  var scores = Set<Score>()
  for score, count in other.counts {
    if count >= (@counts.get(score) else 0) {
      @counts[score] = count
      scores.add(score)
    }
  }

  spec kept = @found.filter(touch => not scores.has(touch.score))
  spec taken = other.found.filter(touch => scores.has(touch.score))
  @found = proof_only(kept + taken)
  scores
}

// A touch that's in both lists has one score.
pub spec fn have_same_scores(first: [Found], second: [Found]) -> Bool {
  every a in first {
    every b in second {
      if a.calling == b.calling { a.score == b.score }
    }
  }
}
