// How many touches of each score have been found. The touches themselves are only kept for proofs.
import ./graph { Score }

pub spec data Found { score: Score, calling: List<Int> }

pub type Tally { pub readonly counts: Map<Score, Int>, pub readonly found: ProofOnly<List<Found>> }
  // Each count is the number of touches found with that score, and none of them is there twice.
  claim every score: Score {
    (@counts.get(score) else 0) == count_with_score(@found, score)
  }
  claim every _, count in @counts { count > 0 }
  claim @found.all_distinct(touch => touch.calling)

pub spec fn count_with_score(found: [Found], score: Score) -> Int {
  opaque

  claim result <= found.size

  found.count(touch => touch.score == score)
}

pub fn Tally.new() -> Tally {
  claim result.found.is_empty()

  Tally { counts: Map(), found: proof_only([]) }
}

pub fn Tally.is_empty(self) -> Bool {
  claim if result { @found.is_empty() }

  @counts.is_empty()
}

pub fn Tally.add(edit self, score: Score, calling: ProofOnly<List<Int>>) {
  proved require every touch in @found { touch.calling != calling }
  proved require @found.size < Int.max_value()  // Otherwise `increment` might not add one.
  claim @found == old @found + [Found { score, calling }]

  @counts.increment(score)
  @found = proof_only(@found + [Found { score, calling }])
}

// Drops its undisturbed touches of this length or more, and takes the other tally's in their place.
pub fn Tally.replace_undisturbed(edit self, other: Tally, from_length: Int) {
  proved require have_same_scores(@found, other.found)
  spec kept = (old @found).filter(touch => not touch.score.is_undisturbed_from(from_length))
  spec taken = other.found.filter(touch => touch.score.is_undisturbed_from(from_length))
  claim @found == kept + taken

  prove every score: Score {
    count_with_score(kept + taken, score) == count_with_score(
      if score.is_undisturbed_from(from_length) { other.found } else { @found },
      score,
    )
  } by {
    unfold count_with_score(kept + taken, score)
    unfold count_with_score(other.found, score)
    unfold count_with_score(@found, score)
  }

  @counts.retain((score, _) => not score.is_undisturbed_from(from_length))
  for score, count in other.counts {
    invariant every _, each_count in @counts { each_count > 0 }
    invariant every key: Score {
      @counts.get(key)
        == if not key.is_undisturbed_from(from_length) {
          (old @counts).get(key)
        } else if _rest.has(key) {
          none
        } else {
          other.counts.get(key)
        }
    }

    if score.is_undisturbed_from(from_length) { @counts[score] = count }
  }

  @found = proof_only(kept + taken)
}

// A touch that's in both lists has one score.
pub spec fn have_same_scores(first: [Found], second: [Found]) -> Bool {
  every a in first {
    every b in second {
      if a.calling == b.calling { a.score == b.score }
    }
  }
}
