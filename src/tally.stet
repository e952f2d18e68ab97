// How many touches of each score have been found. The touches themselves are only kept for proofs.
part proofs/tally

import ./score { Score }

pub data Found { score: Score, calling: List<Int> }

pub type Tally { pub readonly counts: Map<Score, Int>, pub readonly found: ProofOnly<List<Found>> }
  // Each count is the number of touches found with that score, and none of them is there twice.
  claim every score: Score {
    (@counts.get(score) else 0) == count_with_score(@found, score)
  }
  claim every _, count in @counts { count > 0 }
  claim @found.all_distinct(touch => touch.calling)

pub spec fn count_with_score(found: [Found], score: Score) -> Int {
  opaque

  claim result <= found.size

  found.count(touch => touch.score == score)
}

pub fn Tally.new() -> Tally {
  claim result.found.is_empty()

  Tally { counts: Map(), found: proof_only([]) }
}

pub fn Tally.is_empty(self) -> Bool {
  claim result == @found.is_empty()

  @counts.is_empty()
}

pub fn Tally.add(edit self, score: Score, calling: [Int]) {
  proved require every touch in @found { touch.calling != calling }
  proved require @found.size < Int.max_value()  // Otherwise `increment` might not add one.
  claim @found == old @found + [Found { score, calling }]

  @counts.increment(score)
  @found = proof_only(@found + [Found { score, calling }])
}

pub data Group { score: Score, count: Int }

// The counts, in order of score.
pub fn Tally.groups(self) -> List<Group> {
  claim are_groups_of(result, @found)

  groups = @counts.map((score, count) => Group { score, count })
  groups.sorted_by(group => group.score)
}

// There's one group for each score that was found, and it has the number of touches with that
// score.
pub spec fn are_groups_of(groups: [Group], found: [Found]) -> Bool {
  groups.all_distinct(group => group.score)
    and (every group in groups { 0 < group.count == count_with_score(found, group.score) })
    and every touch in found {
      any group in groups { group.score == touch.score }
    }
}

// Adds the touches that only another search found. Each finds those of one score in the order of
// their callings, so the one with more of them has all that the other has. Returns the scores of
// which the other search has every touch that's now counted.
pub fn Tally.merge(edit self, other: Tally) -> Set<Score> {
  proved require have_same_scores(@found, other.found), are_nested(@found, other.found)
  claim every touch in old @found { @found.has(touch) }
  claim every touch in other.found { @found.has(touch) }
  claim every touch in @found { (old @found).has(touch) or other.found.has(touch) }

  var scores = Set<Score>()
  for score, count in other.counts {
    invariant every _, each_count in @counts { each_count > 0 }
    invariant every key: Score {
      scores.has(key)
        == (other.counts.has(key)
          and not _rest.has(key)
          and count_with_score(other.found, key) >= count_with_score(@found, key))
    }

    invariant every key: Score {
      (@counts.get(key) else 0)
        == count_with_score(if scores.has(key) { other.found } else { @found }, key)
    }

    if count >= (@counts.get(score) else 0) {
      @counts[score] = count
      scores.add(score)
    }
  }

  proof merge_is_union(@found, other.found, scores)
  @found = proof_only(merged(@found, other.found, scores))
  scores
}

// Of each score, one list has all the touches that the other has.
pub spec fn are_nested(first: [Found], second: [Found]) -> Bool {
  every a in first {
    every b in second {
      if a.score == b.score { second.has(a) or first.has(b) }
    }
  }
}

// A touch that's in both lists has one score.
pub spec fn have_same_scores(first: [Found], second: [Found]) -> Bool {
  every a in first {
    every b in second {
      if a.calling == b.calling { a.score == b.score }
    }
  }
}
