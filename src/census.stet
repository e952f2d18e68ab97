// How many touches a search finds with each score.
import ./graph { Score }
import ./search { Coverage, Search }

// The groups are in order, best first, and none is empty.
pub type Census { pub readonly groups: List<Group>, pub readonly coverage: Coverage }

pub data Group { score: Score, count: Int }

pub fn Census.of(search: Search) -> Census {
  var counts = Map<Score, Int>()
  coverage = search.run((score, _) => counts.increment(score))

  groups = counts.map((score, count) => Group { score, count })
  Census { groups: groups.sorted_by(group => group.score), coverage }
}

pub fn Census.total(self) -> Int { @groups.sum(group => group.count) }
