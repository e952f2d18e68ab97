// Counts the touches that a search finds. There may be many millions, so only the counts are kept,
// along with what it takes to find the touches again.
import ./band { Band }
import ./definition { disturbances_in, is_wanted }
import ./figure { Figure }
import ./further { Further, has_every_find }
import ./graph { Graph }
import ./limits { Limits }
import ./looks {
  has_all_for_finished_looks, has_kindest, look_again, looks_have_work_left, none_disturbs_fewer,
}
import ./method { Method }
import ./numbering { Numbering }
import ./numbers { Positive }
import ./score { Score }
import ./search { Coverage, Outcome, Search, are_wanted, is_among, misses_none }
import ./tally { Found, Group, are_groups_of, groups_add_up }
import ./tries { are_in_parts, has_tried_from, try_in_parts }

pub type Census {
  pub readonly method: Method,
  pub readonly band: Band,
  search: Search,  // The first search, which keeps to just the limits that were given.
  pub readonly coverage: Coverage,  // How far that got.
  further: Further,
  groups: List<Group>,  // They're in order of score, and none is empty.
  limits: ProofOnly<Limits>,
  pub readonly found: ProofOnly<List<Found>>,  // The touches that were counted.
}
  // All that's counted is a touch within the limits, and none is counted twice.
  claim are_wanted(@method, @limits, @found), @found.all_distinct(touch => touch.calling)
  // None is missed, apart from the lengths that the coverage warns of.
  claim misses_none(@method, @limits, @found, @coverage)
  claim are_groups_of(@groups, @found)
  // No touch at all, counted or not, has fewer disturbing calls than the least.
  claim none_disturbs_fewer(@method, @limits, @further.least_disturbances)
  // The touches that a try gives are in its parts.
  claim if @further.only_in_parts() is some(parts) { are_in_parts(@method, @found, parts) }
  // What's counted is just what the first search or the further one came to.
  claim every touch: List<Int> {
    is_among(touch, @found) == (@search.reaches(@coverage, touch) or @further.reaches(touch))
  }
  claim @search.scores_truly(@found), @further.scores_truly(@found)

pub fn Census.new(method: Method, limits: Limits) -> Census {
  claim identical(result.method, method)
    and identical(result.limits, limits)
    and identical(result.band, limits.band)

  // The leads that it tries are within the limit, or twice it with a learner. Only if that finds
  // nothing does it take more, which is a fifth of the limit for each of at most five tries.
  spec usual_work = if limits.band.learners.is_empty() { limits.work } else { 2 * limits.work }
  claim Graph.least_via.calls.size <= usual_work + 5 * (limits.work / 5)
  claim if result.coverage is :complete
      or (result.only_in_parts() is none and not result.found.is_empty()) {
    Graph.least_via.calls.size <= usual_work
  }

  claim has_every_find(result.found), has_all_for_finished_looks(method, limits, result.found)

  // A search that's cut short only ends with nothing if every try was made, and so found nothing.
  claim if result.coverage is not :complete and result.found.is_empty() {
    has_tried_from(method, limits, 2)
  }

  // A try only gives the touches if those in more parts were made first.
  claim if result.only_in_parts() is some(parts) { has_tried_from(method, limits, parts) }

  // Learners aren't denied the kindest touches while there's work left to look for them.
  claim if not limits.band.learners.is_empty() and looks_have_work_left() {
    has_kindest(method, limits, result.found)
  }

  search = Search(method, limits)
  Outcome { tally: first_tally, coverage, .. } = search.run((_, _) => {})

  var tally = first_tally, further = Further {}
  if coverage is not :complete {
    further = look_again(method, limits, edit tally)
    if tally.is_empty() { further.source = try_in_parts(method, limits, edit tally) }
  }

  Census {
    method,
    band: limits.band,
    search,
    coverage,
    further,
    groups: tally.groups(),
    limits: proof_only(limits),
    found: tally.found,
  }
}

// The scores that some touch has, best first.
pub fn Census.scores(self) -> List<Score> {
  claim every touch in @found { result.has(touch.score) }

  @groups.map(group => group.score)
}

// The score of the touch that has this calling, or none if no such touch was counted.
pub fn Census.score_of(self, calling: [Int]) -> Score? {
  claim (result is not none) == is_among(calling, @found)
  claim every touch in @found {
    if touch.calling == calling { result == touch.score }
  }

  if @search.score_if_found(@coverage, calling) is some(score) { return score }
  source = try @further.source
  source.search.score_if_found(source.coverage, calling)
}

// If the touches came from a try, its number of parts.
pub fn Census.only_in_parts(self) -> Positive? { @further.only_in_parts() }

// Whether a touch with fewer disturbing calls than touch 1 may have been missed.
pub fn Census.may_lack_kinder(self) -> Bool {
  claim result or @found.is_empty() or @has_a_kindest()
  claim if result { @coverage is not :complete }

  best = @groups.first() else return false
  @coverage is not :complete and best.score.disturbances > @further.least_disturbances
}

// No touch within the limits has fewer disturbing calls than all of those that were counted.
pub spec fn Census.has_a_kindest(self) -> Bool {
  every calling: List<Int> {
    if is_wanted(@method, @limits, calling) {
      any touch in @found {
        touch.score.disturbances <= disturbances_in(@method, @limits.band, calling)
      }
    }
  }
}

// How many touches have a score that passes the test.
pub fn Census.count(self, is_counted: fn(Score) -> Bool) -> Figure {
  claim result.is_exact == (@coverage is :complete)
  claim result.value() == @found.count(touch => is_counted(touch.score))

  proof groups_add_up(@groups, @found, is_counted)
  number = @groups.sum(group => if is_counted(group.score) { group.count } else { 0 })
  Figure(number, is_exact: @coverage is :complete)
}

pub fn Census.total(self) -> Figure {
  claim result.is_exact == (@coverage is :complete) and result.value() == @found.size

  @count(_ => true)
}

// Finds the touches that were counted again. Those with the same score always come in one order.
pub fn Census.visit_touches<E>(self, visit: fn(Score, [Int]) fails E) {
  source = @further.source else {
    _ = @search.run(visit)
    return
  }

  _ = source.search.run((score, calling) => if source.scores.has(score) { visit(score, calling) })
  _ = @search.run((score, calling) => if not source.scores.has(score) { visit(score, calling) })
}

// Numbers for the touches that `visit_touches` finds.
pub fn Census.numbering(self, first_wanted: Positive) -> Numbering {
  Numbering(@groups, first_wanted)
}
