// Counts the touches that a search finds. There may be many millions, so only the counts are kept,
// along with what it takes to find the touches again.
part proofs/census

import ./band { Band }
import ./conductor { Conductor }
import ./definition {
  disturbances_in, has_score, is_at_most, is_called_in_place, is_in_fewer_parts, is_in_parts,
  is_wanted, one_comes_first,
}
import ./figure { Figure }
import ./graph { Graph }
import ./limits { Limits }
import ./method { Method }
import ./numbering { Numbering }
import ./numbers { Positive }
import ./score { Score }
import ./search { Coverage, Outcome, Search, are_wanted, is_among, misses_none, skips_none }
import ./tally { Found, Group, Tally, are_groups_of, are_nested, groups_add_up, have_same_scores }

pub type Census {
  pub readonly method: Method,
  pub readonly band: Band,
  search: Search,
  further: Further?,
  groups: List<Group>,  // They're in order of score, and none is empty.
  pub readonly coverage: Coverage,
  pub readonly only_in_parts: Positive?,  // If the touches came from a try, its number of parts.
  least_disturbances: Int,  // The looks have shown that no touch has fewer disturbing calls.
  limits: ProofOnly<Limits>,
  pub readonly found: ProofOnly<List<Found>>,  // The touches that were counted.
}
  // All that's counted is a touch within the limits, and none is counted twice.
  claim are_wanted(@method, @limits, @found), @found.all_distinct(touch => touch.calling)
  // None is missed, apart from the lengths that the coverage warns of.
  claim misses_none(@method, @limits, @found, @coverage)
  claim are_groups_of(@groups, @found)
  // No touch at all, counted or not, has fewer disturbing calls than the least.
  claim has_all_within(@method, @limits, [], @least_disturbances - 1)
  // The touches that a try gives are in its parts.
  claim if @only_in_parts is some(parts) { are_in_parts(@method, @found, parts) }
  // What's counted is just what the first search or the further one came to.
  claim every touch: List<Int> {
    is_among(touch, @found)
      == (@search.reaches(@coverage, touch) or further_reaches(@further, touch))
  }
  claim scores_truly(@search, @found)
  claim if @further is some(further) { scores_truly(further.search, @found) }

spec fn further_reaches(further: Further?, touch: [Int]) -> Bool {
  further is some(last) and last.search.reaches(last.coverage, touch)
}

// There's a touch, and each is in this many parts.
spec fn are_in_parts(method: Method, found: [Found], parts: Int) -> Bool {
  not found.is_empty() and every touch in found { is_in_parts(method, touch.calling, parts) }
}

spec fn scores_truly(search: Search, found: [Found]) -> Bool {
  every touch in found { search.is_true_score(touch.calling, touch.score) }
}

// It has every touch that the first search, a look or a try has found.
spec fn has_every_find(found: [Found]) -> Bool {
  every Search.run(_) returned outcome {
    every touch in outcome.tally.found { found.has(touch) }
  }
}

// For each look that has finished, no touch within that look's allowance is missing. A try isn't a
// look, since it has another conductor.
spec fn has_all_for_finished_looks(method: Method, limits: Limits, found: [Found]) -> Bool {
  every Search.run(look) returned outcome {
    if look.limits.band.conductor == limits.band.conductor and outcome.coverage is :complete {
      has_all_within(method, limits, found, look.limits.band.max_disturbances)
    }
  }
}

// No touch within the limits is missing, unless it has more disturbing calls than the allowance.
spec fn has_all_within(method: Method, limits: Limits, found: [Found], allowance: Int?) -> Bool {
  every calling: List<Int> {
    if is_wanted(method, limits, calling)
        and is_at_most(disturbances_in(method, limits.band, calling), allowance) {
      is_among(calling, found)
    }
  }
}

// No look has used the last of the work that the looks share.
spec fn have_work_left(limits: Limits) -> Bool {
  every Search.run(look) returned outcome {
    if look.limits.band.conductor == limits.band.conductor
        and look.limits.band.max_disturbances != limits.band.max_disturbances {
      outcome.work_left > 0
    }
  }
}

// If a touch is missing, a kinder one was found, or it has the most disturbing calls allowed.
spec fn has_kindest(method: Method, limits: Limits, found: [Found]) -> Bool {
  every calling: List<Int> {
    disturbances = disturbances_in(method, limits.band, calling)
    if is_wanted(method, limits, calling) and not is_among(calling, found) {
      limits.band.max_disturbances == disturbances
        or any touch in found { touch.score.disturbances < disturbances }
    }
  }
}

// A search for these limits was run in this many parts, with a fifth of the work.
spec fn has_tried(method: Method, limits: Limits, parts: Int) -> Bool {
  any Search.run(search) returned _ {
    search.is_for(method) and is_try(search.limits, limits, parts)
  }
}

spec fn is_try(narrowed: Limits, limits: Limits, parts: Int) -> Bool {
  narrowed.band.conductor.parts == parts
    and narrowed.work == limits.work / 5
    and narrowed.min_length == limits.min_length
    and narrowed.max_length == limits.max_length
    and narrowed.band.learners == limits.band.learners
    and narrowed.band.max_calls == limits.band.max_calls
    and narrowed.band.max_disturbances == limits.band.max_disturbances
    and narrowed.band.conductor.observed == limits.band.conductor.observed
    and narrowed.band.conductor.call_at == limits.band.conductor.call_at
}

// It has tried each number of parts, from `fewest` to 6, that's a higher multiple of those asked
// for.
spec fn has_tried_from(method: Method, limits: Limits, fewest: Int) -> Bool {
  asked = limits.band.conductor.parts else 1
  every parts in fewest..7 {
    if limits.work >= 5 and parts > asked and parts % asked == 0 {
      has_tried(method, limits, parts)
    }
  }
}

// The look or the try that found a touch, and the scores of which it has every touch that's
// counted.
data Further { search: Search, coverage: Coverage, scores: Set<Score> }

fn Further.supplies(self, score: Score) -> Bool { @scores.has(score) }

pub fn Census.new(method: Method, limits: Limits) -> Census {
  claim identical(result.method, method)
    and identical(result.limits, limits)
    and identical(result.band, limits.band)

  // The leads that it tries are within the limit, or twice it with a learner. Only if that finds
  // nothing does it take more, which is a fifth of the limit for each of at most five tries.
  spec usual_work = if limits.band.learners.is_empty() { limits.work } else { 2 * limits.work }
  claim Graph.least_via.calls.size <= usual_work + 5 * (limits.work / 5)
  claim if result.coverage is :complete
      or (result.only_in_parts is none and not result.found.is_empty()) {
    Graph.least_via.calls.size <= usual_work
  }

  claim has_every_find(result.found), has_all_for_finished_looks(method, limits, result.found)

  // A search that's cut short only ends with nothing if every try was made, and so found nothing.
  claim if result.coverage is not :complete and result.found.is_empty() {
    has_tried_from(method, limits, 2)
  }

  // A try only gives the touches if those in more parts were made first.
  claim if result.only_in_parts is some(parts) { has_tried_from(method, limits, parts) }

  // Learners aren't denied the kindest touches while there's work left to look for them.
  claim if not limits.band.learners.is_empty() and have_work_left(limits) {
    has_kindest(method, limits, result.found)
  }

  search = Search(method, limits)
  Outcome { tally: first_tally, coverage, .. } = search.run((_, _) => {})

  var tally = first_tally, further: Further? = none, only_in_parts: Positive? = none
  var least_disturbances = 0
  if coverage is not :complete {
    (further, least_disturbances) = look_again(method, limits, edit tally)
    if tally.is_empty() and try_in_parts(method, limits, edit tally) is some((parts, tried)) {
      (only_in_parts, further) = (parts, tried)
    }
  }

  Census {
    method,
    band: limits.band,
    search,
    further,
    groups: tally.groups(),
    coverage,
    only_in_parts,
    least_disturbances,
    limits: proof_only(limits),
    found: tally.found,
  }
}

// A search that's cut short may have missed the touches that suit the learners best. So this looks
// for those with no disturbing call, then with one, and so on, and adds the first that it finds to
// the tally. The looks share one work limit, so one that's cut short is the last. It also returns
// how many finished with nothing, which is the fewest disturbing calls that a touch could have.
fn look_again(method: Method, limits: Limits, edit tally: Tally) -> (Further?, Int) {
  proved require are_wanted(method, limits, tally.found), skips_none(method, limits, tally.found)
  claim are_wanted(method, limits, tally.found)
  claim every touch in old tally.found { tally.found.has(touch) }
  claim every touch: List<Int> {
    is_among(touch, tally.found)
      == (is_among(touch, old tally.found) or further_reaches(result.0, touch))
  }

  claim if result.0 is some(look) { scores_truly(look.search, tally.found) }
  claim has_all_within(method, limits, [], result.1 - 1)
  claim Graph.least_via.calls.size <= if limits.band.learners.is_empty() { 0 } else { limits.work }
  claim has_every_find(tally.found), has_all_for_finished_looks(method, limits, tally.found)
  claim if not limits.band.learners.is_empty() and have_work_left(limits) {
    has_kindest(method, limits, tally.found)
  }

  var allowance = 0, work: Int = limits.work
  while work > 0 and limits.band.allows_more_than(allowance) {
    invariant 0 <= work and Graph.least_via.calls.size == limits.work - work

    // With no learner, there are no looks.
    invariant if limits.band.learners.is_empty() { work == limits.work }

    // The tally only changes in the last look.
    invariant identical(tally, old tally) and allowance >= 0

    // Every look so far has found nothing.
    invariant has_every_find([]) and has_all_for_finished_looks(method, limits, [])

    // They have all finished, so no touch has fewer disturbing calls than the allowance.
    invariant has_all_within(method, limits, [], allowance - 1)

    // If the work has run out, a look used the last of it.
    invariant work > 0 or not have_work_left(limits)

    strict = Limits { ..limits, band: limits.band.allowing(allowance), work }
    search = Search(method, strict)
    outcome = search.run((_, _) => {})
    proof finished_look_has_all(method, limits, strict, outcome.tally.found)
    if not outcome.tally.is_empty() {
      proof can_be_merged(method, limits, strict, tally.found, outcome.tally.found)
      scores = tally.merge(outcome.tally)
      proof look_scores_truly(method, limits, search, tally.found)
      proof kinder_than_the_missing(method, limits, allowance, tally.found, outcome.tally.found[0])
      return (Further { search, coverage: outcome.coverage, scores }, allowance)
    }

    if outcome.coverage is not :complete { break }
    (allowance, work) = (allowance + 1, outcome.work_left)
  }

  (none, allowance)
}

const most_parts = 6

// A search that found nothing may have spent all its work on one start that never comes round.
// There are far fewer callings in parts, so this tries those, from the most parts down. It adds the
// first touches that it finds to the tally, and returns how many parts they're in.
fn try_in_parts(method: Method, limits: Limits, edit tally: Tally) -> (Positive, Further)? {
  proved require tally.found.is_empty()
  claim are_wanted(method, limits, tally.found), has_every_find(tally.found)
  claim if result is none { tally.found.is_empty() and has_tried_from(method, limits, 2) }
  claim if result is some((parts, _)) { has_tried_from(method, limits, parts) }
  claim if result is some((parts, _)) { are_in_parts(method, tally.found, parts) }
  claim if result is some((_, tried)) { scores_truly(tried.search, tally.found) }
  claim if result is some((_, tried)) {
    every touch: List<Int> {
      is_among(touch, tally.found) == tried.search.reaches(tried.coverage, touch)
    }
  }

  claim Graph.least_via.calls.size <= 5 * (limits.work / 5)
  claim every Search.run(search) returned _ {
    search.limits.band.conductor != limits.band.conductor
  }

  work = try Positive.of(limits.work / 5)
  asked = limits.band.conductor.part_count()
  for parts in reverse 2..most_parts + 1 {
    // Every try so far has found nothing.
    invariant identical(tally, old tally) and has_every_find([])
    invariant has_tried_from(method, limits, parts)
    invariant Graph.least_via.calls.size <= (most_parts + 1 - parts) * work

    // Only these are also in the parts that were asked for.
    if parts <= asked or parts % asked != 0 { continue }

    narrowed = Limits { ..limits, band: limits.band.in_parts(parts), work }
    search = Search(method, narrowed)
    outcome = search.run((_, _) => {})
    if not outcome.tally.is_empty() {
      proof try_finds_wanted(method, limits, narrowed, parts, outcome.tally.found)
      scores = tally.merge(outcome.tally)
      prove tally.found.has(outcome.tally.found[0])
      return (parts, Further { search, coverage: outcome.coverage, scores })
    }
  }

  none
}

// The scores that some touch has, best first.
pub fn Census.scores(self) -> List<Score> {
  claim every touch in @found { result.has(touch.score) }

  @groups.map(group => group.score)
}

// The score of the touch that has this calling, or none if no such touch was counted.
pub fn Census.score_of(self, calling: [Int]) -> Score? {
  claim (result is not none) == is_among(calling, @found)
  claim every touch in @found {
    if touch.calling == calling { result == touch.score }
  }

  if @search.score_if_found(@coverage, calling) is some(score) { return score }
  further = try @further
  further.search.score_if_found(further.coverage, calling)
}

// Whether a touch with fewer disturbing calls than touch 1 may have been missed.
pub fn Census.may_lack_kinder(self) -> Bool {
  claim result or @found.is_empty() or @has_a_kindest()
  claim if result { @coverage is not :complete }

  best = @groups.first() else return false
  @coverage is not :complete and best.score.disturbances > @least_disturbances
}

// No touch within the limits has fewer disturbing calls than all of those that were counted.
pub spec fn Census.has_a_kindest(self) -> Bool {
  every calling: List<Int> {
    if is_wanted(@method, @limits, calling) {
      any touch in @found {
        touch.score.disturbances <= disturbances_in(@method, @limits.band, calling)
      }
    }
  }
}

// How many touches have a score that passes the test.
pub fn Census.count(self, is_counted: fn(Score) -> Bool) -> Figure {
  claim result.is_exact == (@coverage is :complete)
  claim result.value() == @found.count(touch => is_counted(touch.score))

  proof groups_add_up(@groups, @found, is_counted)
  number = @groups.sum(group => if is_counted(group.score) { group.count } else { 0 })
  Figure(number, is_exact: @coverage is :complete)
}

pub fn Census.total(self) -> Figure {
  claim result.is_exact == (@coverage is :complete) and result.value() == @found.size

  @count(_ => true)
}

// Finds the touches that were counted again. Those with the same score always come in one order.
pub fn Census.visit_touches<E>(self, visit: fn(Score, [Int]) fails E) {
  further = @further else {
    _ = @search.run(visit)
    return
  }

  _ = further.search.run((score, calling) => if further.supplies(score) { visit(score, calling) })
  _ = @search.run((score, calling) => if not further.supplies(score) { visit(score, calling) })
}

// Numbers for the touches that `visit_touches` finds.
pub fn Census.numbering(self, first_wanted: Positive) -> Numbering {
  Numbering(@groups, first_wanted)
}
