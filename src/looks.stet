// A search that's cut short may have missed the touches that suit the learners best. So it's
// followed by looks: searches for those with no disturbing call, then with one, and so on.
part proofs/looks

import ./definition {
  disturbances_in, is_at_most, is_wanted, one_comes_first, only_learners_matter,
}
import ./further { Further, Source, has_every_find }
import ./graph { Graph }
import ./limits { Limits }
import ./method { Method }
import ./numbers { Count, Positive }
import ./search { Outcome, Search, are_wanted, is_among, misses_none, skips_none }
import ./tally { Found, Tally, are_nested, have_same_scores }

// A search that allows only this many disturbing calls.
type Look { allowance: Count, search: Search }

fn Look.new(method: Method, limits: Limits, allowance: Count, work: Positive) -> Look {
  strict = Limits { ..limits, band: limits.band.allowing(allowance), work }
  Look { allowance, search: Search(method, strict) }
}

// The claims about looks are about the calls of this.
fn Look.run(self) -> Outcome {
  claim has_every_find(result.tally.found)
  claim Graph.least_via.calls.size == @search.limits.work - result.work_left

  @search.run((_, _) => {})
}

// Adds to the tally the touches of the first look that finds any. The looks share one work limit,
// so one that's cut short is the last.
pub fn look_again(method: Method, limits: Limits, edit tally: Tally) -> Further {
  proved require are_wanted(method, limits, tally.found), skips_none(method, limits, tally.found)
  claim are_wanted(method, limits, tally.found)
  claim every touch in old tally.found { tally.found.has(touch) }
  claim every touch: List<Int> {
    is_among(touch, tally.found) == (is_among(touch, old tally.found) or result.reaches(touch))
  }

  claim result.scores_truly(tally.found), result.only_in_parts() is none
  claim none_disturbs_fewer(method, limits, result.least_disturbances)
  claim Graph.least_via.calls.size <= if limits.band.learners.is_empty() { 0 } else { limits.work }
  claim has_every_find(tally.found), has_all_for_finished_looks(method, limits, tally.found)
  claim if not limits.band.learners.is_empty() and looks_have_work_left() {
    has_kindest(method, limits, tally.found)
  }

  var allowance = 0, work: Int = limits.work
  while work > 0 and limits.band.allows_more_than(allowance) {
    invariant 0 <= work and Graph.least_via.calls.size == limits.work - work

    // With no learner, there are no looks.
    invariant if limits.band.learners.is_empty() { work == limits.work }

    // The tally only changes in the last look.
    invariant identical(tally, old tally) and allowance >= 0

    // Every look so far has finished, and found nothing.
    invariant has_every_find([]) and has_all_for_finished_looks(method, limits, [])
    invariant none_disturbs_fewer(method, limits, allowance)

    // If the work has run out, a look used the last of it.
    invariant work > 0 or not looks_have_work_left()

    look = Look(method, limits, allowance, work)
    outcome = look.run()

    // The earlier looks found nothing, so this one has all that's been found.
    prove has_every_find(outcome.tally.found)
    proof finished_look_has_all(method, limits, look, outcome.tally.found)
    prove if outcome.coverage is :complete {
      has_all_within(method, limits, outcome.tally.found, allowance)
    }

    if not outcome.tally.is_empty() {
      proof can_be_merged(method, limits, look.search.limits, tally.found, outcome.tally.found)
      scores = tally.merge(outcome.tally)
      prove if outcome.coverage is :complete {
        has_all_within(method, limits, tally.found, allowance)
      }

      proof look_scores_truly(method, limits, look.search, tally.found)
      proof kinder_than_the_missing(method, limits, allowance, tally.found, outcome.tally.found[0])
      source = Source { kind: :look, search: look.search, coverage: outcome.coverage, scores }
      return Further { least_disturbances: allowance, source }
    }

    if outcome.coverage is not :complete { break }
    (allowance, work) = (allowance + 1, outcome.work_left)
  }

  Further { least_disturbances: allowance }
}

// No touch within the limits has fewer disturbing calls than this.
pub spec fn none_disturbs_fewer(method: Method, limits: Limits, least: Int) -> Bool {
  every calling: List<Int> {
    if is_wanted(method, limits, calling) { disturbances_in(method, limits.band, calling) >= least }
  }
}

// For each look that has finished, no touch within that look's allowance is missing.
pub spec fn has_all_for_finished_looks(method: Method, limits: Limits, found: [Found]) -> Bool {
  every Look.run(look) returned outcome {
    if outcome.coverage is :complete { has_all_within(method, limits, found, look.allowance) }
  }
}

// No touch within the limits is missing, unless it has more disturbing calls than the allowance.
spec fn has_all_within(method: Method, limits: Limits, found: [Found], allowance: Int) -> Bool {
  every calling: List<Int> {
    if is_wanted(method, limits, calling)
        and disturbances_in(method, limits.band, calling) <= allowance {
      is_among(calling, found)
    }
  }
}

// No look has used the last of the work that the looks share.
pub spec fn looks_have_work_left() -> Bool {
  every Look.run(_) returned outcome { outcome.work_left > 0 }
}

// If a touch is missing, a kinder one was found, or it has the most disturbing calls allowed.
pub spec fn has_kindest(method: Method, limits: Limits, found: [Found]) -> Bool {
  every calling: List<Int> {
    disturbances = disturbances_in(method, limits.band, calling)
    if is_wanted(method, limits, calling) and not is_among(calling, found) {
      limits.band.max_disturbances == disturbances
        or any touch in found { touch.score.disturbances < disturbances }
    }
  }
}
