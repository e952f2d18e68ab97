// A search that found nothing may have spent all its work on one start that never comes round.
// There are far fewer callings in parts, so it's followed by tries: searches for those, from the
// most parts down.
part proofs/tries

import ./conductor { Conductor }
import ./definition {
  has_score, is_called_in_place, is_in_fewer_parts, is_in_parts, is_wanted, only_learners_matter,
}
import ./further { Source, has_every_find }
import ./graph { Graph }
import ./limits { Limits }
import ./method { Method }
import ./numbers { Positive }
import ./search { Search, are_wanted, is_among }
import ./tally { Found, Tally }

const most_parts = 6

// Adds to the tally the touches of the first try that finds any, and returns that try.
pub fn try_in_parts(method: Method, limits: Limits, edit tally: Tally) -> Source? {
  proved require tally.found.is_empty()
  claim are_wanted(method, limits, tally.found), has_every_find(tally.found)
  claim if result is none { tally.found.is_empty() and has_tried_from(method, limits, 2) }
  claim if result is some(source) {
    source.kind is :try_in(parts)
      and has_tried_from(method, limits, parts)
      and are_in_parts(method, tally.found, parts)
  }

  claim if result is some(source) { source.search.scores_truly(tally.found) }
  claim if result is some(source) {
    every touch: List<Int> {
      is_among(touch, tally.found) == source.search.reaches(source.coverage, touch)
    }
  }

  claim Graph.least_via.calls.size <= 5 * (limits.work / 5)

  // No try just repeats the parts that were asked for.
  claim every Search.run(search) returned _ {
    search.limits.band.conductor.parts != limits.band.conductor.parts
  }

  work = try Positive.of(limits.work / 5)
  asked = limits.band.conductor.part_count()
  for parts in reverse 2..most_parts + 1 {
    // Every try so far has found nothing.
    invariant identical(tally, old tally) and has_every_find([])
    invariant has_tried_from(method, limits, parts)
    invariant Graph.least_via.calls.size <= (most_parts + 1 - parts) * work

    // Only these are also in the parts that were asked for.
    if parts <= asked or parts % asked != 0 { continue }

    search = Search(method, Limits { ..limits, band: limits.band.in_parts(parts), work })
    outcome = search.run((_, _) => {})
    if not outcome.tally.is_empty() {
      proof try_finds_wanted(method, limits, search.limits, parts, outcome.tally.found)
      scores = tally.merge(outcome.tally)
      prove tally.found.has(outcome.tally.found[0])
      return Source { kind: :try_in(parts), search, coverage: outcome.coverage, scores }
    }
  }

  none
}

// There's a touch, and each is in this many parts.
pub spec fn are_in_parts(method: Method, found: [Found], parts: Int) -> Bool {
  not found.is_empty() and every touch in found { is_in_parts(method, touch.calling, parts) }
}

// It has tried each number of parts, from `fewest` to 6, that's a higher multiple of those asked
// for.
pub spec fn has_tried_from(method: Method, limits: Limits, fewest: Int) -> Bool {
  asked = limits.band.conductor.parts else 1
  every parts in fewest..7 {
    if limits.work >= 5 and parts > asked and parts % asked == 0 {
      has_tried(method, limits, parts)
    }
  }
}

// A search for these limits was run in this many parts, with a fifth of the work.
spec fn has_tried(method: Method, limits: Limits, parts: Int) -> Bool {
  any Search.run(search) returned _ {
    search.is_for(method) and is_try(search.limits, limits, parts)
  }
}

// The limits are the same, but for their parts and their work.
spec fn is_try(tried: Limits, limits: Limits, parts: Int) -> Bool {
  tried.band.conductor.parts == parts
    and tried.work == limits.work / 5
    and tried.min_length == limits.min_length
    and tried.max_length == limits.max_length
    and tried.band.learners == limits.band.learners
    and tried.band.max_calls == limits.band.max_calls
    and tried.band.max_disturbances == limits.band.max_disturbances
    and tried.band.conductor.observed == limits.band.conductor.observed
    and tried.band.conductor.call_at == limits.band.conductor.call_at
}
