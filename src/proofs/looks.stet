part of looks

// The limits are the same, but for their work and a smaller allowance of disturbing calls.
spec fn is_look(strict: Limits, limits: Limits) -> Bool {
  allowance = strict.band.max_disturbances else return false
  strict.min_length == limits.min_length
    and strict.max_length == limits.max_length
    and strict.band.learners == limits.band.learners
    and strict.band.max_calls == limits.band.max_calls
    and strict.band.conductor == limits.band.conductor
    and is_at_most(allowance, limits.band.max_disturbances)
}

// What a look finds is wanted anyway, and has the same score. Of two touches with one score, the
// search that found the later one found the earlier too.
proof fn can_be_merged(
  method: Method,
  limits: Limits,
  strict: Limits,
  found: [Found],
  kinder: [Found],
) {
  require is_look(strict, limits)
  require are_wanted(method, limits, found), are_wanted(method, strict, kinder)
  require skips_none(method, limits, found), skips_none(method, strict, kinder)
  claim are_wanted(method, limits, kinder) and have_same_scores(found, kinder)
  claim are_nested(found, kinder)

  prove every calling: List<Int> {
    disturbances_in(method, limits.band, calling) == disturbances_in(method, strict.band, calling)
  } by {
    only_learners_matter(method, limits.band, strict.band, calling)
  }

  prove every a in found {
    every b in kinder {
      if a.score == b.score { is_among(a.calling, kinder) or is_among(b.calling, found) }
    }
  } by {
    one_comes_first(method, a.calling, b.calling)
  }
}

proof fn finished_look_has_all(method: Method, limits: Limits, look: Look, found: [Found]) {
  require is_look(look.search.limits, limits)
  require look.search.limits.band.max_disturbances == look.allowance
  claim if misses_none(method, look.search.limits, found, :complete) {
    has_all_within(method, limits, found, look.allowance)
  }
}

proof fn kinder_than_the_missing(
  method: Method,
  limits: Limits,
  allowance: Int,
  found: [Found],
  kind: Found,
) {
  require found.has(kind), kind.score.disturbances <= allowance
  claim if has_all_within(method, limits, found, allowance) { has_kindest(method, limits, found) }
}

proof fn look_scores_truly(method: Method, limits: Limits, look: Search, found: [Found]) {
  require look.is_for(method), is_look(look.limits, limits), are_wanted(method, limits, found)
  claim look.scores_truly(found)

  prove every touch in found { look.is_true_score(touch.calling, touch.score) } by {
    only_learners_matter(method, limits.band, look.limits.band, touch.calling)
  }
}
