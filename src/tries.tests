import random
import ./further_model { expect_census_matches_model, found_by_tries }
import ./random_limits { Ranges, from_to, one_in }
import ./samples

// These ask for long touches, with so little work that the first search seldom finds one.
const long_with_little_work = Ranges {
  min_length: from_to(48, 111),
  extra_length: from_to(0, 11),
  work: from_to(1, 1200),
  learner_count: from_to(0, 1),
  learner_bell: from_to(1, 5),
  max_calls: one_in(4, from_to(10, 39)),
  max_disturbances: one_in(4, from_to(0, 19)),
  parts: one_in(2, from_to(1, 4)),
  position_count: one_in(3, from_to(8, 8)),
}

test "a search that finds nothing has the touches of the first try that finds any" (seed: u64) {
  set_time_limit(120s)
  var rng = random.new(seed)
  method = each(samples.original_doubles(), Method.parse(5, "5.1", ["bob=125"]))
  expect_census_matches_model(method, long_with_little_work.draw(edit rng))
}

test "the tries go from six parts down to two" {
  set_time_limit(120s)
  other = Method.parse(5, "5.1", ["bob=125"])
  (method, length, work, parts) = each(
    (other, 48, 200, 6),
    (other, 50, 300, 5),
    (samples.original_doubles(), 56, 300, 4),
    (other, 72, 400, 3),
    (samples.original_doubles(), 56, 200, 2),
  )
  limits = Limits { min_length: length, max_length: length, work }
  expect found_by_tries(method, limits)?.parts == parts

  // It matters just where each try stops.
  for near in work - 20..=work + 20 {
    expect_census_matches_model(method, Limits { ..limits, work: near })
  }
}
