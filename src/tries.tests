import random
import ./band { Band }
import ./further_model { expect_census_matches_model, found_by_tries }
import ./samples

// These ask for long touches, with so little work that the first search seldom finds one.
test "a search that finds nothing has the touches of the first try that finds any" (seed: u64) {
  set_time_limit(120s)
  var rng = random.new(seed)
  method = each(samples.original_doubles(), Method.parse(5, "5.1", ["bob=125"]))
  conductor = Conductor {
    parts: if rng.below(2) == 0 { 1 + rng.below(4) } else { none },
    observed: 1 + rng.below(5),
    call_at: if rng.below(3) == 0 { List.filled_by(8, _ => 1 + rng.below(5)) } else { [] },
  }

  band = Band {
    learners: List.filled_by(rng.below(2), _ => 1 + rng.below(5)),
    max_calls: if rng.below(4) == 0 { 10 + rng.below(30) } else { none },
    max_disturbances: if rng.below(4) == 0 { rng.below(20) } else { none },
    conductor,
  }

  min_length = 48 + rng.below(64)
  max_length = min_length + rng.below(12)
  expect_census_matches_model(method, Limits {
    min_length,
    max_length,
    band,
    work: 1 + rng.below(1200),
  })
}

test "the tries go from six parts down to two" {
  set_time_limit(120s)
  other = Method.parse(5, "5.1", ["bob=125"])
  (method, length, work, parts) = each(
    (other, 48, 200, 6),
    (other, 50, 300, 5),
    (samples.original_doubles(), 56, 300, 4),
    (other, 72, 400, 3),
    (samples.original_doubles(), 56, 200, 2),
  )
  limits = Limits { min_length: length, max_length: length, work }
  expect found_by_tries(method, limits)?.parts == parts

  // It matters just where each try stops.
  for near in work - 20..=work + 20 {
    expect_census_matches_model(method, Limits { ..limits, work: near })
  }
}
