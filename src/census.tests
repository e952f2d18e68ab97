import random
import ./further_model { expect_census_matches_model }
import ./page { fetch }
import ./rows { Change, Stage, rounds }
import ./samples
import ./searches { all }

// The places that a bell rings in, from rounds on.
fn path(bell: Int, stage: Stage, changes: [Change]) -> List<Size?> {
  var row = rounds(stage)
  changes.map(change => {
    row = row.after(change)
    row.bells.find(bell)
  })
}

test "first come just those touches in which the learner rings as if there were no calls" {
  method = each(samples.plain_bob_doubles(), samples.grandsire_doubles(), samples.stedman_doubles())
  bell = each(1..=5)
  census = Census(method, Limits { max_length: 120, band: Band { learners: [bell] } })

  var is_undisturbed = List<Bool>()
  for entry in fetch(census, 1, all) {
    length = entry.score.length
    rung = path(bell, 5, method.changes(entry.calling)[..length])
    uncalled = path(bell, 5, method.changes(entry.calling.map(_ => 0))[..length])
    expect (rung == uncalled) == (entry.score.disturbances == 0)
    is_undisturbed.push(rung == uncalled)
  }

  expect is_undisturbed[0] and is_undisturbed.reversed().is_sorted()
}

// Several learners and a narrow range of lengths make it likely that no touch is undisturbed.
fn any_limits(edit rng: random.Rng) -> Limits {
  band = Band {
    learners: List.filled_by(rng.below(4), _ => 2 + rng.below(4)),
    max_calls: if rng.below(4) == 0 { rng.below(12) } else { none },
    max_disturbances: if rng.below(3) == 0 { rng.below(8) } else { none },
  }

  min_length = 1 + rng.below(240)
  Limits { min_length, max_length: min_length + rng.below(36), band, work: 1 + rng.below(4000) }
}

test "a census has just what the first search, the looks and the tries find, in order" (seed: u64) {
  set_time_limit(120s)
  var rng = random.new(seed)
  method = each(samples.grandsire_doubles(), samples.stedman_doubles(), samples.plain_bob_minor())
  for _ in 0..4 { expect_census_matches_model(method, any_limits(edit rng)) }
}

test "at every work limit, a calling has a score just if its touch has a number" {
  method = samples.stedman_doubles()
  band = Band { learners: each([], [2], [2, 3]) }
  limits = Limits { min_length: each(1, 100), max_length: 120, band }
  touches = fetch(Census(method, limits), 1, all)
  for work in 1..=600 by 13 {
    census = Census(method, Limits { ..limits, work })
    numbered = Map.of(fetch(census, 1, all), entry => (entry.calling, entry.score))
    for touch in touches {
      expect census.score_of(touch.calling) == numbered.get(touch.calling)
    }
  }
}
