import random
import ./further_model { expect_census_matches_model }
import ./page { fetch }
import ./random_limits { Ranges, from_to, one_in }
import ./rows { Change, Stage, rounds }
import ./samples
import ./searches { all }

// The places that a bell rings in, from rounds on.
fn path(bell: Int, stage: Stage, changes: [Change]) -> List<Size?> {
  var row = rounds(stage)
  changes.map(change => {
    row = row.after(change)
    row.bells.find(bell)
  })
}

test "first come just those touches in which the learner rings as if there were no calls" {
  method = each(samples.plain_bob_doubles(), samples.grandsire_doubles(), samples.stedman_doubles())
  bell = each(1..=5)
  census = Census(method, Limits { max_length: 120, band: Band { learners: [bell] } })

  var is_undisturbed = List<Bool>()
  for entry in fetch(census, 1, all) {
    length = entry.score.length
    rung = path(bell, 5, method.changes(entry.calling)[..length])
    uncalled = path(bell, 5, method.changes(entry.calling.map(_ => 0))[..length])
    expect (rung == uncalled) == (entry.score.disturbances == 0)
    is_undisturbed.push(rung == uncalled)
  }

  expect is_undisturbed[0] and is_undisturbed.reversed().is_sorted()
}

// Several learners and a narrow range of lengths make it likely that no touch is undisturbed.
const hard_on_learners = Ranges {
  min_length: from_to(1, 240),
  extra_length: from_to(0, 35),
  work: from_to(1, 4000),
  learner_count: from_to(0, 3),
  learner_bell: from_to(2, 5),
  max_calls: one_in(4, from_to(0, 11)),
  max_disturbances: one_in(3, from_to(0, 7)),
}

test "a census has just what the first search, the looks and the tries find, in order" (seed: u64) {
  set_time_limit(120s)
  var rng = random.new(seed)
  method = each(samples.grandsire_doubles(), samples.stedman_doubles(), samples.plain_bob_minor())
  for _ in 0..4 {
    expect_census_matches_model(method, hard_on_learners.draw(edit rng))
  }
}

test "at every work limit, a calling has a score just if its touch has a number" {
  method = samples.stedman_doubles()
  band = Band { learners: each([], [2], [2, 3]) }
  limits = Limits { min_length: each(1, 100), max_length: 120, band }
  touches = fetch(Census(method, limits), 1, all)
  for work in 1..=600 by 13 {
    census = Census(method, Limits { ..limits, work })
    numbered = Map.of(fetch(census, 1, all), entry => (entry.calling, entry.score))
    for touch in touches {
      expect census.score_of(touch.calling) == numbered.get(touch.calling)
    }
  }
}
