import ./band { Band }
import ./census { Census }
import ./conductor { Conductor }
import ./further_model { allowing, expect_census_matches_model, with_looks, work_to_finish }
import ./page { fetch }
import ./report
import ./samples
import ./score { Score }
import ./searches { all, numbered_touches, search_alone }

type Bell = Int where 1 <= it <= 5
type Length = Int where 1 <= it <= 120
type Work = Int where 1 <= it <= 2000

test "allowing disturbances never loses an undisturbed touch, unless only a try finds it" (
  bell: Bell,
  min_length: Length,
  work: Work,
) {
  method = each(samples.grandsire_doubles(), samples.stedman_doubles(), samples.plain_bob_minor())
  band = Band { learners: [bell], max_disturbances: each(none, 1) }
  limits = Limits { min_length, max_length: 720, band, work }
  census = Census(method, limits)
  entries = fetch(census, 1, all)
  undisturbed = Census(method, Limits { ..limits, band: Band { ..band, max_disturbances: 0 } })

  callings = Set.of(entries.map(entry => entry.calling))
  if undisturbed.only_in_parts() is none {
    expect fetch(undisturbed, 1, all).all(entry => callings.has(entry.calling))
  } else if entries.first() is some(first) {
    expect census.may_lack_kinder() == (first.score.disturbances > 0)
  }

  expect callings.size == entries.size and entries.map(entry => entry.score).is_sorted()
}

test "a search that has found a touch makes no tries, but says that a kinder one may be missing" {
  limits = Limits { max_length: 720, band: Band { learners: [2] }, work: 60 }
  census = Census(samples.stedman_doubles(), limits)
  expect census.scores() == [Score { disturbances: 1, length: 38, calls: 2 }]
  expect census.only_in_parts() is none and census.may_lack_kinder()

  undisturbed = Census(samples.stedman_doubles(), allowing(limits, 0, limits.work))
  expect undisturbed.scores() == [Score { length: 60 }] and undisturbed.only_in_parts() == 5
}

// The limits are close together, since it matters just where each search stops.
test "looking again loses nothing that the first search found, and counts nothing twice" (
  bell: Bell,
  min_length: Length,
) {
  set_time_limit(120s)
  for work in 10..=200 by 10 {
    limits = Limits { min_length, max_length: 120, band: Band { learners: [bell] }, work }
    numbered = numbered_touches(Census(samples.stedman_doubles(), limits))
    expect search_alone(samples.stedman_doubles(), limits).touches.all(touch => numbered.has(touch))
    expect numbered.is_sorted() and Set.of(numbered).size == numbered.size
  }
}

type Leads = Int where 9 <= it <= 14

test "touch 1 is the very best, given just enough work for the looks to reach it" (
  bell: Bell,
  other_bell: Bell,
  leads: Leads,
) {
  set_time_limit(120s)
  method = samples.plain_bob_minor()
  band = Band { learners: [bell, other_bell] }
  limits = Limits { min_length: 12 * leads, max_length: 12 * leads, band, work: all }
  best = fetch(Census(method, limits), 1, 1)

  var work = 0
  for most in 0..=(best.first()?.score.disturbances else 0) {
    work += work_to_finish(method, allowing(limits, most, 1_000_000)) else panic("they're short")
  }

  expect fetch(Census(method, Limits { ..limits, work }), 1, 1) == best
}

// Some of these limits end the work just as a look finishes, and others just before it would.
test "at every work limit, touch 1 is the kindest unless the warning says otherwise" {
  set_time_limit(120s)
  method = samples.grandsire_doubles()
  band = Band { learners: [3], max_disturbances: each(none, 5) }
  var has_missed_best = false
  for length in [60, 80, 120] {
    limits = Limits { min_length: length, max_length: length, band, work: all }
    [best] = fetch(Census(method, limits), 1, 1) else panic("there are such touches")
    for work in 1..=180 {
      expect_census_matches_model(method, Limits { ..limits, work })
      census = Census(method, Limits { ..limits, work })
      [first] = fetch(census, 1, 1) else continue
      if first.score.disturbances > best.score.disturbances {
        has_missed_best = true
        expect report.warning(census).contains("fewer disturbing calls")
      }
    }
  }

  expect has_missed_best
}

test "the looks keep to the conductor's parts and positions" {
  set_time_limit(120s)
  method = samples.plain_bob_minor()
  conductor = each(
    Conductor { parts: 2 },
    Conductor { observed: 6, call_at: [4, 5, 6] },
    Conductor { parts: 2, observed: 6, call_at: [2, 4, 5, 6] },
  )
  band = Band { learners: [2, 3], conductor }
  limits = Limits { min_length: 240, max_length: 240, band, work: all }
  suitable = Set.of(search_alone(method, limits).touches)

  var has_looked = false
  for work in [30, 100, 300, 1000, 3000] {
    limited = Limits { ..limits, work }
    expect numbered_touches(Census(method, limited)).all(touch => suitable.has(touch))
    expect_census_matches_model(method, limited)
    looked = with_looks(method, limited).touches
    if looked.size > search_alone(method, limited).touches.size { has_looked = true }
  }

  expect has_looked
}
