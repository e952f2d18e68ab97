import random
import ./conductor { Conductor }
import ./page { fetch }
import ./report
import ./rows { Change, Stage, rounds }
import ./samples
import ./searches { Scored, all, numbered_touches, search_alone }

fn grandsire(work: Positive) -> Census {
  Census(samples.grandsire_doubles(), Limits { max_length: 120, work })
}

test "every touch that's counted has one number, best first, even if the search is cut short" {
  census = grandsire(each(300, 1000, all))
  entries = fetch(census, 1, all)
  expect entries.size > 1 and census.total() == Figure(entries.size, census.coverage is :complete)
  expect entries.map(entry => entry.number) == List.filled_by(entries.size, at => at + 1)
  expect Set.of(entries.map(entry => entry.ring(census.method).rows)).size == entries.size
  expect entries.map(entry => entry.score).is_sorted()
  expect census.groups.all(
    group => entries.count(entry => entry.score == group.score) == group.count
  )
}

test "a touch has the same number whichever others are asked for" {
  census = grandsire(each(300, all))
  entries = fetch(census, 1, all)
  for first in 1..=entries.size + 1 {
    for most in [1, 7] {
      expect fetch(census, first, most) == entries[first - 1..].first_items(most)
    }
  }

  expect fetch(census, all, all) == []
}

// The places that a bell rings in, from rounds on.
fn path(bell: Int, stage: Stage, changes: [Change]) -> List<Size?> {
  var row = rounds(stage)
  changes.map(change => {
    row = row.after(change)
    row.bells.find(bell)
  })
}

test "first come just those touches in which the learner rings as if there were no calls" {
  method = each(samples.plain_bob_doubles(), samples.grandsire_doubles(), samples.stedman_doubles())
  bell = each(1..=5)
  census = Census(method, Limits { max_length: 120, band: Band { learners: [bell] } })

  var is_undisturbed = List<Bool>()
  for entry in fetch(census, 1, all) {
    length = entry.score.length
    rung = path(bell, 5, method.changes(entry.calling)[..length])
    uncalled = path(bell, 5, method.changes(entry.calling.map(_ => 0))[..length])
    expect (rung == uncalled) == (entry.score.disturbances == 0)
    is_undisturbed.push(rung == uncalled)
  }

  expect is_undisturbed[0] and is_undisturbed.reversed().is_sorted()
}

type Bell = Int where 1 <= it <= 5
type Length = Int where 1 <= it <= 120
type Work = Int where 1 <= it <= 2000

test "allowing disturbances never loses an undisturbed touch, unless only a try finds it" (
  bell: Bell,
  min_length: Length,
  work: Work,
) {
  method = each(samples.grandsire_doubles(), samples.stedman_doubles(), samples.plain_bob_minor())
  band = Band { learners: [bell], max_disturbances: each(none, 1) }
  limits = Limits { min_length, max_length: 720, band, work }
  census = Census(method, limits)
  entries = fetch(census, 1, all)
  undisturbed = Census(method, Limits { ..limits, band: Band { ..band, max_disturbances: 0 } })

  callings = Set.of(entries.map(entry => entry.calling))
  if undisturbed.only_in_parts() is none {
    expect fetch(undisturbed, 1, all).all(entry => callings.has(entry.calling))
  } else if entries.first() is some(first) {
    expect census.may_lack_kinder() == (first.score.disturbances > 0)
  }

  expect callings.size == entries.size and entries.map(entry => entry.score).is_sorted()
}

test "a search that has found a touch makes no tries, but says that a kinder one may be missing" {
  limits = Limits { max_length: 720, band: Band { learners: [2] }, work: 60 }
  census = Census(samples.stedman_doubles(), limits)
  expect census.scores() == [Score { disturbances: 1, length: 38, calls: 2 }]
  expect census.only_in_parts() is none and census.may_lack_kinder()

  undisturbed = Census(samples.stedman_doubles(), allowing(limits, 0, limits.work))
  expect undisturbed.scores() == [Score { length: 60 }] and undisturbed.only_in_parts() == 5
}

// The limits are close together, since it matters just where each search stops.
test "looking again loses nothing that the first search found, and counts nothing twice" (
  bell: Bell,
  min_length: Length,
) {
  set_time_limit(120s)
  for work in 10..=200 by 10 {
    limits = Limits { min_length, max_length: 120, band: Band { learners: [bell] }, work }
    numbered = numbered_touches(Census(samples.stedman_doubles(), limits))
    expect search_alone(samples.stedman_doubles(), limits).touches.all(touch => numbered.has(touch))
    expect numbered.is_sorted() and Set.of(numbered).size == numbered.size
  }
}

// The least work with which a search finishes, or none if its limit isn't enough.
fn work_to_finish(method: Method, limits: Limits) -> Int? {
  works = List.filled_by(limits.work, at => at + 1)
  works.get(works.partition_point(work => {
    search_alone(method, Limits { ..limits, work }).coverage is not :complete
  }))
}

fn allowing(limits: Limits, most: Int, work: Int) -> Limits {
  Limits { ..limits, band: Band { ..limits.band, max_disturbances: most }, work }
}

// What the first search and the looks found, and the allowances whose looks finished.
data Looked { touches: List<Scored>, finished: List<Int> }

// A slow model of looking again, which keeps every touch that each search finds.
fn with_looks(method: Method, limits: Limits) -> Looked {
  var found = Set.of(search_alone(method, limits).touches), finished = List<Int>()
  if search_alone(method, limits).coverage is not :complete
      and not limits.band.learners.is_empty() {
    var work: Int = limits.work
    for most in 0..(limits.band.max_disturbances else Int.max_value()) {
      look = allowing(limits, most, work)
      touches = search_alone(method, look).touches
      found.extend(touches)
      needed = work_to_finish(method, look)
      if needed is not none { finished.push(most) }
      work -= needed else work
      if not touches.is_empty() or work == 0 { break }
    }
  }

  Looked { touches: found.keys().sorted(), finished }
}

// A model of the tries: the most parts in which one of them finds touches, and those touches.
fn found_by_tries(method: Method, limits: Limits) -> (Int, List<Scored>)? {
  if limits.work < 5 or search_alone(method, limits).coverage is :complete { return none }
  if not with_looks(method, limits).touches.is_empty() { return none }

  numbers: List<Int> = match limits.band.conductor.parts else 1 {
    1 => [6, 5, 4, 3, 2]
    2 => [6, 4]
    3 => [6]
    else => []
  }

  for parts in numbers {
    var narrowed = limits
    narrowed.band.conductor.parts = parts
    narrowed.work = limits.work / 5
    touches = search_alone(method, narrowed).touches
    if not touches.is_empty() { return (parts, touches.sorted()) }
  }

  none
}

fn expect_census_matches_model(method: Method, limits: Limits) {
  census = Census(method, limits)
  tried = found_by_tries(method, limits)
  looked = with_looks(method, limits)
  expected = if tried is some((_, touches)) { touches } else { looked.touches }
  expect numbered_touches(census) == expected
  expect census.total() == Figure(expected.size, census.coverage is :complete)
  expect census.only_in_parts() == tried?.0
  expect expected.all(touch => census.score_of(touch.calling) == touch.score)
  expect census.coverage == search_alone(method, limits).coverage

  kinder_allowances = List.filled_by(expected.first()?.score.disturbances else 0, most => most)
  is_in_doubt = census.coverage is not :complete
    and not kinder_allowances.all(most => looked.finished.has(most))
  expect report.warning(census).contains("fewer disturbing calls") == is_in_doubt
}

// Several learners and a narrow range of lengths make it likely that no touch is undisturbed.
fn any_limits(edit rng: random.Rng) -> Limits {
  band = Band {
    learners: List.filled_by(rng.below(4), _ => 2 + rng.below(4)),
    max_calls: if rng.below(4) == 0 { rng.below(12) } else { none },
    max_disturbances: if rng.below(3) == 0 { rng.below(8) } else { none },
  }

  min_length = 1 + rng.below(240)
  Limits { min_length, max_length: min_length + rng.below(36), band, work: 1 + rng.below(4000) }
}

test "a census has just what the first search, the looks and the tries find, in order" (seed: u64) {
  set_time_limit(120s)
  var rng = random.new(seed)
  method = each(samples.grandsire_doubles(), samples.stedman_doubles(), samples.plain_bob_minor())
  for _ in 0..4 { expect_census_matches_model(method, any_limits(edit rng)) }
}

// These ask for long touches, with so little work that the first search seldom finds one.
test "a search that finds nothing has the touches of the first try that finds any" (seed: u64) {
  set_time_limit(120s)
  var rng = random.new(seed)
  method = each(samples.original_doubles(), Method.parse(5, "5.1", ["bob=125"]))
  conductor = Conductor {
    parts: if rng.below(2) == 0 { 1 + rng.below(4) } else { none },
    observed: 1 + rng.below(5),
    call_at: if rng.below(3) == 0 { List.filled_by(8, _ => 1 + rng.below(5)) } else { [] },
  }

  band = Band {
    learners: List.filled_by(rng.below(2), _ => 1 + rng.below(5)),
    max_calls: if rng.below(4) == 0 { 10 + rng.below(30) } else { none },
    max_disturbances: if rng.below(4) == 0 { rng.below(20) } else { none },
    conductor,
  }

  min_length = 48 + rng.below(64)
  max_length = min_length + rng.below(12)
  expect_census_matches_model(method, Limits {
    min_length,
    max_length,
    band,
    work: 1 + rng.below(1200),
  })
}

test "the tries go from six parts down to two" {
  set_time_limit(120s)
  other = Method.parse(5, "5.1", ["bob=125"])
  (method, length, work, parts) = each(
    (other, 48, 200, 6),
    (other, 50, 300, 5),
    (samples.original_doubles(), 56, 300, 4),
    (other, 72, 400, 3),
    (samples.original_doubles(), 56, 200, 2),
  )
  limits = Limits { min_length: length, max_length: length, work }
  expect found_by_tries(method, limits)?.0 == parts

  // It matters just where each try stops.
  for near in work - 20..=work + 20 {
    expect_census_matches_model(method, Limits { ..limits, work: near })
  }
}

type Leads = Int where 9 <= it <= 14

test "touch 1 is the very best, given just enough work for the looks to reach it" (
  bell: Bell,
  other_bell: Bell,
  leads: Leads,
) {
  set_time_limit(120s)
  method = samples.plain_bob_minor()
  band = Band { learners: [bell, other_bell] }
  limits = Limits { min_length: 12 * leads, max_length: 12 * leads, band, work: all }
  best = fetch(Census(method, limits), 1, 1)

  var work = 0
  for most in 0..=(best.first()?.score.disturbances else 0) {
    work += work_to_finish(method, allowing(limits, most, 1_000_000)) else panic("they're short")
  }

  expect fetch(Census(method, Limits { ..limits, work }), 1, 1) == best
}

// Some of these limits end the work just as a look finishes, and others just before it would.
test "at every work limit, touch 1 is the kindest unless the warning says otherwise" {
  set_time_limit(120s)
  method = samples.grandsire_doubles()
  band = Band { learners: [3], max_disturbances: each(none, 5) }
  var has_missed_best = false
  for length in [60, 80, 120] {
    limits = Limits { min_length: length, max_length: length, band, work: all }
    [best] = fetch(Census(method, limits), 1, 1) else panic("there are such touches")
    for work in 1..=180 {
      expect_census_matches_model(method, Limits { ..limits, work })
      census = Census(method, Limits { ..limits, work })
      [first] = fetch(census, 1, 1) else continue
      if first.score.disturbances > best.score.disturbances {
        has_missed_best = true
        expect report.warning(census).contains("fewer disturbing calls")
      }
    }
  }

  expect has_missed_best
}

test "the looks keep to the conductor's parts and positions" {
  set_time_limit(120s)
  method = samples.plain_bob_minor()
  conductor = each(
    Conductor { parts: 2 },
    Conductor { observed: 6, call_at: [4, 5, 6] },
    Conductor { parts: 2, observed: 6, call_at: [2, 4, 5, 6] },
  )
  band = Band { learners: [2, 3], conductor }
  limits = Limits { min_length: 240, max_length: 240, band, work: all }
  suitable = Set.of(search_alone(method, limits).touches)

  var has_looked = false
  for work in [30, 100, 300, 1000, 3000] {
    limited = Limits { ..limits, work }
    expect numbered_touches(Census(method, limited)).all(touch => suitable.has(touch))
    expect_census_matches_model(method, limited)
    looked = with_looks(method, limited).touches
    if looked.size > search_alone(method, limited).touches.size { has_looked = true }
  }

  expect has_looked
}

test "at every work limit, a calling has a score just if its touch has a number" {
  method = samples.stedman_doubles()
  band = Band { learners: each([], [2], [2, 3]) }
  limits = Limits { min_length: each(1, 100), max_length: 120, band }
  touches = fetch(Census(method, limits), 1, all)
  for work in 1..=600 by 13 {
    census = Census(method, Limits { ..limits, work })
    numbered = Map.of(fetch(census, 1, all), entry => (entry.calling, entry.score))
    for touch in touches {
      expect census.score_of(touch.calling) == numbered.get(touch.calling)
    }
  }
}

// With these learners, touches are visited far out of order, and the first comes from a look.
fn looked_for() -> Census {
  limits = Limits { min_length: 108, max_length: 108, band: Band { learners: [3, 4] }, work: 1000 }
  census = Census(samples.plain_bob_minor(), limits)
  expect census.further.source?.kind == :look
  census
}

test "a page of the touches that pass a test is that page of them all" {
  census = if each(false, true) { looked_for() } else { grandsire(each(300, all)) }
  entries = fetch(census, 1, all)
  every_nth = each(1, 3, 1000)
  passing = entries.filter(entry => entry.number % every_nth == 0)
  callings = Set.of(passing.map(entry => entry.calling))
  for first in 1..=entries.size + 1 {
    for most in [1, 4, all] {
      expect fetch(census, first, most, (_, calling) => callings.has(calling))
        == passing.filter(entry => entry.number >= first).first_items(most)
    }
  }

  expect fetch(census, all, all, (_, _) => true) == []
}

test "a page stops testing touches once it has the lowest numbers" {
  census = grandsire(all)
  var tested = 0
  page = fetch(census, 1, 2, (_, _) => {
    tested += 1
    true
  })

  expect page == fetch(census, 1, 2) and tested == 2
}
