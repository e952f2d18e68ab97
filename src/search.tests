import random
import ./band { Band }
import ./model
import ./samples
import ./searches { Scored, Searched, search_alone }
import ./touch

// The scores of a search that has to be complete, best first.
fn all_scores(method: Method, limits: Limits) -> List<Score> {
  searched = search_alone(method, limits)
  expect searched.coverage == :complete
  searched.touches.map(found => found.score).sorted()
}

fn count_of_length(method: Method, length: Positive) -> Int {
  all_scores(method, Limits { max_length: length }).count(score => score.length == length)
}

test "with no calls, the only touch is the plain course" {
  cambridge = Method.parse(6, "x36x14x12x36x14x56,12", [])
  expect all_scores(cambridge, Limits { max_length: 720 }) == [Score { length: 120 }]
  expect all_scores(cambridge, Limits { max_length: 119 }) == []
}

test "the numbers of extents that ringers know" {
  expect count_of_length(samples.plain_bob_doubles(), 120) == 4
  expect count_of_length(Method.parse(5, "3,1.5.1.5.1", ["bob=3.1"]), 120) == 0
}

fn method_of(pattern: model.Pattern) -> Method {
  Method.parse(pattern.stage, model.written(pattern.lead), pattern.calls.map(call => call.text()))
}

fn expect_model_touches(
  pattern: model.Pattern,
  max_length: Positive,
  min_length: Positive = 1,
  max_calls: Size? = none,
  max_disturbances: Size? = none,
) {
  method = method_of(pattern)
  conductor = Conductor {
    parts: pattern.parts.map(parts => Positive(parts)),
    observed: pattern.observed,
    call_at: pattern.call_at,
  }

  band = Band { learners: pattern.learners, max_calls, max_disturbances, conductor }
  searched = search_alone(method, Limits { min_length, max_length, band })
  found = searched.touches.map(scored => {
    rung = touch.ring(method.stage, method.changes(scored.calling)) else panic("it isn't a touch")
    expect rung.length() == scored.score.length
    (rung.rows.map(row => row.text()), scored.score.calls, scored.score.disturbances)
  })

  wanted = model.touches(pattern, max_length).filter(known => {
    known.rows.size > min_length
      and known.calls() <= (max_calls else Int.max_value())
      and known.disturbances() <= (max_disturbances else Int.max_value())
  })

  expected = wanted.map(known => (known.rows, known.calls(), known.disturbances()))
  expect searched.coverage == :complete and found.sorted() == expected.sorted()
}

test "finds just the touches that the model does, each of them once" (seed: u64) {
  set_time_limit(120s)
  var rng = random.new(seed)
  pattern = model.any_pattern(edit rng)

  // The model's work multiplies at each place where a call may be made.
  calling_points = Set.of(pattern.calls.map(call => call.ends_at)).size
  leads = 3 + rng.below(if calling_points == 3 { 2 } else { 4 })
  max_length = leads * pattern.lead.size + rng.below(pattern.lead.size)
  expect_model_touches(pattern, max_length)
  expect_model_touches(pattern, max_length, min_length: 1 + rng.below(max_length))
  expect_model_touches(pattern, max_length, max_calls: rng.below(6), max_disturbances: rng.below(4))
}

test "finds just the touches in parts that the model does" (seed: u64) {
  set_time_limit(120s)
  var rng = random.new(seed)
  var pattern = model.any_pattern(edit rng)
  max_length = (if pattern.part_ends().size > 2 { 4 } else { 6 }) * pattern.lead.size
  for parts in 1..=6 {
    pattern.parts = parts
    expect_model_touches(pattern, max_length)
  }

  pattern.parts = 1 + rng.below(2)
  expect_model_touches(pattern, max_length, 1 + rng.below(max_length), rng.below(9), rng.below(6))
}

test "agrees with the model on every touch of Grandsire Doubles" {
  lead: List<Text> = ["3", "1", "5", "1", "5", "1", "5", "1", "5", "1"]
  bob = model.Call { name: "bob", changes: ["3", "1"], ends_at: 10 }
  single = model.Call { name: "single", changes: ["3", "123"], ends_at: 10 }
  expect_model_touches(model.Pattern { stage: 5, lead, calls: [bob, single], learners: [3] }, 120)
}

test "agrees with the model on short touches of Plain Bob Minor" {
  lead: List<Text> = ["", "16", "", "16", "", "16", "", "16", "", "16", "", "12"]
  bob = model.Call { name: "bob", changes: ["14"], ends_at: 12 }
  single = model.Call { name: "single", changes: ["1234"], ends_at: 12 }
  expect_model_touches(model.Pattern { stage: 6, lead, calls: [bob, single], learners: [5, 6] }, 96)
}

test "a touch that two calls would both bring round is counted once" {
  // The bob and the single start alike, and rounds can come up before they differ.
  bob = model.Call { name: "bob", changes: ["3", "1"], ends_at: 2 }
  single = model.Call { name: "single", changes: ["3", "123"], ends_at: 2 }
  expect_model_touches(model.Pattern { stage: 5, lead: ["5", "1"], calls: [bob, single] }, 20)

  method = Method.parse(5, "5.1", ["bob=3.1", "single=3.123"])
  expect all_scores(method, Limits { max_length: 20 }).size == 301
}

// Made-up methods seldom have two calls that start alike, so this tries a small world in full.
test "agrees with the model on every two calls that replace a whole lead of two changes" {
  changes: List<Text> = ["1", "5", "125", "345"]  // The last three come round, in any order.
  leads = changes.flat_map(first => changes.map(second => List<Text>() + [first, second]))
  for first in leads {
    for second in leads {
      if Set.of([["5", "345"], first, second]).size < 3 { continue }
      bob = model.Call { name: "bob", changes: first, ends_at: 2 }
      single = model.Call { name: "single", changes: second, ends_at: 2 }
      expect_model_touches(model.Pattern { stage: 5, lead: ["5", "345"], calls: [bob, single] }, 9)
    }
  }
}

test "if two calls would come round before they differ, the first one's position decides" {
  bob = model.Call { name: "bob", changes: ["3", "1"], ends_at: 2 }
  single = model.Call { name: "single", changes: ["3", "123"], ends_at: 2 }
  pattern = model.Pattern {
    stage: 5,
    lead: ["5", "1"],
    calls: each([bob, single], [single, bob]),
    observed: 3,
    call_at: each([1, 2, 4, 5], [1, 3, 4, 5]),
  }

  expect_model_touches(pattern, 16)
}

test "at every work limit, a search finds some of the touches, and says which may be missing" {
  method = samples.plain_bob_doubles()
  all = search_alone(method, Limits { max_length: 120 }).touches

  var coverages = List<Coverage>()
  for work in 1..=2000 {
    Searched { touches: found, coverage, .. } =
      search_alone(method, Limits { max_length: 120, work })
    expect found == all.first_items(found.size)
    match coverage {
      :complete => expect found == all
      :cut_short(frontier) =>
        expect all[found.size..].all(missed => missed.score.length >= frontier.shortest)
    }

    coverages.push(coverage)
  }

  expect coverages[0] != :complete and coverages.last() == :complete
}

test "a search that's far too large still finds all the short touches" {
  method = samples.plain_bob_minor()
  Searched { touches: found, coverage, .. } =
    search_alone(method, Limits { max_length: 720, work: 100_000 })
  expect coverage is :cut_short(frontier) and frontier.shortest > 96
  expect found.map(touch => touch.score).filter(score => score.length <= 96).sorted()
    == all_scores(method, Limits { max_length: 96 })
}

type MinorLength = Int where 1 <= it <= 720

// Each of these has extents, so there's a touch to find above any minimum.
test "a search that's far too large finds touches, whatever their minimum" (shortest: MinorLength) {
  method = each(
    samples.plain_bob_minor(),
    Method.parse(6, "x36x14x12x36x14x56,12", ["bob=14", "single=1234"]),
    Method.parse(6, "34x34.16x12x16x12x16,16", ["bob=14", "single=1456"]),
  )
  found =
    search_alone(method, Limits { min_length: shortest, max_length: 720, work: 50_000 }).touches
  expect not found.is_empty()
}

test "a search that needs just the work that it's allowed is complete" {
  plain_course = Method.parse(5, "5.1.5.1.5,125", [])
  limits = Limits { min_length: 40, max_length: 40 }
  expect search_alone(plain_course, Limits { ..limits, work: 4 }).coverage == :complete
  expect search_alone(plain_course, Limits { ..limits, work: 3 }).coverage != :complete
}

test "no search is needed to know that no touch is longer than the extent" {
  limits = Limits { min_length: 721, max_length: 1260, work: 1 }
  expect all_scores(samples.plain_bob_minor(), limits) == []
  expect all_scores(samples.grandsire_doubles(), Limits { ..limits, min_length: 121 }) == []
  expect all_scores(samples.grandsire_doubles(), Limits { min_length: 120, max_length: 1260 }).size
    == 10
}

test "no search is needed to know that no touch has more rows than are in reach" (seed: u64) {
  set_time_limit(120s)
  var rng = random.new(seed)
  var pattern = model.any_pattern(edit rng)
  pattern.calls.truncate(rng.below(4))  // With fewer calls, it's likelier to leave some rows out.
  conductor = Conductor {
    parts: if rng.below(3) == 0 { 1 + rng.below(3) } else { none },
    observed: 1 + rng.below(pattern.stage),
    call_at: List.filled_by(rng.below(3), _ => 1 + rng.below(pattern.stage)),
  }

  band = Band { learners: pattern.learners, conductor }
  limits = Limits { min_length: pattern.rows_in_reach() + 1, max_length: 1000, band, work: 1 }
  expect all_scores(method_of(pattern), limits) == []
}

fn in_parts(limits: Limits, parts: Positive) -> Limits {
  Limits { ..limits, band: Band { ..limits.band, conductor: Conductor { parts } } }
}

fn sift(method: Method, found: [Scored], parts: Int) -> List<Scored> {
  found.filter(touch => {
    Scored { score, calling } = touch
    part = calling[..calling.size / parts]
    score.length % (parts * method.lead_size()) == 0
      and calling == List.filled(parts, 0).flat_map(_ => copy part)
  })
}

// These are longer than the model can reach, so that parts of several lengths are in play at once.
test "a search in parts finds what sifting a full search would, with no more calls than allowed" {
  set_time_limit(120s)
  (method, max_length) = each(
    (samples.plain_bob_minor(), 180),
    (samples.grandsire_doubles(), 120),
    (samples.stedman_doubles(), 120),
    (Method.parse(6, "x16", ["bob=14"]), 36),
  )
  band = Band { learners: [2], max_calls: each(none, 6), max_disturbances: each(none, 3) }
  limits = Limits { min_length: each(1, 25), max_length, band }
  all = search_alone(method, limits).touches
  for parts in 1..=7 {
    Searched { touches: found, coverage, .. } = search_alone(method, in_parts(limits, parts))
    expect coverage == :complete and found.sorted() == sift(method, all, parts).sorted()
  }
}

test "at every work limit, a search in parts warns of the length of the whole touch" {
  method = samples.grandsire_doubles()
  limits = in_parts(Limits { max_length: 120 }, each(1, 2, 3))
  all = search_alone(method, limits).touches
  for work in 1..=1000 by 7 {
    Searched { touches: found, coverage, .. } = search_alone(method, Limits { ..limits, work })
    expect found.all(touch => all.has(touch))
    missing = all.filter(touch => not found.has(touch))
    match coverage {
      :complete => expect missing.is_empty()
      :cut_short(frontier) => expect missing.all(missed => missed.score.length >= frontier.shortest)
    }
  }
}

test "parts narrow the search itself, even if there's only one" {
  method = samples.plain_bob_minor()
  limits = Limits { min_length: 144, max_length: 144 }
  expect search_alone(method, in_parts(limits, 1)).work_done
    < search_alone(method, limits).work_done
  expect search_alone(method, in_parts(limits, 2)).work_done
    < search_alone(method, limits).work_done / 10
}

test "a maximum length beyond the extent doesn't lengthen the parts that are tried" {
  method = samples.plain_bob_minor()
  expect search_alone(method, in_parts(Limits { max_length: 5040 }, 6)).work_done
    == search_alone(method, in_parts(Limits { max_length: 720 }, 6)).work_done
}

test "no touch has more parts than there are rows" {
  limits = in_parts(Limits { max_length: Int.max_value() }, each(721, Int.max_value()))
  expect all_scores(samples.plain_bob_minor(), limits) == []
}

// Every calling of up to `most` choices, with one choice more than any of the samples has.
fn all_callings(most: Int) -> List<List<Int>> {
  if most == 0 { return [[]] }
  shorter = all_callings(most - 1)
  [List<Int>()] + shorter.flat_map(start => List.filled_by(4, choice => start + [choice]))
}

test "a calling has a score just if a complete search finds it" {
  (method, max_length) =
    each((samples.grandsire_doubles(), 59), (Method.parse(5, "5.1", ["bob=3"]), 12))
  band = each(
    Band {},
    Band { learners: [3], max_calls: 4, max_disturbances: 2 },
    Band { conductor: Conductor { parts: 2 } },
    Band { conductor: Conductor { observed: 3, call_at: [2, 5] } },
  )
  limits = Limits { min_length: each(1, 11), max_length, band }
  found = search_alone(method, limits).touches
  scored = Map.of(found, touch => (touch.calling, touch.score))
  search = Search(method, limits)
  for calling in all_callings(6) { expect search.score_of(calling) == scored.get(calling) }
}
