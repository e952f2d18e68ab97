// A slow model of the looks and the tries, written from the rules. It runs each search by itself
// and keeps every touch, and calls nothing in looks.stet or tries.stet.
import ./band { Band }
import ./census { Census }
import ./figure { Figure }
import ./limits { Limits }
import ./method { Method }
import ./report
import ./searches { Scored, numbered_touches, search_alone }

// The least work with which a search finishes, or none if its limit isn't enough.
pub fn work_to_finish(method: Method, limits: Limits) -> Int? {
  works = List.filled_by(limits.work, at => at + 1)
  works.get(works.partition_point(work => {
    search_alone(method, Limits { ..limits, work }).coverage is not :complete
  }))
}

pub fn allowing(limits: Limits, most: Int, work: Int) -> Limits {
  Limits { ..limits, band: Band { ..limits.band, max_disturbances: most }, work }
}

// What the first search and the looks found, and the allowances whose looks finished.
pub data Looked { touches: List<Scored>, finished: List<Int> }

// A slow model of looking again, which keeps every touch that each search finds.
pub fn with_looks(method: Method, limits: Limits) -> Looked {
  var found = Set.of(search_alone(method, limits).touches), finished = List<Int>()
  if search_alone(method, limits).coverage is not :complete
      and not limits.band.learners.is_empty() {
    var work: Int = limits.work
    for most in 0..(limits.band.max_disturbances else Int.max_value()) {
      look = allowing(limits, most, work)
      touches = search_alone(method, look).touches
      found.extend(touches)
      needed = work_to_finish(method, look)
      if needed is not none { finished.push(most) }
      work -= needed else work
      if not touches.is_empty() or work == 0 { break }
    }
  }

  Looked { touches: found.keys().sorted(), finished }
}

pub data Tried { parts: Int, touches: List<Scored> }

// A model of the tries: the most parts in which one of them finds touches, and those touches.
pub fn found_by_tries(method: Method, limits: Limits) -> Tried? {
  if limits.work < 5 or search_alone(method, limits).coverage is :complete { return none }
  if not with_looks(method, limits).touches.is_empty() { return none }

  numbers: List<Int> = match limits.band.conductor.parts else 1 {
    1 => [6, 5, 4, 3, 2]
    2 => [6, 4]
    3 => [6]
    else => []
  }

  for parts in numbers {
    var tried = limits
    tried.band.conductor.parts = parts
    tried.work = limits.work / 5
    touches = search_alone(method, tried).touches
    if not touches.is_empty() { return Tried { parts, touches: touches.sorted() } }
  }

  none
}

pub fn expect_census_matches_model(method: Method, limits: Limits) {
  census = Census(method, limits)
  tried = found_by_tries(method, limits)
  looked = with_looks(method, limits)
  expected = tried?.touches else looked.touches
  expect numbered_touches(census) == expected
  expect census.total() == Figure(expected.size, census.coverage is :complete)
  expect census.only_in_parts() == tried?.parts
  expect expected.all(touch => census.score_of(touch.calling) == touch.score)
  expect census.coverage == search_alone(method, limits).coverage

  kinder_allowances = List.filled_by(expected.first()?.score.disturbances else 0, most => most)
  is_in_doubt = census.coverage is not :complete
    and not kinder_allowances.all(most => looked.finished.has(most))
  expect report.warning(census).contains("fewer disturbing calls") == is_in_doubt
}
