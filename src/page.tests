import ./band { Band }
import ./figure { Figure }
import ./limits { Limits }
import ./samples
import ./searches { all, numbered_touches, search_alone }

fn grandsire(work: Positive) -> Census {
  Census(samples.grandsire_doubles(), Limits { max_length: 120, work })
}

test "every touch that's counted has one number, best first, even if the search is cut short" {
  census = grandsire(each(300, 1000, all))
  entries = fetch(census, 1, all)
  is_exact = census.coverage is :complete
  expect entries.size > 1 and census.total() == Figure(entries.size, is_exact)
  expect entries.map(entry => entry.number) == List.filled_by(entries.size, at => at + 1)
  expect Set.of(entries.map(entry => entry.ring(census.method).rows)).size == entries.size
  expect entries.map(entry => entry.score).is_sorted()
  for score in census.scores() {
    expect census.count(other => other == score)
      == Figure(entries.count(entry => entry.score == score), is_exact)
  }
}

test "a touch has the same number whichever others are asked for" {
  census = grandsire(each(300, all))
  entries = fetch(census, 1, all)
  for first in 1..=entries.size + 1 {
    for most in [1, 7] {
      expect fetch(census, first, most) == entries[first - 1..].first_items(most)
    }
  }

  expect fetch(census, all, all) == []
}

// With these learners, touches are visited far out of order, and the first comes from a look.
fn looked_for() -> Census {
  limits = Limits { min_length: 108, max_length: 108, band: Band { learners: [3, 4] }, work: 1000 }
  census = Census(samples.plain_bob_minor(), limits)
  expect not search_alone(census.method, limits).touches.has(numbered_touches(census)[0])
  census
}

test "a page of the touches that pass a test is that page of them all" {
  census = if each(false, true) { looked_for() } else { grandsire(each(300, all)) }
  entries = fetch(census, 1, all)
  every_nth = each(1, 3, 1000)
  passing = entries.filter(entry => entry.number % every_nth == 0)
  callings = Set.of(passing.map(entry => entry.calling))
  for first in 1..=entries.size + 1 {
    for most in [1, 4, all] {
      expect fetch(census, first, most, (_, calling) => callings.has(calling))
        == passing.filter(entry => entry.number >= first).first_items(most)
    }
  }

  expect fetch(census, all, all, (_, _) => true) == []
}

test "a page stops testing touches once it has the lowest numbers" {
  census = grandsire(all)
  var tested = 0
  page = fetch(census, 1, 2, (_, _) => {
    tested += 1
    true
  })

  expect page == fetch(census, 1, 2) and tested == 2
}
