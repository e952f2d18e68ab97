import ./samples

const all = Int.max_value()

fn grandsire(work: Positive) -> Census {
  Census(samples.grandsire_doubles(), Limits { max_length: 120, work })
}

test "every touch that's counted has one number, best first, even if the search is cut short" {
  census = grandsire(each(300, 1000, all))
  entries = census.entries(1, all)
  expect entries.size > 1
  expect entries.map(entry => entry.number) == List.filled_by(census.total(), at => at + 1)
  expect Set.of(entries.map(entry => census.ring(entry).rows)).size == census.total()
  expect entries.map(entry => entry.score).is_sorted()
  expect census.groups.all(
    group => entries.count(entry => entry.score == group.score) == group.count
  )
}

test "a touch has the same number whichever others are asked for" {
  census = grandsire(each(300, all))
  entries = census.entries(1, all)
  for first in 1..=entries.size + 1 {
    for most in [1, 7] {
      expect census.entries(first, most) == entries[first - 1..].first_items(most)
    }
  }

  expect census.entries(all, all) == []
}
