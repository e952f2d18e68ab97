import ./rows { Change, Stage, rounds }
import ./samples

const all = Int.max_value()

fn grandsire(work: Positive) -> Census {
  Census(samples.grandsire_doubles(), Limits { max_length: 120, work })
}

test "every touch that's counted has one number, best first, even if the search is cut short" {
  census = grandsire(each(300, 1000, all))
  entries = census.entries(1, all)
  expect entries.size > 1
  expect entries.map(entry => entry.number) == List.filled_by(census.total().number, at => at + 1)
  expect Set.of(entries.map(entry => census.ring(entry).rows)).size == census.total().number
  expect entries.map(entry => entry.score).is_sorted()
  expect census.groups.all(
    group => entries.count(entry => entry.score == group.score) == group.count
  )
}

test "a touch has the same number whichever others are asked for" {
  census = grandsire(each(300, all))
  entries = census.entries(1, all)
  for first in 1..=entries.size + 1 {
    for most in [1, 7] {
      expect census.entries(first, most) == entries[first - 1..].first_items(most)
    }
  }

  expect census.entries(all, all) == []
}

// The places that a bell rings in, from rounds on.
fn path(bell: Int, stage: Stage, changes: [Change]) -> List<Size?> {
  var row = rounds(stage)
  changes.map(change => {
    row = row.after(change)
    row.bells.find(bell)
  })
}

test "first come just those touches in which the learner rings as if there were no calls" {
  method = each(samples.plain_bob_doubles(), samples.grandsire_doubles(), samples.stedman_doubles())
  bell = each(1..=5)
  census = Census(method, Limits { max_length: 120, band: Band { learners: [bell] } })

  var is_undisturbed = List<Bool>()
  for entry in census.entries(1, all) {
    length = entry.score.length
    rung = path(bell, 5, method.changes(entry.calling)[..length])
    uncalled = path(bell, 5, method.changes(entry.calling.map(_ => 0))[..length])
    expect (rung == uncalled) == (entry.score.disturbances == 0)
    is_undisturbed.push(rung == uncalled)
  }

  expect is_undisturbed[0] and is_undisturbed.reversed().is_sorted()
}

type Bell = Int where 1 <= it <= 5
type Length = Int where 1 <= it <= 120
type Work = Int where 1 <= it <= 2000

test "allowing disturbances never loses an undisturbed touch, at any work limit" (
  bell: Bell,
  min_length: Length,
  work: Work,
) {
  method = each(samples.grandsire_doubles(), samples.stedman_doubles(), samples.plain_bob_minor())
  band = Band { learners: [bell], max_disturbances: each(none, 1) }
  limits = Limits { min_length, max_length: 720, band, work }
  entries = Census(method, limits).entries(1, all)
  undisturbed = Census(method, Limits { ..limits, band: Band { ..band, max_disturbances: 0 } })

  callings = Set.of(entries.map(entry => entry.calling))
  expect undisturbed.entries(1, all).all(entry => callings.has(entry.calling))
  expect callings.size == entries.size and entries.map(entry => entry.score).is_sorted()
}

// What one search finds by itself.
fn search_alone(method: Method, limits: Limits) -> List<(Score, List<Int>)> {
  var found = List<(Score, List<Int>)>()
  _ = Search(method, limits).run((score, calling) => found.push((score, calling)))
  found
}

// The limits are close together, since it matters just where each search stops.
test "looking again loses nothing that the first search found, and counts nothing twice" (
  bell: Bell,
  min_length: Length,
) {
  set_time_limit(120s)
  for work in 10..=200 by 10 {
    limits = Limits { min_length, max_length: 120, band: Band { learners: [bell] }, work }
    entries = Census(samples.stedman_doubles(), limits).entries(1, all)
    numbered = entries.map(entry => (entry.score, entry.calling))
    expect search_alone(samples.stedman_doubles(), limits).all(touch => numbered.has(touch))
    expect numbered.is_sorted() and Set.of(numbered).size == numbered.size
  }
}
