// Fetches touches by their numbers. A census only keeps counts, so this runs its searches again.
import ./census { Census }
import ./method { Method }
import ./numbers { Positive }
import ./score { Score }
import ./touch { Touch }

pub data Entry { number: Int, score: Score, calling: List<Int> }

type AllFound {}

// Returns the first `most` touches from number `first` on that pass the test, in order.
//
// Touches aren't found in order of number. So this keeps the lowest so far, and stops once no touch
// that's still to come could take the place of one.
pub fn fetch(
  census: Census,
  first: Positive,
  most: Positive,
  is_listed: fn(Score, [Int]) -> Bool = any_touch,
) -> List<Entry> {
  var numbering = census.numbering(first)
  if numbering.lowest_to_come() is none { return [] }

  var kept = Heap<Entry>()
  var highest = Int.max_value()  // The highest number that could be on the page.
  census.visit_touches((score, calling) => {
    number = numbering.next(score)
    if number < first or number > highest { return }
    if is_listed(score, calling) {
      kept.push(Entry { number, score, calling }, is_later)
      if kept.size > most { kept.pop(is_later) }
      if kept.size == most and kept.peek() is some(latest) { highest = latest.number }
    }

    lowest = numbering.lowest_to_come() else fail AllFound {}
    if lowest > highest { fail AllFound {} }
  }) catch AllFound { .. } {
    var entries = kept.into_list()
    entries.sort_by_int(entry => entry.number)
    return entries
  }

  panic("the second run finds all that the first one did")
}

pub fn any_touch(_score: Score, _calling: [Int]) -> Bool { true }

fn is_later(a: Entry, b: Entry) -> Bool { a.number > b.number }

// Rings a touch from the method's own changes, so that it's checked without trusting the search.
pub fn Entry.ring(self, method: Method) -> Touch {
  rung = touch.ring(method.stage, method.changes(@calling))
    else panic("the search only finds touches that come round without repeating a row")
  if rung.length() != @score.length { panic("the search measures each touch correctly") }
  rung
}
