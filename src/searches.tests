// Runs one search and keeps all that it finds, for the tests of every module.
import ./census { Census }
import ./limits { Limits }
import ./method { Method }
import ./page { fetch }
import ./score { Score }
import ./search { Coverage, Search }

pub const all = Int.max_value()

// A touch. These sort in the order that they're numbered.
pub data Scored { score: Score, calling: List<Int> }

pub Scored is Ordered

// The touches are in the order that they were found.
pub data Searched { touches: List<Scored>, coverage: Coverage, work_done: Int }

// What one search finds by itself, with no looks or tries after it.
pub fn search_alone(method: Method, limits: Limits) -> Searched {
  var touches = List<Scored>()
  outcome = Search(method, limits).run((score, calling) => touches.push(Scored { score, calling }))
  Searched { touches, coverage: outcome.coverage, work_done: limits.work - outcome.work_left }
}

// Every touch of a census, in order of number.
pub fn numbered_touches(census: Census) -> List<Scored> {
  fetch(census, 1, all).map(entry => Scored { score: entry.score, calling: entry.calling })
}
