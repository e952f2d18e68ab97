// Finds touches by a depth-first search of a method's graph.
import ./band { Band }
import ./graph { Graph, RowSet, Score, first_stop }
import ./method { Method }

pub type Positive = Int where it >= 1, "has to be at least 1"

// This takes a few seconds.
pub const default_work = 200_000_000

// Which touches are wanted, and how hard to look for them.
pub data Limits {
  min_length: Positive = 1,
  max_length: Positive,
  band: Band = Band {},
  work: Positive = default_work,  // How many legs may be tried.
}

// Returns true if a touch with at least this score breaks a limit.
fn Limits.rule_out(self, score: Score) -> Bool {
  score.length > @max_length or not @band.can_manage(score.calls, score.disturbances)
}

// Whether a search found every touch, or reached its work limit with legs still to try.
pub type Coverage = complete | cut_short

pub type Search { graph: Graph, limits: Limits }

pub fn Search.new(method: Method, limits: Limits) -> Search {
  Search { graph: Graph.of(method, limits.band), limits }
}

// Calls `visit` with each touch's score and calling. Every run finds them in the same order.
pub fn Search.run<E>(self, visit: fn(Score, [Int]) fails E) -> Coverage {
  var walk = Walk { rung: RowSet.empty(), calling: [], work_left: @limits.work }
  walk.explore(self, first_stop, Score {}, visit) catch OutOfWork { .. } { return :cut_short }
  :complete
}

// The start of a touch, which grows and shrinks as the search goes on.
type Walk { rung: RowSet, calling: List<Int>, work_left: Int }

type OutOfWork {}

// Each level rings at least one new row, so the recursion is never more than 720 deep.
fn Walk.explore<E>(
  edit self,
  search: Search,
  stop: Int,
  so_far: Score,
  visit: fn(Score, [Int]) fails E,
) {
  for leg in search.graph.legs[stop] {
    if @work_left == 0 { fail OutOfWork {} }
    @work_left -= 1

    least = so_far.plus(search.graph.least_via(leg) else continue)
    if search.limits.rule_out(least) or @rung.overlaps(leg.rows) { continue }

    score = so_far.plus(leg.score)
    @calling.push(leg.choice)
    if leg.next_stop is some(next) {
      @rung.toggle(leg.rows)
      @explore(search, next, score, visit)
      @rung.toggle(leg.rows)
    } else if score.length >= search.limits.min_length {
      visit(score, @calling)
    }

    _ = @calling.pop()
  }
}
