// Finds touches by a depth-first search of a method's graph.
import ./band { Band }
import ./graph { Graph, Score, first_stop }
import ./method { Method }
import ./row_set { RowSet }
import ./rows { Stage, extent }

pub type Positive = Int where it >= 1, "has to be at least 1"

// This takes a few seconds.
pub const default_work = 200_000_000

// Which touches are wanted, and how hard to look for them.
pub data Limits {
  min_length: Positive = 1,
  max_length: Positive,
  band: Band = Band {},
  work: Positive = default_work,  // How many legs may be tried.
}

// Returns true if a touch with at least this score breaks a limit.
fn Limits.rule_out(self, score: Score) -> Bool {
  score.length > @max_length or not @band.can_manage(score.calls, score.disturbances)
}

pub type Coverage =
  | complete
  // It reached its work limit, but missed no touch shorter than this.
  | cut_short(missing_from: Int)

pub type Search { stage: Stage, graph: Graph, limits: Limits }

pub fn Search.new(method: Method, limits: Limits) -> Search {
  Search { stage: method.stage, graph: Graph.of(method, limits.band), limits }
}

// A pass should cost this many times the one before, so that little work goes on repeating it.
const pass_growth = 3

// Calls `visit` with each touch's score and calling. Every run finds them in the same order.
//
// It makes passes over longer and longer lengths. A single pass could spend all its work on long
// touches that start alike, and miss the short ones.
pub fn Search.run<E>(self, visit: fn(Score, [Int]) fails E) -> Coverage {
  if @limits.min_length > extent(@stage) { return :complete }

  var shortest: Int = @limits.min_length, longest = shortest
  var work_left: Int = @limits.work, last_cost = 0, stride = 0
  loop {
    var pass = Pass { shortest, longest, work_left }
    pass.explore(self, first_stop, Score {}, visit) catch OutOfWork { .. } {
      return :cut_short(shortest)
    }

    next_length = pass.next_length else return :complete
    cost = work_left - pass.work_left
    stride = if cost / pass_growth < last_cost { 2 * stride + 1 } else { stride / 2 }
    (shortest, longest) = (next_length, next_length + stride)
    (work_left, last_cost) = (pass.work_left, cost)
  }
}

// A search for the touches from `shortest` to `longest` changes long.
type Pass {
  shortest: Int,
  longest: Int,
  work_left: Int,
  next_length: Int? = none,  // The least length that a branch which was too long could have had.

  // The start of a touch, which grows and shrinks as the pass goes on.
  calling: List<Int> = [],
  rung: RowSet = RowSet.empty(),
}

type OutOfWork {}

// Each level rings at least one new row, so the recursion is never more than 720 deep.
fn Pass.explore<E>(
  edit self,
  search: Search,
  stop: Int,
  so_far: Score,
  visit: fn(Score, [Int]) fails E,
) {
  for leg in search.graph.legs[stop] {
    if @work_left == 0 { fail OutOfWork {} }
    @work_left -= 1

    least = so_far.plus(search.graph.least_via(leg) else continue)
    if search.limits.rule_out(least) or @rung.overlaps(leg.rows) { continue }
    if least.length > @longest {
      @next_length = min(@next_length else least.length, least.length)
      continue
    }

    score = so_far.plus(leg.score)
    @calling.push(leg.choice)
    if leg.next_stop is some(next) {
      @rung.toggle(leg.rows)
      @explore(search, next, score, visit)
      @rung.toggle(leg.rows)
    } else if score.length >= @shortest {
      visit(score, @calling)
    }

    _ = @calling.pop()
  }
}
