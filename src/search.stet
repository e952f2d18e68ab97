// Finds touches by a depth-first search of a method's graph.
part proofs/search

import ./conductor { Conductor }
import ./definition {
  is_called_in_place, is_in_parts, is_in_place, parts_ring_in_full, begins_with, calls_in,
  choice_rows, comes_before, disturbances_in, goes_on_from, has_no_repeat, has_score, is_calling,
  is_touch, is_wanted, length_of, row_reached, rows_of, section_after, start_of_calling,
}
import ./graph { Graph, Leg, first_stop, needs_leg }
import ./limits { Limits }
import ./method { Method, is_earlier }
import ./numbers { Positive }
import ./parts { Parts }
import ./row_set { RowSet, has_room_for, number_is_in_range, number_of, numbers_differ }
import ./rows { Row, is_rounds }
import ./schedule { Schedule }
import ./score { Score }
import ./tally { Found, Tally }

pub data Outcome { tally: Tally, coverage: Coverage, work_left: Int }

// How far a search got. It's cut short if it reaches its work limit.
pub type Coverage = complete | cut_short(Frontier)

// Where a search ran out of work: in its pass over these lengths, just before it would have tried
// the last leg of this calling. So it missed no touch that's shorter than `shortest`.
pub data Frontier { shortest: Int, longest: Int, calling: List<Int> }

fn Frontier.is_past(self, length: Int, touch: [Int]) -> Bool {
  length < @shortest or (length <= @longest and is_earlier(touch, @calling))
}

// Each is a touch within the limits, and has been given its true score.
pub spec fn are_wanted(method: Method, limits: Limits, found: [Found]) -> Bool {
  every touch in found {
    is_wanted(method, limits, touch.calling)
      and has_score(method, limits.band, touch.calling, touch.score)
  }
}

// Every touch within the limits was found, unless the search was cut short before its length.
pub spec fn misses_none(
  method: Method,
  limits: Limits,
  found: [Found],
  coverage: Coverage,
) -> Bool {
  every calling: List<Int> {
    if is_wanted(method, limits, calling) {
      is_among(calling, found)
        or (coverage is :cut_short(end) and length_of(method, calling) >= end.shortest)
    }
  }
}

// Of the touches that have one length, those that were found are the first by their callings.
pub spec fn skips_none(method: Method, limits: Limits, found: [Found]) -> Bool {
  every touch in found {
    every calling: List<Int> {
      if is_wanted(method, limits, calling)
          and length_of(method, calling) == touch.score.length
          and comes_before(calling, touch.calling) {
        is_among(calling, found)
      }
    }
  }
}

// It's a touch within the limits, and a search with this coverage has come to it.
pub spec fn is_reached(method: Method, limits: Limits, coverage: Coverage, touch: [Int]) -> Bool {
  opaque

  length = length_of(method, touch)
  is_wanted(method, limits, touch)
    and if coverage is :cut_short(end) {
      length < end.shortest or (length <= end.longest and comes_before(touch, end.calling))
    }
}

pub spec fn Search.is_for(self, method: Method) -> Bool { identical(@graph.method, method) }

pub spec fn Search.reaches(self, coverage: Coverage, touch: [Int]) -> Bool {
  is_reached(@graph.method, @limits, coverage, touch)
}

pub spec fn Search.is_true_score(self, touch: [Int], score: Score) -> Bool {
  has_score(@graph.method, @limits.band, touch, score)
}

pub spec fn Search.scores_truly(self, found: [Found]) -> Bool {
  every touch in found { @is_true_score(touch.calling, touch.score) }
}

pub spec fn is_among(calling: [Int], found: [Found]) -> Bool {
  any touch in found { touch.calling == calling }
}

pub type Search { graph: Graph, parts: Parts?, pub readonly limits: Limits }
  claim identical(@graph.band, @limits.band)
  claim @parts?.count == @limits.band.conductor.parts
  claim if @parts is some(parts) {
    identical(parts.method, @graph.method) and identical(parts.stops, @graph.stops)
  }

pub fn Search.new(method: Method, limits: Limits) -> Search {
  graph = Graph.of(method, limits.band)
  parts = limits.band.conductor.parts.map(count => Parts(count, method, graph))
  Search { graph, parts, limits }
}

// The score of the touch that has this calling, if a run with this coverage found it.
pub fn Search.score_if_found(self, coverage: Coverage, calling: [Int]) -> Score? {
  claim (result is not none) == @reaches(coverage, calling)
  claim if result is some(score) { @is_true_score(calling, score) }

  score = try @score_of(calling)
  if coverage is :cut_short(end) and not end.is_past(score.length, calling) { return none }
  score
}

// The score of the touch that has this calling, or none if that isn't a touch within the limits. It
// takes just the calling's legs, and tests them as a search would.
fn Search.score_of(self, calling: [Int]) -> Score? {
  spec is_findable = is_wanted(@graph.method, @limits, calling)
  claim (result is not none) == is_findable
  claim if result is some(score) { has_score(@graph.method, @limits.band, calling, score) }

  var stop: Int? = first_stop, score = Score {}, rung = RowSet.empty()
  var part_leads = @fewest_part_leads(@limits.min_length)
  for done, choice in calling {
    invariant @has_walked(stop, calling[..done], score, rung) and part_leads >= 1
    invariant if is_findable { (stop is none) == (done == calling.size) }
    invariant if is_findable and @parts is some(parts) { parts.fit(calling, part_leads) }

    from = try stop
    proof has_every_leg(self, from, calling[..done])
    at = try @graph.legs[from].find_where(leaving => leaving.choice == choice)
    leg = @graph.legs[from][at]
    proof keeps_every_touch(self, from, calling[..done], at, rung)
    if rung.overlaps(leg.rows) { return none }

    longer = score.plus(leg.score)
    proof take_leg(self, from, calling[..done], score, rung, at, longer)
    rung.toggle(leg.rows)
    (stop, score) = (leg.next_stop, longer)
    if @parts is some(parts) {
      (_, part_leads) = try parts.narrow(score, part_leads, calling[..done], leg, score.calls)
    }
  }

  if stop is not none or score.length < @limits.min_length or @limits.rule_out(score) {
    return none
  }

  score
}

// Counts the touches, and calls `visit` with each one's score and calling. It makes passes over
// longer and longer lengths, and every run finds the touches in the same order.
pub fn Search.run<E>(self, visit: fn(Score, [Int]) fails E) -> Outcome {
  claim if succeeds { are_wanted(@graph.method, @limits, result.tally.found) }
  claim if succeeds {
    misses_none(@graph.method, @limits, result.tally.found, result.coverage)
  }

  claim if succeeds { skips_none(@graph.method, @limits, result.tally.found) }
  claim if succeeds {
    every touch: List<Int> {
      is_among(touch, result.tally.found) == @reaches(result.coverage, touch)
    }
  }

  // It tries no more legs than its limit, and is only cut short once it has tried that many.
  claim Graph.least_via.calls.size <= @limits.work except [visit]
  claim if succeeds {
    Graph.least_via.calls.size == @limits.work - result.work_left
  } except [visit]

  claim if succeeds and result.coverage is not :complete { result.work_left == 0 }

  var tally = Tally(), work_left: Int = @limits.work
  if @asks_too_many_rows() { return Outcome { tally, coverage: :complete, work_left } }

  var schedule = Schedule(@limits.min_length)
  loop {
    invariant @limits.min_length <= schedule.shortest
    invariant @has_all_shorter_than(schedule.shortest, tally.found)
    invariant Graph.least_via.calls.size == @limits.work - work_left

    var pass = Pass(schedule, work_left)
    proof has_every_leg(self, first_stop, [])
    part_leads = @fewest_part_leads(pass.shortest)
    pass.explore(self, first_stop, Score {}, part_leads, edit tally, visit) catch Halt(halt) {
      if halt is :out_of_work {
        return Outcome { tally, coverage: :cut_short(pass.frontier()), work_left: 0 }
      }

      schedule.widen(pass.next_length else panic("a pass that's too narrow has left something out"))
      work_left = pass.work_left
      continue
    }

    cost = work_left - pass.work_left
    work_left = pass.work_left
    next_length = pass.next_length else return Outcome { tally, coverage: :complete, work_left }
    schedule.move_on(next_length, cost)
  }
}

// A touch rings no row twice, so there's none if the minimum length is more than the rows in reach.
fn Search.asks_too_many_rows(self) -> Bool {
  claim if result {
    every calling: List<Int> { not is_wanted(@graph.method, @limits, calling) }
  }

  in_reach = @graph.rows_in_reach()
  proof none_is_longer_than_reach(self, in_reach)
  @limits.min_length > in_reach.size()
}

// The fewest leads that a part could have, in a touch of at least this length. If no parts were
// asked for, all that's known is that a part has a lead.
fn Search.fewest_part_leads(self, length: Positive) -> Int { @parts?.leads_to_reach(length) else 1 }

// A search for the touches from `shortest` to `longest` changes long.
type Pass {
  shortest: Int,
  longest: Int,
  work_left: Int,
  halfway: Int,              // What `work_left` is when it has used half.
  next_length: Int? = none,  // The least length that a branch which was too long could have had.

  // The start of a touch, which grows and shrinks as the pass goes on.
  calling: List<Int> = [],
  rung: RowSet = RowSet.empty(),
}

fn Pass.new(schedule: Schedule, work_left: Int) -> Pass {
  Pass { shortest: schedule.shortest, longest: schedule.longest, work_left, halfway: work_left / 2 }
}

fn Pass.frontier(self) -> Frontier {
  Frontier { shortest: @shortest, longest: @longest, calling: @calling }
}

// Why a pass didn't finish.
type Halt =
  | out_of_work
  // It could spend all the work on lengths that no touch has. So if it has used half, and the
  // search has found nothing yet, it makes way for a wider one.
  | too_narrow

// Each level rings at least one new row, so the recursion is never more than 720 deep.
fn Pass.explore<E>(
  edit self,
  search: Search,
  stop: Int,
  so_far: Score,
  part_leads: Int,  // The fewest leads that a part could have.
  edit tally: Tally,
  visit: fn(Score, [Int]) fails E,
) {
  proved require search.has_reached(stop, @calling, so_far)
  spec legs = search.graph.legs[stop]
  proved require @is_in_order(search, tally.found) and @has_rung(search, @calling)
  proved require @has_none_from(@calling, tally.found)
  proved require @has_passed(search, @calling, tally.found)
  proved require search.has_leads_from(part_leads, @calling, @shortest)

  // Even if it's stopped, all that it has added are touches that go on from here.
  claim @is_in_order(search, tally.found) and @follows(old self)
  claim @has_only_added(old @calling, legs, old tally.found, tally.found)

  // A pass is only given up while there's nothing that the next would find again.
  claim if fails Halt.too_narrow { tally.found.is_empty() }

  // Each leg that it tries uses one unit of work.
  claim Graph.least_via.calls.size <= old @work_left except [visit]
  claim Graph.least_via.calls.size == old @work_left - @work_left except [visit]
  claim if fails Halt.out_of_work { @work_left == 0 }

  // If that runs out, it has dealt with the touches before its calling, and added no others.
  claim if fails Halt.out_of_work {
    goes_on_from(@calling, old @calling) and @has_passed(search, @calling, tally.found)
  }

  claim if fails Halt.out_of_work { are_added_before(@calling, old tally.found, tally.found) }

  // If it finishes, it has dealt with every such touch, and is back where it began.
  claim if succeeds { @has_covered(search, old @calling, legs, tally.found) }
  claim if succeeds { @has_rung(search, old @calling) }

  spec calling = @calling
  for at, leg in search.graph.legs[stop] {
    invariant @is_in_order(search, tally.found)
      and @follows(old self)
      and @has_rung(search, calling)
    invariant @has_only_added(calling, legs[..at], old tally.found, tally.found)
    invariant @has_covered(search, calling, legs[..at], tally.found)
    invariant @has_passed(search, calling, tally.found)
    invariant Graph.least_via.calls.size == old @work_left - @work_left

    proof keeps_every_touch(search, stop, calling, at, @rung)
    proof passes_earlier_legs(self, search, stop, at, tally.found)
    if @work_left == 0 {
      @calling.push(leg.choice)  // This leaves the calling at the frontier.
      fail Halt.out_of_work
    }

    if @work_left == @halfway and tally.is_empty() and @next_length is not none {
      fail Halt.too_narrow
    }

    @work_left -= 1

    var least = so_far.plus(search.graph.least_via(leg) else continue), leads = part_leads
    if search.limits.rule_out(least) or @rung.overlaps(leg.rows) { continue }

    score = so_far.plus(leg.score)
    proof take_leg(search, stop, calling, so_far, @rung, at, score)
    if search.parts is some(parts) {
      (least, leads) = parts.narrow(least, leads, @calling, leg, score.calls) else continue
      if search.limits.rule_out(least) { continue }
    }

    if least.length > @longest {
      @next_length = min(@next_length else least.length, least.length)
      continue
    }

    proof passes_earlier_legs(self, search, stop, at, tally.found)
    @calling.push(leg.choice)
    prove @has_none_from(@calling, tally.found)
    if leg.next_stop is some(next) {
      proof has_every_leg(search, next, @calling)
      @rung.toggle(leg.rows)
      @explore(search, next, score, leads, edit tally, visit)
      @rung.toggle(leg.rows)
    } else if score.length >= @shortest {
      tally.add(score, @calling)
      search.hand_over(score, @calling, visit)
    }

    _ = @calling.pop()
  }
}

// Every touch that's found goes through here, whether it's to be counted, listed or shown.
fn Search.hand_over<E>(self, score: Score, calling: [Int], visit: fn(Score, [Int]) fails E) {
  proved require is_wanted(@graph.method, @limits, calling)
  proved require has_score(@graph.method, @limits.band, calling, score)

  visit(score, calling)
}
