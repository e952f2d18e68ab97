part of search

spec fn Search.is_at(self, stop: Int, calling: [Int]) -> Bool {
  0 <= stop < @graph.stops.size
    and @graph.stops[stop].section == calling.size % @graph.method.sections.size
    and @graph.stops[stop].row == row_reached(@graph.method, calling)
}

// The calling has led to this stop with this score, without coming round or repeating a row.
spec fn Search.has_reached(self, stop: Int, calling: [Int], score: Score) -> Bool {
  method = @graph.method
  @is_at(stop, calling)
    and is_calling(method, calling)
    and has_no_repeat(rows_of(method, calling))
    and (every row in rows_of(method, calling) { not is_rounds(row) })
    and has_score(method, @limits.band, calling, score)
    and is_called_in_place(method, @limits.band.conductor, calling)
}

// A leg that has none of the rows so far either reaches its next stop, or finishes a touch.
proof fn take_leg(
  search: Search,
  stop: Int,
  calling: [Int],
  so_far: Score,
  rung: RowSet,
  at: Int,
  score: Score,
) {
  require search.has_reached(stop, calling, so_far), 0 <= at < search.graph.legs[stop].size

  spec method = search.graph.method
  spec leg = search.graph.legs[stop][at]
  spec longer = calling + [leg.choice]

  require rung.is_set_of(rows_of(method, calling)), not rung.overlaps(leg.rows)
  require score == so_far.plus(leg.score)

  claim has_score(method, search.limits.band, longer, score)
  claim if leg.next_stop is some(next) {
    search.has_reached(next, longer, score)
  } else {
    is_touch(method, longer) and is_called_in_place(method, search.limits.band.conductor, longer)
  }

  claim if search.parts is some(parts) { parts.is_last_leg(leg, longer) }

  claim every number: Int {
    (rung.has(number) != leg.rows.has(number))
      == any row in rows_of(method, longer) { not is_rounds(row) and number_of(row) == number }
  }

  before = rows_of(method, calling)
  added = choice_rows(section_after(method, calling), leg.choice, row_reached(method, calling))
  follow_leg(search, stop, calling, at)
  prove longer[..calling.size] == calling
  prove rows_of(method, longer) == before + added
  no_overlap_no_repeat(rung, before, leg.rows, added)
  prove is_calling(method, longer)
  stays_in_place(method, search.limits.band.conductor, calling, leg.choice)
}

proof fn stays_in_place(method: Method, conductor: Conductor, calling: [Int], choice: Int) {
  require is_called_in_place(method, conductor, calling)
  require is_in_place(
    conductor,
    section_after(method, calling),
    choice,
    row_reached(method, calling),
  )
  claim is_called_in_place(method, conductor, calling + [choice])
}

proof fn no_overlap_no_repeat(rung: RowSet, before: [Row], more: RowSet, added: [Row]) {
  require rung.is_set_of(before), more.is_set_of(added), not rung.overlaps(more)
  require has_no_repeat(before), has_no_repeat(added), every row in before { not is_rounds(row) }
  claim has_no_repeat(before + added)

  prove every a in before {
    every b in added { a != b }
  } by {
    number_is_in_range(a)
    prove rung.has(number_of(a))
  }
}

spec fn Search.has_all_shorter_than(self, length: Int, found: [Found]) -> Bool {
  every calling: List<Int> {
    if is_wanted(@graph.method, @limits, calling) and length_of(@graph.method, calling) < length {
      is_among(calling, found)
    }
  }
}

// What holds of a pass and its finds at every moment. Each find has used up some of the work.
spec fn Pass.is_in_order(self, search: Search, found: [Found]) -> Bool {
  @shortest >= search.limits.min_length
    and 0 <= @work_left <= search.limits.work - found.size
    and are_wanted(search.graph.method, search.limits, found)
    and skips_none(search.graph.method, search.limits, found)
    and if @next_length is some(next) { next > @longest }
}

// It's the same pass later on, when the next one can only have come to start lower.
spec fn Pass.follows(self, before: Pass) -> Bool {
  @shortest == before.shortest
    and @longest == before.longest
    and if before.next_length is some(was) { @next_length is some(next) and next <= was }
}

spec fn Pass.has_rung(self, search: Search, calling: [Int]) -> Bool {
  @calling == calling and @rung.is_set_of(rows_of(search.graph.method, calling))
}

// If the search is in parts, then each touch for this pass that goes on from the calling has at
// least this many leads in its part.
spec fn Search.has_leads_from(self, leads: Int, calling: [Int], shortest: Int) -> Bool {
  if @parts is some(parts) {
    leads >= 1 and every touch: List<Int> {
      if is_wanted(@graph.method, @limits, touch)
          and goes_on_from(touch, calling)
          and length_of(@graph.method, touch) >= shortest {
        parts.fit(touch, leads)
      }
    }
  }
}

// This pass has yet to find a touch that begins with the calling.
spec fn Pass.has_none_from(self, calling: [Int], found: [Found]) -> Bool {
  every touch in found {
    touch.score.length < @shortest or not begins_with(touch.calling, calling)
  }
}

// The touch begins with the calling, and then takes one of these legs.
spec fn takes_one_of(touch: [Int], calling: [Int], legs: [Leg]) -> Bool {
  goes_on_from(touch, calling) and any leg in legs { leg.choice == touch[calling.size] }
}

spec fn Pass.has_only_added(
  self,
  calling: [Int],
  legs: [Leg],
  before: [Found],
  found: [Found],
) -> Bool {
  before.is_prefix_of(found) and every at in before.size..found.size {
    takes_one_of(found[at].calling, calling, legs) and found[at].score.length <= @longest
  }
}

spec fn Pass.has_covered(
  self,
  search: Search,
  calling: [Int],
  legs: [Leg],
  found: [Found],
) -> Bool {
  every touch: List<Int> {
    if is_wanted(search.graph.method, search.limits, touch) and takes_one_of(touch, calling, legs) {
      @accounts_for(search.graph.method, touch, found)
    }
  }
}

// The pass has dealt with every touch that comes before the calling.
spec fn Pass.has_passed(self, search: Search, calling: [Int], found: [Found]) -> Bool {
  every touch: List<Int> {
    if is_wanted(search.graph.method, search.limits, touch) and comes_before(touch, calling) {
      @accounts_for(search.graph.method, touch, found)
    }
  }
}

// A touch that comes before a leg comes before the calling so far, or takes an earlier leg.
proof fn passes_earlier_legs(pass: Pass, search: Search, stop: Int, at: Int, found: [Found]) {
  require search.is_at(stop, pass.calling), 0 <= at < search.graph.legs[stop].size

  spec legs = search.graph.legs[stop]
  spec longer = pass.calling + [legs[at].choice]

  require pass.has_passed(search, pass.calling, found)
  require pass.has_covered(search, pass.calling, legs[..at], found)

  claim pass.has_passed(search, longer, found)

  prove every touch: List<Int> {
    if is_wanted(search.graph.method, search.limits, touch) and comes_before(touch, longer) {
      comes_before(touch, pass.calling) or takes_one_of(touch, pass.calling, legs[..at])
    }
  } by {
    if goes_on_from(touch, pass.calling) { has_leg(search, stop, pass.calling, touch) }
  }
}

// The touch has been found, or was for an earlier pass, or the next pass won't start above it.
spec fn Pass.accounts_for(self, method: Method, touch: [Int], found: [Found]) -> Bool {
  length = length_of(method, touch)
  length < @shortest or is_among(touch, found) or (@next_length is some(next) and next <= length)
}

// The touch takes this leg after the calling, and the least that the graph says is left is no more
// than the touch needs.
spec fn Search.is_on_the_way(self, leg: Leg, calling: [Int], touch: [Int]) -> Bool {
  method = @graph.method
  band = @limits.band
  rest = leg.least_after(@graph.least_left) else return false
  longer = calling + [leg.choice]
  (if leg.next_stop is none { touch == longer } else { goes_on_from(touch, longer) })
    and length_of(method, calling) + leg.score.length + rest.length <= length_of(method, touch)
    and calls_in(calling) + leg.score.calls + rest.calls <= calls_in(touch)
    and disturbances_in(method, band, calling) + leg.score.disturbances + rest.disturbances
      <= disturbances_in(method, band, touch)
}

spec fn needs_leg_after(method: Method, limits: Limits, calling: [Int], choice: Int) -> Bool {
  needs_leg(
    limits.band.conductor,
    section_after(method, calling),
    method.ends_lead(calling.size % method.sections.size),
    choice,
    row_reached(method, calling),
  )
}

// What a touch says about the choice that it makes after one of its starts.
proof fn next_choice(method: Method, limits: Limits, calling: [Int], touch: [Int]) {
  require is_wanted(method, limits, touch), goes_on_from(touch, calling)

  spec longer = calling + [touch[calling.size]]
  spec added =
    choice_rows(section_after(method, calling), touch[calling.size], row_reached(method, calling))
  claim needs_leg_after(method, limits, calling, touch[calling.size])
  claim rows_of(method, longer) == rows_of(method, calling) + added
  claim has_no_repeat(rows_of(method, longer))
  claim if is_rounds(row_reached(method, longer)) {
    touch == longer
  } else {
    goes_on_from(touch, longer)
  }

  start_of_calling(method, touch, calling.size + 1)

  if longer.size < touch.size { start_of_calling(method, touch, longer.size + 1) }
  prove touch[..calling.size] == calling
  prove is_in_place(
    limits.band.conductor,
    section_after(method, calling),
    touch[calling.size],
    row_reached(method, calling),
  )
  if limits.band.conductor.parts is some(parts) {
    parts_ring_in_full(method, touch, parts, calling.size)
  }
}

proof fn has_every_leg(search: Search, stop: Int, calling: [Int]) {
  require search.is_at(stop, calling)
  claim every touch: List<Int> {
    if is_wanted(search.graph.method, search.limits, touch) and goes_on_from(touch, calling) {
      takes_one_of(touch, calling, search.graph.legs[stop])
    }
  } by {
    has_leg(search, stop, calling, touch)
  }
}

proof fn has_leg(search: Search, stop: Int, calling: [Int], touch: [Int]) {
  require search.is_at(stop, calling),
    is_wanted(search.graph.method, search.limits, touch),
    goes_on_from(touch, calling)
  claim any leg in search.graph.legs[stop] { leg.choice == touch[calling.size] }

  next_choice(search.graph.method, search.limits, calling, touch)
}

// A leg adds its choice's rows and score to a calling, and leads to where the calling then is.
proof fn follow_leg(search: Search, stop: Int, calling: [Int], at: Int) {
  require search.is_at(stop, calling), 0 <= at < search.graph.legs[stop].size

  spec method = search.graph.method
  spec band = search.limits.band
  spec leg = search.graph.legs[stop][at]
  spec longer = calling + [leg.choice]
  spec section = section_after(method, calling)
  spec start = row_reached(method, calling)
  claim length_of(method, longer) == length_of(method, calling) + leg.score.length
  claim calls_in(longer) == calls_in(calling) + leg.score.calls
  claim disturbances_in(method, band, longer)
    == disturbances_in(method, band, calling) + leg.score.disturbances
  claim needs_leg_after(method, search.limits, calling, leg.choice)
    and leg.is_rung_from(band, section, start)
  claim (leg.next_stop is none) == is_rounds(row_reached(method, longer))
  claim if leg.next_stop is some(next) { search.is_at(next, longer) }

  added = choice_rows(section, leg.choice, start)
  prove leg.leads_on(search.graph.stops[stop], method, search.graph.stops)
  prove longer[..calling.size] == calling
  prove rows_of(method, longer) == rows_of(method, calling) + added
  prove row_reached(method, longer) == added[added.size - 1]
  prove longer.size % method.sections.size
    == (calling.size % method.sections.size + 1) % method.sections.size
}

// None of the search's reasons to leave a leg loses a touch that takes it.
proof fn keeps_every_touch(search: Search, stop: Int, calling: [Int], at: Int, rung: RowSet) {
  require search.is_at(stop, calling), 0 <= at < search.graph.legs[stop].size
  require rung.is_set_of(rows_of(search.graph.method, calling))

  spec leg = search.graph.legs[stop][at]
  claim every touch: List<Int> {
    if is_wanted(search.graph.method, search.limits, touch)
        and goes_on_from(touch, calling)
        and touch[calling.size] == leg.choice {
      search.is_on_the_way(leg, calling, touch) and not rung.overlaps(leg.rows)
    }
  } by {
    leg_is_on_the_way(search, stop, calling, at, touch)
    leg_is_clear(search, stop, calling, at, rung, touch)
  }
}

proof fn leg_is_on_the_way(search: Search, stop: Int, calling: [Int], at: Int, touch: [Int]) {
  require search.is_at(stop, calling),
    is_wanted(search.graph.method, search.limits, touch),
    goes_on_from(touch, calling)
  require 0 <= at < search.graph.legs[stop].size

  spec leg = search.graph.legs[stop][at]

  require leg.choice == touch[calling.size]
  decreases touch.size - calling.size

  claim search.is_on_the_way(leg, calling, touch)

  longer = calling + [leg.choice]
  next_choice(search.graph.method, search.limits, calling, touch)
  follow_leg(search, stop, calling, at)
  if leg.next_stop is some(next) {
    has_leg(search, next, longer, touch)
    found = search.graph.legs[next].find_where(onward => onward.choice == touch[longer.size])
    if found is some(onward) { leg_is_on_the_way(search, next, longer, onward, touch) }
  }
}

// A touch repeats no row, and no two rows share a bit, so the sets don't overlap.
proof fn leg_is_clear(
  search: Search,
  stop: Int,
  calling: [Int],
  at: Int,
  rung: RowSet,
  touch: [Int],
) {
  require search.is_at(stop, calling),
    is_wanted(search.graph.method, search.limits, touch),
    goes_on_from(touch, calling)
  require 0 <= at < search.graph.legs[stop].size

  spec method = search.graph.method
  spec leg = search.graph.legs[stop][at]

  require leg.choice == touch[calling.size], rung.is_set_of(rows_of(method, calling))

  claim not rung.overlaps(leg.rows)

  before = rows_of(method, calling)
  added = choice_rows(section_after(method, calling), leg.choice, row_reached(method, calling))
  rows = rows_of(method, calling + [leg.choice])
  next_choice(method, search.limits, calling, touch)
  prove leg.rows.is_set_of(added)
  prove every i, a in before {
    every j, b in added { number_of(a) != number_of(b) }
  } by {
    prove rows[i] == a and rows[before.size + j] == b
    numbers_differ(a, b)
  }
}

// A touch rings only rows that are in reach, and none of them twice.
proof fn none_is_longer_than_reach(search: Search, in_reach: RowSet) {
  require search.graph.is_within(in_reach)
  claim every touch: List<Int> {
    if is_wanted(search.graph.method, search.limits, touch) {
      length_of(search.graph.method, touch) <= in_reach.numbers().size
    }
  } by {
    stays_in_reach(search, in_reach, first_stop, [], touch)
    has_room_for(in_reach, rows_of(search.graph.method, touch), search.graph.method.stage)
  }
}

proof fn stays_in_reach(search: Search, in_reach: RowSet, stop: Int, calling: [Int], touch: [Int]) {
  spec method = search.graph.method

  require search.graph.is_within(in_reach), search.is_at(stop, calling)
  require is_wanted(method, search.limits, touch), goes_on_from(touch, calling)
  require every row in rows_of(method, calling) { in_reach.has(number_of(row)) }
  decreases touch.size - calling.size

  claim every row in rows_of(method, touch) { in_reach.has(number_of(row)) }

  has_leg(search, stop, calling, touch)
  if search.graph.legs[stop].find_where(leg => leg.choice == touch[calling.size]) is some(at) {
    leg = search.graph.legs[stop][at]
    longer = calling + [leg.choice]
    added = choice_rows(section_after(method, calling), leg.choice, row_reached(method, calling))
    next_choice(method, search.limits, calling, touch)
    follow_leg(search, stop, calling, at)
    prove leg.rows.is_set_of(added) and leg.rows.is_subset_of(in_reach)
    prove every row in added { in_reach.has(number_of(row)) } by { number_is_in_range(row) }

    if leg.next_stop is some(next) { stays_in_reach(search, in_reach, next, longer, touch) }
  }
}

// The calling has led to this stop with this score and these rows, or with no stop, it's a touch
// that suits the conductor.
spec fn Search.has_walked(self, stop: Int?, calling: [Int], score: Score, rung: RowSet) -> Bool {
  method = @graph.method
  if stop is some(at) {
    @has_reached(at, calling, score) and rung.is_set_of(rows_of(method, calling))
  } else {
    is_touch(method, calling)
      and has_score(method, @limits.band, calling, score)
      and is_called_in_place(method, @limits.band.conductor, calling)
      and if @parts is some(parts) { is_in_parts(method, calling, parts.count) }
  }
}

spec fn are_added_before(calling: [Int], before: [Found], found: [Found]) -> Bool {
  every at in before.size..found.size { comes_before(found[at].calling, calling) }
}
