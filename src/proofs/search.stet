part of search

// The calling has led to this stop with this score, without coming round or repeating a row.
spec fn Search.has_reached(self, stop: Int, calling: [Int], score: Score) -> Bool {
  method = @graph.method
  0 <= stop < @graph.stops.size
    and @graph.stops[stop].section == calling.size % method.sections.size
    and @graph.stops[stop].row == row_reached(method, calling)
    and is_calling(method, calling)
    and has_no_repeat(rows_of(method, calling))
    and (every row in rows_of(method, calling) { not is_rounds(row) })
    and has_score(method, @limits.band, calling, score)
}

// A leg that has none of the rows so far either reaches its next stop, or finishes a touch.
proof fn take_leg(
  search: Search,
  stop: Int,
  calling: [Int],
  so_far: Score,
  rung: RowSet,
  at: Int,
  score: Score,
) {
  require search.has_reached(stop, calling, so_far), 0 <= at < search.graph.legs[stop].size

  spec method = search.graph.method
  spec leg = search.graph.legs[stop][at]
  spec longer = calling + [leg.choice]

  require rung.is_set_of(rows_of(method, calling)), not rung.overlaps(leg.rows)
  require score == so_far.plus(leg.score)

  claim has_score(method, search.limits.band, longer, score)
  claim if leg.next_stop is some(next) {
    search.has_reached(next, longer, score)
  } else {
    is_touch(method, longer)
  }

  claim every number: Int {
    (rung.has(number) != leg.rows.has(number))
      == any row in rows_of(method, longer) { not is_rounds(row) and number_of(row) == number }
  }

  section = section_after(method, calling)
  start = row_reached(method, calling)
  before = rows_of(method, calling)
  added = choice_rows(section, leg.choice, start)
  prove needs_leg(section, leg.choice, start)
    and leg.is_rung_from(search.limits.band, section, start)
  prove leg.leads_on(search.graph.stops[stop], method, search.graph.stops)
  prove longer[..calling.size] == calling
  prove rows_of(method, longer) == before + added
  prove row_reached(method, longer) == added[added.size - 1]
  prove every a in before { rung.has(number_of(a)) }
  prove every a in before {
    every b in added { a != b }
  }

  prove has_no_repeat(before + added)
  prove is_calling(method, longer)
  prove longer.size % method.sections.size
    == (calling.size % method.sections.size + 1) % method.sections.size
}

spec fn goes_on_from(calling: [Int], start: [Int]) -> Bool {
  start.size < calling.size and begins_with(calling, start)
}

spec fn begins_with(calling: [Int], start: [Int]) -> Bool {
  start.size <= calling.size and every at, choice in start { calling[at] == choice }
}
