// Every way to go on from every point that a method can reach, worked out once so that the search
// never has to ring a change. A stop is a row at the start of a section, and a leg is one of that
// section's choices, rung from that row.
part proofs/graph

import ./band { Band }
import ./conductor { Conductor }
import ./definition {
  choice_rows, disturbs, has_no_repeat, is_first_choice, is_in_place, row_after, rows_from,
}
import ./method { Method, Section, plain }
import ./row_set { RowSet, number_of, numbers_differ }
import ./rows { Change, Row, Stage, is_rounds, rounds }
import ./score { Score }

// `legs[stop]` has the legs that leave a stop, in the order of their choices.
pub type Graph {
  pub readonly legs: List<List<Leg>>,

  // For each stop, the least that coming round could add to each part of a score, if rows were
  // allowed to repeat. It's none if nothing comes round from there.
  pub readonly least_left: List<Score?>,

  pub readonly stops: List<Stop>,
  pub readonly method: ProofOnly<Method>,
  pub readonly band: ProofOnly<Band>,
}
  claim @stops.size == @legs.size, @stops.size > first_stop
  claim @stops[first_stop].section == 0 and @stops[first_stop].row == rounds(@method.stage)
  claim every at, stop in @stops { are_legs_of(@legs[at], stop, @method, @band, @stops) }
  claim @least_left.size == @legs.size
  claim every at, leaving in @legs { is_least_of(@least_left[at], leaving, @least_left) }

pub data Stop { section: Size, row: Row }

// There's one leg for each choice that needs one, in order, and each leads to the right stop.
pub spec fn are_legs_of(
  legs: [Leg],
  stop: Stop,
  method: Method,
  band: Band,
  stops: [Stop],
) -> Bool {
  section = method.sections.get(stop.section) else return false
  are_legs_up_to(
    section.choices.size,
    legs,
    section,
    method.ends_lead(stop.section),
    stop.row,
    band,
  ) and every leg in legs { leg.leads_on(stop, method, stops) }
}

pub spec fn are_legs_up_to(
  end: Int,
  legs: [Leg],
  section: Section,
  ends_lead: Bool,
  start: Row,
  band: Band,
) -> Bool {
  (every leg in legs {
    leg.choice < end
      and needs_leg(band.conductor, section, ends_lead, leg.choice, start)
      and leg.is_rung_from(band, section, start)
  })
    and (every later in 0..legs.size {
      every earlier in 0..later { legs[earlier].choice < legs[later].choice }
    })
    and every choice in 0..end {
      if needs_leg(band.conductor, section, ends_lead, choice, start) {
        any leg in legs { leg.choice == choice }
      }
    }
}

// The leg's next stop is its last row at the start of the next section, unless that row is rounds.
pub spec fn Leg.leads_on(self, from: Stop, method: Method, stops: [Stop]) -> Bool {
  section = method.sections.get(from.section) else return false
  last_row = choice_rows(section, @choice, from.row).last() else return false
  next = @next_stop else return is_rounds(last_row)
  0 <= next < stops.size
    and not is_rounds(last_row)
    and stops[next].row == last_row
    and stops[next].section == (from.section + 1) % method.sections.size
}

// Rounds, at the start of the lead.
pub const first_stop = 0

pub data Leg {
  choice: Int,
  score: Score,
  rows: RowSet,     // The rows that it rings, apart from rounds.
  next_stop: Int?,  // None if it comes round, which may be before the section ends.
}

pub fn Graph.of(method: Method, band: Band = Band {}) -> Graph {
  claim identical(result.method, method) and identical(result.band, band)

  home = rounds(method.stage)
  var stops: List<Stop> = [Stop { section: 0, row: home }], indexes = Map<Stop, Int>()
  var legs = List<List<Leg>>()
  while legs.size < stops.size {
    invariant legs.size <= stops.size and are_stops(stops, indexes, method)
    invariant every at, leaving in legs { are_legs_of(leaving, stops[at], method, band, stops) }

    spec known = stops
    stop = stops[legs.size]
    section = method.section(stop.section)
    ends_lead = method.ends_lead(stop.section)
    var leaving = List<Leg>()
    for choice in 0..section.choices.size {
      invariant known.is_prefix_of(stops) and are_stops(stops, indexes, method)
      invariant are_legs_up_to(choice, leaving, section, ends_lead, stop.row, band)
      invariant every leg in leaving { leg.leads_on(stop, method, stops) }

      (unlinked, last_row) =
        ring_leg(method.stage, band, section, ends_lead, choice, stop.row) else continue
      var leg = unlinked
      if last_row != home {
        next = Stop { section: (stop.section + 1) % method.sections.size, row: last_row }
        index = indexes.get_or_insert(next, stops.size)
        if index == stops.size { stops.push(next) }
        leg.next_stop = index
      }

      leaving.push(leg)
    }

    legs.push(leaving)
  }

  Graph {
    least_left: find_least_left(legs),
    legs,
    stops,
    method: proof_only(method),
    band: proof_only(band),
  }
}

// Rounds, and every row that some leg rings. No touch has any other.
pub fn Graph.rows_in_reach(self) -> RowSet {
  claim @is_within(result)

  var rows = RowSet.empty()
  _ = rows.add(@stops[first_stop].row)
  for leaving in @legs {
    for leg in leaving { rows.add_all(leg.rows) }
  }

  rows
}

pub spec fn Graph.is_within(self, rows: RowSet) -> Bool {
  rows.has(number_of(rounds(@method.stage))) and every leaving in @legs {
    every leg in leaving { leg.rows.is_subset_of(rows) }
  }
}

// The least that this leg and the rest of a touch could add to each part of its score. Returns none
// if no touch can use the leg. A search asks this of each leg that it tries, so the claims about
// its work count these calls.
pub fn Graph.least_via(self, leg: Leg) -> Score? { leg.least_with(@least_left) }

fn Leg.least_with(self, least_left: [Score?]) -> Score? {
  next = @next_stop else return @score
  @score.plus(try least_left[next])
}

// No leg offers a way round with less of anything than `least`.
pub spec fn is_least_of(least: Score?, legs: [Leg], least_left: [Score?]) -> Bool {
  every leg in legs {
    if leg.least_after(least_left) is some(rest) {
      least is some(score)
        and score.disturbances <= leg.score.disturbances + rest.disturbances
        and score.length <= leg.score.length + rest.length
        and score.calls <= leg.score.calls + rest.calls
    }
  }
}

pub spec fn Leg.least_after(self, least_left: [Score?]) -> Score? {
  next = @next_stop else return Score {}
  if 0 <= next < least_left.size { least_left[next] } else { none }
}

// Works back from the legs that come round, until no stop's score can be lowered.
fn find_least_left(legs: [List<Leg>]) -> List<Score?> {
  claim result.size == legs.size
  claim every at, leaving in legs { is_least_of(result[at], leaving, result) }

  var least_left: List<Score?> = List.filled(legs.size, none), is_settled = false
  while not is_settled {
    is_settled = true
    for stop in reverse 0..legs.size {
      invariant if is_settled {
        every at in stop..legs.size { is_least_of(least_left[at], legs[at], least_left) }
      }

      var least = least_left[stop]
      for done, leg in legs[stop] {
        invariant is_least_of(least, legs[stop][..done], least_left)

        via = leg.least_with(least_left) else continue
        least = via.least_of_each(least else via)
      }

      if least != least_left[stop] { is_settled = false }
      least_left[stop] = least
    }
  }

  least_left
}

// Some touch that suits the conductor might make this choice from this row.
pub spec fn needs_leg(
  conductor: Conductor,
  section: Section,
  ends_lead: Bool,
  choice: Int,
  start: Row,
) -> Bool {
  rows = choice_rows(section, choice, start)
  is_first_choice(section, choice, start)
    and has_no_repeat(rows)
    and is_in_place(conductor, section, choice, start)
    and if conductor.parts is not none and is_rounds(rows.last() else start) {
      ends_lead and rows.size == section.choices[plain].changes.size
    }
}

// The leg has the rows and the score of its choice, rung from `start`.
pub spec fn Leg.is_rung_from(self, band: Band, section: Section, start: Row) -> Bool {
  rows = choice_rows(section, @choice, start)
  @rows.is_set_of(rows)
    and @score.length == rows.size
    and @score.calls == Int(@choice != plain)
    and @score.disturbances == Int(disturbs(band, section, @choice, start))
}

// Returns the leg, with no next stop yet, and its last row. Returns none if no touch needs it.
fn ring_leg(
  stage: Stage,
  band: Band,
  section: Section,
  ends_lead: Bool,
  choice: Int,
  start: Row,
) -> (Leg, Row)? {
  proved require section.fits(stage), start.bells.size == stage, 0 <= choice < section.choices.size
  spec rung = choice_rows(section, choice, start)
  claim (result is not none) == needs_leg(band.conductor, section, ends_lead, choice, start)
  claim if result is some((leg, last_row)) {
    leg.choice == choice
      and leg.next_stop is none
      and leg.is_rung_from(band, section, start)
      and rung.last() == last_row
  }

  if not band.conductor.will_choose(section, choice, start) { return none }

  home = rounds(stage)
  changes = section.choices[choice].changes
  var row = start, rows = RowSet.empty(), length = 0
  for done, change in changes {
    invariant length == done and length <= rung.size and row == row_after(start, changes, length)
    invariant rows.is_set_of(rung[..length]) and has_no_repeat(rung[..length])

    row = row.after(change)
    length += 1
    prove length <= rung.size and row == rung[length - 1]
    prove every at in 0..length {
      if number_of(rung[at]) == number_of(row) { rung[at] == row }
    } by {
      numbers_differ(rung[at], row)
    }

    if row == home { break }
    if not rows.add(row) { return none }
  }

  // A touch in parts only comes round at the very end of a lead.
  is_lead_end = ends_lead and length == changes.size
  if row == home and not is_lead_end and band.conductor.parts is not none { return none }

  prove every other in 0..choice {
    (section.choices[other].changes[..length] == changes[..length])
      == (choice_rows(section, other, start) == rung)
  } by {
    same_changes_same_rows(start, section.choices[other].changes, changes)
  }

  // If it comes round before it parts from an earlier choice, both would give the same touch.
  if section.choices[..choice].any(other => other.changes[..length] == changes[..length]) {
    return none
  }

  is_disturbing = not band.disturbed_by(section, choice, start, length).is_empty()
  score = Score { disturbances: Int(is_disturbing), length, calls: Int(choice != plain) }
  (Leg { choice, score, rows, next_stop: none }, row)
}
