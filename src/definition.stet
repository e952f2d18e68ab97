// What the brief means by a touch, written for claims to use. None of this is ever run, so it's
// meant to be plain and not fast, and it shares nothing with the graph or the search.
part proofs/definition, proofs/repeating

import ./band { Band }
import ./conductor { Chance, Conductor, Cue }
import ./limits { Limits }
import ./method { Method, Section, plain }
import ./rows { Change, Row, is_one_step, is_rounds, rounds, source_after }
import ./score { Score }

// The calling is a touch that keeps within the limits.
pub spec fn is_wanted(method: Method, limits: Limits, calling: [Int]) -> Bool {
  is_touch(method, calling)
    and limits.min_length <= length_of(method, calling) <= limits.max_length
    and is_at_most(calls_in(calling), limits.band.max_calls)
    and is_at_most(disturbances_in(method, limits.band, calling), limits.band.max_disturbances)
    and is_called_in_place(method, limits.band.conductor, calling)
    and if limits.band.conductor.parts is some(parts) { is_in_parts(method, calling, parts) }
}

pub spec fn is_at_most(count: Int, limit: Int?) -> Bool { count <= (limit else count) }

// The calling comes round, and repeats no row on the way.
pub spec fn is_touch(method: Method, calling: [Int]) -> Bool {
  calling.size > 0
    and is_calling(method, calling)
    and has_no_repeat(rows_of(method, calling))
    and is_rounds(row_reached(method, calling))
}

// It has a choice for each section in turn, and doesn't go on once it has come round.
pub spec fn is_calling(method: Method, calling: [Int]) -> Bool {
  choice = calling.last() else return true
  before = calling[..calling.size - 1]
  start = row_reached(method, before)
  is_calling(method, before)
    and (before.size == 0 or not is_rounds(start))
    and is_first_choice(section_after(method, before), choice, start)
}

// The rows that a calling rings after the opening rounds.
pub spec fn rows_of(method: Method, calling: [Int]) -> [Row] {
  claim every row in result { row.bells.size == method.stage }

  choice = calling.last() else return []
  before = calling[..calling.size - 1]
  rows = rows_of(method, before)
  rows + choice_rows(section_after(method, before), choice, rows.last() else rounds(method.stage))
}

pub spec fn row_reached(method: Method, calling: [Int]) -> Row {
  rows_of(method, calling).last() else rounds(method.stage)
}

pub spec fn section_after(method: Method, calling: [Int]) -> Section {
  method.sections[calling.size % method.sections.size]
}

pub spec fn has_score(method: Method, band: Band, calling: [Int], score: Score) -> Bool {
  score.length == length_of(method, calling)
    and score.calls == calls_in(calling)
    and score.disturbances == disturbances_in(method, band, calling)
}

pub spec fn length_of(method: Method, calling: [Int]) -> Int { rows_of(method, calling).size }

pub spec fn calls_in(calling: [Int]) -> Int { calling.count(choice => choice != plain) }

pub spec fn disturbances_in(method: Method, band: Band, calling: [Int]) -> Int {
  claim 0 <= result <= calling.size

  choice = calling.last() else return 0
  before = calling[..calling.size - 1]
  disturbances_in(method, band, before)
    + Int(disturbs(band, section_after(method, before), choice, row_reached(method, before)))
}

// The row that the first `count` changes lead to.
pub spec fn row_after(start: Row, changes: [Change], count: Int) -> Row {
  claim result.bells.size == start.bells.size

  if count <= 0 { return start }
  before = row_after(start, changes, count - 1)
  change = changes.get(count - 1) else return before
  if change.sources.size == before.bells.size { before.after(change) } else { before }
}

// The rows that the changes lead to, until they run out or rounds comes up.
pub spec fn rows_from(start: Row, changes: [Change]) -> [Row] {
  opaque

  claim min(changes.size, 1) <= result.size <= changes.size
  claim every at, row in result { row == row_after(start, changes, at + 1) }
  claim every at in 0..result.size - 1 { not is_rounds(result[at]) }
  claim result.size == changes.size or is_rounds(result[result.size - 1])

  rows = range_list(0, changes.size).map(at => row_after(start, changes, at + 1))
  if rows.find_where(row => is_rounds(row)) is some(at) { rows[..at + 1] } else { rows }
}

pub spec fn has_no_repeat(rows: [Row]) -> Bool {
  every later in 0..rows.size {
    every earlier in 0..later { rows[earlier] != rows[later] }
  }
}

// The rows that one of a section's choices rings from `start`.
pub spec fn choice_rows(section: Section, choice: Int, start: Row) -> [Row] {
  chosen = section.choices.get(choice) else return []
  rows_from(start, chosen.changes)
}

// If several choices would ring the same rows, only the first of them counts.
pub spec fn is_first_choice(section: Section, choice: Int, start: Row) -> Bool {
  0 <= choice < section.choices.size and every earlier in 0..choice {
    choice_rows(section, earlier, start) != choice_rows(section, choice, start)
  }
}

// In one of the choice's rows, a learner's bell isn't where the plain method would have put it.
pub spec fn disturbs(band: Band, section: Section, choice: Int, start: Row) -> Bool {
  0 <= choice < section.choices.size and any at, row in choice_rows(section, choice, start) {
    moves_learner(band, row, row_after(start, section.choices[plain].changes, at + 1))
  }
}

pub spec fn moves_learner(band: Band, row: Row, plain_row: Row) -> Bool {
  any place, bell in row.bells {
    band.learners.has(bell) and plain_row.bells.get(place) != bell
  }
}

// Every call is at one of the conductor's positions.
pub spec fn is_called_in_place(method: Method, conductor: Conductor, calling: [Int]) -> Bool {
  opaque

  every done, choice in calling {
    before = calling[..done]
    is_in_place(conductor, section_after(method, before), choice, row_reached(method, before))
  }
}

pub spec fn is_in_place(conductor: Conductor, section: Section, choice: Int, start: Row) -> Bool {
  if conductor.observed is some(bell) and not conductor.call_at.is_empty() and choice != plain {
    any place in conductor.call_at { position_of(bell, section, choice, start) == place }
  }
}

// The place, from 1, in which the choice's last change leaves the bell. It's 0 if there's no such
// choice or bell.
pub spec fn position_of(bell: Int, section: Section, choice: Int, start: Row) -> Int {
  opaque

  chosen = section.choices.get(choice) else return 0
  1 + (row_after(start, chosen.changes, chosen.changes.size).bells.find(bell) else -1)
}

// What a conductor who has only the cues does after `before`: the next call, if this is a chance to
// make it and enough have passed, and otherwise nothing.
pub spec fn choice_on_cue(method: Method, bell: Int, cues: [Cue], before: [Int]) -> Int {
  cue = cues.get(calls_in(before)) else return plain
  call = call_after(method, bell, cue.chance, before) else return plain
  if chances_passed(method, bell, cue.chance, before) == cue.passed { call } else { plain }
}

// How often such a call could have been made, since the calling's last call or its start.
pub spec fn chances_passed(method: Method, bell: Int, chance: Chance, calling: [Int]) -> Int {
  if calling.last() != plain { return 0 }
  before = calling[..calling.size - 1]
  chances_passed(method, bell, chance, before)
    + Int(call_after(method, bell, chance, before) is not none)
}

// The call that could be made from `start` with this letter and position, if there is one.
pub spec fn call_for(chance: Chance, bell: Int, section: Section, start: Row) -> Int? {
  opaque

  range_list(0, section.choices.size).find_where(choice => {
    choice != plain
      and section.choices.get(choice)?.letter() == chance.letter
      and position_of(bell, section, choice, start) == chance.position
  })
}

pub spec fn call_after(method: Method, bell: Int, chance: Chance, before: [Int]) -> Int? {
  call_for(chance, bell, section_after(method, before), row_reached(method, before))
}

// The calling is a whole number of leads, rung this many times, and every change of them is rung.
pub spec fn is_in_parts(method: Method, calling: [Int], parts: Int) -> Bool {
  opaque

  leads = leads_in_part(method, calling, parts)
  leads >= 1
    and calling.size == parts * (leads * method.sections.size)
    and length_of(method, calling) == parts * leads * changes_in_lead(method)
    and repeats_after(calling, leads * method.sections.size)
}

pub spec fn leads_in_part(method: Method, calling: [Int], parts: Int) -> Int {
  opaque

  if parts < 1 { 0 } else { calling.size / (parts * method.sections.size) }
}

pub spec fn repeats_after(calling: [Int], size: Int) -> Bool {
  size >= 0 and every at in size..calling.size { calling[at] == calling[at - size] }
}

pub spec fn changes_in_lead(method: Method) -> Int {
  claim result >= 1

  method.sections.sum(section => section.choices[plain].changes.size)
}

// Both come round at the very end of a lead, and moving some whole leads from the start of the
// first calling to its end gives the second.
pub spec fn are_rotations(method: Method, first: [Int], second: [Int]) -> Bool {
  ends_with_lead(method, first) and ends_with_lead(method, second) and any start in 0..first.size {
    start % method.sections.size == 0 and second == rotated(first, start)
  }
}

pub spec fn ends_with_lead(method: Method, calling: [Int]) -> Bool {
  calling.size % method.sections.size == 0
    and length_of(method, calling) % changes_in_lead(method) == 0
}

pub spec fn rotated(calling: [Int], start: Int) -> [Int] {
  if 0 <= start <= calling.size { calling[start..] + calling[..start] } else { calling }
}

// Ringers tell touches apart by their rows, so to count callings is to count no touch twice.
pub proof fn callings_ring_different_rows(method: Method, a: [Int], b: [Int]) {
  require is_touch(method, a), is_touch(method, b)
  claim if rows_of(method, a) == rows_of(method, b) { a == b }

  if rows_of(method, a) == rows_of(method, b) {
    same_rows_same_start(method, a, b, min(a.size, b.size))
    nothing_follows(method, a, b)
    nothing_follows(method, b, a)
  }
}

// No bell moves more than one place between rows, even in a touch that's only counted.
pub proof fn no_bell_jumps(method: Method, calling: [Int]) {
  spec rows = rows_of(method, calling)
  claim every at, row in rows {
    is_one_step(if at == 0 { rounds(method.stage) } else { rows[at - 1] }, row)
  }

  if calling.last() is some(choice) {
    no_bell_jumps(method, calling[..calling.size - 1])
    choice_moves_one_step(method, calling[..calling.size - 1], choice)
  }
}

// The row that the method reaches after this many sections, if no call is ever made.
pub spec fn uncalled_row(method: Method, sections: Int) -> Row {
  claim result.bells.size == method.stage

  if sections <= 0 { return rounds(method.stage) }
  changes = method.sections[(sections - 1) % method.sections.size].choices[plain].changes
  row_after(uncalled_row(method, sections - 1), changes, changes.size)
}

// In each row of each section, the learners are where they'd be if no call had ever been made.
pub proof fn undisturbed_learners_ring_plain(method: Method, band: Band, touch: [Int], done: Int) {
  require is_touch(method, touch), disturbances_in(method, band, touch) == 0, 0 <= done < touch.size

  spec section = section_after(method, touch[..done])
  spec changes = section.choices[plain].changes
  claim every at, row in choice_rows(section, touch[done], row_reached(method, touch[..done])) {
    not moves_learner(band, row, row_after(uncalled_row(method, done), changes, at + 1))
  }

  learners_stay_in_place(method, band, touch, done)
  section_stays_plain(method, band, touch, done)
}
