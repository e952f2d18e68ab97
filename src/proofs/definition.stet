part of definition

pub spec fn goes_on_from(calling: [Int], start: [Int]) -> Bool {
  start.size < calling.size and begins_with(calling, start)
}

pub spec fn begins_with(calling: [Int], start: [Int]) -> Bool {
  start.size <= calling.size and every at, choice in start { calling[at] == choice }
}

// Where they first differ, the first calling makes the earlier choice.
pub spec fn comes_before(first: [Int], second: [Int]) -> Bool {
  any at in 0..min(first.size, second.size) {
    begins_with(first, second[..at]) and first[at] < second[at]
  }
}

pub proof fn one_comes_first(method: Method, a: [Int], b: [Int]) {
  require is_touch(method, a), is_touch(method, b)
  claim a == b or comes_before(a, b) or comes_before(b, a)

  start_alike_or_differ(a, b, min(a.size, b.size))
  nothing_follows(method, a, b)
  nothing_follows(method, b, a)
}

proof fn start_alike_or_differ(a: [Int], b: [Int], size: Int) {
  require 0 <= size <= min(a.size, b.size)
  claim a[..size] == b[..size] or comes_before(a, b) or comes_before(b, a)

  if size > 0 { start_alike_or_differ(a, b, size - 1) }
}

pub proof fn start_of_calling(method: Method, calling: [Int], size: Int) {
  require is_calling(method, calling), 0 <= size <= calling.size
  decreases calling.size
  claim is_calling(method, calling[..size])
  claim rows_of(method, calling[..size]).is_prefix_of(rows_of(method, calling))

  if size < calling.size { start_of_calling(method, calling[..calling.size - 1], size) }
}

// Two callings that have the same rows and start alike make the same choice next.
proof fn same_rows_same_start(method: Method, a: [Int], b: [Int], size: Int) {
  require is_calling(method, a), is_calling(method, b), rows_of(method, a) == rows_of(method, b)
  require 0 <= size <= min(a.size, b.size)
  claim a[..size] == b[..size]

  if size > 0 {
    same_rows_same_start(method, a, b, size - 1)
    start_of_calling(method, a, size)
    start_of_calling(method, b, size)
    before = a[..size - 1]
    prove a[..size][..size - 1] == before and b[..size][..size - 1] == before
    section = section_after(method, before)
    start = row_reached(method, before)
    from_a = choice_rows(section, a[size - 1], start)
    from_b = choice_rows(section, b[size - 1], start)
    prove rows_of(method, a[..size]) == rows_of(method, before) + from_a
    prove rows_of(method, b[..size]) == rows_of(method, before) + from_b
    prove is_first_choice(section, a[size - 1], start)
      and is_first_choice(section, b[size - 1], start)
    prove every at, row in from_a { row == rows_of(method, a)[length_of(method, before) + at] }
    prove every at, row in from_b { row == rows_of(method, b)[length_of(method, before) + at] }
    prove every at in 0..min(from_a.size, from_b.size) { from_a[at] == from_b[at] }
    prove from_a.size == from_b.size
    prove from_a == from_b
    prove a[size - 1] == b[size - 1]
  }
}

// A calling can't go on from a touch, which has come round.
pub proof fn nothing_follows(method: Method, touch: [Int], longer: [Int]) {
  require is_touch(method, touch), is_calling(method, longer)
  claim if touch.size < longer.size { longer[..touch.size] != touch }
}

proof fn choice_moves_one_step(method: Method, calling: [Int], choice: Int) {
  spec start = row_reached(method, calling)
  spec rows = choice_rows(section_after(method, calling), choice, start)
  claim every at, row in rows {
    is_one_step(if at == 0 { start } else { rows[at - 1] }, row)
  }
}

proof fn start_is_undisturbed(method: Method, band: Band, calling: [Int], size: Int) {
  require 0 <= size <= calling.size
  decreases calling.size
  claim 0
    <= disturbances_in(method, band, calling[..size])
    <= disturbances_in(method, band, calling)

  if size < calling.size {
    start_is_undisturbed(method, band, calling[..calling.size - 1], size)
  } else {
    if size > 0 {
      start_is_undisturbed(method, band, calling[..size - 1], size - 1)
    }
  }
}

// Learners who start in the same places and ring the same changes stay in the same places.
proof fn same_path(band: Band, a: Row, b: Row, changes: [Change], count: Int) {
  require a.bells.size == b.bells.size, not moves_learner(band, a, b)
  claim not moves_learner(band, row_after(a, changes, count), row_after(b, changes, count))

  if count > 0 { same_path(band, a, b, changes, count - 1) }
}

// If the learners start a section where they would with no calls, they stay so all through it.
proof fn section_stays_plain(method: Method, band: Band, touch: [Int], done: Int) {
  require is_touch(method, touch), disturbances_in(method, band, touch) == 0, 0 <= done < touch.size

  spec section = section_after(method, touch[..done])
  spec changes = section.choices[plain].changes
  spec start = row_reached(method, touch[..done])

  require not moves_learner(band, start, uncalled_row(method, done))

  claim every at, row in choice_rows(section, touch[done], start) {
    not moves_learner(band, row, row_after(uncalled_row(method, done), changes, at + 1))
  } by {
    start_is_undisturbed(method, band, touch, done + 1)
    same_path(band, start, uncalled_row(method, done), changes, at + 1)
  }
}

proof fn learners_stay_in_place(method: Method, band: Band, touch: [Int], done: Int) {
  require is_touch(method, touch), disturbances_in(method, band, touch) == 0, 0 <= done < touch.size
  claim not moves_learner(band, row_reached(method, touch[..done]), uncalled_row(method, done))

  if done > 0 {
    learners_stay_in_place(method, band, touch, done - 1)
    section_stays_plain(method, band, touch, done - 1)
    start_of_calling(method, touch, done)
    start_of_calling(method, touch, done + 1)
  }
}

// Each choice but the last is rung to its last change.
pub proof fn row_goes_on(method: Method, calling: [Int], done: Int) {
  require 0 <= done < calling.size

  spec section = section_after(method, calling[..done])
  claim if is_calling(method, calling) and done + 1 < calling.size {
    section.choices.get(calling[done]) is some(chosen)
      and row_reached(method, calling[..done + 1])
        == row_after(row_reached(method, calling[..done]), chosen.changes, chosen.changes.size)
  }
}

pub proof fn only_learners_matter(method: Method, a: Band, b: Band, calling: [Int]) {
  require a.learners == b.learners
  claim disturbances_in(method, a, calling) == disturbances_in(method, b, calling)

  if not calling.is_empty() {
    only_learners_matter(method, a, b, calling[..calling.size - 1])
  }
}
