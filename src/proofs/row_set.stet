part of row_set

// Every row has a bit.
pub proof fn number_is_in_range(row: Row) {
  claim 0 <= number_of(row) < extent(row.bells.size)

  unfold number_up_to(row, row.bells.size) 7
}

// No two rows share a bit.
pub proof fn numbers_differ(a: Row, b: Row) {
  require a.bells.size == b.bells.size
  claim if number_of(a) == number_of(b) { a == b }

  if number_of(a) == number_of(b) { same_start(a, b, a.bells.size) }
}

// A set that has some different rows is at least as large as they are many.
pub proof fn has_room_for(set: RowSet, rows: [Row], stage: Int) {
  require has_no_repeat(rows)
  require every row in rows { row.bells.size == stage and set.has(number_of(row)) }
  claim rows.size <= set.numbers().size

  prove every later in 0..rows.size {
    every earlier in 0..later { number_of(rows[later]) != number_of(rows[earlier]) }
  } by {
    numbers_differ(rows[earlier], rows[later])
  }

  prove every row in rows { set.numbers().has(number_of(row)) } by {
    prove range_list(0, 64 * row_words)[number_of(row)] == number_of(row)
  }

  pigeonhole(rows, row => number_of(row), set.numbers())
}

pub proof fn no_longer_than_extent(method: Method, touch: [Int]) {
  require is_touch(method, touch)
  claim length_of(method, touch) <= extent(method.stage)

  rows = rows_of(method, touch)
  prove every row in rows { 0 <= number_of(row) < extent(method.stage) } by {
    number_is_in_range(row)
  }

  prove every later in 0..rows.size {
    every earlier in 0..later { number_of(rows[later]) != number_of(rows[earlier]) }
  } by {
    numbers_differ(rows[earlier], rows[later])
  }

  pigeonhole_in_range(rows, row => number_of(row), 0, extent(method.stage))
}

proof fn same_start(a: Row, b: Row, places: Int) {
  require a.bells.size == b.bells.size, 0 <= places <= a.bells.size
  require number_up_to(a, places) == number_up_to(b, places)
  claim every place in 0..places { a.bells[place] == b.bells[place] }

  if places > 0 {
    place = places - 1
    same_start(a, b, place)
    digit_settles_bell(a, b, place)
    digit_settles_bell(b, a, place)
  }
}

// After the same start, the same bells are left, so a higher one has more of them below it.
proof fn digit_settles_bell(a: Row, b: Row, place: Int) {
  require a.bells.size == b.bells.size, 0 <= place < a.bells.size
  require every earlier in 0..place { a.bells[earlier] == b.bells[earlier] }
  claim if a.bells[place] < b.bells[place] { digit(a, place) < digit(b, place) }

  low = a.bells[place]
  high = b.bells[place]
  if low < high {
    lower_bells(a, low)
    lower_bells(b, low)
    lower_bells(b, low + 1)
    prove b.bells[place..].count(bell => bell < low)
      < b.bells[place..].count(bell => bell < low + 1)
  }
}

proof fn lower_bells(row: Row, bell: Int) {
  require 1 <= bell <= row.bells.size + 1
  claim row.bells.count(other => other < bell) == bell - 1

  if bell > 1 {
    lower_bells(row, bell - 1)
    pigeonhole_in_range(row.bells, each => each, 1, row.bells.size + 1)
  }
}
