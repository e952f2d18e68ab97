// Rows, which are orders of the bells, and changes, which lead from one row to the next. Bells are
// numbered from 1, as ringers number them, and places are indexes from 0.

// How many bells are rung.
pub type Stage = Int where 5 <= it <= 6, "has to be 5 or 6"

// How many different rows there are, and so the length of the longest possible touch.
pub table extent(stage: Stage) -> Int {
  5 => 120
  6 => 720
}

pub type Row { pub readonly bells: List<Int> }
  claim 5 <= @bells.size <= 6
  // Each bell sounds once.
  claim every bell in @bells { 1 <= bell <= @bells.size }
  claim every a in 0..@bells.size {
    every b in 0..a { @bells[a] != @bells[b] }
  }

// `sources[place]` is the place that the bell which lands there comes from.
pub type Change { pub readonly sources: List<Int> }
  // A bell either stays where it is, or swaps with a neighbor.
  claim every place, source in @sources {
    0 <= source < @sources.size and (source - place).abs() <= 1 and @sources[source] == place
  }

// No bell is more than one place from where it was.
pub spec fn is_one_step(before: Row, after: Row) -> Bool {
  before.bells.size == after.bells.size and every from in 0..before.bells.size {
    every to in 0..after.bells.size {
      if before.bells[from] == after.bells[to] { -1 <= to - from <= 1 }
    }
  }
}

pub spec fn is_rounds(row: Row) -> Bool {
  every place, bell in row.bells { bell == place + 1 }
}

// The opening row, with the bells in order.
pub fn rounds(stage: Stage) -> Row {
  claim result.bells.size == stage and is_rounds(result)

  Row { bells: List.filled_by(stage, place => place + 1) }
}

pub fn Row.after(self, change: Change) -> Row {
  require change.sources.size == @bells.size
  claim is_one_step(self, result)
  claim every place, source in change.sources { result.bells[place] == @bells[source] }

  Row { bells: change.sources.map(source => @bells[source]) }
}

// Where the bell in a place has come from, once the changes that lead from rounds to the row have
// been rung this many times.
pub spec fn source_after(row: Row, times: Int, place: Int) -> Int {
  claim if 0 <= place < row.bells.size { 0 <= result < row.bells.size }

  if times <= 0 { return place }
  (row.bells.get(source_after(row, times - 1, place)) else 0) - 1
}

pub spec fn Row.comes_round_after(self, times: Int) -> Bool {
  every place in 0..@bells.size { source_after(self, times, place) == place }
}

pub spec fn Row.has_order(self, order: Int) -> Bool {
  opaque

  order >= 1 and every times in 1..order + 1 { @comes_round_after(times) == (times == order) }
}

// How many times the changes that lead from rounds to this row are rung before they come round.
pub fn Row.order(self) -> Int {
  claim every order: Int { @has_order(order) == (order == result) }

  home = List.filled_by(@bells.size, place => place + 1)
  var bells = @bells, times = 1
  while bells != home {
    invariant times >= 1 and bells.size == @bells.size
    invariant every place, bell in bells { bell == source_after(self, times, place) + 1 }
    invariant every fewer in 1..times { not @comes_round_after(fewer) }

    bells = bells.map(bell => @bells[bell - 1])
    times += 1
  }

  times
}

pub fn Row.text(self) -> Text { @bells.map(bell => "{bell}").join("") }

// Returns the change that keeps the bells in the places marked true, and swaps the others in pairs.
// Returns none if that leaves a bell with no neighbor to swap with.
pub fn Change.keeping(is_kept: [Bool]) -> Change? {
  claim if result is some(change) {
    change.sources.size == is_kept.size
      and every place, source in change.sources { (source == place) == is_kept[place] }
  }

  var sources = List<Int>()
  while sources.size < is_kept.size {
    place = sources.size
    if is_kept[place] {
      sources.push(place)
    } else {
      if place + 1 == is_kept.size or is_kept[place + 1] { return none }
      sources.push(place + 1)
      sources.push(place)
    }
  }

  Change { sources }
}
