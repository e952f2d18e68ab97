// A touch, row by row. `ring` is the only way to make one, so no Touch breaks the claims below.
import ./rows { Change, Row, Stage, is_one_step, is_rounds, rounds }

pub type Touch { pub readonly rows: List<Row> }
  // It starts in rounds, and comes round.
  claim @rows.size >= 2 and is_rounds(@rows[0]) and is_rounds(@rows[@rows.size - 1])
  // No row repeats, except the opening row at the close.
  claim every later in 0..@rows.size {
    every earlier in 0..later {
      if @rows[earlier] == @rows[later] { earlier == 0 and later == @rows.size - 1 }
    }
  }
  // No bell moves more than one place between rows.
  claim every at in 1..@rows.size { is_one_step(@rows[at - 1], @rows[at]) }

// Ringers count a touch's changes, which is one fewer than its rows.
pub fn Touch.length(self) -> Int { @rows.size - 1 }

// Rings the changes from rounds until it comes up again, and leaves out any that follow. Returns
// none if another row repeats first, or if the changes run out.
pub fn ring(stage: Stage, changes: [Change]) -> Touch? {
  require changes.all(change => change.sources.size == stage)

  // Each row is what the next of the given changes makes of the row before it.
  claim if result is some(touch) {
    touch.length() <= changes.size and every at in 1..touch.rows.size {
      touch.rows[at] == touch.rows[at - 1].after(changes[at - 1])
    }
  }

  home = rounds(stage)
  var rows: List<Row> = [home], seen = Set<Row>()
  for done, change in changes {
    // A new row that isn't rounds, and hasn't been seen, differs from every row so far.
    invariant every at in 1..rows.size { seen.has(rows[at]) and rows[at] != home }
    invariant every at in 1..rows.size { rows[at] == rows[at - 1].after(changes[at - 1]) }

    row = rows[done].after(change)
    if seen.has(row) { return none }
    rows.push(row)
    if row == home { return Touch { rows } }
    seen.add(row)
  }

  none
}
