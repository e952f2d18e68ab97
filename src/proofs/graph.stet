part of graph

// Two choices ring the same rows just when their changes agree for as long as they're rung.
proof fn same_changes_same_rows(start: Row, a: [Change], b: [Change]) {
  require a.size == b.size
  require every change in a { change.sources.size == start.bells.size }
  require every change in b { change.sources.size == start.bells.size }

  spec length = rows_from(start, b).size
  claim (a[..length] == b[..length]) == (rows_from(start, a) == rows_from(start, b))

  if a[..length] == b[..length] {
    prove every count in 0..length + 1 { row_after(start, a, count) == row_after(start, b, count) }
  }

  if rows_from(start, a) == rows_from(start, b) {
    prove every count in 0..length + 1 { row_after(start, a, count) == row_after(start, b, count) }
    prove every at in 0..length { a[at] == b[at] } by {
      rows_settle_change(row_after(start, a, at), a[at], b[at])
    }
  }
}

proof fn rows_settle_change(row: Row, a: Change, b: Change) {
  require a.sources.size == row.bells.size, b.sources.size == row.bells.size
  claim if row.after(a) == row.after(b) { a == b }
}

// What holds of the stops all the while that they're being found.
spec fn are_stops(stops: [Stop], indexes: Map<Stop, Int>, method: Method) -> Bool {
  stops.size > 0
    and stops[0].section == 0
    and stops[0].row == rounds(method.stage)
    and (every stop in stops {
      stop.section < method.sections.size and stop.row.bells.size == method.stage
    })
    and every stop, index in indexes { stops.get(index) == stop }
}
