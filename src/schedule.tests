fn Schedule.lengths(self) -> (Int, Int) { (@shortest, @longest) }

test "passes double in width until one costs three times the last, and then they halve" {
  var schedule = Schedule(10)
  expect schedule.lengths() == (10, 10)
  schedule.move_on(20, 100)
  expect schedule.lengths() == (20, 20)
  schedule.move_on(30, 299)
  expect schedule.lengths() == (30, 31)
  schedule.move_on(40, 300)
  expect schedule.lengths() == (40, 43)
  schedule.move_on(50, 900)
  expect schedule.lengths() == (50, 51)
}

test "a widened pass keeps its start, and doesn't widen the passes after it" {
  var schedule = Schedule(400)
  schedule.widen(407)
  expect schedule.lengths() == (400, 407)
  schedule.widen(408)
  expect schedule.lengths() == (400, 415)
  schedule.move_on(419, 100)
  expect schedule.lengths() == (419, 419)
}
