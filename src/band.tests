import ./method { Method }
import ./rows { rounds }
import ./samples

fn disturbed_in_first_lead(method: Method, choice: Int, length: Int) -> List<Int> {
  band = Band { learners: [5, 4, 3, 2, 1, 5] }
  band.disturbed_by(method.section(0), choice, rounds(method.stage), length)
}

test "a Plain Bob bob leaves the treble alone, and the bell that makes long fifths" {
  expect disturbed_in_first_lead(samples.plain_bob_doubles(), 1, 10) == [2, 3, 5]
  expect disturbed_in_first_lead(samples.plain_bob_doubles(), plain, 10) == []
}

test "a bell is disturbed even if it ends the lead in its usual place" {
  expect disturbed_in_first_lead(Method.parse(5, "3.345.123", ["late=123.345"]), 1, 3)
    == [1, 2, 4, 5]
}

test "only the rows that are rung count" {
  expect disturbed_in_first_lead(samples.grandsire_doubles(), 1, 8) == []
  expect disturbed_in_first_lead(samples.grandsire_doubles(), 1, 9) == [2, 3, 4]
}
