import ./notation
import ./samples

fn rows_of(text: Str) -> Text? {
  touch = try ring(5, notation.parse(text, 5))
  touch.rows.map(row => row.text()).join(" ")
}

const plain_hunt = "12345 21435 24153 42513 45231 54321 53412 35142 31524 13254 12345"

expect rows_of("5.1.5.1.5,1") == plain_hunt

test "a touch ends the first time that rounds comes up" {
  expect rows_of("5.1.5.1.5.1.5.1.5.1.5.1") == plain_hunt
  expect rows_of("5.5.5") == "12345 21435 12345"
}

test "changes that don't come round aren't a touch" {
  expect rows_of("5.1.5") is none
  expect ring(5, []) is none
}

test "changes that repeat a row aren't a touch, though they come round" {
  expect rows_of("5.1.1.5") is none
}

test "Plain Bob Doubles, with a bob at every fourth lead, rings all 120 rows" {
  changes = samples.plain_bob_doubles().changes([0, 0, 0, 1, 0, 0, 0, 1, 0, 0, 0, 1])
  expect ring(5, changes)?.length() == 120
}
