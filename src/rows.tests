fn from_rounds(stage: Stage, is_kept: [Bool]) -> Text? {
  rounds(stage).after(try Change.keeping(is_kept)).text()
}

expect rounds(5).text() == "12345"
expect from_rounds(6, [false, false, false, false, false, false]) == "214365"
expect from_rounds(5, [true, false, false, false, false]) == "13254"
expect from_rounds(5, [false, false, true, false, false]) == "21354"

test "a bell can't swap without a neighbor" {
  expect from_rounds(5, [false, false, false, false, false]) is none
  expect from_rounds(5, [true, false, true, false, false]) is none
}

test "there are 8 ways to swap neighbors on five bells, and 13 on six" {
  for (stage, expected) in [(5, 8), (6, 13)] {
    var count = 0
    for bits in 0..(1 << stage) {
      is_kept = List.filled_by(stage, place => ((bits >> place) & 1) == 1)
      if Change.keeping(is_kept) is not none { count += 1 }
    }

    expect count == expected
  }
}
