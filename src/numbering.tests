const short = Score { length: 20 }
const long = Score { length: 40 }

fn two_short_and_three_long(first_wanted: Positive) -> Numbering {
  Numbering([Group { score: short, count: 2 }, Group { score: long, count: 3 }], first_wanted)
}

test "touches are numbered by score, and then in the order that they're found" {
  var numbering = two_short_and_three_long(each(1, 4))
  expect [long, short, long, long, short].map(score => numbering.next(score)) == [3, 1, 4, 5, 2]
  expect numbering.lowest_to_come() is none
}

test "the lowest number to come is one that's wanted" {
  var past_the_end = two_short_and_three_long(6)
  expect past_the_end.lowest_to_come() is none

  var numbering = two_short_and_three_long(2)
  expect numbering.lowest_to_come() == 2
  expect numbering.next(long) == 3 and numbering.lowest_to_come() == 2
  expect numbering.next(short) == 1 and numbering.lowest_to_come() == 2
  expect numbering.next(short) == 2 and numbering.lowest_to_come() == 4
}
