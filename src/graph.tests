import ./samples

test "bobs reach all 24 lead heads of Plain Bob Doubles" {
  graph = Graph.of(samples.plain_bob_doubles())
  expect graph.legs.size == 24

  // From 13254, rounds comes up one change before the lead's end, which is too soon for a bob.
  scores = graph.legs.map(legs => legs.map(leg => leg.score))
  expect scores.count(found => found == [Score { length: 9 }]) == 1
  expect scores.count(found => found == [Score { length: 10 }, Score { length: 10, calls: 1 }])
    == 23
  expect graph.legs.sum(legs => legs.count(leg => leg.next_stop is none)) == 3
}

test "a choice that repeats one of its own rows has no leg" {
  graph = Graph.of(Method.parse(5, "5.1.5.1", ["back=5"]))
  expect graph.legs[first_stop].map(leg => leg.choice) == [plain]
}

test "a call that comes round before it alters anything has no leg" {
  graph = Graph.of(Method.parse(5, "5.5.1", ["bob=3"]))
  expect graph.legs.map(legs => legs.map(leg => leg.score)) == [[Score { length: 2 }]]
}

test "the least that's left counts the calls that are needed to come round" {
  graph = Graph.of(samples.plain_bob_doubles())
  [plain_lead, bob_lead] = graph.legs[first_stop] else panic("there are two choices")
  expect graph.least_via(plain_lead) == Score { length: 40, calls: 0 }
  expect graph.least_via(bob_lead) == Score { length: 20, calls: 2 }
}
