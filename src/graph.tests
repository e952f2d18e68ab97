import ./samples

test "bobs reach all 24 lead heads of Plain Bob Doubles" {
  graph = Graph.of(samples.plain_bob_doubles())
  expect graph.legs.size == 24

  // From 13254, rounds comes up one change before the lead's end, which is too soon for a bob.
  scores = graph.legs.map(legs => legs.map(leg => leg.score))
  expect scores.count(found => found == [Score { length: 9 }]) == 1
  expect scores.count(found => found == [Score { length: 10 }, Score { length: 10, calls: 1 }])
    == 23
  expect graph.legs.sum(legs => legs.count(leg => leg.next_stop is none)) == 3
}

test "a choice that repeats one of its own rows has no leg" {
  graph = Graph.of(Method.parse(5, "5.1.5.1", ["back=5"]))
  expect graph.legs[first_stop].map(leg => leg.choice) == [plain]
}

test "a call that comes round before it alters anything has no leg" {
  graph = Graph.of(Method.parse(5, "5.5.1", ["bob=3"]))
  expect graph.legs.map(legs => legs.map(leg => leg.score)) == [[Score { length: 2 }]]
}

test "each row of six bells has a bit of its own" {
  var all = RowSet.empty(), count = 0
  for legs in Graph.of(samples.plain_bob_minor()).legs {
    for leg in legs {
      for at in 0..row_words { all.words[at] |= leg.rows.words[at] }
    }
  }

  for word in all.words { count += Int(word.count_ones()) }
  expect count == 719  // Rounds is left out.
}

test "the least that's left counts the calls that are needed to come round" {
  graph = Graph.of(samples.plain_bob_doubles())
  [plain_lead, bob_lead] = graph.legs[first_stop] else panic("there are two choices")
  expect graph.least_via(plain_lead) == Score { length: 40, calls: 0 }
  expect graph.least_via(bob_lead) == Score { length: 20, calls: 2 }
}
