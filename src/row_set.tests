import ./graph { Graph }
import ./samples

test "each row of six bells has a bit of its own" {
  var all = RowSet.empty(), count = 0
  for legs in Graph.of(samples.plain_bob_minor()).legs {
    for leg in legs {
      for at in 0..row_words { all.words[at] |= leg.rows.words[at] }
    }
  }

  for word in all.words { count += Int(word.count_ones()) }
  expect count == 719  // Rounds is left out.
}
