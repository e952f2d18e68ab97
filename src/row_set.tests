import ./graph { Graph }
import ./samples

test "each row of six bells has a bit of its own" {
  var all = RowSet.empty()
  for legs in Graph.of(samples.plain_bob_minor()).legs {
    for leg in legs { all.add_all(leg.rows) }
  }

  expect all.size() == 719  // Rounds is left out.
}
