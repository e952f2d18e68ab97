import random
import ./limits { Limits }
import ./page { fetch }
import ./random_limits { Ranges, from_to, one_in }
import ./samples
import ./searches { all }

// A name that's the same for just the touches in one set.
fn set_of(method: Method, length: Int, calling: [Int]) -> (Int, List<Int>) {
  if length % method.lead_size() != 0 { return (length, copy calling) }
  starts = List.filled_by(length / method.lead_size(), lead => lead * method.sections.size)
  rotations = starts.map(start => calling[start..] + calling[..start])
  (length, rotations.sorted()[0])
}

// These touches are longer than the model can reach. The limits drop some of a set's rotations, and
// most searches stop partway through a set, as do their looks.
const splitting_sets = Ranges {
  min_length: from_to(1, 120),
  work: from_to(1, 8000),
  learner_count: from_to(0, 2),
  learner_bell: from_to(2, 5),
  max_disturbances: one_in(3, from_to(0, 7)),
  parts: one_in(4, from_to(1, 3)),
  position_count: one_in(4, from_to(4, 4)),
}

test "each set of rotations is listed once, by its lowest number, at any limits" (seed: u64) {
  set_time_limit(120s)
  var rng = random.new(seed)
  method = each(samples.grandsire_doubles(), samples.stedman_doubles(), samples.plain_bob_minor())
  census = Census(method, Limits { ..splitting_sets.draw(edit rng), max_length: 144 })

  var sets = Set<(Int, List<Int>)>()
  for entry in fetch(census, 1, all) {
    set = set_of(method, entry.score.length, entry.calling)
    expect is_first_rotation(census, entry.score, entry.calling) == not sets.has(set)
    sets.add(set)
  }
}
