import random
import ./band { Band }
import ./conductor { Conductor }
import ./limits { Limits }
import ./page { fetch }
import ./samples
import ./searches { all }

// A name that's the same for just the touches in one set.
fn set_of(method: Method, length: Int, calling: [Int]) -> (Int, List<Int>) {
  if length % method.lead_size() != 0 { return (length, copy calling) }
  starts = List.filled_by(length / method.lead_size(), lead => lead * method.sections.size)
  rotations = starts.map(start => calling[start..] + calling[..start])
  (length, rotations.sorted()[0])
}

// These touches are longer than the model can reach. The limits drop some of a set's rotations, and
// most searches stop partway through a set, as do their looks.
test "each set of rotations is listed once, by its lowest number, at any limits" (seed: u64) {
  set_time_limit(120s)
  var rng = random.new(seed)
  method = each(samples.grandsire_doubles(), samples.stedman_doubles(), samples.plain_bob_minor())
  conductor = Conductor {
    parts: if rng.below(4) == 0 { 1 + rng.below(3) } else { none },
    observed: 1 + rng.below(5),
    call_at: if rng.below(4) == 0 { List.filled_by(4, _ => 1 + rng.below(5)) } else { [] },
  }

  band = Band {
    learners: List.filled_by(rng.below(3), _ => 2 + rng.below(4)),
    max_disturbances: if rng.below(3) == 0 { rng.below(8) } else { none },
    conductor,
  }

  min_length = 1 + rng.below(120)
  census = Census(method, Limits { min_length, max_length: 144, band, work: 1 + rng.below(8000) })

  var sets = Set<(Int, List<Int>)>()
  for entry in fetch(census, 1, all) {
    set = set_of(method, entry.score.length, entry.calling)
    expect is_first_rotation(census, entry.score, entry.calling) == not sets.has(set)
    sets.add(set)
  }
}
