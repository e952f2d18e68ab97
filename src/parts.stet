// Keeps a search to touches that ring one part several times. A search doesn't know how long the
// part will be, so as a calling grows, it keeps track of the fewest leads that the part could have.
// Until the calling is that long, any leg will do. After that, it has to repeat itself.
import ./graph { Graph, Leg, Score }
import ./method { Method }
import ./rows { extent }
import ./search { Positive }

pub type Parts {
  count: Positive,
  sections: Int,  // How many a lead has.
  lead_size: Int,
  most_leads: Int,  // A part with more would make a touch longer than the extent.

  // For each stop, whether a first part that ends there would come round with the last part.
  is_part_end: List<Bool>,
}

pub fn Parts.new(count: Positive, method: Method, graph: Graph) -> Parts {
  lead_size = method.lead_size()
  Parts {
    count,
    sections: method.sections.size,
    lead_size,
    most_leads: extent(method.stage) / count / lead_size,
    is_part_end: graph.stops.map(stop => stop.section == 0 and stop.row.order() == count),
  }
}

// The fewest leads in a part, if the whole touch has at least this many changes.
pub fn Parts.leads_to_reach(self, length: Int) -> Int {
  length.ceil_div(@count).ceil_div(@lead_size)
}

// The fewest leads, from `first` up, in the part of a touch that takes this leg after the calling.
pub fn Parts.fewest_leads(self, first: Int, calling: [Int], leg: Leg) -> Int? {
  for leads in first..@most_leads + 1 {
    if @could_have(leads * @sections, calling, leg) { return leads }
  }

  none
}

// Whether a touch that takes this leg after the calling could have a part of `size` choices.
fn Parts.could_have(self, size: Int, calling: [Int], leg: Leg) -> Bool {
  left = @count * size - (calling.size + 1)
  if leg.next_stop is some(next) {
    if left <= 0 or (calling.size + 1 == size and not @is_part_end[next]) { return false }
  } else if left != 0 {
    return false
  }

  calling.size < size
    or (leg.choice == calling[calling.size - size]
      and calling[size..] == calling[..calling.size - size])
}

// Raises the least that a touch could score, given that its part has at least `leads` leads, and
// that its first `done` choices make `calls` calls.
pub fn Parts.raise(self, least: Score, leads: Int, done: Int, calls: Int) -> Score {
  // Each part makes the first one's calls, though they may not disturb the same bells.
  is_in_first_part = done <= leads * @sections
  Score {
    disturbances: least.disturbances,
    length: max(least.length, @count * leads * @lead_size),
    calls: max(least.calls, if is_in_first_part { @count * calls } else { calls }),
  }
}
