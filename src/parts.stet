// Keeps a search to touches that ring one part several times. A search doesn't know how long the
// part will be, so as a calling grows, it keeps track of the fewest leads that the part could have.
// Until the calling is that long, any leg will do. After that, it has to repeat itself.
part proofs/parts

import ./definition {
  begins_with, calls_in, calls_in_parts, changes_in_lead, is_in_parts, is_touch, leads_in_part,
  length_of, nothing_follows, part_comes_round, repeats_after, repeats_in_parts, rings_in_full,
  row_reached,
}
import ./graph { Graph, Leg, Stop }
import ./method { Method }
import ./numbers { Positive }
import ./row_set { no_longer_than_extent }
import ./rows { extent, is_rounds }
import ./score { Score }

pub type Parts {
  pub readonly count: Positive,
  sections: Int,  // How many a lead has.
  lead_size: Int,
  most_leads: Int,  // A part with more would make a touch longer than the extent.

  // For each stop, whether a first part that ends there would come round with the last part.
  is_part_end: List<Bool>,

  pub readonly method: ProofOnly<Method>,
  pub readonly stops: ProofOnly<List<Stop>>,
}
  claim @sections == @method.sections.size and @lead_size == changes_in_lead(@method)
  claim @most_leads == extent(@method.stage) / @count / @lead_size
  claim @is_part_end.size == @stops.size
  claim every at, stop in @stops {
    if stop.section == 0 and stop.row.has_order(@count) { @is_part_end[at] }
  }

pub fn Parts.new(count: Positive, method: Method, graph: Graph) -> Parts {
  claim result.count == count
    and identical(result.method, method)
    and identical(result.stops, graph.stops)

  lead_size = method.lead_size()
  Parts {
    count,
    sections: method.sections.size,
    lead_size,
    most_leads: extent(method.stage) / count / lead_size,
    is_part_end: graph.stops.map(stop => stop.section == 0 and stop.row.order() == count),
    method: proof_only(method),
    stops: proof_only(graph.stops),
  }
}

// It's a touch in these parts, and each of them has at least this many leads.
pub spec fn Parts.fit(self, touch: [Int], leads: Int) -> Bool {
  opaque

  is_touch(@method, touch)
    and is_in_parts(@method, touch, @count)
    and leads_in_part(@method, touch, @count) >= leads
}

// The fewest leads in a part, if the whole touch has at least this many changes.
pub fn Parts.leads_to_reach(self, length: Positive) -> Int {
  claim result >= 1
  claim every touch: List<Int> {
    if is_touch(@method, touch)
        and is_in_parts(@method, touch, @count)
        and length_of(@method, touch) >= length {
      @fit(touch, result)
    }
  } by {
    has_enough_leads(self, touch, length)
  }

  length.ceil_div(@count).ceil_div(@lead_size)
}

// Takes what's known of a touch that goes on from the calling by this leg: the least that it could
// score, and the fewest leads in its part. Returns those as raised by its being in parts, or none
// if it can't be. `calls` is how many it has made by the end of the leg.
pub fn Parts.narrow(
  self,
  least: Score,
  fewest: Int,
  calling: [Int],
  leg: Leg,
  calls: Int,
) -> (Score, Int)? {
  spec longer = calling + [leg.choice]
  proved require fewest >= 1, calls == calls_in(longer), @is_last_leg(leg, longer)

  // No touch in parts is lost.
  claim every touch: List<Int> {
    if @fit(touch, fewest) and begins_with(touch, longer) {
      result is some((raised, leads))
        and @fit(touch, leads)
        and raised.length <= max(least.length, length_of(@method, touch))
        and raised.calls <= max(least.calls, calls_in(touch))
    }
  }

  // No other touch gets through.
  claim if result is not none and leg.next_stop is none { is_in_parts(@method, longer, @count) }
  claim if result is some((raised, leads)) {
    leads >= 1
      and raised.disturbances == least.disturbances
      and raised.length >= least.length
      and raised.calls >= least.calls
  }

  proof allows_every_touch(self, calling, leg)
  leads = try @fewest_leads(fewest, calling, leg)
  proof needs_as_much(self, longer, leads)
  proof allows_only_parts(self, calling, leg, leads)

  // Each part makes the first one's calls, though they may not disturb the same bells.
  is_in_first_part = calling.size < leads * @sections
  raised = Score {
    disturbances: least.disturbances,
    length: max(least.length, @count * leads * @lead_size),
    calls: if is_in_first_part { max(least.calls, @count * calls) } else { least.calls },
  }

  (raised, leads)
}

// The leg is the calling's last. It leads to the calling's stop, or is the last of a touch that's
// rung in full.
pub spec fn Parts.is_last_leg(self, leg: Leg, calling: [Int]) -> Bool {
  opaque

  if leg.next_stop is some(next) {
    @stops.get(next) is some(stop)
      and stop.section == calling.size % @method.sections.size
      and stop.row == row_reached(@method, calling)
      and not is_rounds(stop.row)
  } else {
    is_touch(@method, calling) and rings_in_full(@method, calling, calling.size - 1)
  }
}

fn Parts.fewest_leads(self, first: Int, calling: [Int], leg: Leg) -> Int? {
  proved require first >= 1
  claim if result is some(leads) { leads >= first and @allows(leads, calling, leg) }
  claim every leads in first..(result else @most_leads + 1) { not @allows(leads, calling, leg) }

  for leads in first..@most_leads + 1 {
    if @could_have(leads, calling, leg) { return leads }
  }

  none
}

// Whether a touch that takes this leg after the calling could have a part of this many leads.
fn Parts.could_have(self, leads: Int, calling: [Int], leg: Leg) -> Bool {
  proved require leads >= 1
  claim result == @allows(leads, calling, leg)

  size = leads * @sections
  left = @count * size - (calling.size + 1)
  if leg.next_stop is some(next) {
    if left <= 0 or (calling.size + 1 == size and not @is_part_end[next]) { return false }
  } else if left != 0 {
    return false
  }

  calling.size < size
    or (leg.choice == calling[calling.size - size]
      and calling[size..] == calling[..calling.size - size])
}
