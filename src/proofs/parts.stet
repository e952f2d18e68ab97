part of parts

spec fn Parts.allows(self, leads: Int, calling: [Int], leg: Leg) -> Bool {
  opaque

  size = leads * @sections
  longer = calling + [leg.choice]
  repeats_after(longer, size)
    and if leg.next_stop is some(next) {
      longer.size < @count * size and (longer.size != size or @is_part_end.get(next) == true)
    } else {
      longer.size == @count * size
    }
}

proof fn has_enough_leads(parts: Parts, touch: [Int], length: Int) {
  require length >= 1, is_in_parts(parts.method, touch, parts.count)
  require length_of(parts.method, touch) >= length
  claim leads_in_part(parts.method, touch, parts.count)
    >= length.ceil_div(parts.count).ceil_div(parts.lead_size)
}

// A touch's own number of leads is among those that are tried, and is allowed all the way.
proof fn allows_every_touch(parts: Parts, calling: [Int], leg: Leg) {
  require parts.is_last_leg(leg, calling + [leg.choice])
  claim every touch: List<Int> {
    leads = leads_in_part(parts.method, touch, parts.count)
    if is_touch(parts.method, touch)
        and is_in_parts(parts.method, touch, parts.count)
        and begins_with(touch, calling + [leg.choice]) {
      leads <= parts.most_leads and parts.allows(leads, calling, leg)
    }
  } by {
    if is_touch(parts.method, touch)
        and is_in_parts(parts.method, touch, parts.count)
        and begins_with(touch, calling + [leg.choice]) {
      allows_touch(parts, calling, leg, touch)
    }
  }
}

proof fn allows_touch(parts: Parts, calling: [Int], leg: Leg, touch: [Int]) {
  spec method = parts.method
  spec longer = calling + [leg.choice]
  spec leads = leads_in_part(method, touch, parts.count)

  require parts.is_last_leg(leg, longer), begins_with(touch, longer)
  require is_touch(method, touch), is_in_parts(method, touch, parts.count)

  claim leads <= parts.most_leads and parts.allows(leads, calling, leg)

  no_longer_than_extent(method, touch)
  quotient_bound(extent(method.stage) / parts.count, parts.lead_size, leads)
  part_comes_round(method, touch, parts.count, leads * parts.sections)
  if leg.next_stop is none { nothing_follows(method, longer, touch) }
}

proof fn allows_only_parts(parts: Parts, calling: [Int], leg: Leg, leads: Int) {
  spec longer = calling + [leg.choice]

  require parts.is_last_leg(leg, longer), leads >= 1, parts.allows(leads, calling, leg)

  claim if leg.next_stop is none { is_in_parts(parts.method, longer, parts.count) }

  if leg.next_stop is none { repeats_in_parts(parts.method, longer, parts.count, leads) }
}

// A touch whose part has this many leads or more is at least as long as they are in all its parts,
// and has the calls of its first part in each.
proof fn needs_as_much(parts: Parts, calling: [Int], leads: Int) {
  claim every touch: List<Int> {
    if parts.fit(touch, leads) and begins_with(touch, calling) {
      parts.count * leads * parts.lead_size <= length_of(parts.method, touch)
        and if calling.size <= leads * parts.sections {
          parts.count * calls_in(calling) <= calls_in(touch)
        }
    }
  } by {
    own_leads = leads_in_part(parts.method, touch, parts.count)
    size = own_leads * parts.sections
    calls_in_parts(touch, size, parts.count)
    if calling.size <= size { prove touch[..size][..calling.size] == calling }
  }
}
