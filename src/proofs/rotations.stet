part of rotations

proof fn rotates_back(method: Method, a: [Int], b: [Int]) {
  claim if are_rotations(method, a, b) { are_rotations(method, b, a) }

  if are_rotations(method, a, b) {
    start = start_of(method, a, b)
    if start > 0 { prove a == rotated(b, a.size - start) }
  }
}

spec fn start_of(method: Method, a: [Int], b: [Int]) -> Int {
  claim if are_rotations(method, a, b) {
    0 <= result < a.size and result % method.sections.size == 0 and b == rotated(a, result)
  }

  range_list(0, a.size)
      .find_where(start => start % method.sections.size == 0 and b == rotated(a, start))
    else 0
}

proof fn rotates_on(method: Method, a: [Int], b: [Int], c: [Int]) {
  require are_rotations(method, a, b), are_rotations(method, b, c)
  claim are_rotations(method, a, c)

  sum = start_of(method, a, b) + start_of(method, b, c)
  start = if sum < a.size { sum } else { sum - a.size }
  prove c == rotated(a, start)
}

// A touch that isn't listed has a rotation before it, and so on until one is.
proof fn has_listed_rotation(census: Census, touch: Found) {
  require census.found.has(touch)
  decreases census.found.count(other => precedes(other, touch))
  claim is_listed(census, touch) or any other in census.found {
    is_listed(census, other)
      and are_rotations(census.method, touch.calling, other.calling)
      and other.score.disturbances <= touch.score.disturbances
  }

  if census.found.find_where(other => {
    are_rotations(census.method, touch.calling, other.calling) and precedes(other, touch)
  }) is some(at) {
    earlier = census.found[at]
    has_fewer_before(census.found, earlier, touch)
    has_listed_rotation(census, earlier)
    prove every other in census.found {
      if are_rotations(census.method, earlier.calling, other.calling) {
        are_rotations(census.method, touch.calling, other.calling)
      }
    } by {
      rotates_on(census.method, touch.calling, earlier.calling, other.calling)
    }
  }
}

proof fn has_fewer_before(found: [Found], earlier: Found, later: Found) {
  require precedes(earlier, later)
  claim found.count(other => precedes(other, earlier)) + Int(found.has(earlier))
    <= found.count(other => precedes(other, later))

  if found.last() is some(last) { has_fewer_before(found[..found.size - 1], earlier, later) }
}
