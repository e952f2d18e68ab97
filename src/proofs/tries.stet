part of tries

// What a try finds is wanted anyway, and has the same score.
proof fn try_finds_wanted(
  method: Method,
  limits: Limits,
  tried: Limits,
  parts: Int,
  found: [Found],
) {
  require is_try(tried, limits, parts), parts % (limits.band.conductor.parts else 1) == 0
  require are_wanted(method, tried, found)
  claim are_wanted(method, limits, found)

  prove every touch in found {
    is_wanted(method, limits, touch.calling)
      and has_score(method, limits.band, touch.calling, touch.score)
  } by {
    only_learners_matter(method, limits.band, tried.band, touch.calling)
    only_positions_matter(method, tried.band.conductor, limits.band.conductor, touch.calling)
    if limits.band.conductor.parts is some(asked) {
      is_in_fewer_parts(method, touch.calling, asked, parts / asked)
    }
  }
}

proof fn only_positions_matter(method: Method, a: Conductor, b: Conductor, calling: [Int]) {
  require a.observed == b.observed, a.call_at == b.call_at, is_called_in_place(method, a, calling)
  claim is_called_in_place(method, b, calling)
}
