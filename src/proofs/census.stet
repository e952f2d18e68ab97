part of census

proof fn groups_add_up(groups: [Group], found: [Found], is_counted: fn(Score) -> Bool) {
  require are_groups_of(groups, found)
  claim groups.sum(group => if is_counted(group.score) { group.count } else { 0 })
    == found.count(touch => is_counted(touch.score))

  some_groups_add_up(groups, found, is_counted)
}

spec fn has_group(groups: [Group], score: Score) -> Bool {
  any group in groups { group.score == score }
}

proof fn some_groups_add_up(groups: [Group], found: [Found], is_counted: fn(Score) -> Bool) {
  require groups.all_distinct(group => group.score)
  require every group in groups { group.count == count_with_score(found, group.score) }
  claim groups.sum(group => if is_counted(group.score) { group.count } else { 0 })
    == found.count(touch => is_counted(touch.score) and has_group(groups, touch.score))

  if groups.last() is some(last) {
    rest = groups[..groups.size - 1]
    some_groups_add_up(rest, found, is_counted)
  }
}

// What's wanted under a stricter limit on disturbances is wanted anyway, and has the same score.
proof fn can_be_merged(
  method: Method,
  limits: Limits,
  strict: Limits,
  found: [Found],
  undisturbed: [Found],
) {
  require identical(strict, Limits { ..limits, band: Band { ..limits.band, max_disturbances: 0 } })
  require are_wanted(method, limits, found), are_wanted(method, strict, undisturbed)
  claim are_wanted(method, limits, undisturbed) and have_same_scores(found, undisturbed)

  prove every touch in undisturbed {
    disturbances_in(method, limits.band, touch.calling)
      == disturbances_in(method, strict.band, touch.calling)
  } by {
    only_learners_matter(method, limits.band, strict.band, touch.calling)
  }
}

proof fn only_learners_matter(method: Method, a: Band, b: Band, calling: [Int]) {
  require a.learners == b.learners
  claim disturbances_in(method, a, calling) == disturbances_in(method, b, calling)

  if not calling.is_empty() {
    only_learners_matter(method, a, b, calling[..calling.size - 1])
  }
}
