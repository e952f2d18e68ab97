part of tally

// The second list's touches with these scores, and the first's with any other.
spec fn merged(first: [Found], second: [Found], scores: Set<Score>) -> [Found] {
  first.filter(touch => not scores.has(touch.score))
    + second.filter(touch => scores.has(touch.score))
}

proof fn merge_is_union(first: [Found], second: [Found], scores: Set<Score>) {
  require first.all_distinct(touch => touch.calling), second.all_distinct(touch => touch.calling)
  require have_same_scores(first, second), are_nested(first, second)
  require every score: Score {
    if scores.has(score) {
      count_with_score(first, score) <= count_with_score(second, score)
    } else {
      count_with_score(second, score) <= count_with_score(first, score)
    }
  }

  spec both = merged(first, second, scores)
  claim both.all_distinct(touch => touch.calling)
  claim every touch in both { first.has(touch) or second.has(touch) }
  claim every touch in first { both.has(touch) } by {
    if scores.has(touch.score) { more_has_all(first, second, touch) }
  }

  claim every touch in second { both.has(touch) } by {
    if not scores.has(touch.score) { more_has_all(second, first, touch) }
  }

  claim every score: Score {
    count_with_score(both, score)
      == count_with_score(if scores.has(score) { second } else { first }, score)
  }
}

// If the touch weren't in `more`, then `fewer` would have all of that list's, and one besides.
proof fn more_has_all(fewer: [Found], more: [Found], touch: Found) {
  require more.all_distinct(each => each.calling), are_nested(fewer, more), fewer.has(touch)
  require count_with_score(fewer, touch.score) <= count_with_score(more, touch.score)
  claim more.has(touch)

  if not more.has(touch) {
    of_fewer = fewer.filter(each => each.score == touch.score)
    of_more = more.filter(each => each.score == touch.score)

    pigeonhole(of_more + [touch], each => each, of_fewer)
  }
}

pub proof fn groups_add_up(groups: [Group], found: [Found], is_counted: fn(Score) -> Bool) {
  require are_groups_of(groups, found)
  claim groups.sum(group => if is_counted(group.score) { group.count } else { 0 })
    == found.count(touch => is_counted(touch.score))

  some_groups_add_up(groups, found, is_counted)
}

spec fn has_group(groups: [Group], score: Score) -> Bool {
  any group in groups { group.score == score }
}

proof fn some_groups_add_up(groups: [Group], found: [Found], is_counted: fn(Score) -> Bool) {
  require groups.all_distinct(group => group.score)
  require every group in groups { group.count == count_with_score(found, group.score) }
  claim groups.sum(group => if is_counted(group.score) { group.count } else { 0 })
    == found.count(touch => is_counted(touch.score) and has_group(groups, touch.score))

  if groups.last() is some(last) {
    rest = groups[..groups.size - 1]
    some_groups_add_up(rest, found, is_counted)
  }
}
