part of census

proof fn groups_add_up(groups: [Group], found: [Found], is_counted: fn(Score) -> Bool) {
  require are_groups_of(groups, found)
  claim groups.sum(group => if is_counted(group.score) { group.count } else { 0 })
    == found.count(touch => is_counted(touch.score))

  some_groups_add_up(groups, found, is_counted)
}

spec fn has_group(groups: [Group], score: Score) -> Bool {
  any group in groups { group.score == score }
}

proof fn some_groups_add_up(groups: [Group], found: [Found], is_counted: fn(Score) -> Bool) {
  require groups.all_distinct(group => group.score)
  require every group in groups { group.count == count_with_score(found, group.score) }
  claim groups.sum(group => if is_counted(group.score) { group.count } else { 0 })
    == found.count(touch => is_counted(touch.score) and has_group(groups, touch.score))

  if groups.last() is some(last) {
    rest = groups[..groups.size - 1]
    some_groups_add_up(rest, found, is_counted)
  }
}
