// How a touch gets its number. Touches are numbered from 1: by score, and then in the order that
// they're found. A search doesn't find them in order of score, but they've already been counted. So
// each score has a block of numbers set aside, and a touch takes the next one from its score's
// block.
import ./numbers { Positive }
import ./score { Score }
import ./tally { Group }

pub type Numbering {
  blocks: List<Block>,  // They're in order of score, and so of number.
  block_of: Map<Score, Int>,
  unspent: Int = 0,  // Every block before this one has no number left that's wanted.
  first_wanted: Positive,
}

// The numbers from `next` to `last` have yet to be taken.
data Block { next: Int, last: Int }

// Every touch gets its number, but `lowest_to_come` passes over those below `first_wanted`.
pub fn Numbering.new(groups: [Group], first_wanted: Positive) -> Numbering {
  var blocks = List<Block>(), block_of = Map<Score, Int>(), total = 0
  for at, group in groups {
    blocks.push(Block { next: total + 1, last: total + group.count })
    block_of[group.score] = at
    total += group.count
  }

  unspent = blocks.count(block => block.last < first_wanted)
  Numbering { blocks, block_of, unspent, first_wanted }
}

// The number of the next touch that's found with this score.
pub fn Numbering.next(edit self, score: Score) -> Int {
  edit block = @blocks[@block_of.get(score) else panic("the first run counted every score")]
  block.next += 1
  block.next - 1
}

// The lowest number that's wanted and has yet to be taken, if there is one.
pub fn Numbering.lowest_to_come(edit self) -> Int? {
  while @blocks.get(@unspent) is some(block) and block.next > block.last { @unspent += 1 }
  block = try @blocks.get(@unspent)
  max(block.next, @first_wanted)
}
