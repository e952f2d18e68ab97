// Sets of rows, with a bit for each row, which is how the search tells whether a row repeats.
part proofs/row_set

import ./definition { has_no_repeat, is_touch, length_of, rows_of }
import ./method { Method }
import ./rows { Row, extent, is_rounds }

// One bit for each of the 720 rows of six bells.
pub type RowSet { words: [u64; row_words] = [0; row_words] }

const row_words = 12

pub spec fn RowSet.has(self, number: Int) -> Bool {
  0 <= number < 64 * row_words and has_bit(@words[number / 64], number % 64)
}

pub spec fn RowSet.numbers(self) -> [Int] {
  range_list(0, 64 * row_words).filter(number => @has(number))
}

pub spec fn RowSet.is_subset_of(self, other: RowSet) -> Bool {
  every number: Int { not @has(number) or other.has(number) }
}

// It has these rows, apart from rounds, and no others.
pub spec fn RowSet.is_set_of(self, rows: [Row]) -> Bool {
  every number: Int {
    @has(number) == any row in rows { not is_rounds(row) and number_of(row) == number }
  }
}

pub fn RowSet.empty() -> RowSet {
  claim every number: Int { not result.has(number) }

  RowSet {}
}

pub fn RowSet.overlaps(self, other: RowSet) -> Bool {
  claim result == any number: Int { @has(number) and other.has(number) }

  var both = u64(0)
  for at in 0..row_words { both |= @words[at] & other.words[at] }
  both != 0
}

// Adds rows that aren't in the set, or takes out rows that are.
pub fn RowSet.toggle(edit self, other: RowSet) {
  claim every number: Int {
    @has(number) == ((old self).has(number) != other.has(number))
  }

  for at in 0..row_words { @words[at] ^= other.words[at] }
}

pub fn RowSet.add_all(edit self, other: RowSet) {
  claim every number: Int {
    @has(number) == ((old self).has(number) or other.has(number))
  }

  for at in 0..row_words { @words[at] |= other.words[at] }
}

pub fn RowSet.size(self) -> Int {
  claim result == @numbers().size

  var size = 0
  for number in 0..64 * row_words { size += Int((@words[number / 64] >> (number % 64)) & 1) }
  size
}

// Returns false if the row was already there.
pub fn RowSet.add(edit self, row: Row) -> Bool {
  claim result == not (old self).has(number_of(row))
  claim every number: Int {
    @has(number) == ((old self).has(number) or number == number_of(row))
  }

  number = row_number(row)
  bit = u64(1) << (number % 64)
  is_new = (@words[number / 64] & bit) == 0
  @words[number / 64] |= bit
  is_new
}

// The row's position among all the rows of its stage, in sorted order.
fn row_number(row: Row) -> Int {
  claim result == number_of(row)

  var number = 0
  for place, bell in row.bells {
    number = number * (row.bells.size - place) + row.bells[place..].count(later => later < bell)
  }

  number
}

pub spec fn number_of(row: Row) -> Int { number_up_to(row, row.bells.size) }

spec fn number_up_to(row: Row, places: Int) -> Int {
  require places <= row.bells.size

  if places <= 0 { return 0 }
  number_up_to(row, places - 1) * (row.bells.size - places + 1) + digit(row, places - 1)
}

spec fn digit(row: Row, place: Int) -> Int {
  require 0 <= place < row.bells.size
  claim 0 <= result < row.bells.size - place

  row.bells[place..].count(later => later < row.bells[place])
}
