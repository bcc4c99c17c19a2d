// A set of a pot's rows, with a bit for each. A browser is quickest with words of 32 bits.
import ./drawing { highest_rim }

const word_size = 32

// A fixed size keeps the planner quick. These words hold 192 rows, and the tallest order has 176.
const word_count = highest_rim / word_size + 1

pub type Rows { words: [u32; word_count] = [0; word_count] }

pub fn Rows.new() -> Rows { Rows {} }

pub fn Rows.add(edit self, row: Int) { @words[row / word_size] |= u32(1) << (row % word_size) }

pub fn Rows.has(self, row: Int) -> Bool {
  ((@words[row / word_size] >> (row % word_size)) & 1) == 1
}

pub fn Rows.count(self) -> Int { @words.sum(word => Int(word.count_ones())) }

pub fn Rows.plus(self, other: Rows) -> Rows {
  var both = self
  for index, word in other.words { both.words[index] |= word }
  both
}

pub fn Rows.includes(self, other: Rows) -> Bool {
  for index, word in other.words {
    if (word & ~@words[index]) != 0 { return false }
  }

  true
}

// The lowest row that isn't in the set.
pub fn Rows.first_gap(self) -> Int {
  for index, word in @words {
    if ~word != 0 { return index * word_size + Int((~word).trailing_zeros()) }
  }

  word_count * word_size
}

pub fn Rows.first(self) -> Int? {
  for index, word in @words {
    if word != 0 { return index * word_size + Int(word.trailing_zeros()) }
  }

  none
}
