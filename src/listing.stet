// The phrases that reached the minimum.
import ./pairs { Pair }

// The listed phrases of each length are numbered from 1, in no particular order.
pub type Id = u32

pub const no_id: Id = 0

// The frequent phrases of one length, from two words up. The id of `pairs[i]` is i + 1.
pub data Level { pairs: List<Pair>, counts: List<Int> }

// Words that are stored end to end. Word i runs from `bounds[i]` to `bounds[i + 1]`.
pub type Spellings { pub readonly bytes: List<u8>, pub readonly bounds: List<Size> }

pub fn Spellings.new() -> Spellings { Spellings { bytes: [], bounds: [0] } }
pub fn Spellings.size(self) -> Size { @bounds.size - 1 }
pub inline fn Spellings.at(self, i: Int) -> [u8] { @bytes[@bounds[i]..@bounds[i + 1]] }

// The same as `at`, but it has a value for any `i`.
pub spec fn Spellings.word(self, i: Int) -> [u8] {
  is_there = 0 <= i < @bounds.size - 1 and @bounds[i] <= @bounds[i + 1] <= @bytes.size
  if is_there { @bytes[@bounds[i]..@bounds[i + 1]] } else { [] }
}

pub fn Spellings.push(edit self, word: [u8]) {
  @bytes.extend(word)
  @bounds.push(@bytes.size)
}

// The id of word i is i + 1.
pub data Listing { words: Spellings, word_counts: List<Int>, levels: List<Level> = [] }

pub type TooManyPhrases {}

TooManyPhrases is Shown {
  fn text(self) -> LogLine {
    "over four billion phrases reach the minimum, so raise --min"
  }
}

// Fails if there are too many phrases for each to have an id.
pub fn check_size(phrases: Int) {
  if Id.of(phrases) is none { fail TooManyPhrases {} }
}

pub fn Listing.size(self) -> Int { @words.size() + @levels.sum(level => level.pairs.size) }

expect check_size((1 << 32) - 1) succeeds
expect check_size(1 << 32) fails TooManyPhrases {}
