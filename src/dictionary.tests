// Words of 14 to 18 bytes are on both sides of what fits in a key, and differ only at their ends.
type WordSize = Int where 0 <= it <= 18

fn word_of(size: WordSize, ending: Int) -> List<u8> { concat(["w".repeat(size), "{ending}"]) }

fn Dictionary.spelling_of(self, number: Int) -> List<u8> {
  var spellings = Spellings.new()
  @add_spelling(number, edit spellings)
  spellings.at(0)
}

fn counts_of(dictionary: Dictionary) -> Map<List<u8>, Int> {
  var counts = Map<List<u8>, Int>()
  for number in first_number..dictionary.end() {
    expect not counts.has(dictionary.spelling_of(number))
    counts[dictionary.spelling_of(number)] = dictionary.count_of(number)
  }

  counts
}

fn check_counts(all: [List<u8>], seed: u64) {
  var model = Map<List<u8>, Int>()
  for word in all { model.increment(word) }

  text = all.join(" \n")
  var dictionary = Dictionary.new(seed), numbers = List<Number>(), scratch = Scratch.new()
  dictionary.count_text(text, edit scratch, (found, _) => numbers.extend(found))
  expect counts_of(dictionary) == model
  expect numbers
      .filter(number => number != stop_number)
      .map(number => dictionary.spelling_of(number))
    == all
  expect dictionary.numbers_in(text) == numbers
  expect dictionary.numbers_in("other wwwwwwwwwwwwwwwwwwwwwwwww") == [no_number, no_number]

  var doubled = copy dictionary
  for number in first_number..dictionary.end() {
    expect doubled.merge_word(dictionary, number) == number
  }

  expect counts_of(doubled) == Map.of_pairs(model.map((word, count) => (word, 2 * count)))
}

test "a dictionary agrees with a Map" (drawn: List<(WordSize, u8)>, seed: u64) {
  check_counts(drawn.map(((size, ending)) => word_of(size, ending % 12)), seed)
}

test "no count is lost as it grows" {
  check_counts(List.filled_by(9000, i => word_of(i % 19, i % 300)), seed: 0)
}

test "long words with the same hash are told apart, and from a short word with those bytes" {
  var dictionary = Dictionary.new(0)
  (first, second) = (word_of(18, 1), word_of(18, 2))
  key = Key { low: 'a', high: long_mark }
  for _ in 0..2 {
    expect dictionary.enter(key, first) == first_number
    expect dictionary.enter(key, second) == first_number + 1
    expect dictionary.enter(Key { low: 'a', high: 0 }, []) == first_number + 2
  }

  expect dictionary.spelling_of(first_number + 1) == second
}

// XXH64 gives all of these one hash, with nearly any seed. In each 64 bytes, the second 32 undo
// what the first 32 changed.
fn colliding_word(choices: u8) -> List<u8> {
  var word = List<u8>()
  for first in [0, 4] {
    for options in [["aaaa0aln", "aaaatca0"], ["aaec0k00", "st0aoazg"]] {
      for bit in first..first + 4 { word.extend(options[(choices >> bit) & 1]) }
    }
  }

  word
}

test "long words can't be made to collide without knowing the seed" {
  text = List.filled_by(256, i => colliding_word(u8(i))).join(" ")
  var dictionary = Dictionary.new(each(0, 1, 0x9e37_79b9_7f4a_7c15)), scratch = Scratch.new()
  dictionary.count_text(text, edit scratch, (_, _) => {})
  expect Set.of(dictionary.numbers_in(text).map(number => dictionary.hash_of(number))).size == 256
}
