// Adds up the threads' dictionaries, and gives an id to each word that reaches the minimum.
import parallel
import ./dictionary { Dictionary, Number, first_number, no_number, stop_number }
import ./listing { Id, Listing, Spellings, no_id }

const shard_bits = 7
const shard_count = 1 << shard_bits

// The frequent words. A word's id is 1 less than its number here.
pub type Vocabulary { frequent: Dictionary }

// One shard's words from all of the dictionaries, with the most frequent first. `numbers[d]` has,
// for each word that dictionary d dealt to the shard, its number in `frequent`, or `no_number`.
type Shard { frequent: Dictionary, numbers: List<List<Number>> }

// Also returns, for each dictionary, the id that each of its numbers stands for.
pub fn Vocabulary.of(
  take dictionaries: List<Dictionary>,
  minimum: Int,
  seed: u64,
) -> (Vocabulary, List<List<Id>>) {
  dealt = parallel.map(dictionaries, dictionary => deal(dictionary))
  shards =
    parallel.filled_by(shard_count, shard => add_up(dictionaries, dealt, shard, minimum, seed))
  total = shards.sum(shard => shard.frequent.end() - first_number)
  listing.check_size(total + 1)

  // Taking a word from each shard in turn gives the common ones the low ids, near enough.
  var frequent = Dictionary.new(seed)
  var shard_ids = shards.map(shard => List.filled(shard.frequent.end(), no_id))
  frequent.reserve(total)
  end = shard_ids.map(own => own.size).max() else panic("there are shards")
  for number in first_number..end {
    for shard in shards {
      if number + 1 < shard.frequent.end() {
        frequent.prefetch_home(shard.frequent.hash_of(number + 1))
      }
    }

    for s, shard in shards {
      if number < shard.frequent.end() {
        shard_ids[s][number] = frequent.merge_word(shard.frequent, number) - stop_number
      }
    }
  }

  ids = parallel.filled_by(dictionaries.size, d => {
    var own = List.filled(dictionaries[d].end(), no_id)
    for s, shard in shards {
      for i, number in shard.numbers[d] { own[dealt[d][s][i]] = shard_ids[s][number] }
    }

    own
  })

  (Vocabulary { frequent }, ids)
}

// Sorts a dictionary's numbers into shards, by the top bits of their hashes.
fn deal(dictionary: Dictionary) -> List<List<Number>> {
  var by_shard = List.filled(shard_count, List<Number>())
  for number in first_number..dictionary.end() {
    by_shard[dictionary.hash_of(number) >> (32 - shard_bits)].push(Number(number))
  }

  by_shard
}

fn add_up(
  dictionaries: [Dictionary],
  dealt: [List<List<Number>>],
  shard: Int,
  minimum: Int,
  seed: u64,
) -> Shard {
  var all = Dictionary.new(seed)
  all.reserve(dealt.sum(own => own[shard].size))
  var numbers = List.filled_by(dictionaries.size, d => {
    own = dealt[d][shard]
    List.filled_by(own.size, i => {
      if own.get(i + 32) is some(later) { dictionaries[d].prefetch_word(later) }
      if own.get(i + 8) is some(later) { all.prefetch_home(dictionaries[d].hash_of(later)) }
      all.merge_word(dictionaries[d], own[i])
    })
  })

  ranked = frequent_numbers(all, minimum)
  var frequent = Dictionary.new(seed), kept = List.filled(all.end(), no_number)
  frequent.reserve(ranked.size)
  for number in ranked { kept[number] = frequent.merge_word(all, number) }
  for edit own in numbers {
    for edit number in own { number = kept[number] }
  }

  Shard { frequent, numbers }
}

// Returns the numbers of the words to keep, with the most frequent first.
fn frequent_numbers(all: Dictionary, minimum: Int) -> List<Int> {
  // A word is kept, once, exactly when it reaches the minimum. A stop never is.
  claim every number in result { first_number <= number < all.end() }
  claim every number in first_number..all.end() {
    result.count_of(number) == Int(all.count_of(number) >= minimum)
  }

  var ranked = List<Int>()
  for number in first_number..all.end() {
    invariant every other in first_number..all.end() {
      ranked.count_of(other) == Int(other < number and all.count_of(other) >= minimum)
    }

    if all.count_of(number) >= minimum { ranked.push(number) }
  }

  ranked.sort_by_int(number => -all.count_of(number))
  ranked
}

// Returns the id of each of a cleaned text's tokens. A stop has none, just as a rare word hasn't.
pub fn Vocabulary.ids_in(self, cleaned: [u8]) -> List<Id> {
  var ids = @frequent.numbers_in(cleaned)
  for edit id in ids { id = max(id, stop_number) - stop_number }
  ids
}

pub fn Vocabulary.listing(self) -> Listing {
  var found = Listing { words: Spellings.new(), word_counts: [] }
  for number in first_number..@frequent.end() {
    @frequent.add_spelling(number, edit found.words)
    found.word_counts.push(@frequent.count_of(number))
  }

  found
}
