// Finds the phrases that reach the minimum, with one pass over the files for each length.
//
// A phrase can't be more frequent than any part of it. So each pass only tallies the phrases whose
// parts were found to be frequent by the pass before. Keeping the words' ids from one pass to the
// next would be faster than reading again, but memory would then grow with the files.
import ./corpus { Corpus }
import ./listing { Id, Level, Listing, Spellings, no_id }
import ./pairs { Pair }
import ./seams { Length }
import ./tally { Index, Outbox, Tally }
import ./words { LongWord, ShortWord, no_word }

pub type Minimum = Int where it >= 1

// The ids of the frequent phrases that have been found so far.
type Known {
  short_words: Index<ShortWord>,
  long_words: Index<LongWord>,
  phrases: List<Index<Pair>> = [],  // One for each length from 2 up.
}

pub fn count(corpus: Corpus, minimum: Minimum, max_words: Length, seed: u64) -> Listing {
  var found = Listing { words: Spellings.new(), word_counts: [] }
  for (spelling, times) in frequent_words(corpus, minimum, seed) {
    found.words.push(spelling)
    found.word_counts.push(times)
  }

  listing.check_size(found.size())
  if max_words == 1 { return found }

  var known = Known.of_words(List.filled_by(found.words.size(), i => copy found.words.at(i)), seed)
  for length in 2..=max_words {
    frequent = tally_phrases(corpus, known, seed).frequent(minimum)
    if frequent.is_empty() { break }

    found.levels.push(Level {
      pairs: frequent.map(entry => entry.0),
      counts: frequent.map(entry => entry.1),
    })

    listing.check_size(found.size())
    if length < max_words {
      known.phrases.push(
        Index.of(List.filled_by(frequent.size, i => (frequent[i].0, Id(i + 1))), seed)
      )
    }
  }

  found
}

fn frequent_words(corpus: Corpus, minimum: Minimum, seed: u64) -> List<(List<u8>, Int)> {
  var short = Tally<ShortWord>.new(seed), long = Tally<LongWord>.new(seed)
  corpus.pass(
    1,
    cleaned => {
      var tokens = words.tokens_of(cleaned)
      tokens.short.retain(word => word != no_word)
      (tally.deal(tokens.short, seed), tally.deal(tokens.long, seed))
    },
    (take outboxes) => {
      var short_boxes = List<Outbox<ShortWord>>(), long_boxes = List<Outbox<LongWord>>()
      for (short_box, long_box) in take outboxes {
        short_boxes.push(short_box)
        long_boxes.push(long_box)
      }

      short.add(short_boxes)
      long.add(long_boxes)
    },
  )

  short.frequent(minimum).map(((word, times)) => (word.spelling(), times))
    + long.frequent(minimum).map(((word, times)) => (word.spelling, times))
}

// Tallies the phrases that are one word longer than the longest known ones.
fn tally_phrases(corpus: Corpus, known: Known, seed: u64) -> Tally<Pair> {
  var counts = Tally<Pair>.new(seed)
  corpus.pass(
    known.phrases.size + 2,
    cleaned => tally.deal(known.candidates_in(cleaned), seed),
    (take outboxes) => counts.add(outboxes),
  )

  counts
}

// The id of `spellings[i]` is i + 1.
fn Known.of_words(spellings: [List<u8>], seed: u64) -> Known {
  var short = List<(ShortWord, Id)>(), long = List<(LongWord, Id)>()
  for i, spelling in spellings {
    match ShortWord.of(spelling) {
      some(word) => short.push((word, Id(i + 1)))
      none => long.push((LongWord { spelling }, Id(i + 1)))
    }
  }

  Known { short_words: Index.of(short, seed), long_words: Index.of(long, seed) }
}

// A stop has no id, just as a rare word hasn't, so no candidate crosses the end of a sentence.
fn Known.candidates_in(self, cleaned: [u8]) -> List<Pair> {
  tokens = words.tokens_of(cleaned)
  var ids = @short_words.numbers_of(tokens.short)
  for i, id in @long_words.numbers_of(tokens.long) { ids[tokens.long_places[i]] = id }

  for index in @phrases {
    found = pairs.candidates(ids)
    ids.fill(no_id)
    for i, id in index.numbers_of(found.pairs) { ids[found.places[i]] = id }
  }

  pairs.candidates(ids).pairs
}
