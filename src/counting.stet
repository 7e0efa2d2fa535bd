// Finds the phrases that reach the minimum, with one pass over the files for each length.
//
// A phrase can't be more frequent than any part of it. So each pass only tallies the phrases whose
// parts were found to be frequent by the pass before. Keeping the words' ids from one pass to the
// next would be faster than reading again, but memory would then grow with the files.
import ./census
import ./corpus { Corpus }
import ./listing { Id, Level, Listing, no_id }
import ./pairs { Pair }
import ./seams { Length }
import ./tally { Index, Tally }
import ./vocabulary { Vocabulary }

pub type Minimum = Int where it >= 1

// The ids of the frequent phrases that have been found so far.
type Known {
  words: Vocabulary,
  phrases: List<Index<Pair>> = [],  // One for each length from 2 up.
}

pub fn count(corpus: Corpus, minimum: Minimum, max_words: Length, seed: u64) -> Listing {
  (words, _) = Vocabulary.of(census.count_words(corpus, seed), minimum, seed)
  var found = words.listing(), known = Known { words }
  for length in 2..=max_words {
    frequent = tally_phrases(corpus, known, seed).frequent(minimum)
    if frequent.is_empty() { break }

    found.levels.push(Level {
      pairs: frequent.map(entry => entry.0),
      counts: frequent.map(entry => entry.1),
    })

    listing.check_size(found.size())
    if length < max_words {
      known.phrases.push(
        Index.of(List.filled_by(frequent.size, i => (frequent[i].0, Id(i + 1))), seed)
      )
    }
  }

  found
}

// Tallies the phrases that are one word longer than the longest known ones.
fn tally_phrases(corpus: Corpus, known: Known, seed: u64) -> Tally<Pair> {
  var counts = Tally<Pair>.new(seed)
  corpus.pass(
    known.phrases.size + 2,
    cleaned => tally.deal(known.candidates_in(cleaned), seed),
    (take outboxes) => counts.add(outboxes),
  )

  counts
}

// A stop has no id, just as a rare word hasn't, so no candidate crosses the end of a sentence.
fn Known.candidates_in(self, cleaned: [u8]) -> List<Pair> {
  var ids = @words.ids_in(cleaned)
  for index in @phrases {
    found = pairs.candidates(ids)
    ids.fill(no_id)
    for i, id in index.numbers_of(found.pairs) { ids[found.places[i]] = id }
  }

  pairs.candidates(ids).pairs
}
