// Finds the words that reach the minimum.
import ./corpus { Corpus }
import ./listing { Listing }
import ./tally { Tally }
import ./words { LongWord, ShortWord, no_word }

pub type Minimum = Int where it >= 1

pub fn count(corpus: Corpus, minimum: Minimum, seed: u64) -> Listing {
  var short = Tally<ShortWord>.new(seed), long = Tally<LongWord>.new(seed)
  corpus.pass(
    1,
    cleaned => {
      var tokens = words.tokens_of(cleaned)
      tokens.short.retain(word => word != no_word)
      (tally.deal(tokens.short, seed), tally.deal(tokens.long, seed))
    },
    (take outboxes) => {
      var short_boxes = List<tally.Outbox<ShortWord>>(), long_boxes = List<tally.Outbox<LongWord>>()
      for (short_box, long_box) in take outboxes {
        short_boxes.push(short_box)
        long_boxes.push(long_box)
      }

      short.add(short_boxes)
      long.add(long_boxes)
    },
  )

  Listing.of_words(
    short.frequent(minimum).map(((word, times)) => (word.spelling(), times))
      + long.frequent(minimum).map(((word, times)) => (word.spelling, times))
  )
}
