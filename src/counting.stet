// Finds the phrases that reach the minimum, with one pass over the files for each length.
//
// A phrase can't be more frequent than any part of it. So each pass only tallies the phrases whose
// parts were found to be frequent by the pass before.
import parallel
import ./boxes { KeyBox, Packing, shard_count }
import ./census
import ./corpus { Corpus }
import ./index { Index }
import ./listing { Id, Level, Listing, no_id }
import ./pairs { Pair }
import ./seams { Length }
import ./sheets { Dealer }
import ./sieve { Frequent, Sieve }
import ./tally { Tally }
import ./vocabulary { Vocabulary }

pub type Minimum = Int where it >= 1

// The frequent phrases that have been found so far, with an index for each of the listing's levels.
type Known { words: Vocabulary, found: Listing, indexes: List<Index> = [] }

pub fn count(corpus: Corpus, minimum: Minimum, max_words: Length, seed: u64) -> Listing {
  (words, _) = Vocabulary.of(census.count_words(corpus, seed), minimum, seed)
  var known = Known { found: words.listing(), words }
  for length in 2..=max_words {
    packing = known.next_packing(seed)
    var tallies = tally_phrases(corpus, known, packing, seed)
    var frequent = List.filled(shard_count, Frequent { keys: [], counts: [] })
    parallel.each_index(shard_count, shard => {
      var sieve = Sieve.new(), none_held = List<KeyBox>()
      frequent[shard] =
        sieve.sift(edit none_held, packing.width, tallies[shard].drain(), minimum, seed)
    })

    total = frequent.sum(own => own.keys.size)
    if total == 0 { break }

    listing.check_size(known.found.size() + total)
    (level, bounds) = level_of(frequent, packing)
    if length < max_words {
      known.indexes.push(Index.of(level.pairs, bounds, packing, seed))
    }

    known.found.levels.push(level)
  }

  take known.found
}

fn Known.next_packing(self, seed: u64) -> Packing {
  Packing.new(Id(@found.levels.last()?.pairs.size else @found.words.size()), seed)
}

// Tallies the phrases that are one word longer than the longest known ones.
fn tally_phrases(corpus: Corpus, known: Known, packing: Packing, seed: u64) -> List<Tally> {
  var tallies = List.filled(shard_count, Tally.new(seed))
  corpus.pass(
    known.indexes.size + 2,
    cleaned => {
      var dealer = Dealer.new(packing)
      take dealer.deal_ids(known.ids_in(cleaned)).boxes
    },
    (take dealt) => {
      by_shard = boxes.transpose(dealt, shard_count)
      tallies.parallel_each((shard, edit tally) => tally.add(by_shard[shard], packing.width))
    },
  )

  tallies
}

// Returns, for each token, the id of the longest known kind of phrase that starts there. A stop has
// no id, just as a rare word hasn't, so no candidate crosses the end of a sentence.
fn Known.ids_in(self, cleaned: [u8]) -> List<Id> {
  var ids = @words.ids_in(cleaned)
  for level, index in @indexes {
    found = pairs.candidates(ids)
    ids.fill(no_id)
    for i, id in index.ids_of(found.pairs, @found.levels[level].pairs) { ids[found.places[i]] = id }
  }

  ids
}

// Joins the shards' frequent keys. Shard s gets the ids after `bounds[s]`, up to `bounds[s + 1]`.
fn level_of(take frequent: List<Frequent>, packing: Packing) -> (Level, List<Id>) {
  var bounds = [0].list()
  for shard, own in frequent { bounds.push(bounds[shard] + own.keys.size) }

  total = bounds[frequent.size]
  var level = Level { pairs: List.filled(total, Pair(no_id, no_id)), counts: List.filled(total, 0) }
  parallel.parts(edit level.pairs, bounds, (shard, edit own) => {
    for i, key in frequent[shard].keys { own[i] = packing.pair_of(u8(shard), key) }
  })

  parallel.parts(
    edit level.counts,
    bounds,
    (shard, edit own) => own.copy_from(frequent[shard].counts),
  )
  (level, bounds.map(bound => Id(bound)))
}
