// Finds the phrases that reach the minimum, with one pass over the text for each length.
//
// A phrase can't be more frequent than any part of it. So each pass only tallies the phrases whose
// parts were found to be frequent by the pass before.
//
// The text that the first pass held goes from sheets to the shards' sieves and back. Any other text
// is read again and its ids are looked up, as those of the seam always are.
import parallel
import ./allowance { Limit }
import ./boxes { KeyBox, Packing, Width, shard_count }
import ./census { Numbered }
import ./corpus { Corpus, Pass }
import ./crew
import ./dense
import ./index { Index }
import ./listing { Id, Level, Listing, no_id }
import ./pairs { Pair }
import ./seams { Length }
import ./sheets { Dealer, Dealt }
import ./sieve { Frequent, Sieve }
import ./tally { Tally }
import ./vocabulary { Vocabulary }

// Sheets are joined until they have this many ids, so that each box is worth fetching.
const sheet_size = 400_000

pub type Minimum = Int where it >= 1

// The frequent phrases that have been found so far, with an index for each of the listing's levels.
type Known { words: Vocabulary, found: Listing, indexes: List<Index> = [] }

// The held text, as the last pass left it.
type HeldText =
  // Each dictionary has an id for each of its numbers.
  | words(batches: List<Numbered>, ids: List<List<Id>>)
  // The shards' answers become ids by the bounds that `level_of` gave.
  | answers(dealt: List<Dealt>, bounds: List<Id>)

// Up to `limit` bytes may go to holding text, which never changes the result.
pub fn count(
  corpus: Corpus,
  minimum: Minimum,
  max_words: Length,
  limit: Limit,
  seed: u64,
) -> Listing {
  // There's no listing if a read failed, or unless the files were found unchanged.
  claim if succeeds { Corpus.read never failed }
  claim if succeeds { Corpus.check_unchanged returned _ }

  // That check comes after the last read, so it sees a change to any text that was counted.
  claim before Corpus.read(_, _, _) { Corpus.check_unchanged never called }

  (dictionaries, held) = census.count_words(corpus, if max_words == 1 { 0 } else { limit }, seed)
  (words, word_ids) = Vocabulary.of(dictionaries, minimum, seed)
  var known = Known { found: words.listing(), words }
  var text = HeldText.words(take held.batches, word_ids)
  lengths = List.filled_by(max_words - 1, i => Length(i + 2))
  for pass in take corpus.plan_passes(take held.layout, lengths) {
    invariant Corpus.read never failed and Corpus.check_unchanged never called

    has_next = pass.length() < max_words
    packing = known.next_packing(seed)
    var dealt = text.deal(packing)
    tallies = tally_phrases(corpus, pass, known, packing, seed)
    frequent = sift(edit dealt, tallies, packing, minimum, wants_answers: has_next, seed)
    if frequent.all(own => own.keys.is_empty()) { break }

    bounds = known.add_level(frequent, packing, wants_index: has_next, seed)
    text = :answers(dealt, bounds)
  }

  corpus.check_unchanged()
  take known.found
}

// Makes the sheets for phrases that are one word longer.
fn HeldText.deal(take self, packing: Packing) -> List<Dealt> {
  match take self {
    :words(batches, ids) => deal(
      batches,
      batch => batch.sheet.size(),
      packing,
      (edit dealer, take batch) => dealer.add_words(batch.sheet, ids[batch.dictionary]),
    )
    :answers(dealt, bounds) => deal(
      dealt,
      last => last.sheet.size(),
      packing,
      (edit dealer, take last) => dealer.add_answers(last, bounds),
    )
  }
}

// Makes new sheets of the items, each of which is freed as soon as `add` has dealt it.
inline fn deal<T: Owned>(
  take items: List<T>,
  size_of: fn(T) -> Size,
  packing: Packing,
  add: pure fn(edit Dealer, take T),
) -> List<Dealt> {
  var groups = List<List<T>>(), group = List<T>(), size = 0
  for item in take items {
    size += size_of(item)
    group.push(item)
    if size >= sheet_size {
      groups.push(group.take())
      size = 0
    }
  }

  usual_size = if groups.is_empty() { size } else { sheet_size }
  if not group.is_empty() { groups.push(group) }
  crew.map(
    groups,
    () => Box.of(Dealer.new(packing, usual_size)),
    (edit dealer, take own) => {
      for item in take own { add(edit dealer, item) }
      dealer.finish()
    },
  )
}

// One shard's keys, from the sheets and from the rest of the text.
type Share { held: List<KeyBox>, tally: Tally, width: Width }

// Returns each shard's frequent keys. Leaves its answers in the sheets' boxes if they're wanted.
fn sift(
  edit dealt: [Dealt],
  take tallies: List<Tally>,
  packing: Packing,
  minimum: Minimum,
  wants_answers: Bool,
  seed: u64,
) -> List<Frequent> {
  var rows = List<List<KeyBox>>(), shares = List<Share>()
  for edit one in dealt { rows.push(one.boxes.take()) }
  var columns = boxes.transpose(rows, shard_count)
  for shard, tally in take tallies {
    shares.push(Share { held: columns[shard].take(), tally, width: packing.width_of(u8(shard)) })
  }

  sifted = crew.map(
    shares,
    () => Sieve.new(),
    (edit sieve, take share) => {
      frequent = share.sift(edit sieve, minimum, wants_answers, seed)
      (frequent, if wants_answers { share.held.take() } else { [] })
    },
  )

  var frequent = List<Frequent>()
  for shard, (own, answers) in take sifted {
    frequent.push(own)
    columns[shard] = answers
  }

  for i, row in take boxes.transpose(columns, dealt.size) { dealt[i].boxes = row }
  frequent
}

fn Share.sift(
  edit self,
  edit sieve: Sieve,
  minimum: Minimum,
  wants_answers: Bool,
  seed: u64,
) -> Frequent {
  // Whichever way a shard is sifted, a key is kept, once, exactly when it reaches the minimum.
  claim result.is_right(old @held, @width, (old @tally).entries(), minimum)

  tallied = @tally.drain()
  is_dense = @width == 2 and @held.sum(box => boxes.key_count(box, 2)) >= dense.fewest_keys
  if is_dense and dense.sift(edit @held, tallied, minimum) is some(frequent) { return frequent }

  // allow(slow-guard): it looks once at each box and each tallied key, and sifting goes over all of
  // their keys several times.
  frequent = sieve.sift(@held, @width, tallied, minimum, seed)
  if wants_answers { sieve.answer(edit @held, @width) }
  frequent
}

fn Known.next_packing(self, seed: u64) -> Packing {
  Packing.new(
    Id(@found.levels.last()?.pairs.size else @found.words.size()),
    is_ranked: @found.levels.is_empty(),
    seed,
  )
}

// Adds the next length's frequent phrases, and returns the bounds of the shards' ids. An index is
// only needed for finding longer ones.
fn Known.add_level(
  edit self,
  take frequent: List<Frequent>,
  packing: Packing,
  wants_index: Bool,
  seed: u64,
) -> List<Id> {
  listing.check_size(@found.size() + frequent.sum(own => own.keys.size))
  (level, bounds) = level_of(frequent, packing)
  if wants_index { @indexes.push(Index.of(level.pairs, bounds, packing, seed)) }
  @found.levels.push(level)
  bounds
}

// Tallies the phrases that are one word longer than the longest known ones, and aren't in a sheet.
fn tally_phrases(
  corpus: Corpus,
  take pass: Pass,
  known: Known,
  packing: Packing,
  seed: u64,
) -> List<Tally> {
  var tallies = List.filled(shard_count, Tally.new(seed))
  corpus.pass(
    pass,
    cleaned => {
      ids = known.ids_in(cleaned)
      var dealer = Dealer.new(packing, ids.size)
      take dealer.deal_ids(ids).boxes
    },
    (take dealt) => {
      by_shard = boxes.transpose(dealt, shard_count)
      tallies.parallel_each(
        (shard, edit tally) => tally.add(by_shard[shard], packing.width_of(u8(shard)))
      )
    },
  )

  tallies
}

// Returns, for each token, the id of the longest known kind of phrase that starts there. A stop has
// no id, just as a rare word hasn't, so no candidate crosses the end of a sentence.
fn Known.ids_in(self, cleaned: [u8]) -> List<Id> {
  var ids = @words.ids_in(cleaned)
  for level, index in @indexes {
    found = pairs.candidates(ids)
    ids.fill(no_id)
    for i, id in index.ids_of(found.pairs, @found.levels[level].pairs) { ids[found.places[i]] = id }
  }

  ids
}

// Joins the shards' frequent keys. Shard s gets the ids after `bounds[s]`, up to `bounds[s + 1]`.
fn level_of(take frequent: List<Frequent>, packing: Packing) -> (Level, List<Id>) {
  var bounds = [0].list()
  for shard, own in frequent { bounds.push(bounds[shard] + own.keys.size) }

  total = bounds[frequent.size]
  var level = Level { pairs: List.filled(total, Pair(no_id, no_id)), counts: List.filled(total, 0) }
  parallel.parts(edit level.pairs, bounds, (shard, edit own) => {
    for i, key in frequent[shard].keys { own[i] = packing.pair_of(u8(shard), key) }
  })

  parallel.parts(
    edit level.counts,
    bounds,
    (shard, edit own) => own.copy_from(frequent[shard].counts),
  )
  (level, bounds.map(bound => Id(bound)))
}
