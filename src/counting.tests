import io
import random
import system { FakeDisk }
import ./corpus { whole_pass }
import ./plain
import ./ranking
import ./samples { Piece, text_of }

with Fs, Disk, FileInfo, FileControl = FakeDisk.new()

type SmallChunk = Int where 1 <= it <= 100
type SmallLimit = Int where 0 <= it <= 800_000
type SmallMinimum = Int where 1 <= it <= 4

fn printed(take found: Listing) -> List<u8> {
  ranking.write_ranked(found, List<u8>(), (edit text, take lines) => text.append(lines))
}

test "the list is the plain version's" (
  first: List<Piece>,
  second: List<Piece>,
  chunk_size: SmallChunk,
  minimum: SmallMinimum,
  max_words: Length,
  held: SmallLimit?,
  seed: u64,
) {
  limit = held else allowance.no_limit
  rejoin = each(false, true)

  // Part of the text is repeated, so that its phrases can reach a minimum.
  files = [text_of(first + second), text_of(second)]
  Fs.files["first"] = files[0]
  Fs.files["second"] = files[1]

  corpus = Corpus.open(["first", "second"], chunk_size, rejoin)
  found = count(corpus, minimum, max_words, limit, seed)
  expect printed(found) == plain.report(files, minimum, max_words, rejoin)
}

test "a phrase isn't tallied unless both of its shorter parts are frequent" {
  Fs.files["in"] = copy "a b c. a b c. a b rare. other b c. c a b. b a. d".bytes
  corpus = Corpus.open(["in"], each(1, 100))
  (words, _) = Vocabulary.of(census.count_words(corpus, limit: 0, seed: 0).0, 2, seed: 0)
  var known = Known { found: words.listing(), words }

  // These are "a b", "b c", "c a" and "b a".
  expect tallied(corpus, known).size == 4

  // Only "a b" and "b c" are frequent, so "a b c" is all that's tallied next.
  level = count(corpus, 2, 2, limit: 0, seed: 0).levels[0]
  packing = known.next_packing(seed: 0)
  bounds = List.filled_by(shard_count + 1, shard => {
    Id(level.pairs.count(pair => packing.shard_of(pair.front(), pair.back()) < shard))
  })

  known.indexes.push(Index.of(level.pairs, bounds, packing, seed: 0))
  known.found.levels.push(level)
  expect tallied(corpus, known) == [2]
}

// The count of each phrase that the next pass tallies.
fn tallied(corpus: Corpus, known: Known) -> List<Int> {
  var counts = List<Int>()
  var tallies = tally_phrases(
    corpus,
    whole_pass(corpus, known.indexes.size + 2),
    known,
    known.next_packing(seed: 0),
    seed: 0,
  )
  for edit tally in tallies { counts.extend(tally.drain().map(entry => entry.1)) }

  counts
}

test "whatever the disk does, a list is whole or there's none" {
  text = copy "a b c. a b c d. b c d".bytes
  Fs.files["in"] = text
  limit = each(0, allowance.no_limit)
  simulate(() => {
    found = count(Corpus.open(["in"], 8), 2, 3, limit, seed: 0) catch io.Error(_) { return }
    expect printed(found) == plain.report([text], 2, 3)
  })
}

test "any part of the text can be held" {
  text = copy "A b c d e f. a b c d e g a b".repeat(6).bytes
  Fs.files["in"] = text
  corpus = Corpus.open(["in"], 1)
  var held_sizes = Set<Int>()
  for limit in 0..320_000 by 40_000 {
    held_sizes.add(census.count_words(corpus, limit, seed: 0).1.batches.size)
    expect printed(count(corpus, 2, 5, limit, seed: 0)) == plain.report([text], 2, 5)
  }

  expect held_sizes.size > 4
}

// Text that soon stops being held, since it has too few different phrases or words.
type Dull = one_sentence | one_document | few_words

fn random_words(count: Size, different: Size, seed: Int) -> List<u8> {
  var rng = random.new(seed), text = ""
  for _ in 0..count { text.add("{rng.below(different).hex(1)} ") }
  text.into_bytes()
}

// Each has 2.7 million tokens.
fn Dull.text(self) -> List<u8> {
  match self {
    :one_sentence => "a b c d e. ".repeat(450_000).into_bytes()
    :one_document => List.filled(180, random_words(15_000, 4096, seed: 0)).flatten()
    :few_words => random_words(2_700_000, 8, seed: 0)
  }
}

test "varied text is only read once, whatever comes before it or after it" {
  set_time_limit(120s)
  dull = each(Dull.all).text()
  var parts = List.filled_by(2, i => random_words(150_000, 50_000, seed: i + 1))
  place = each(0..=2)
  parts.insert(place, dull)
  Fs.files["in"] = parts.flatten()

  chunk_size = 1 << 18
  corpus = Corpus.open(["in"], chunk_size)
  found = count(corpus, 3, 2, allowance.no_limit, seed: 0)

  // Some chunks are read again, and each of those has dull text.
  starts = Disk.read_at_yielding.calls.map(call => call.args.at)
  read_again = starts.filter(start => starts.count(other => other == start) > 1)
  dull_start = parts[..place].sum(part => part.size)
  expect not read_again.is_empty()
  expect read_again.all(start => dull_start - chunk_size < start < dull_start + dull.size)
  expect printed(found) == printed(count(corpus, 3, 2, limit: 0, seed: 0))
}

test "threads that take dictionaries at the same time lose no word" {
  text = copy "a bb a c, ".repeat(20).bytes
  Fs.files["in"] = text
  simulate(() => {
    found = count(Corpus.open(["in"], 2), 2, 1, limit: 0, seed: 0) catch io.Error(_) { return }
    expect printed(found) == plain.report([text], 2, 1)
  })
}

test "a phrase in a dense shard is listed at the minimum, and not just below it" {
  pairs = dense.fewest_keys + 2
  Fs.files["in"] = copy "a b ".repeat(pairs).bytes
  limit = each(0, allowance.no_limit)
  corpus = Corpus.open(["in"], 1 << 20)
  commonest = "{pairs}\ta\n{pairs}\ta b\n{pairs}\tb\n"
  rarer = "{pairs - 1}\ta b a\n{pairs - 1}\tb a\n{pairs - 1}\tb a b\n"

  expect printed(count(corpus, pairs + 1, 3, limit, seed: 0)).is_empty()
  expect printed(count(corpus, pairs, 3, limit, seed: 0)) == commonest.bytes
  expect printed(count(corpus, pairs - 1, 3, limit, seed: 0)) == concat([commonest, rarer])
}

test "a dense shard whose keys are all frequent still answers each one" {
  keys = List.filled_by(1 << 16, key => u64(key))
  var share = Share { held: [samples.box_with(keys, 2)], tally: Tally.new(0), width: 2 }
  var sieve = Sieve.new()
  frequent = share.sift(edit sieve, minimum: 1, wants_answers: true, seed: 0)
  expect share.held[0].load_le32s(answer => frequent.keys[answer - 1]) == keys
}

test "the largest minimum lists nothing" {
  Fs.files["in"] = copy "a b a b".bytes
  found = count(Corpus.open(["in"], 100), Int.max_value(), 5, allowance.no_limit, seed: 0)
  expect printed(found).is_empty()
}

test "the list is right on both sides of where keys grow by a byte" {
  // Every word and phrase is different, so the greatest ids are paired too.
  words = each(2848, 2849, 4096, 4097)
  text = List.filled_by(words, i => "w{i}").join(" ").into_bytes()
  Fs.files["in"] = text
  found = count(Corpus.open(["in"], 4000), 1, 3, allowance.no_limit, seed: 0)
  expect printed(found) == plain.report([text], 1, 3)
}

expect Packing.new(2848, is_ranked: true, seed: 0).widest == 2
expect Packing.new(2849, is_ranked: true, seed: 0).widest == 3
expect Packing.new(4095, is_ranked: false, seed: 0).widest == 2
expect Packing.new(4096, is_ranked: false, seed: 0).widest == 3
