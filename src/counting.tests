import io
import system { FakeDisk }
import ./plain
import ./ranking
import ./samples { Piece, text_of }

with Fs, Disk, FileInfo, FileControl = FakeDisk.new()

type SmallChunk = Int where 1 <= it <= 100
type SmallLimit = Int where 0 <= it <= 20_000
type SmallMinimum = Int where 1 <= it <= 4

fn printed(take found: Listing) -> List<u8> {
  ranking.write_ranked(found, List<u8>(), (edit text, take lines) => text.append(lines))
}

test "the list is the plain version's" (
  first: List<Piece>,
  second: List<Piece>,
  chunk_size: SmallChunk,
  minimum: SmallMinimum,
  max_words: Length,
  held: SmallLimit?,
  seed: u64,
) {
  limit = held else allowance.most_tokens

  // Part of the text is repeated, so that its phrases can reach a minimum.
  files = [text_of(first + second), text_of(second)]
  Fs.files["first"] = files[0]
  Fs.files["second"] = files[1]

  found = count(Corpus.open(["first", "second"], chunk_size), minimum, max_words, limit, seed)
  expect printed(found) == plain.report(files, minimum, max_words)
}

test "a phrase isn't tallied unless both of its shorter parts are frequent" {
  Fs.files["in"] = copy "a b c. a b c. a b rare. other b c. c a b. b a. d".bytes
  corpus = Corpus.open(["in"], each(1, 100))
  (words, _) = Vocabulary.of(census.count_words(corpus, limit: 0, seed: 0).0, 2, seed: 0)
  var known = Known { found: words.listing(), words }

  // These are "a b", "b c", "c a" and "b a".
  expect tallied(corpus, known).size == 4

  // Only "a b" and "b c" are frequent, so "a b c" is all that's tallied next.
  level = count(corpus, 2, 2, limit: 0, seed: 0).levels[0]
  packing = known.next_packing(seed: 0)
  bounds = List.filled_by(shard_count + 1, shard => {
    Id(level.pairs.count(pair => packing.shard_of(pair.front(), pair.back()) < shard))
  })

  known.indexes.push(Index.of(level.pairs, bounds, packing, seed: 0))
  known.found.levels.push(level)
  expect tallied(corpus, known) == [2]
}

// The count of each phrase that the next pass tallies.
fn tallied(corpus: Corpus, known: Known) -> List<Int> {
  var counts = List<Int>()
  var tallies = tally_phrases(
    corpus,
    Seam.new(known.indexes.size + 2),
    corpus.first_range(),
    known,
    known.next_packing(seed: 0),
    seed: 0,
  )
  for edit tally in tallies { counts.extend(tally.drain().map(entry => entry.1)) }

  counts
}

test "whatever the disk does, a list is whole or there's none" {
  text = copy "a b c. a b c d. b c d".bytes
  Fs.files["in"] = text
  limit = each(0, allowance.most_tokens)
  simulate(() => {
    found = count(Corpus.open(["in"], 8), 2, 3, limit, seed: 0) catch io.Error(_) { return }
    expect printed(found) == plain.report([text], 2, 3)
  })
}

test "any part of the text can be held" {
  text = copy "A b c d e f. a b c d e g a b".repeat(6).bytes
  Fs.files["in"] = text
  corpus = Corpus.open(["in"], 1)
  var held_sizes = Set<Int>()
  for limit in 0..8000 by 1000 {
    held_sizes.add(census.count_words(corpus, limit, seed: 0).1.batches.size)
    expect printed(count(corpus, 2, 5, limit, seed: 0)) == plain.report([text], 2, 5)
  }

  expect held_sizes.size > 4
}

test "threads that take dictionaries at the same time lose no word" {
  text = copy "a bb a c, ".repeat(20).bytes
  Fs.files["in"] = text
  simulate(() => {
    found = count(Corpus.open(["in"], 2), 2, 1, limit: 0, seed: 0) catch io.Error(_) { return }
    expect printed(found) == plain.report([text], 2, 1)
  })
}
