import io
import system { FakeDisk }
import ./plain
import ./ranking
import ./samples { Piece, text_of }

with Fs, Disk, FileInfo, FileControl = FakeDisk.new()

type SmallChunk = Int where 1 <= it <= 100
type SmallMinimum = Int where 1 <= it <= 4

fn printed(take found: Listing) -> List<u8> {
  ranking.write_ranked(found, List<u8>(), (edit text, take lines) => text.append(lines))
}

test "the list is the plain version's" (
  first: List<Piece>,
  second: List<Piece>,
  chunk_size: SmallChunk,
  minimum: SmallMinimum,
  max_words: Length,
  seed: u64,
) {
  // Part of the text is repeated, so that its phrases can reach a minimum.
  files = [text_of(first + second), text_of(second)]
  Fs.files["first"] = files[0]
  Fs.files["second"] = files[1]

  found = count(Corpus.open(["first", "second"], chunk_size), minimum, max_words, seed)
  expect printed(found) == plain.report(files, minimum, max_words)
}

test "a phrase isn't tallied unless both of its shorter parts are frequent" {
  Fs.files["in"] = copy "a b c. a b c. a b rare. other b c. c a b. b a. d".bytes
  corpus = Corpus.open(["in"], each(1, 100))
  (words, _) = Vocabulary.of(census.count_words(corpus, seed: 0), 2, seed: 0)
  [a, b, c] = words.ids_in("a b c") else panic("these are three words")
  var known = Known { words }

  // These are "a b", "b c", "c a" and "b a".
  expect tally_phrases(corpus, known, seed: 0).size() == 4

  known.phrases.push(Index.of([(Pair(a, b), 4), (Pair(b, c), 5)], seed: 0))
  expect tally_phrases(corpus, known, seed: 0).frequent(1) == [(Pair(4, 5), 2)]
}

test "whatever the disk does, a list is whole or there's none" {
  text = copy "a b c. a b c d. b c d".bytes
  Fs.files["in"] = text
  simulate(() => {
    found = count(Corpus.open(["in"], 8), 2, 3, seed: 0) catch io.Error(_) { return }
    expect printed(found) == plain.report([text], 2, 3)
  })
}
