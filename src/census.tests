import system { FakeDisk }
import ./corpus { section_count }
import ./plain
import ./samples { Piece, phrases_in, text_of }
import ./seams { Length }
import ./vocabulary { Vocabulary }

with Fs, Disk, FileInfo, FileControl = FakeDisk.new()

type Word = ant | bee | cat | dog | antidisestablishmentarianism
type Minimum = Int where 1 <= it <= 4
type SmallChunk = Int where 1 <= it <= 12

test "words are added up across dictionaries, even those that were set aside" (
  batches: List<List<Word>>,
  minimum: Minimum,
  seed: u64,
) {
  var shelf = Shelf { seed, most_words: 5 }, numbered = List<(Size, List<u32>)>()
  for batch in batches.first_items(8) {
    text = batch.map(word => word.name).join(" ")
    var counter = shelf.lend()
    counted = counter.count(text, may_hold: true)
    numbered.push((counted.numbered.dictionary, counter.dictionary.numbers_in(text)))
    shelf.put_back(counter)
  }

  all = batches.first_items(8).flatten()
  (words, ids) = Vocabulary.of(shelf.empty(), minimum, seed)
  found = words.listing()
  expect found.words.size() == Word.all.count(word => all.count(other => other == word) >= minimum)

  for i, (dictionary, numbers) in numbered {
    for k, word in batches[i] {
      (id, count) = (ids[dictionary][numbers[k]], all.count(other => other == word))
      expect (id != 0) == (count >= minimum)
      if id != 0 {
        expect found.words.at(id - 1) == word.name.bytes
        expect found.word_counts[id - 1] == count
      }
    }
  }
}

test "whichever batches are held, they and a pass over the rest have each phrase once" (
  pieces: List<Piece>,
  chunk_size: SmallChunk,
  length: Length,
  choices: [Bool; 6],
  rejoin: Bool,
) {
  text = List.filled(20, text_of(pieces.first_items(20))).flatten()
  Fs.files["in"] = text
  corpus = Corpus.open(["in", "in"], chunk_size, rejoin)
  var next = corpus.first_range(), found = List<List<u8>>(), buffer = List<u8>(), turn = 0
  var progress = Progress.new(corpus, limit: 0)
  while corpus.take_batch(edit next) is some(batch) {
    (middles, edges) = corpus.read_batch(batch, edit buffer)
    is_held = choices[turn % choices.size]
    turn += 1
    if is_held { found.append(phrases_in(middles, length)) }

    numbered = Numbered { dictionary: 0, sheet: WordSheet.new() }
    progress.allowance = Allowance.new(if is_held { allowance.no_limit } else { 0 })
    progress.hold(Counted { numbered, samples: Samples.new() }, edges, next)
  }

  // However much text isn't held, it takes no memory.
  expect section_count(progress.held.layout) <= progress.held.batches.size + 1

  corpus.pass(
    corpus.plan_passes(progress.held.layout, [length])[0],
    cleaned => phrases_in(cleaned, length),
    results => { found.append(results.flatten()) },
  )

  once = plain.phrases(text, length, rejoin)
  expect found.sorted() == (once + once).sorted()
}
