import ./vocabulary { Vocabulary }

type Word = ant | bee | cat | dog | antidisestablishmentarianism
type Minimum = Int where 1 <= it <= 4

test "words are added up across dictionaries, even those that were set aside" (
  batches: List<List<Word>>,
  minimum: Minimum,
  seed: u64,
) {
  var shelf = Shelf { seed, most_words: 5 }, numbered = List<(Size, List<u32>)>()
  for batch in batches.first_items(8) {
    text = batch.map(word => word.name).join(" ")
    var counter = shelf.lend()
    counted = counter.count(text, may_hold: true)
    numbered.push((counted.numbered.dictionary, counter.dictionary.numbers_in(text)))
    shelf.put_back(counter)
  }

  all = batches.first_items(8).flatten()
  (words, ids) = Vocabulary.of(shelf.empty(), minimum, seed)
  found = words.listing()
  expect found.words.size() == Word.all.count(word => all.count(other => other == word) >= minimum)

  for i, (dictionary, numbers) in numbered {
    for k, word in batches[i] {
      (id, count) = (ids[dictionary][numbers[k]], all.count(other => other == word))
      expect (id != 0) == (count >= minimum)
      if id != 0 {
        expect found.words.at(id - 1) == word.name.bytes
        expect found.word_counts[id - 1] == count
      }
    }
  }
}
