import ./pairs { Pair }

test "a bucket is sorted whether or not its keys fit in 64 bits" (drawn: List<(u8, u8)>) {
  nodes = List.filled_by(drawn.size, i => {
    Node { parent: 1000 + u32(drawn[i].0), word: drawn[i].1, place: u32(i), count: i }
  })

  var sorted = List.filled(nodes.size, no_node)
  sort_bucket(nodes, 1000, each(8, 32), each(8, 32), edit sorted)
  expect sorted == nodes.sorted_by(node => (node.parent, node.word))
}

test "many phrases, with counts of every size and words on both sides of a stamp, are ranked" {
  // There are enough pairs for several buckets and pieces. A pair can be rarer than every word.
  count_of = [300, 2, 301, 1 << 40, 555, 556, 300]
  var listing = Listing { words: Spellings.new(), word_counts: [] }
  var level = Level { pairs: [], counts: [] }, expected = List<(Int, Text)>()
  spelled = List.filled_by(150, i => "{"x".repeat(i % 19)}{i * 7 % 150}")
  for i, word in spelled {
    listing.words.push(word)
    listing.word_counts.push(300 + i)
    expected.push((-300 - i, word))
    for k, second in spelled {
      level.pairs.push(Pair(u32(i + 1), u32(k + 1)))
      level.counts.push(count_of[(i + k) % 7])
      expected.push((-count_of[(i + k) % 7], "{word} {second}"))
    }
  }

  listing.levels.push(level)
  expect write_ranked(listing, List<u8>(), (edit text, take lines) => text.append(lines))
    == expected.sorted().flat_map(((negated, phrase)) => copy "{-negated}\t{phrase}\n".bytes)
}

fn accepts_words(spelled: Str) -> Bool {
  var words = Spellings.new()
  for word in spelled.split(',') { words.push(word) }
  are_in_byte_order(words)
}

test accepts_words {
  "10,9,a,a'b,ab,é" => true
  "b,a"             => false
  "a,a"             => false
  "a,a b"           => false
  ",a"              => false
}

test "a tree is refused if it has a phrase twice, out of order or with an unknown word" {
  words = [no_node, Node { ..no_node, word: 1 }].list()
  expect is_tree([words, words], 2)
  expect not is_tree([words, words.reversed()], 2)
  expect not is_tree([words, [no_node, no_node]], 2)
  expect not is_tree([words, [Node { ..no_node, word: 2 }]], 2)
}
