// The length of a word, or 0 for a stop, and of the gap after it.
type WordSize = Int where 0 <= it <= 70
type GapSize = Int where 1 <= it <= 3

fn spellings(tokens: Tokens) -> List<List<u8>> {
  var spelled = tokens.short.map(word => word.spelling())
  for i, place in tokens.long_places {
    expect tokens.short[place] == no_word
    spelled[place] = tokens.long[i].spelling
  }

  spelled
}

fn word_of(size: Size) -> List<u8> { List.filled_by(size, i => u8(0x21 + (i * 37) % 0xdf)) }

test "each word and stop becomes a token" (sizes: List<(WordSize, GapSize)>) {
  var cleaned = List<u8>()
  for (size, gaps) in sizes {
    cleaned.extend(if size == 0 { [stop] } else { word_of(size) })
    cleaned.grow_by(gaps, gap)
  }

  expect spellings(tokens_of(cleaned)) == sizes.map(((size, _)) => word_of(size))
}

test "a word of any size can start anywhere in a block, and end the text" {
  for indent in 0..=block_size {
    for size in 1..=2 * block_size + 1 {
      tokens = tokens_of(concat([[stop], " ".repeat(indent), word_of(size)]))
      expect spellings(tokens) == [[], word_of(size)]
      expect tokens.short[1] == (ShortWord.of(word_of(size)) else no_word)
      expect tokens.long.size == Int(size > short_size)
    }
  }
}
