// The length of a word, or 0 for a stop, and of the gap after it.
type WordSize = Int where 0 <= it <= 70
type GapSize = Int where 1 <= it <= 3

fn spellings(cleaned: [u8]) -> List<List<u8>> {
  var tokens = Tokens {}, spelled = List<List<u8>>()
  for base in 0..cleaned.size by stretch_size {
    tokens.scan(cleaned, base, Salt.new(0))
    var place = Place.first()
    for i in 0..tokens.size {
      key = tokens.key(i)
      word = first_word(cleaned[base + tokens.start_of(i, edit place)..])
      expect key.bytes()[..] == concat([word, [0; key_size]])[..key_size]
      expect key.is_whole() == (word.size < key_size)
      expect tokens.hashes[i] == key.hash(Salt.new(0))
      spelled.push(word)
    }
  }

  spelled
}

fn word_of(size: Size) -> List<u8> { List.filled_by(size, i => u8(0x21 + (i * 37) % 0xdf)) }

test "each word and stop becomes a token" (sizes: List<(WordSize, GapSize)>) {
  var cleaned = List<u8>()
  for (size, gaps) in sizes {
    cleaned.extend(if size == 0 { [stop] } else { word_of(size) })
    cleaned.grow_by(gaps, gap)
  }

  expect spellings(cleaned) == sizes.map(((size, _)) => word_of(size))
}

test "a word of any size can start anywhere in a block, cross a stretch, and end the text" {
  for indent in 0..=block_size {
    for size in 1..=2 * block_size + 1 {
      for start in [indent, stretch_size - indent] {
        expect spellings(concat([[stop], " ".repeat(start), word_of(size)])) == [[], word_of(size)]
      }
    }
  }
}

test "every byte can be a token" {
  expect spellings([stop; 2 * stretch_size + 1]).size == 2 * stretch_size + 1
}
