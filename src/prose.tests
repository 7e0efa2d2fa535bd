import ./plain
import ./samples { Piece, text_of }

fn sentences(text: [u8]) -> List<List<List<u8>>> {
  clean(text)
    .split(stop)
    .map(sentence => sentence.split(gap).filter(word => word.size > 0).map(word => copy word))
    .filter(words => words.size > 0)
}

// Puts a bar between sentences.
fn shown(text: Str) -> Text {
  sentences(text).map(words => words.map(word => word.utf8_lossy()).join(" ")).join("|")
}

test shown {
  ""                                 => ""
  "The cat, the HAT; (well-known)"   => "the cat the hat well known"
  "One. Two! Three? Four… Five。Six" => "one|two|three|four|five|six"
  "He said \"Stop.\" Then left"      => "he said stop|then left"
  "wrapped\nline\r\nhere"            => "wrapped line here"
  "Title\n\nBody\r\n \t\r\nEnd"      => "title|body|end"
  "Don't, DON’T 'quote' dogs' a''b"  => "don't don't quote dogs a b"
  "3.14 or 1,000. 5, 6 a.1 2.b"      => "3.14 or 1,000|5 6 a|1 2|b"
  "Ça ÉTÉ — Привет «мир»"            => "ça été привет мир"
  "\u{feff}hy\u{ad}phen ❤\u{fe0f}"   => "hyphen"
}

test "a byte that isn't UTF-8 stays in its word" {
  expect clean(['C', 'a', 'f', 0xe9, '!']) == ['c', 'a', 'f', 0xe9, stop]
}

test "there's room for a text that's all longer in lower case" {
  expect shown("Ⱥ".repeat(200) + "a".repeat(80)) == "ⱥ".repeat(200) + "a".repeat(80)
}

test "words and sentences are the plain version's" (pieces: List<Piece>) {
  // The spaces put the end of the text in a block too.
  text = concat([text_of(pieces), " ".repeat(each(0, 40, 80))])
  expect sentences(text) == plain.sentences(text)
}

test "so they are for any bytes" (text: List<u8>) {
  expect sentences(text) == plain.sentences(text)
}

test "so they are for every byte, between letters and between digits" {
  for byte in 0..256 {
    text = concat(["a", [u8(byte)], "b 1", [u8(byte)], "2", " ".repeat(80)])
    expect sentences(text) == plain.sentences(text)
  }
}

test "so they are for every byte after the first of an accented letter" {
  for byte in 0..256 {
    text = concat(["a", [0xc3, u8(byte)], "'b'", [0xc3, u8(byte)], " ".repeat(80)])
    expect sentences(text) == plain.sentences(text)
  }
}

test "so they are for any two pieces at the edge of a block" {
  for a in Piece.all {
    for b in Piece.all {
      for indent in block_size - 3..=block_size + 1 {
        for after in [0, block_size] {
          text = concat(["1".repeat(indent), a.bytes, b.bytes, "2 y", " ".repeat(after)])
          expect sentences(text) == plain.sentences(text)
        }
      }
    }
  }
}

// The proofs take each character's role as given. The planes that are left out are empty, private,
// or have only more Chinese characters.
test "so they are for every character" {
  set_time_limit(120s)
  plane = each(0, 1, 14)
  for code in plane << 16..(plane + 1) << 16 {
    c = Char.of(u32(code)) else continue
    text = "a{c}b"
    expect sentences(text) == plain.sentences(text)
  }
}

test "so they are for every character on a line of its own" {
  set_time_limit(120s)
  for code in 0..1 << 16 {
    c = Char.of(u32(code)) else continue

    // The first of its lines is in a block, and the second is after the last block.
    text = "a\n{c}\nb" + "b".repeat(block_size) + "\n{c}\nc"
    expect sentences(text) == plain.sentences(text)
  }
}
