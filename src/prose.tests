import ./plain
import ./samples { Piece, text_of }

fn sentences(text: [u8], rejoin: Bool = false) -> List<List<List<u8>>> {
  clean(text, rejoin)
    .split(stop)
    .map(sentence => sentence.split(gap).filter(word => word.size > 0).map(word => copy word))
    .filter(words => words.size > 0)
}

// Puts a bar between sentences.
fn shown(text: Str, rejoin: Bool = false) -> Text {
  sentences(text, rejoin).map(words => words.map(word => word.utf8_lossy()).join(" ")).join("|")
}

fn as_written(text: Str) -> Text { shown(text, rejoin: false) }
fn rejoined(text: Str) -> Text { shown(text, rejoin: true) }

test as_written {
  ""                                 => ""
  "The cat, the HAT; (well-known)"   => "the cat the hat well known"
  "One. Two! Three? Four… Five。Six" => "one|two|three|four|five|six"
  "He said \"Stop.\" Then left"      => "he said stop|then left"
  "wrapped\nline\r\nhere"            => "wrapped line here"
  "Title\n\nBody\r\n \t\r\nEnd"      => "title|body|end"
  "Don't, DON’T 'quote' dogs' a''b"  => "don't don't quote dogs a b"
  "3.14 or 1,000. 5, 6 a.1 2.b"      => "3.14 or 1,000|5 6 a|1 2|b"
  "Ça ÉTÉ — Привет «мир»"            => "ça été привет мир"
  "\u{feff}hy\u{ad}phen ❤\u{fe0f}"   => "hyphen"
  "sugges-\ntion hy\u{ad}\nphen"     => "sugges tion hy phen"
}

test rejoined {
  "A sugges-\ntion, well-\nKNOWN"  => "a suggestion wellknown"
  "a\u{2010}\nb\u{ad}\nc-\nd"      => "abcd"
  "a- \t\r\n \u{a0}\u{c}\u{3000}b" => "ab"
  "É-\nÇa e-\n\u{301} ३-\n३"       => "éça e\u{301} ३३"
  "it's-\nn't 1a-\nb2"             => "it'sn't 1ab2"
  "1-\n2 a-\n3 4-\nb"              => "1 2 a 3 4 b"
  "a-\n\"b c-\n'd e-\n-f g-\n"     => "a b c d e f g"
  "a-b c- d e-\rf g-\u{2028}h"     => "a b c d e f g h"
  "-\na -\nb--\nc\u{ad}-\nd'-\ne"  => "a b c d e"
  "a-\u{ad}\nb\u{2011}\nc—\nd"     => "a b c d"
}

test "no word is rejoined across the end of a sentence" {
  between = each("\n\n", "\r\n \r\n", "\n\u{c}\n", "\n\n\n", "\u{2029}\n", "\n\u{2029}")
  expect rejoined("a b{each("-", "\u{2010}", "\u{ad}")}{between}c d") == "a b|c d"
}

test "bytes that aren't UTF-8 are rejoined as letters, even if they then spell a character" {
  expect clean([0xe9, '-', '\n', 0xe9], rejoin: true) == [0xe9, 0xe9]
  expect clean([0xe2, 0x80, '-', '\n', 0xa6], rejoin: true) == "…".bytes
}

test "a byte that isn't UTF-8 stays in its word" {
  expect clean(['C', 'a', 'f', 0xe9, '!'], rejoin: false) == ['c', 'a', 'f', 0xe9, stop]
}

test "there's room for a text that's all longer in lower case" {
  expect shown("Ⱥ".repeat(200) + "a".repeat(80)) == "ⱥ".repeat(200) + "a".repeat(80)
}

test "words and sentences are the plain version's" (pieces: List<Piece>, rejoin: Bool) {
  // The spaces put the end of the text in a block too.
  text = concat([text_of(pieces), " ".repeat(each(0, 40, 80))])
  expect sentences(text, rejoin) == plain.sentences(text, rejoin)
}

test "the plain version agrees on any bytes" (text: List<u8>, rejoin: Bool) {
  expect sentences(text, rejoin) == plain.sentences(text, rejoin)
}

test "the plain version agrees on every byte, between letters and between digits" {
  for byte in 0..256 {
    text = concat(["a", [u8(byte)], "b 1", [u8(byte)], "2", " ".repeat(80)])
    expect sentences(text) == plain.sentences(text)
  }
}

test "the plain version agrees on every byte after the first of an accented letter" {
  for byte in 0..256 {
    text = concat(["a", [0xc3, u8(byte)], "'b'", [0xc3, u8(byte)], " ".repeat(80)])
    expect sentences(text) == plain.sentences(text)
  }
}

test "the plain version agrees on any two pieces at the edge of a block" {
  for a in Piece.all {
    for b in Piece.all {
      for indent in block_size - 3..=block_size + 1 {
        for after in [0, block_size] {
          text = concat(["1".repeat(indent), a.bytes, b.bytes, "2 y", " ".repeat(after)])
          expect sentences(text) == plain.sentences(text)
        }
      }
    }
  }
}

test "the plain version agrees on any two pieces around or in a break at the edge of a block" {
  hyphen = each("-", "\u{2010}", "\u{ad}")
  indent = "x".repeat(each(block_size - 2..=block_size + 1))
  for a in Piece.all {
    for b in Piece.all {
      for middle in [concat([a.bytes, hyphen, "\n", b.bytes]), concat([hyphen, a.bytes, b.bytes])] {
        text = concat([indent, middle, "y", " ".repeat(block_size + 2)])
        expect sentences(text, rejoin: true) == plain.sentences(text, rejoin: true)
      }
    }
  }
}

// The proofs take each character's role as given. The planes that are left out are empty, private,
// or have only more Chinese characters.
test "the plain version agrees on every character between two letters" {
  set_time_limit(120s)
  plane = each(0, 1, 14)
  for code in plane << 16..(plane + 1) << 16 {
    c = Char.of(u32(code)) else continue
    text = "a{c}b"
    expect sentences(text) == plain.sentences(text)
  }
}

test "the plain version agrees on every character on a line of its own" {
  set_time_limit(120s)
  for code in 0..1 << 16 {
    c = Char.of(u32(code)) else continue

    // The first of its lines is in a block, and the second is after the last block.
    text = "a\n{c}\nb" + "b".repeat(block_size) + "\n{c}\nc"
    expect sentences(text) == plain.sentences(text)
  }
}
