import ./plain
import ./samples { Piece, text_of }

fn sentences(text: [u8]) -> List<List<List<u8>>> {
  clean(text)
    .split(stop)
    .map(sentence => sentence.split(gap).filter(word => word.size > 0).map(word => copy word))
    .filter(words => words.size > 0)
}

// Puts a bar between sentences.
fn shown(text: Str) -> Text {
  sentences(text).map(words => words.map(word => word.utf8_lossy()).join(" ")).join("|")
}

test shown {
  ""                                 => ""
  "The cat, the HAT; (well-known)"   => "the cat the hat well known"
  "One. Two! Three? Four… Five。Six" => "one|two|three|four|five|six"
  "He said \"Stop.\" Then left"      => "he said stop|then left"
  "wrapped\nline\r\nhere"            => "wrapped line here"
  "Title\n\nBody\r\n \t\r\nEnd"      => "title|body|end"
  "Don't, DON’T 'quote' dogs' a''b"  => "don't don't quote dogs a b"
  "3.14 or 1,000. 5, 6 a.1 2.b"      => "3.14 or 1,000|5 6 a|1 2|b"
  "Ça ÉTÉ — Привет «мир»"            => "ça été привет мир"
  "\u{feff}hy\u{ad}phen ❤\u{fe0f}"   => "hyphen"
}

test "a byte that isn't UTF-8 stays in its word" {
  expect clean(['C', 'a', 'f', 0xe9, '!']) == ['c', 'a', 'f', 0xe9, stop]
}

test "there's room for a text that's all longer in lower case" {
  expect shown("Ⱥ".repeat(200) + "a".repeat(40)) == "ⱥ".repeat(200) + "a".repeat(40)
}

test "words and sentences are the plain version's" (pieces: List<Piece>) {
  // The spaces put the end of the text in a block too.
  text = concat([text_of(pieces), " ".repeat(each(0, 40))])
  expect sentences(text) == plain.sentences(text)
}

test "so they are for any bytes" (text: List<u8>) {
  expect sentences(text) == plain.sentences(text)
}

test "so they are for every byte, between letters and between digits" {
  for byte in 0..256 {
    text = concat(["a", [u8(byte)], "b 1", [u8(byte)], "2", " ".repeat(40)])
    expect sentences(text) == plain.sentences(text)
  }
}
