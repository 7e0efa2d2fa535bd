import ./plain
import ./samples { Joiner, Piece, phrases_in, run_of, text_of }

type ChunkSize = Int where 1 <= it <= 60

// Returns the phrases of the chunks' middles and of their seam, sorted.
fn stitched(
  chunks: [[u8]],
  length: Length,
  drains_often: Bool,
  rejoin: Bool = false,
) -> List<List<u8>> {
  var seam = Seam.new(length, rejoin), found = List<List<u8>>(), middles = List<u8>()
  for chunk in chunks {
    seam.add(split(chunk, edit middles, rejoin))
    if drains_often { found.append(phrases_in(seam.drain(), length)) }
  }

  seam.add(:file_end)
  found.append(phrases_in(middles, length))
  found.append(phrases_in(seam.drain(), length))
  found.sorted()
}

fn Seam.add_chunk(edit self, chunk: [u8]) {
  var middle = List<u8>()
  @add(split(chunk, edit middle, @rejoin))
}

test "chunks of any size have the plain version's phrases" (
  pieces: List<Piece>,
  size: ChunkSize,
  length: Length,
  drains_often: Bool,
) {
  text = text_of(pieces)
  rejoin = each(false, true)
  expect stitched(text.chunks(size).list(), length, drains_often, rejoin)
    == plain.phrases(text, length, rejoin).sorted()
}

test "any three pieces can be cut at any byte" {
  for a in Piece.all {
    for b in Piece.all {
      for c in Piece.all.filter(piece => piece.bytes.size <= 4) {
        text = concat(["x 1", a.bytes.last_items(4), b.bytes.last_items(4), c.bytes, "2 y"])
        expected = plain.phrases(text, 2).sorted()
        for at in 3..text.size - 2 {
          expect stitched([text[..at], text[at..]], 2, drains_often: false) == expected
        }
      }
    }
  }
}

test "so can a break with any two pieces around it or inside it" {
  hyphen = each("-", "\u{2010}", "\u{ad}")
  for a in Piece.all {
    for b in Piece.all {
      (first, second) = (a.bytes.last_items(4), b.bytes.last_items(4))
      for middle in [concat([first, hyphen, "\n", second]), concat([hyphen, first, second])] {
        text = concat(["v w x", middle, "y and z"])
        expected = plain.phrases(text, 2, rejoin: true).sorted()
        for at in 3..text.size - 2 {
          expect stitched([text[..at], text[at..]], 2, drains_often: false, rejoin: true)
            == expected
        }
      }
    }
  }
}

test "a sentence with broken words can be cut at any two bytes" {
  text =
    "Un dé-\nçu \u{2010}\nre\u{2010} \r\n\u{3000}li\u{ad}\n𐐀 a-\n \nb 1-\nc d-\n\u{2029}e".bytes
  length = each(1..=longest_phrase)
  expected = plain.phrases(text, length, rejoin: true).sorted()
  for second in 0..=text.size {
    for first in 0..=second {
      chunks = [text[..first], text[first..second], text[second..]]
      expect stitched(chunks, length, drains_often: true, rejoin: true) == expected
    }
  }
}

test "a sentence can be cut at any two bytes" {
  text = "Un, deux — trois l’été 3.5 six\nsept huit neuf\n \nDix et onze".bytes
  length = each(1..=longest_phrase)
  expected = plain.phrases(text, length).sorted()
  for second in 0..=text.size {
    for first in 0..=second {
      chunks = [text[..first], text[first..second], text[second..]]
      expect stitched(chunks, length, drains_often: true) == expected
    }
  }
}

test "a run of joiners can stand between any two pieces, in chunks of any size" (
  before: Piece,
  joiners: List<Joiner>,
  after: Piece,
  size: ChunkSize,
) {
  text = concat(["v w x", before.bytes, run_of(joiners), after.bytes, "y and z"])
  rejoin = each(false, true)
  expect stitched(text.chunks(size).list(), 2, drains_often: true, rejoin)
    == plain.phrases(text, 2, rejoin).sorted()
}

test "repeating a joiner in a word changes no count" (
  joiners: List<Joiner>,
  copies: [ChunkSize; 3],
  size: ChunkSize,
) {
  repeated =
    List.filled_by(joiners.size, i => joiners[i].text.repeat(copies[i % copies.size])).join("")
  (once, often) = ("v w{run_of(joiners)}x y z", "v w{repeated}x y z")
  rejoin = each(false, true)
  expect stitched(often.bytes.chunks(size).list(), 2, drains_often: true, rejoin)
    == stitched([once.bytes], 2, drains_often: true, rejoin)
}

// White space of each size, and what only looks like it or has some of its bytes.
const blank_looking: List<Text> = [
  " ",
  "\n",
  "\u{c}",
  "\u{a0}",
  "\u{2003}",
  "\u{3000}",
  "\u{2029}",
  "\u{200b}",
  "à",
  "\u{10a000}",
]

test "a line that looks blank can be cut at any two bytes" {
  for a in blank_looking {
    for b in blank_looking {
      text = "x y\n{a}{b}\nz {a}{b} w".into_bytes()
      expected = plain.phrases(text, 2).sorted()
      for second in 0..=text.size {
        for first in 0..=second {
          chunks = [text[..first], text[first..second], text[second..]]
          expect stitched(chunks, 2, drains_often: false) == expected
        }
      }
    }
  }
}

test "the seam stays small on a long blank line, whatever it's made of" {
  size = each(1, 2, 3, 4, 5, 100)
  for a in blank_looking.first_items(7) {
    for b in blank_looking.first_items(7) {
      var seam = Seam.new(2, rejoin: false)
      for chunk in "x\n{(a + b).repeat(100)}\ny".bytes.chunks(size) {
        seam.add_chunk(chunk)
        expect loose.kept_bytes(seam.loose) < size + 20
      }
    }
  }
}

test "so it does on long blanks after a hyphen, whether or not they break a word" {
  (size, blanks) = (each(1, 2, 3, 5, 100), " \u{3000}\u{a0}".repeat(100))
  text = "x y-{List.filled(each(1..=4), blanks).join("\n")}z".into_bytes()
  var seam = Seam.new(2, rejoin: true)
  for chunk in text.chunks(size) {
    seam.add_chunk(chunk)
    expect loose.kept_bytes(seam.loose) < size + 20
  }

  expect stitched(text.chunks(size).list(), 2, drains_often: true, rejoin: true)
    == plain.phrases(text, 2, rejoin: true).sorted()
}

test "so it does where every word ends in a hyphen that breaks nothing" {
  word = each("a", "𐐀")
  hyphen = each("-", "\u{2010}", "\u{ad}")
  after = each(" ", "\n1", "\n\n", "\u{3000}\n\n", "\u{3000}\n \n \n", " ".repeat(30))
  for size in [1, 2, 3, 7, 100] {
    var seam = Seam.new(5, rejoin: true)
    for chunk in (word + hyphen + after).repeat(100).bytes.chunks(size) {
      seam.add_chunk(chunk)
      expect loose.kept_bytes(seam.loose) < size + 40
    }
  }
}

test "the seam stays small, even with no sentences, no spaces or no words" {
  text = each("word ", "a,", "字，", "\n", " ", " \r\n", "\u{0}", ".").repeat(1000)
  var seam = Seam.new(5, rejoin: each(false, true))
  for chunk in text.bytes.chunks(each(1, 2, 3, 100)) {
    seam.add_chunk(chunk)
    expect seam.drain().size < 100
    expect loose.kept_bytes(seam.loose) < 10
  }
}

test "so it does where only a comma after a digit, or apostrophes, separate the words" {
  text = each("id1,", "a1.", "a''", "’").repeat(1000)
  var seam = Seam.new(5, rejoin: each(false, true))
  for chunk in text.bytes.chunks(each(1, 2, 3, 100)) {
    seam.add_chunk(chunk)
    expect loose.kept_bytes(seam.loose) < 20
  }
}

test "so it does on a long run of joiners, apart from those that a word is spelled with" {
  pattern = run_of(List.filled_by(3, _ => each(Joiner.all)))
  (before, after) = (each("", "x ", "x", "x'"), each("", " y", "y", "\ny"))
  text = "{before}{pattern.repeat(100)}{after}".into_bytes()
  for rejoin in [false, true] {
    words = plain.phrases(text, 1, rejoin)
    longest = words.map(word => word.size).max() else 0
    for size in [1, 7, 100] {
      var seam = Seam.new(1, rejoin)
      for chunk in text.chunks(size) {
        seam.add_chunk(chunk)
        expect loose.kept_bytes(seam.loose) < longest + size + 50
      }

      expect stitched(text.chunks(size).list(), 1, drains_often: true, rejoin) == words.sorted()
    }
  }
}

type Repeats = Int where 0 <= it <= 30

test "long runs are spelled in full, whatever is between them" (
  runs: List<(Piece, List<Joiner>, Repeats)>,
  size: ChunkSize,
) {
  text = runs.first_items(4).flat_map(((piece, joiners, repeats)) => {
    concat([piece.bytes, run_of(joiners.first_items(5)).repeat(repeats)])
  })

  rejoin = each(false, true)
  expect stitched((text + ['z']).chunks(size).list(), 1, drains_often: true, rejoin)
    == plain.phrases(text + ['z'], 1, rejoin).sorted()
}

test "the seam stays small on a long run before a word that has another" {
  (run, size) = ("\u{200c}\u{200d}".repeat(200), each(1, 7, 100))
  var seam = Seam.new(1, rejoin: each(false, true))
  for chunk in "x {run}y{run} z".bytes.chunks(size) {
    seam.add_chunk(chunk)
    expect loose.kept_bytes(seam.loose) < 2 * size + 60
  }
}

test "so it does where every word ends in a run that only looks like a break" {
  text = "a{each(Joiner.all).text.repeat(each(1..=4))}\u{ad}\n".repeat(100)
  size = each(1, 2, 3, 7, 100)
  var seam = Seam.new(5, rejoin: true)
  for chunk in text.bytes.chunks(size) {
    seam.add_chunk(chunk)
    expect loose.kept_bytes(seam.loose) < size + 30
  }
}

// Repeats a pattern, and expects the seam to hold little more than a chunk and the longest word.
fn check_loose_bytes(pattern: [Piece], chunk_size: ChunkSize, rejoin: Bool) {
  text = List.filled(60, text_of(pattern)).flatten()
  longest = plain.sentences(text, rejoin).flatten().map(word => word.size).max() else 0

  has_run = Joiner.all.any(a => Joiner.all.any(b => text.contains(a.text + b.text)))

  // Cleaning can shrink a letter and a soft hyphen from five bytes to one, or from seven with the
  // two that are kept of a run. A letter and a break can have as many as the pattern.
  shrinkage = max(if has_run { 7 } else { 5 }, if rejoin { text_of(pattern).size } else { 0 })

  // A run is only counted, and not kept, from its third pair on.
  run_size = if has_run { loose.unfolded_run_size } else { 0 }
  reach = cuts.reach(rejoin)
  var seam = Seam.new(5, rejoin)
  for chunk in text.chunks(chunk_size) {
    seam.add_chunk(chunk)
    expect loose.kept_bytes(seam.loose) <= shrinkage * longest + run_size + chunk_size + 2 * reach
  }
}

test "the seam holds no more than a word of any text" (pattern: List<Piece>, size: ChunkSize) {
  check_loose_bytes(pattern.first_items(6), size, rejoin: each(false, true))
}

test "nor of any two pieces after a digit or by themselves" {
  (size, rejoin) = (each(1, 5), each(false, true))
  for a in Piece.all {
    for b in Piece.all {
      check_loose_bytes([a, b], size, rejoin)
      check_loose_bytes([:digit, a, b], size, rejoin)
    }
  }
}

test "a word isn't drained again until another token follows it" {
  var seam = Seam.new(2, rejoin: false)
  seam.add_chunk("one two ,")
  expect seam.drain().contains("two")
  seam.add_chunk(", , ,")
  expect seam.drain().is_empty()
}
