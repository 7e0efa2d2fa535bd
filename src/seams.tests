import ./plain
import ./samples { Joiner, Piece, phrases_in, run_of, text_of }

type ChunkSize = Int where 1 <= it <= 60

type Repeats = Int where 0 <= it <= 30

// White space of each size, and what only looks like it or has some of its bytes.
const blank_looking: List<Text> = [
  " ",
  "\n",
  "\u{c}",
  "\u{a0}",
  "\u{2003}",
  "\u{3000}",
  "\u{2029}",
  "\u{200b}",
  "à",
  "\u{10a000}",
]

// A cut may have to wait for this many bytes: a hyphen, its trimmed blanks and one more character.
const lookahead = 12

const joiner_pair_size = 6

// A long run of joiners keeps two pairs before those that are folded, and up to two after them.
const folded_run = 4 * joiner_pair_size

// Returns the phrases of the chunks' middles and of their seam, sorted.
fn stitched(
  chunks: [[u8]],
  length: Length,
  drains_often: Bool,
  rejoin: Bool = false,
) -> List<List<u8>> {
  var seam = Seam.new(length, rejoin), found = List<List<u8>>(), middles = List<u8>()
  for chunk in chunks {
    seam.add(split(chunk, edit middles, rejoin))
    if drains_often { found.append(phrases_in(seam.drain(), length)) }
  }

  seam.add(:file_end)
  found.append(phrases_in(middles, length))
  found.append(phrases_in(seam.drain(), length))
  found.sorted()
}

fn Seam.add_chunk(edit self, chunk: [u8]) {
  var middle = List<u8>()
  @add(split(chunk, edit middle, @rejoin))
}

fn check_any_two_cuts(text: [u8], length: Length, drains_often: Bool, rejoin: Bool = false) {
  expected = plain.phrases(text, length, rejoin).sorted()
  for second in 0..=text.size {
    for first in 0..=second {
      chunks = [text[..first], text[first..second], text[second..]]
      expect stitched(chunks, length, drains_often, rejoin) == expected
    }
  }
}

// The most bytes that a seam has loose after a chunk, and that draining it then returns.
data Peak { loose: Size = 0, drained: Size = 0 }

fn peak_of(text: [u8], chunk_size: Size, rejoin: Bool) -> Peak {
  var seam = Seam.new(longest_phrase, rejoin), peak = Peak {}
  for chunk in text.chunks(chunk_size) {
    seam.add_chunk(chunk)
    peak.loose = max(peak.loose, loose.kept_bytes(seam.loose))
    peak.drained = max(peak.drained, seam.drain().size)
  }

  peak
}

// Repeats a pattern of up to six bytes that has a cut, and expects the seam to stay tiny, whatever
// the size of a chunk.
fn check_frequent_cuts(pattern: Str) {
  peak = peak_of(pattern.repeat(1000), each(1, 2, 3, 100), rejoin: each(false, true))

  // That's one pattern, and all but the last byte of a character.
  expect peak.loose <= 6 + 3

  // That's 4 tokens from the last drain, an outline of 9, and 3 from the edges, each with its gap.
  expect peak.drained <= (4 + 9 + 3) * 6
}

// Repeats a pattern, and expects the seam to hold little more than a chunk and the longest word.
fn check_loose_bytes(pattern: [Piece], chunk_size: ChunkSize, rejoin: Bool) {
  text = List.filled(60, text_of(pattern)).flatten()
  longest = plain.sentences(text, rejoin).flatten().map(word => word.size).max() else 0

  has_run = Joiner.all.any(a => Joiner.all.any(b => text.contains(a.text + b.text)))

  // Cleaning can shrink a letter and a soft hyphen from five bytes to one, or from seven with the
  // two that are kept of a run. A letter and a break can have as many as the pattern.
  shrinkage = max(if has_run { 7 } else { 5 }, if rejoin { text_of(pattern).size } else { 0 })

  // A run is only folded from its third pair on.
  run_size = if has_run { 3 * joiner_pair_size } else { 0 }

  // The cut on each side of the word may have had to wait.
  expect peak_of(text, chunk_size, rejoin).loose
    <= shrinkage * longest + run_size + chunk_size + 2 * cuts.reach(rejoin)
}

test "chunks of any size have the plain version's phrases" (
  pieces: List<Piece>,
  size: ChunkSize,
  length: Length,
  drains_often: Bool,
) {
  text = text_of(pieces)
  rejoin = each(false, true)
  expect stitched(text.chunks(size).list(), length, drains_often, rejoin)
    == plain.phrases(text, length, rejoin).sorted()
}

test "any three pieces can be cut at any byte" {
  for a in Piece.all {
    for b in Piece.all {
      for c in Piece.all.filter(piece => piece.bytes.size <= 4) {
        text = concat(["x 1", a.bytes.last_items(4), b.bytes.last_items(4), c.bytes, "2 y"])
        expected = plain.phrases(text, 2).sorted()
        for at in 3..text.size - 2 {
          expect stitched([text[..at], text[at..]], 2, drains_often: false) == expected
        }
      }
    }
  }
}

test "a break with any two pieces around it or inside it can be cut at any byte" {
  hyphen = each("-", "\u{2010}", "\u{ad}")
  for a in Piece.all {
    for b in Piece.all {
      (first, second) = (a.bytes.last_items(4), b.bytes.last_items(4))
      for middle in [concat([first, hyphen, "\n", second]), concat([hyphen, first, second])] {
        text = concat(["v w x", middle, "y and z"])
        expected = plain.phrases(text, 2, rejoin: true).sorted()
        for at in 3..text.size - 2 {
          expect stitched([text[..at], text[at..]], 2, drains_often: false, rejoin: true)
            == expected
        }
      }
    }
  }
}

test "a sentence with broken words can be cut at any two bytes" {
  text = "Un dé-\nçu \u{2010}\nre\u{2010} \r\n\u{3000}li\u{ad}\n𐐀 a-\n \nb 1-\nc d-\n\u{2029}e"
  check_any_two_cuts(text, each(1..=longest_phrase), drains_often: true, rejoin: true)
}

test "a sentence can be cut at any two bytes" {
  text = "Un, deux — trois l’été 3.5 six\nsept huit neuf\n \nDix et onze"
  check_any_two_cuts(text, each(1..=longest_phrase), drains_often: true)
}

test "a line that looks blank can be cut at any two bytes" {
  for a in blank_looking {
    for b in blank_looking {
      check_any_two_cuts("x y\n{a}{b}\nz {a}{b} w", 2, drains_often: false)
    }
  }
}

test "a run of joiners can stand between any two pieces, in chunks of any size" (
  before: Piece,
  joiners: List<Joiner>,
  after: Piece,
  size: ChunkSize,
) {
  text = concat(["v w x", before.bytes, run_of(joiners), after.bytes, "y and z"])
  rejoin = each(false, true)
  expect stitched(text.chunks(size).list(), 2, drains_often: true, rejoin)
    == plain.phrases(text, 2, rejoin).sorted()
}

test "repeating a joiner in a word changes no count" (
  joiners: List<Joiner>,
  copies: [ChunkSize; 3],
  size: ChunkSize,
) {
  repeated =
    List.filled_by(joiners.size, i => joiners[i].text.repeat(copies[i % copies.size])).join("")
  (once, often) = ("v w{run_of(joiners)}x y z", "v w{repeated}x y z")
  rejoin = each(false, true)
  expect stitched(often.bytes.chunks(size).list(), 2, drains_often: true, rejoin)
    == stitched([once.bytes], 2, drains_often: true, rejoin)
}

test "long runs are spelled in full, whatever is between them" (
  runs: List<(Piece, List<Joiner>, Repeats)>,
  size: ChunkSize,
) {
  text = runs.first_items(4).flat_map(((piece, joiners, repeats)) => {
    concat([piece.bytes, run_of(joiners.first_items(5)).repeat(repeats)])
  })

  rejoin = each(false, true)
  expect stitched((text + ['z']).chunks(size).list(), 1, drains_often: true, rejoin)
    == plain.phrases(text + ['z'], 1, rejoin).sorted()
}

test "the seam stays small on a long blank line, whatever it's made of" {
  size = each(1, 2, 3, 4, 5, 100)
  for a in blank_looking.first_items(7) {
    for b in blank_looking.first_items(7) {
      expect peak_of("x\n{(a + b).repeat(100)}\ny", size, rejoin: false).loose <= size + lookahead
    }
  }
}

test "the seam stays small on long blanks after a hyphen, whether or not they break a word" {
  (size, blanks) = (each(1, 2, 3, 5, 100), " \u{3000}\u{a0}".repeat(100))
  text = "x y-{List.filled(each(1..=4), blanks).join("\n")}z".into_bytes()
  expect peak_of(text, size, rejoin: true).loose <= size + lookahead
  expect stitched(text.chunks(size).list(), 2, drains_often: true, rejoin: true)
    == plain.phrases(text, 2, rejoin: true).sorted()
}

test "the seam stays small where every word ends in a hyphen that breaks nothing" {
  word = each("a", "𐐀")
  hyphen = each("-", "\u{2010}", "\u{ad}")
  after = each(" ", "\n1", "\n\n", "\u{3000}\n\n", "\u{3000}\n \n \n", " ".repeat(30))
  text = (word + hyphen + after).repeat(100)

  // The bytes that settled one hyphen's cut are kept while the next one's waits.
  for size in [1, 2, 3, 7, 100] {
    expect peak_of(text, size, rejoin: true).loose <= size + 2 * lookahead
  }
}

test "the seam stays small, even with no sentences, no spaces or no words" {
  check_frequent_cuts(each("word ", "a,", "字，", "\n", " ", " \r\n", "\u{0}", "."))
}

test "the seam stays small where only a comma after a digit, or apostrophes, separate the words" {
  check_frequent_cuts(each("id1,", "a1.", "a''", "’"))
}

test "the seam stays small on a long run of joiners, apart from those that spell a word" {
  pattern = run_of(List.filled_by(3, _ => each(Joiner.all)))
  (before, after) = (each("", "x ", "x", "x'"), each("", " y", "y", "\ny"))
  text = "{before}{pattern.repeat(100)}{after}".into_bytes()
  for rejoin in [false, true] {
    words = plain.phrases(text, 1, rejoin)
    longest = words.map(word => word.size).max() else 0
    for size in [1, 7, 100] {
      expect peak_of(text, size, rejoin).loose <= longest + size + folded_run + lookahead
      expect stitched(text.chunks(size).list(), 1, drains_often: true, rejoin) == words.sorted()
    }
  }
}

test "the seam stays small on a long run before a word that has another" {
  (run, size) = ("\u{200c}\u{200d}".repeat(200), each(1, 7, 100))
  peak = peak_of("x {run}y{run} z", size, rejoin: each(false, true))

  // Each run may have a chunk that isn't folded yet.
  expect peak.loose < 2 * (size + folded_run) + lookahead
}

test "the seam stays small where every word ends in a run that only looks like a break" {
  text = "a{each(Joiner.all).text.repeat(each(1..=4))}\u{ad}\n".repeat(100)
  size = each(1, 2, 3, 7, 100)

  // The bytes that settled one run's cut are kept while the next one's waits.
  expect peak_of(text, size, rejoin: true).loose <= size + 2 * lookahead
}

test "the seam holds no more than a word of any text" (pattern: List<Piece>, size: ChunkSize) {
  check_loose_bytes(pattern.first_items(6), size, rejoin: each(false, true))
}

test "the seam holds no more than a word of any two pieces, after a digit or by themselves" {
  (size, rejoin) = (each(1, 5), each(false, true))
  for a in Piece.all {
    for b in Piece.all {
      check_loose_bytes([a, b], size, rejoin)
      check_loose_bytes([:digit, a, b], size, rejoin)
    }
  }
}

test "a word isn't drained again until another token follows it" {
  var seam = Seam.new(2, rejoin: false)
  seam.add_chunk("one two ,")
  expect seam.drain().contains("two")
  seam.add_chunk(", , ,")
  expect seam.drain().is_empty()
}
