import system { FakeDisk }
import ./allowance
import ./corpus { Corpus }
import ./counting
import ./plain
import ./samples { Piece, text_of }
import ./seams { Length }

with Fs, Disk, FileInfo, FileControl = FakeDisk.new()

type Few = Int where 1 <= it <= 4
type SmallChunk = Int where 1 <= it <= 100

fn listing_of(text: [u8], minimum: Int, max_words: Int) -> Listing {
  Fs.files["in"] = copy text
  counting.count(Corpus.open(["in"], 1 << 20), minimum, max_words, allowance.no_limit, seed: 0)
}

fn printed(take found: Listing, shape: Shape) -> List<u8> {
  write_table(found, shape, List<u8>(), (edit text, take lines) => text.append(lines))
}

fn plain_text(text: [u8], minimum: Int, max_words: Int, shape: Shape) -> List<u8> {
  full = plain.table_of([copy text], minimum, max_words, shape.keep, shape.letters)
  plain.table_text(if shape.is_compact { plain.compacted(full, shape.keep) } else { full })
}

test "the table is the plain version's" (
  pieces: List<Piece>,
  chunk_size: SmallChunk,
  is_held: Bool,
  minimum: Few,
  max_words: Length,
  keep: Few,
  letters: Letters,
  is_compact: Bool,
) {
  // Part of the text is repeated, so that its phrases can reach a minimum.
  text = text_of(pieces + pieces[pieces.size / 2..])
  Fs.files["in"] = text
  limit = if is_held { allowance.no_limit } else { 0 }
  found = counting.count(Corpus.open(["in"], chunk_size), minimum, max_words, limit, seed: 0)
  shape = Shape { keep, letters, is_compact }
  expect printed(found, shape) == plain_text(text, minimum, max_words, shape)
}

// There are few words, so that contexts repeat and counts tie.
table Word | bytes: [u8] {
  a        | "a ".bytes
  ab       | "ab ".bytes
  abc      | "abc ".bytes
  ac       | "ac ".bytes
  b        | "b ".bytes
  stop     | ". ".bytes
}

test "the table is the same wherever the pieces are cut" (
  drawn: List<Word>,
  keep: Few,
  letters: Letters,
  is_compact: Bool,
  size: Few,
) {
  text = drawn.flat_map(word => copy word.bytes)
  Tree { words, layers } = take Tree.of(listing_of(text, 1, 5))
  chooser = Chooser(words, keep, letters)
  standings = standings_for(layers, chooser, is_compact)
  expect pieces_of(layers, size).flat_map(piece => lines_of(piece, layers, chooser, standings))
    == plain_text(text, 1, 5, Shape { keep, letters, is_compact })
}

fn read_table(text: [u8]) -> plain.Table {
  var groups = plain.Table()
  for line in text.split('\n').filter(line => not line.is_empty()) {
    [context, start, word, count] = line.split('\t').list() else panic("a line has four fields")
    group = (copy context, copy start)
    groups.get_or_insert(group, []).push((copy word, count.to_int() else panic("it's a count")))
  }

  groups
}

test "--compact changes no lookup, even after words that were never seen together" (
  drawn: List<Word>,
  minimum: Few,
  keep: Few,
) {
  text = (drawn + drawn[drawn.size / 2..]).flat_map(word => copy word.bytes)
  found = listing_of(text, minimum, 4)
  full = read_table(printed(found, Shape { keep, letters: 2 }))
  compact = read_table(printed(found, Shape { keep, letters: 2, is_compact: true }))
  for (context, start) in full.keys() {
    for before in ["", "a ", "b ", "new "] {
      typed = concat([before, context]).trim_end().list()
      expect plain.lookup(compact, typed, start, keep) == plain.lookup(full, typed, start, keep)
    }
  }
}

test "a start with stray bytes is compared with the same start of the shorter context" {
  bytes: List<u8> = ['a', 0xa5, 0xb1, 0xe2]
  var text = List<u8>()
  for i in 0..64 {
    word = [bytes[i / 16], bytes[i / 4 % 4], bytes[i % 4], 'z']
    for context in ["x ", "y ", "x x ", ""][..1 + i * i % 7 % 4] {
      text += concat([context, word, "."])
    }
  }

  shape = Shape { keep: each(1, 2, 99), letters: each(1..=4), is_compact: true }
  expect printed(listing_of(text, 1, 3), shape) == plain_text(text, 1, 3, shape)
}

test "stray bytes are starts of their own, among the characters that begin with them" {
  // E2 B1 A5 is a letter, as C3 A9 is. These are all the words of up to four of the bytes.
  bytes: List<u8> = ['a', 0xa5, 0xa9, 0xb1, 0xc3, 0xe2]
  var words: List<List<u8>> = [[]]
  for _ in 0..4 {
    words += words.flat_map(word => bytes.map(byte => word + [byte]))
  }

  text = words.join(" ")
  shape = Shape { keep: each(1, 3, 5000), letters: each(1..=4) }
  expect printed(listing_of(text, 1, 1), shape) == plain_text(text, 1, 1, shape)
}

test "a start may be ten characters of four bytes each" {
  text = copy "{"𐐨".repeat(11)} {"𐐨".repeat(10)} {"𐐨".repeat(9)}a".bytes
  shape = Shape { keep: 2, letters: 10, is_compact: each(false, true) }
  expect printed(listing_of(text, 1, 2), shape) == plain_text(text, 1, 2, shape)
}
