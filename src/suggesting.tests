import system { FakeDisk }
import ./allowance
import ./corpus { Corpus }
import ./counting
import ./plain
import ./samples { Piece, text_of }
import ./seams { Length }

with Fs, Disk, FileInfo, FileControl = FakeDisk.new()

type Few = Int where 1 <= it <= 4
type SmallChunk = Int where 1 <= it <= 100

fn listing_of(text: [u8], minimum: Int, max_words: Int) -> Listing {
  Fs.files["in"] = copy text
  counting.count(Corpus.open(["in"], 1 << 20), minimum, max_words, allowance.no_limit, seed: 0)
}

fn printed(take found: Listing, keep: Keep) -> List<u8> {
  write_table(found, keep, List<u8>(), (edit text, take lines) => text.append(lines))
}

test "the table is the plain version's" (
  pieces: List<Piece>,
  chunk_size: SmallChunk,
  is_held: Bool,
  minimum: Few,
  max_words: Length,
  keep: Few,
) {
  // Part of the text is repeated, so that its phrases can reach a minimum.
  text = text_of(pieces + pieces[pieces.size / 2..])
  Fs.files["in"] = text
  limit = if is_held { allowance.no_limit } else { 0 }
  found = counting.count(Corpus.open(["in"], chunk_size), minimum, max_words, limit, seed: 0)
  expect printed(found, keep) == plain.table_text(plain.table_of([text], minimum, max_words, keep))
}

// There are few words, so that contexts repeat and counts tie.
table Word | bytes: [u8] {
  a        | "a ".bytes
  ab       | "ab ".bytes
  abc      | "abc ".bytes
  ac       | "ac ".bytes
  b        | "b ".bytes
  stop     | ". ".bytes
}

test "the table is the same wherever the pieces are cut" (words: List<Word>, keep: Few, size: Few) {
  text = words.flat_map(word => copy word.bytes)
  tree = Tree.of(listing_of(text, 1, 5))
  chooser = Chooser { keep }
  expect pieces_of(tree.layers, size).flat_map(piece => lines_of(piece, tree, chooser))
    == plain.table_text(plain.table_of([text], 1, 5, keep))
}
