// The phrases that reached the minimum, and their ranking.
import parallel
import ./seams { longest_phrase }

// Each listed phrase has a number, counting from 1. The single words come first, in byte order.
pub type Id = u32

pub const no_id: Id = 0

// `words` has the ids of the phrase's words, and then `no_id`.
data Row { count: Int, words: [Id; longest_phrase] }

pub type Listing { pub readonly spellings: List<List<u8>>, rows: List<Row> }

pub type TooManyPhrases {}

TooManyPhrases is Shown {
  fn text(self) -> LogLine {
    "over four billion phrases reach the minimum, so raise --min"
  }
}

// `words` has each frequent word and its count, in any order.
pub fn Listing.of_words(take words: List<(List<u8>, Int)>) -> Listing {
  parallel.sort_owned(edit words, (a, b) => a.0 < b.0)
  var listing = Listing { spellings: [], rows: [] }
  for (spelling, count) in take words {
    listing.rows.push(Row { count, words: [listing.next_id(), no_id, no_id, no_id, no_id] })
    listing.spellings.push(spelling)
  }

  listing
}

// Adds the phrase that begins with the phrase `front` and ends with the phrase `back`, each of
// which is one word shorter than it. Returns its id.
pub fn Listing.add(edit self, front: Id, back: Id, count: Int) -> Id {
  var words = @rows[front - 1].words
  words[1..].copy_from(@rows[back - 1].words[..longest_phrase - 1])
  id = @next_id()
  @rows.push(Row { count, words })
  id
}

fn Listing.next_id(self) -> Id { Id.of(@rows.size + 1) else fail TooManyPhrases {} }

// Comparing ids compares the phrases' bytes, since a space is less than any byte of a word.
fn ranks_before(a: Row, b: Row) -> Bool {
  if a.count != b.count { a.count > b.count } else { a.words < b.words }
}

// Writes a line for each phrase, with the most frequent first.
pub fn Listing.write_ranked<E>(take self, write: fn([u8]) fails E) {
  parallel.sort_with(edit @rows, ranks_before)
  for batch in @rows.chunks(1 << 18) {
    for text in parallel.map(batch.chunks(1 << 12).list(), rows => @lines_of(rows)) { write(text) }
  }
}

fn Listing.lines_of(self, rows: [Row]) -> List<u8> {
  var text = List<u8>()
  for row in rows {
    text.extend_number(row.count, 10)
    for i, word in row.words {
      if word == no_id { break }
      text.push(if i == 0 { '\t' } else { ' ' })
      text.extend(@spellings[word - 1])
    }

    text.push('\n')
  }

  text
}
