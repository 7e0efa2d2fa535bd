import system { FakeDisk }
import ./plain
import ./samples { Piece, phrases_in, text_of }

with Fs, Disk, FileInfo, FileControl = FakeDisk.new()

type SmallChunk = Int where 1 <= it <= 60

// A pass that reads all of the text, since none is held.
pub fn whole_pass(corpus: Corpus, length: Length) -> Pass {
  var layout = Layout.new(corpus)
  layout.add_unheld(none)
  corpus.plan_passes(layout, [length])[0]
}

pub fn section_count(layout: Layout) -> Size { layout.sections.size }

fn phrases_of(corpus: Corpus, length: Length) -> List<List<u8>> {
  var found = List<List<u8>>()
  corpus.pass(
    whole_pass(corpus, length),
    cleaned => phrases_in(cleaned, length),
    results => { found.append(results.flatten()) },
  )

  found.sorted()
}

test "a pass has each file's phrases, and none from one file into the next" (
  first: List<Piece>,
  second: List<Piece>,
  chunk_size: SmallChunk,
  length: Length,
) {
  rejoin = each(false, true)
  Fs.files["first"] = text_of(first)
  Fs.files["empty"] = []
  Fs.files["second"] = text_of(second)
  expected =
    plain.phrases(text_of(first), length, rejoin) + plain.phrases(text_of(second), length, rejoin)
  expect phrases_of(Corpus.open(["first", "empty", "second"], chunk_size, rejoin), length)
    == expected.sorted()
}

test "a chunk can be of any size" {
  Fs.files["in"] = copy "a b".bytes
  expect phrases_of(Corpus.open(["in"], Int.max_value()), 2) == ["a b".bytes]
}

test "a file that changes between passes is refused" {
  io.save("in", "a b c")
  corpus = Corpus.open(["in"], 2)
  io.save("in", each("a b", "a b d", "a b c d"))
  expect phrases_of(corpus, 1) fails io.Error { reason: :changed, .. }
  expect corpus.check_unchanged() fails io.Error { reason: :changed, .. }
}

test "a read that takes a long time is waited for" {
  Fs.files["in"] = copy "a b".bytes
  corpus = Corpus.open(["in"], 100)
  Disk.read_at_yielding.answer_next(:timed_out)
  expect phrases_of(corpus, 2) == ["a b".bytes]
  expect Disk.read_at_yielding.calls.size == 1
}

test "what isn't a file is refused" {
  io.make_folders("folder")
  expect Corpus.open(["folder"], 1) fails io.Error { reason: :is_folder, .. }
  expect Corpus.open(["missing"], 1) fails io.Error { reason: :missing, .. }
}

test "a file is refused exactly when its first two bytes say UTF-16 or gzip" {
  bytes: List<u8> = [0xff, 0xfe, 0x1f, 0x8b, 0, 'a']
  Fs.files["good"] = copy "a b".bytes
  Fs.files["in"] = List.filled_by(each(0..=3), _ => bytes[each(0..bytes.size)])
  text = Fs.files["in"]
  place = each(0..3)
  paths: List<Path> = List.filled_by(3, i => if i == place { "in" } else { "good" })
  if text is [0xff, 0xfe, ..] | [0xfe, 0xff, ..] | [0x1f, 0x8b, ..] {
    encoding = if text[0] == 0x1f { Encoding.gzip } else { Encoding.utf16 }
    expect Corpus.open(paths, 1) fails NotPlainText { name: "in", encoding }
  } else {
    expect phrases_of(Corpus.open(paths, 1), 1)
      == (plain.phrases(text, 1) + ["a", "a", "b", "b"]).sorted()
  }
}

test "a read that ends early is refused, even if the file looks the same" {
  Fs.files["in"] = copy "a b".bytes
  corpus = Corpus.open(["in"], 100)
  Disk.read_at_yielding.answer_next(:ok(0))
  expect phrases_of(corpus, 1) fails io.Error { reason: :changed, .. }
}

test "a file that shrinks during a slow read is refused" {
  io.save("in", "a b c")
  corpus = Corpus.open(["in"], 100)
  io.save("in", "a")
  Disk.read_at_yielding.answer_next(:timed_out)
  expect phrases_of(corpus, 1) fails io.Error { reason: :changed, .. }
}
