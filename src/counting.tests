import system { FakeDisk }
import ./plain
import ./samples { Piece, text_of }

with Fs, Disk, FileInfo, FileControl = FakeDisk.new()

type SmallChunk = Int where 1 <= it <= 100
type SmallMinimum = Int where 1 <= it <= 4

test "the list is the plain version's" (
  first: List<Piece>,
  second: List<Piece>,
  chunk_size: SmallChunk,
  minimum: SmallMinimum,
  seed: u64,
) {
  // Part of the text is repeated, so that its phrases can reach a minimum.
  files = [text_of(first + second), text_of(second)]
  Fs.files["first"] = files[0]
  Fs.files["second"] = files[1]

  var printed = List<u8>()
  count(Corpus.open(["first", "second"], chunk_size), minimum, seed)
    .write_ranked(text => printed.extend(text))
  expect printed == plain.report(files, minimum, 1)
}
