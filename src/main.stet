// phrases [OPTIONS] FILE...
//
// Exits with 1 if the files can't be counted, and with 2 if the command line is wrong.
import cli
import cores
import io
import ./corpus { ChunkSize, Corpus }
import ./counting { Minimum }

type Files = List<cli.File> where it.size > 0
type Threads = Int where it >= 1

// Lists the most common words and short phrases in text files, with their counts.
data Options {
  minimum: Minimum = 5,               // list a phrase if it occurs at least N times
  threads: Threads?,                  // use at most N threads, instead of one for each core
  chunk_size: ChunkSize = 256 << 10,  // cut the files into ranges of this size
  files: Files,
}

Options is cli.Cli {
  minimum as "-m --min N"
  threads as "-j --threads N"
  chunk_size as "--chunk-size BYTES"
  files as "FILE"
}

fn run(options: Options) {
  if options.threads is some(threads) { cores.at_most(threads) }
  corpus = Corpus.open(options.files.map(file => file.path()), options.chunk_size)
  listing = counting.count(corpus, options.minimum, seed: Random.bytes(8).load_le64(0))
  io.with_stdout(write => listing.write_ranked(write))
}

fn main() -> u8 {
  options = cli.read<Options>("phrases") catch e { return cli.report(e) }
  run(options) catch e { return io.report(1, "phrases: {e}") }
  0
}
