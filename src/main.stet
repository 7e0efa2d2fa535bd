// phrases [OPTIONS] FILE...
//
// Exits with 1 if the files can't be counted, and with 2 if the command line is wrong.
import cli
import cores
import io
import ./allowance { Mebibytes }
import ./corpus { ChunkSize, Corpus }
import ./counting { Minimum }
import ./groups { Keep, Letters }
import ./ranking
import ./seams { Length }
import ./suggesting { Shape }

// A shell gives this code to a program that's ended by a closed pipe, as with `| head`.
const reader_gone = 141

// A text of fewer bytes than this is counted sooner than other threads could be put to work.
const small_text = 16 << 10

type Files = List<cli.File> where it.size > 0
type Threads = Int where it >= 1

// The K of --suggest, which may have any number of digits.
data Suggest { keep: Keep }

Suggest is Shown {
  fn text(self) -> Text { "{@keep}" }
}

Suggest is FromText {
  misfit = "has to be a whole number from 1 up"

  fn read(text: Str) -> Suggest? {
    digits = text.trim_prefix("+")
    if digits.is_empty() or not digits.bytes.all(byte => byte.is_digit()) { return none }

    // No group is as large as the largest Int, so that keeps every word, as any larger K would.
    Suggest { keep: try Keep.of(digits.to_int() else Int.max_value()) }
  }
}

// Lists the most common words and short phrases in text files, with their counts.
data Options {
  minimum: Minimum = 5,               // list a phrase if it occurs at least N times
  max_words: Length = 5,              // count phrases of up to N words
  rejoin: Bool,                       // rejoin words that are hyphenated at the end of a line
  threads: Threads?,                  // use at most N threads, instead of one for each core
  chunk_size: ChunkSize = 256 << 10,  // cut the files into ranges of this size
  hold: Mebibytes?,                   // hold text in at most MIB mebibytes, and reread the rest
  suggest: Suggest?,                  // print a table of the best K next words, instead of the list
  letters: Letters?,                  // suggest for up to N typed characters, or 0 by default
  compact: Bool,                      // leave out of the table the groups that change no lookup
  files: Files,
}
  where letters is none or suggest is not none, "--letters needs --suggest",
    not compact or suggest is not none, "--compact needs --suggest"

Options is cli.Cli {
  minimum as "-m --min N"
  max_words as "-n --max-words N"
  threads as "-j --threads N"
  chunk_size as "--chunk-size BYTES"
  hold as "--hold MIB"
  suggest as "--suggest K"
  letters as "--letters N"
  files as "FILE"
}

fn run(options: Options) {
  // A run only succeeds if it wrote what was asked for.
  claim if succeeds and options.suggest is none { ranking.write_ranked returned _ }
  claim if succeeds and options.suggest is not none { suggesting.write_table returned _ }

  if options.threads is some(threads) { cores.at_most(threads) }
  corpus = Corpus.open(options.files.map(file => file.path()), options.chunk_size, options.rejoin)
  if corpus.size() < small_text { cores.at_most(1) } else { cores.use_huge_pages() }
  seed = Random.bytes(8).load_le64(0)
  limit = allowance.limit_of(options.hold)
  listing = counting.count(corpus, options.minimum, options.max_words, limit, seed)
  if options.suggest is some(suggest) {
    shape = Shape {
      keep: suggest.keep,
      letters: options.letters else 0,
      is_compact: options.compact,
    }

    suggesting.write_table(listing, shape, (), (edit _, take lines) => io.write_stdout(lines))
  } else {
    ranking.write_ranked(listing, (), (edit _, take lines) => io.write_stdout(lines))
  }
}

fn main() -> u8 {
  // Output is only begun once the counting has succeeded, and a run that fails doesn't exit with 0.
  claim before ranking.write_ranked(_, _, _) { counting.count returned _ }
  claim before suggesting.write_table(_, _, _, _) { counting.count returned _ }
  claim if result == 0 {
    run never failed
      and counting.count never failed
      and ranking.write_ranked never failed
      and suggesting.write_table never failed
  }

  // Exit code 0 means that the whole list or table was written, unless only help was asked for.
  claim if result == 0 and cli.report never called {
    run returned _ and (ranking.write_ranked returned _ or suggesting.write_table returned _)
  }

  options = cli.read<Options>("phrases") catch e { return cli.report(e) }
  run(options) catch e {
    if e is io.Error(error) and error.reason is :closed { return reader_gone }
    return io.report(1, "phrases: {e}")
  }

  0
}
