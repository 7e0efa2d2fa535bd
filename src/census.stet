// The first pass over the files, which counts their words.
import cores
import ./corpus { Corpus, Range }
import ./dictionary { Dictionary }
import ./seams { Seam }

// A dictionary is set aside at this size, long before its numbers could run out.
const most_words = 1 << 29

// The seam is counted whenever this many chunks have added to it.
const edges_per_drain = 256

type Counter { number: Size, dictionary: Dictionary }

// The dictionaries that no thread is using. There are never more in use than there are threads.
type Shelf { seed: u64, made: Size = 0, idle: List<Counter> = [], full: List<Counter> = [] }

fn Shelf.lend(edit self) -> Counter {
  if @idle.pop() is some(counter) { return counter }
  @made += 1
  Counter { number: @made - 1, dictionary: Dictionary.new(@seed) }
}

fn Shelf.put_back(edit self, take counter: Counter) {
  if counter.dictionary.end() < most_words { @idle.push(counter) } else { @full.push(counter) }
}

fn Shelf.empty(edit self) -> List<Dictionary> {
  var counters = @idle.take(), dictionaries = List<Dictionary>()
  counters.append(@full.take())
  counters.sort_by_int(counter => counter.number)
  for counter in take counters { dictionaries.push(take counter.dictionary) }
  dictionaries
}

locked port Counters = Shelf { lend, put_back, empty }

type Progress { seam: Seam, undrained: Size = 0 }

// Returns dictionaries whose counts add up to those of the files.
pub fn count_words(corpus: Corpus, seed: u64) -> List<Dictionary> {
  with Counters = Shelf { seed } {
    var (progress, _) = cores.fold_stream(
      corpus.first_range(),
      (edit next) => corpus.take_batch(edit next),
      :in_order,
      Progress { seam: Seam.new(1) },
      (take batch) => {
        (middles, edges) = corpus.read_batch(batch)
        count_text(middles)
        edges
      },
      (edit progress, take edges) => {
        for edge in edges { progress.seam.add(edge) }
        progress.undrained += edges.size
        if progress.undrained >= edges_per_drain {
          count_text(progress.seam.drain())
          progress.undrained = 0
        }
      },
    )

    count_text(progress.seam.drain())
    Counters.empty()
  }
}

fn count_text(cleaned: [u8]) {
  var counter = Counters.lend()
  counter.dictionary.count_text(cleaned, (_, _) => {})
  Counters.put_back(counter)
}
