// The first pass over the files, which counts their words, and holds as much of the text as it may.
import cores
import ./allowance { Allowance, Limit, Samples }
import ./corpus { Corpus, Layout, Range }
import ./dictionary { Dictionary, Scratch }
import ./seams { Edges, Seam }
import ./sheets { WordSheet }

// A dictionary is set aside at this size, long before its numbers could run out.
const most_words = 1 << 29

// The seam is counted whenever this many chunks have added to it.
const edges_per_drain = 256

// The last three are only there so that their memory can be used again.
type Counter {
  number: Size,
  dictionary: Dictionary,
  sheet: WordSheet,
  scratch: Box<Scratch>,
  buffer: List<u8> = [],
}

// The dictionaries that no thread is using. There are never more in use than there are threads.
type Shelf {
  seed: u64,
  most_words: Size = most_words,
  made: Size = 0,
  idle: List<Counter> = [],
  full: List<Counter> = [],
}

fn Shelf.lend(edit self) -> Counter {
  if @idle.pop() is some(counter) { return counter }
  @made += 1
  Counter {
    number: @made - 1,
    dictionary: Dictionary.new(@seed),
    sheet: WordSheet.new(),
    scratch: Scratch.new(),
  }
}

fn Shelf.put_back(edit self, take counter: Counter) {
  if counter.dictionary.end() < @most_words { @idle.push(counter) } else { @full.push(counter) }
}

fn Shelf.empty(edit self) -> List<Dictionary> {
  var counters = @idle.take(), dictionaries = List<Dictionary>()
  counters.append(@full.take())
  counters.sort_by_int(counter => counter.number)
  for edit counter in counters { counter.dictionary.close() }
  for counter in take counters { dictionaries.push(take counter.dictionary) }
  dictionaries
}

locked port Counters = Shelf { lend, put_back, empty }

// A batch's tokens, by their numbers in one of the dictionaries.
pub data Numbered { dictionary: Size, sheet: WordSheet }

// The batches that are held, and where they are in the files.
pub data Held { batches: List<Numbered> = [], layout: Layout }

// What was found in one batch.
type Counted { numbered: Numbered, samples: Samples }

type Progress { seam: Seam, undrained: Size = 0, held: Held, allowance: Allowance }

// Returns closed dictionaries whose counts add up to those of the files.
pub fn count_words(corpus: Corpus, limit: Limit, seed: u64) -> (List<Dictionary>, Held) {
  with Counters = Shelf { seed } {
    var (progress, _) = cores.fold_stream(
      corpus.first_range(),
      (edit next) => corpus.take_batch(edit next),
      :in_order,
      Progress.new(corpus, limit),
      (take batch) => {
        var counter = Counters.lend()
        (middles, edges) = corpus.read_batch(batch, edit counter.buffer)
        counted = counter.count(middles, may_hold: limit > 0)
        Counters.put_back(counter)
        (counted, edges, batch.next)
      },
      (edit progress, take result) => {
        (counted, edges, next) = take result
        progress.stitch(edges)
        progress.hold(counted, edges, next)
      },
    )

    count_seam(edit progress.seam)
    (Counters.empty(), take progress.held)
  }
}

fn Progress.new(corpus: Corpus, limit: Limit) -> Progress {
  Progress {
    seam: Seam.new(1, corpus.rejoin),
    held: Held { layout: Layout.new(corpus) },
    allowance: Allowance.new(limit),
  }
}

fn Progress.stitch(edit self, edges: [Edges]) {
  for edge in edges { @seam.add(edge) }
  @undrained += edges.size
  if @undrained >= edges_per_drain {
    count_seam(edit @seam)
    @undrained = 0
  }
}

// `next` is where the next batch begins.
fn Progress.hold(edit self, take counted: Counted, take edges: List<Edges>, next: Range?) {
  (tokens, edge_bytes) = (counted.numbered.sheet.size(), edges.sum(edge => edge.bytes()))
  if @allowance.admit(tokens, edge_bytes, counted.samples) {
    @held.batches.push(take counted.numbered)
    @held.layout.add_held(edges, next)
  } else {
    @held.layout.add_unheld(next)
  }
}

fn count_seam(edit seam: Seam) {
  var counter = Counters.lend()
  _ = counter.count(seam.drain(), may_hold: false)
  Counters.put_back(counter)
}

fn Counter.count(edit self, cleaned: [u8], may_hold: Bool) -> Counted {
  var samples = Samples.new()
  known = @dictionary.end()
  edit sheet = @sheet
  @dictionary.count_text(cleaned, edit @scratch, (numbers, hashes) => {
    if may_hold {
      sheet.add(numbers)
      samples.add_phrases(hashes)
    }
  })

  if may_hold {
    for number in known..@dictionary.end() { samples.add_word(@dictionary.hash_of(number)) }
  }

  Counted { numbered: Numbered { dictionary: @number, sheet: sheet.drain() }, samples }
}
