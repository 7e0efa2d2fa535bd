// Reads the input files in byte ranges, on all cores.
import cores
import io
import parallel
import system
import ./seams { Edges, Length, Seam }

// Threads wait for each other at the end of a round, so each needs enough batches to even out.
// All that they find is kept until then, so a round of long batches has fewer.
const batches_per_core = 16
const bytes_per_core = 4 << 20

// Short ranges, such as those of small files, are put together until they reach one of these.
const batch_bytes = 128 << 10
const batch_ranges = 32

// A longer range would only take more memory. Counting one can take 30 times its size.
const longest_range = 1 << 20

pub type ChunkSize = Int where it >= 1

// A file as it was when the program started. It's read several times, and mustn't change between.
type Source { path: Path, stat: system.Stat }

// With `rejoin`, a word that's hyphenated at the end of a line is read as one.
pub type Corpus { sources: List<Source>, chunk_size: ChunkSize, pub readonly rejoin: Bool }

pub type Range { source: Size, start: Size, end: Size }

// Ranges that follow each other, for one thread to count together.
pub type Batch { ranges: List<Range>, pub readonly next: Range? }

// The batches from `first` up to `end`, which aren't held, and the edges of the held text that
// follows them. The first section has no batches if the files begin with held text.
type Section { first: Range?, end: Range?, edges: List<Edges> = [] }

// Which of the batches before `next` are held, and which have to be read again.
pub type Layout { sections: List<Section>, next: Range? } where sections.size > 0

// A pass over the files that's ready to be made, for the phrases of its seam's length.
pub type Pass { seam: Seam, sections: Frozen<List<Section>> }

table Encoding | advice: LogLine {
  utf16        | "is UTF-16, so convert it to UTF-8 first"
  gzip         | "is compressed by gzip, so unpack it first"
}

pub type NotPlainText { name: Text, encoding: Encoding }

NotPlainText is Shown {
  fn text(self) -> LogLine { "{@name}: {@encoding.advice}" }
}

// Fails with `not_file` for anything that can't be read again at any offset, such as a pipe.
pub fn Corpus.open(paths: [Path], chunk_size: ChunkSize, rejoin: Bool = false) -> Corpus {
  Corpus { sources: paths.map(path => open_source(path)), chunk_size, rejoin }
}

fn open_source(path: Path) -> Source {
  // A file that begins as UTF-16 or gzip does is never counted.
  claim never uses files except [files.read]
  claim every contents: List<u8> {
    if succeeds and io.holds(path.display(), contents) and contents.size >= 2 {
      (contents[0], contents[1]) is not (0xff, 0xfe) | (0xfe, 0xff) | (0x1f, 0x8b)
    }
  }

  file = io.open(path)
  stat = file.stat()
  if stat.kind is :folder { fail file.error(:is_folder) }
  if stat.kind is not :file { fail file.error(:not_file) }

  // A file that's still growing, or one in /proc, has more in it than its size says.
  if file.read_exact(stat.size, 1) is not none { fail file.error(:changed) }

  match file.read_exact(0, 2) {
    some([0xff, 0xfe] | [0xfe, 0xff]) => fail NotPlainText { name: file.name, encoding: :utf16 }
    some([0x1f, 0x8b]) => fail NotPlainText { name: file.name, encoding: :gzip }
    else => Source { path, stat }
  }
}

pub fn Layout.new(corpus: Corpus) -> Layout {
  first = corpus.first_range()
  Layout { sections: [Section { first, end: first }], next: first }
}

// Adds the text up to `end`, which is held, and has these edges.
pub fn Layout.add_held(edit self, take edges: List<Edges>, end: Range?) {
  @sections[@sections.size - 1].edges.append(edges)
  @next = end
}

// Adds the text up to `end`, which has to be read again.
pub fn Layout.add_unheld(edit self, end: Range?) {
  edit last = @sections[@sections.size - 1]
  if last.end == @next { last.end = end } else { @sections.push(Section { first: @next, end }) }
  @next = end
}

// Returns a pass for each length.
pub fn Corpus.plan_passes(self, take layout: Layout, lengths: [Length]) -> List<Pass> {
  // Edges that come before any reading can go into all the seams at once, each on its own core.
  var sections = take layout.sections
  opening = if sections[0].first == sections[0].end { sections.remove(0).edges } else { [] }
  started = parallel.map(lengths, length => Seam.of(opening, length, @rejoin))

  var passes = List<Pass>()
  rest = Frozen.of(sections)
  for seam in take started { passes.push(Pass { seam, sections: rest }) }
  passes
}

pub fn Pass.length(self) -> Length { @seam.length }

// Makes one pass over the files, reading only what isn't held. `work` is given cleaned texts, on
// any core, and each phrase of the pass's length that isn't in a held range's middle is in exactly
// one of them. `collect` is given its results a round at a time.
pub fn Corpus.pass<R: Copy + Owned>(
  self,
  take planned: Pass,
  work: concurrent fn([u8]) -> R,
  collect: fn(take List<R>),
) {
  claim if succeeds { Corpus.read never failed }

  var seam = take planned.seam
  sections = planned.sections.value
  var at: Size = 0, next = copy sections.first()?.first
  collect([work(seam.drain())])

  while at < sections.size {
    invariant Corpus.read never failed

    // A round can span many sections. Each batch goes with the number of its own.
    var round = List<(Batch, Size)>(), bytes = 0
    while at < sections.size and has_room(round.size, bytes) {
      batch = @take_batch(edit next) else panic("a section ends where a batch does")
      bytes += batch.size()
      round.push((batch, at))
      if next == sections[at].end {
        at += 1
        next = copy sections.get(at)?.first
      }
    }

    done = cores.map(round, ((batch, _)) => {
      var buffer = List<u8>()
      (middles, edges) = @read_batch(batch, edit buffer)
      (work(middles), edges)
    })

    var results = List<R>()
    for i, (result, edges) in take done {
      results.push(result)
      for edge in edges { seam.add(edge) }

      (batch, section) = round[i]
      if batch.next == sections[section].end {
        for edge in sections[section].edges { seam.add(edge) }
      }
    }

    results.push(work(seam.drain()))
    collect(results)
  }
}

// Whether a round that has this many batches and bytes can take another batch.
fn has_room(batches: Size, bytes: Int) -> Bool {
  batches < batches_per_core * cores.count() and bytes < bytes_per_core * cores.count()
}

// In bytes.
fn Batch.size(self) -> Int { @ranges.sum(range => range.end - range.start) }

// Fails if a file has changed since it was opened. Text that's held is never read again, so a
// change to it wouldn't be noticed otherwise.
pub fn Corpus.check_unchanged(self) {
  for source in @sources {
    file = io.open(source.path)
    if file.stat() != source.stat { fail file.error(:changed) }
  }
}

// In bytes.
pub fn Corpus.size(self) -> Int { @sources.sum(source => source.stat.size) }

pub fn Corpus.first_range(self) -> Range? { @range_at(0, 0) }

// Returns the batch that begins with `next`, and moves `next` past it.
pub fn Corpus.take_batch(self, edit next: Range?) -> Batch? {
  // No range is skipped or repeated, within a batch or between two.
  claim (result is none) == (old next is none)
  claim if result is some(batch) {
    batch.next == next and @lead_to(old next, batch.ranges, next)
  }

  var ranges = List<Range>(), bytes = 0
  while bytes < batch_bytes and ranges.size < batch_ranges and next is some(range) {
    invariant @lead_to(old next, ranges, next) and (bytes == 0 or ranges.size > 0)

    ranges.push(range)
    bytes += range.end - range.start
    next = @range_after(range)
  }

  if ranges.is_empty() { none } else { Batch { ranges, next } }
}

// Whether `ranges` are all of those from `first` up to `next`.
spec fn Corpus.lead_to(self, first: Range?, ranges: [Range], next: Range?) -> Bool {
  last = ranges.last() else return first == next
  last.source < @sources.size
    and last.end <= @sources[last.source].stat.size
    and @range_after(last) == next
    and @lead_to(first, ranges[..ranges.size - 1], last)
}

// Returns the cleaned middles of a batch's ranges, with a stop after each, and their edges.
// `buffer` can be any list. One that's passed each time only has to be cleared once.
pub fn Corpus.read_batch(self, batch: Batch, edit buffer: List<u8>) -> (List<u8>, List<Edges>) {
  var middles = List<u8>(), edges = List<Edges>()
  middles.reserve(batch.size() + batch.ranges.size)
  for range in batch.ranges {
    size = range.end - range.start
    buffer.grow_to(size, 0)
    @read(range, edit buffer[..size])
    edges.push(seams.split(buffer[..size], edit middles, @rejoin))
    if @ends_file(range) { edges.push(:file_end) }
  }

  (middles, edges)
}

// Returns the range to read next, or none after the last one.
fn Corpus.range_after(self, range: Range) -> Range? {
  require range.source < @sources.size and range.end <= @sources[range.source].stat.size

  // No byte is skipped or read twice, and no file is skipped.
  claim if range.end < @sources[range.source].stat.size {
    result is some(next)
      and next.source == range.source
      and range.end == next.start < next.end <= @sources[range.source].stat.size
  } else if range.source + 1 < @sources.size {
    result is some(next)
      and next.source == range.source + 1
      and 0 == next.start <= next.end <= @sources[next.source].stat.size
  } else {
    result is none
  }

  if @ends_file(range) {
    @range_at(range.source + 1, 0)
  } else {
    @range_at(range.source, range.end)
  }
}

fn Corpus.range_at(self, source: Size, start: Size) -> Range? {
  size = (try @sources.get(source)).stat.size
  Range { source, start, end: start + min(min(@chunk_size, longest_range), size - start) }
}

fn Corpus.ends_file(self, range: Range) -> Bool { range.end == @sources[range.source].stat.size }

// Each read opens its file, so that any number of files can be counted.
fn Corpus.read(self, range: Range, edit bytes: [u8]) {
  source = @sources[range.source]
  file = io.open(source.path)
  size = file.read_at(range.start, edit bytes) catch io.Error { reason: :busy, .. } {
    // That call has a time limit. This one is slower, but waits for as long as the disk takes.
    bytes.copy_from(file.read_exact(range.start, bytes.size) else fail file.error(:changed))
    bytes.size
  }

  if size < bytes.size { fail file.error(:changed) }
  if file.stat() != source.stat { fail file.error(:changed) }
}
