// Puts the listed phrases in order, and prints them.
//
// No two phrases are ever compared. Each hangs in a tree below the phrase that lacks its last word,
// and a walk of that tree meets them in byte order, since a space is less than any byte of a word.
// The walk drops each in a list for its count, so ties stay in that order.
import cores
import parallel
import ./listing { Level, Listing, Spellings }
import ./seams { longest_phrase }

// The tree is walked in about twice this many parts, and lines are made this many at a time.
const walks = 64
const lines_per_piece = 1 << 14

// Words of up to this size are copied with one load.
const wide_copy = 16

// A position in byte order, among the phrases of one length.
type Rank = u32

// A phrase, with the ranks of the phrase above it and of its last word.
data Node { parent: Rank, word: Rank, count: Int }

// The rank of each of a phrase's words plus 1, and then zeros.
type Words = [u32; longest_phrase]

// Phrases that have the same count, in byte order.
data Run { count: Int, phrases: List<Words> }

// `layers[n]` has the phrases of n + 1 words, in byte order.
type Tree { words: Spellings, layers: List<List<Node>> }

// Makes a line for each phrase, with the most frequent first. `write` is given them in order, with
// `output`, while the other cores make more.
pub fn write_ranked<S: Owned, E: Copy>(
  take listing: Listing,
  take output: S,
  write: concurrent fn(edit S, take List<u8>) fails E,
) -> S {
  Tree { words, layers } = take Tree.of(listing)
  runs = ranked_runs(layers)
  cores.fold(pieces_of(runs), :in_order, output, piece => lines_of(piece, runs, words), write)
}

fn Tree.of(take listing: Listing) -> Tree {
  Listing { words, word_counts, levels } = take listing
  order = byte_order(words)
  var sorted = Spellings.new()
  for i in order { sorted.push(words.at(i)) }
  sorted.push([0; wide_copy])

  var layers = [
    List.filled_by(order.size, rank => {
      Node { parent: 0, word: Rank(rank), count: word_counts[order[rank]] }
    }),
  ].list()

  // These describe the last layer's phrases, in the order of their ids.
  var ranks = inverse(order)
  var last_words = copy ranks
  for level in take levels {
    last_words = parallel.map(level.pairs, pair => last_words[pair.back() - 1])
    var keyed = parallel.filled_by(level.pairs.size, i => {
      (Int(ranks[level.pairs[i].front() - 1]) * order.size + Int(last_words[i]), u32(i))
    })

    parallel.sort_by_int(edit keyed, entry => entry.0)
    layers.push(parallel.map(keyed, ((key, i)) => {
      Node { parent: Rank(key / order.size), word: Rank(key % order.size), count: level.counts[i] }
    }))

    ranks = inverse(keyed.map(entry => entry.1))
  }

  Tree { words: sorted, layers }
}

// Returns the words' positions, sorted by their bytes.
fn byte_order(words: Spellings) -> List<u32> {
  var keyed = parallel.filled_by(words.size(), i => {
    (words.at(i).first_items(8).load_le64_padded().swap_bytes(), u32(i))
  })

  parallel.sort_with(edit keyed, (a, b) => {
    if a.0 != b.0 { a.0 < b.0 } else { words.at(a.1).less(words.at(b.1)) }
  })

  keyed.map(entry => entry.1)
}

fn inverse(order: [u32]) -> List<Rank> {
  var ranks = List<Rank>.filled(order.size, 0)
  for rank, i in order { ranks[i] = Rank(rank) }
  ranks
}

// Returns every phrase, in the order in which they're listed.
fn ranked_runs(take layers: List<List<Node>>) -> List<Run> {
  // Each walk has a range of first words, with a limited share of the words and of the pairs.
  var bounds = List.filled_by(walks + 1, k => layers[0].size * k / walks)
  if layers.get(1) is some(pairs) {
    for part in pairs.chunks(pairs.size / walks + 1) { bounds.push(part[0].parent) }
  }

  bounds.sort()
  bounds.dedup()

  var runs = List<Run>()
  for found in take parallel.filled_by(
    bounds.size - 1,
    k => walk(layers, bounds[k], bounds[k + 1]),
  ) {
    runs.append(found)
  }

  runs.sort_by_int(run => -run.count)
  runs
}

// Returns the phrases whose first word's rank is from `first` up to `end`.
fn walk(layers: [List<Node>], first: Int, end: Int) -> List<Run> {
  // The next node of each layer.
  var next = [first; longest_phrase]
  for depth in 1..layers.size {
    next[depth] = layers[depth].partition_point(node => node.parent < next[depth - 1])
  }

  var by_count = Map<Int, List<Words>>(), words: Words = [0; longest_phrase], depth = 0
  while depth > 0 or next[0] < end {
    if layers[depth].get(next[depth]) is some(node)
        and (depth == 0 or node.parent == next[depth - 1] - 1) {
      words[depth] = node.word + 1
      by_count.get_or_insert(node.count, []).push(words)
      next[depth] += 1
      if depth + 1 < layers.size { depth += 1 } else { words[depth] = 0 }
    } else {
      depth -= 1
      words[depth] = 0
    }
  }

  var runs = List<Run>()
  for count, edit phrases in by_count { runs.push(Run { count, phrases: phrases.take() }) }
  runs
}

// Some of the phrases of one run.
data Span { run: Size, start: Size, end: Size }

// Divides the runs into pieces that have about the same number of lines.
fn pieces_of(runs: [Run]) -> List<List<Span>> {
  var pieces = List<List<Span>>(), piece = List<Span>(), lines = 0
  for i, run in runs {
    for start in 0..run.phrases.size by lines_per_piece {
      end = min(start + lines_per_piece, run.phrases.size)
      piece.push(Span { run: i, start, end })
      lines += end - start
      if lines >= lines_per_piece {
        pieces.push(piece.take())
        lines = 0
      }
    }
  }

  pieces.push(piece)
  pieces
}

fn lines_of(piece: [Span], runs: [Run], spellings: Spellings) -> List<u8> {
  var text = List<u8>()
  text.reserve(32 * piece.sum(span => span.end - span.start))
  for span in piece {
    start = "{runs[span.run].count}\t"
    for words in runs[span.run].phrases[span.start..span.end] {
      text.extend(start)
      for word in words {
        if word == 0 { break }
        add_word(edit text, spellings, word - 1)
        text.push(' ')
      }

      text[text.size - 1] = '\n'
    }
  }

  text
}

// The spellings end with padding, so that a short word can be copied without a branch on its size.
inline fn add_word(edit text: List<u8>, spellings: Spellings, rank: Int) {
  (start, end) = (spellings.bounds[rank], spellings.bounds[rank + 1])
  if end - start > wide_copy { return text.extend(spellings.at(rank)) }

  size = text.size + end - start
  text.extend(spellings.bytes[start..start + wide_copy])
  text.truncate(size)
}
