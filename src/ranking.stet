// Puts the listed phrases in order, and prints them.
//
// No two phrases are ever compared. Each hangs in a tree below the phrase that lacks its last word,
// and a walk of that tree meets them in byte order, since a space is less than any byte of a word.
// The walk drops each in a list for its count, so ties stay in that order.
part order, lines

import cores
import parallel
import sorted/numbers
import ./listing { Id, Level, Listing, Spellings, no_id }
import ./seams { longest_phrase }

// The tree is walked in about twice this many parts, and lines are made this many at a time.
const walks = 64
const lines_per_piece = 1 << 14

// A layer is sorted in buckets of about this many nodes, which are filled in this many shares.
const bucket_size = 1 << 13
const share_count = 64

// This many of the lowest counts have their lists in an array, and the others in a Map.
const common_counts = 256

// How many items ahead memory is fetched.
const lead = 24

// A position in byte order, among the phrases of one length.
pub type Rank = u32

// A phrase, with the ranks of the phrase above it and of its last word. `place` is its id less 1,
// and `back` is the id of the phrase that lacks its first word.
pub data Node { parent: Rank, word: Rank, place: u32, back: Id = no_id, count: Int }

inline fn Node.order(self) -> u64 { u64(@parent) * (1 << 32) + u64(@word) }

const no_node = Node { parent: 0, word: 0, place: 0, count: 0 }

// The rank of each of a phrase's words plus 1, and then zeros.
type Words = [u32; longest_phrase]

// Phrases that have the same count, in byte order.
data Run { count: Int, phrases: List<Words> }

// `layers[n]` has the phrases of n + 1 words, in byte order.
pub data Tree { words: Spellings, layers: List<List<Node>> }

// Makes a line for each phrase, with the most frequent first. `write` is given them in order, with
// `output`, while the other cores make more.
pub fn write_ranked<S: Owned, E: Copy>(
  take listing: Listing,
  take output: S,
  write: concurrent fn(edit S, take List<u8>) fails E,
) -> S {
  Tree { words, layers } = take Tree.of(listing)
  runs = ranked_runs(layers, words)
  stamps = stamps_of(words)
  cores.fold(
    pieces_of(runs, proof_only(words)),
    :in_order,
    output,
    piece => lines_of(piece, runs, stamps, words),
    write,
  )
}

pub fn Tree.of(take listing: Listing) -> Tree {
  Listing { words, word_counts, levels } = take listing
  order = byte_order(words)
  var sorted = Spellings.new()
  for i in order { sorted.push(words.at(i)) }

  var layers = [
    List.filled_by(order.size, rank => {
      Node { parent: 0, word: Rank(rank), place: order[rank], count: word_counts[order[rank]] }
    }),
  ].list()

  // These describe the last layer's phrases, in the order of their ids.
  var last_words = List<Rank>()
  for level in take levels {
    ranks = ranks_in(layers[layers.size - 1])
    if layers.size == 1 { last_words = ranks }
    var longer = List<Rank>.filled(level.pairs.size, 0)
    layers.push(layer_of(level, ranks, last_words, edit longer, order.size))
    last_words = longer
  }

  Tree { words: sorted, layers }
}

// Returns each phrase's rank, in the order of their ids.
pub fn ranks_in(layer: [Node]) -> List<Rank> {
  var ranks = List<Rank>.filled(layer.size, 0)
  for rank, node in layer {
    if layer.get(rank + lead) is some(later) { ranks.prefetch(later.place) }
    ranks[node.place] = Rank(rank)
  }

  ranks
}

// Sorts a level's phrases, given the ranks and last words of the phrases that are one word shorter.
// Puts each one's last word in `own_last_words`.
fn layer_of(
  level: Level,
  ranks: [Rank],
  last_words: [Rank],
  edit own_last_words: [Rank],
  word_count: Size,
) -> List<Node> {
  // Each bucket is for 2^shift parents.
  total = level.pairs.size
  shift = (ranks.size / (total / bucket_size + 1)).bit_width()
  bucket_count = (ranks.size >> shift) + 1
  shares = List.filled_by(share_count + 1, k => total * k / share_count)

  // First each share of the phrases is put in the order of the buckets.
  dealt = parallel.map_parts(edit own_last_words, shares, (k, edit own) => {
    pairs = level.pairs[shares[k]..shares[k + 1]]
    var starts = List.filled(bucket_count + 2, 0)
    parents = List.filled_by(pairs.size, i => {
      if pairs.get(i + lead) is some(later) {
        ranks.prefetch(Int(later.front()) - 1)
        last_words.prefetch(Int(later.back()) - 1)
      }

      own[i] = last_words[pairs[i].back() - 1]
      parent = ranks[pairs[i].front() - 1]
      starts[(Int(parent) >> shift) + 2] += 1
      parent
    })

    for bucket in 1..starts.size { starts[bucket] += starts[bucket - 1] }
    var nodes = List.filled(pairs.size, no_node)
    for i, parent in parents {
      edit next = starts[(Int(parent) >> shift) + 1]
      place = shares[k] + i
      (back, count) = (pairs[i].back(), level.counts[place])
      nodes[next] = Node { parent, word: own[i], place: u32(place), back, count }
      next += 1
    }

    (nodes, starts)
  })

  bounds = List.filled_by(bucket_count + 1, bucket => dealt.sum(((_, starts)) => starts[bucket]))
  var layer = List.filled(total, no_node)
  parallel.parts(edit layer, bounds, (bucket, edit own) => {
    var found = List<Node>()
    found.reserve(own.size)
    for (nodes, starts) in dealt { found.extend(nodes[starts[bucket]..starts[bucket + 1]]) }
    sort_bucket(found, bucket << shift, shift, word_count.bit_width(), edit own)
  })

  layer
}

// Copies the nodes to `sorted`, in order. Each parent is less than 2^parent_bits above
// `first_parent`.
fn sort_bucket(
  nodes: [Node],
  first_parent: Int,
  parent_bits: Int,
  word_bits: Int,
  edit sorted: [Node],
) {
  place_bits = nodes.size.bit_width()
  if parent_bits + word_bits + place_bits > 64 {
    sorted.copy_from(nodes)
    return sorted.sort_by(node => (node.parent, node.word))
  }

  var keys = List.filled_by(nodes.size, i => {
    (((u64(nodes[i].parent - first_parent) << word_bits) | u64(nodes[i].word)) << place_bits)
      | u64(i)
  })

  numbers.sort_u64s(edit keys)
  for i, key in keys { sorted[i] = nodes[Int(key & ((1 << place_bits) - 1))] }
}

// Returns the words' positions, sorted by their bytes.
fn byte_order(words: Spellings) -> List<u32> {
  var keyed = parallel.filled_by(words.size(), i => {
    (words.at(i).first_items(8).load_le64_padded().swap_bytes(), u32(i))
  })

  parallel.sort_with(edit keyed, (a, b) => {
    if a.0 != b.0 { a.0 < b.0 } else { words.at(a.1).less(words.at(b.1)) }
  })

  keyed.map(entry => entry.1)
}

// Returns every phrase, in the order in which they're listed.
fn ranked_runs(take layers: List<List<Node>>, words: Spellings) -> List<Run> {
  require are_in_byte_order(words), is_tree(layers, words.size())

  // The most frequent phrases come first, and ties are in byte order.
  claim is_ranked(result, words)
  claim have_phrases(result, words)

  // Most counts are just above the minimum, which the rarest word is likely to have.
  lowest = layers[0].min_by(node => node.count)?.count else 0

  // Each walk has a range of first words, with a limited share of the words and of the pairs.
  var bounds = List.filled_by(walks + 1, k => layers[0].size * k / walks)
  if layers.get(1) is some(pairs) {
    for part in pairs.chunks(pairs.size / walks + 1) { bounds.push(part[0].parent) }
  }

  bounds.sort()
  bounds.dedup()

  prove every j in 0..bounds.size {
    every i in 0..j { bounds[i] <= bounds[j] }
  }

  walked = parallel.filled_by(bounds.size - 1, k => walk(layers, bounds[k], bounds[k + 1], lowest))
  spec all = walked
  prove every k, found in all { are_walked(found, words.size(), bounds[k], bounds[k + 1]) }

  var runs = List<Run>()
  for k, found in take walked {
    invariant are_walked(runs, words.size(), bounds[0], bounds[k])

    runs.append(found)
  }

  if runs.sum(run => run.phrases.size) != layers.sum(layer => layer.size) {
    panic("the walks meet every phrase")
  }

  runs.sort_with((a, b) => a.count > b.count)
  proof ranks_give_byte_order(runs, words, bounds[0], bounds[bounds.size - 1])
  runs
}

// Whether each word is after the one before it, and has only bytes that are after a space.
pub fn are_in_byte_order(words: Spellings) -> Bool {
  claim if result { is_sorted_vocabulary(words) }

  for i in 0..words.size() {
    word = words.at(i)
    if word.is_empty() or word.any(byte => byte <= ' ') { return false }
    if i > 0 and not words.at(i - 1).less(word) { return false }
  }

  true
}

// Whether each layer is in order, and has no phrase twice.
pub fn is_tree(layers: [List<Node>], word_count: Size) -> Bool {
  claim if result { are_sorted_layers(layers) and layers[0].size == word_count }

  1 <= layers.size <= longest_phrase
    and layers[0].size == word_count
    and (every rank, node in layers[0] { node.word == rank })
    and parallel.map(layers, layer => is_layer(layer, word_count)).all(is_sorted => is_sorted)
}

fn is_layer(layer: [Node], word_count: Size) -> Bool {
  claim if result { is_sorted_layer(layer, word_count) }

  for i, node in layer {
    if node.word >= word_count or (i > 0 and layer[i - 1].order() >= node.order()) { return false }
  }

  true
}

// Returns the phrases whose first word's rank is from `first` up to `end`.
fn walk(layers: [List<Node>], first: Size, end: Size, lowest: Int) -> List<Run> {
  proved require are_sorted_layers(layers)
  claim are_walked(result, layers[0].size, first, end)

  // The next node of each layer.
  var next = [first; longest_phrase]
  for depth in 1..layers.size {
    next[depth] = layers[depth].partition_point(node => node.parent < next[depth - 1])
  }

  var common = List.filled(common_counts, List<Words>())
  var by_count = Map<Int, List<Words>>(), words: Words = [0; longest_phrase], depth = 0
  spec var last = words
  while depth > 0 or next[0] < end {
    invariant 0 <= depth < layers.size
      and next[0] >= first
      and (depth == 0 or first < next[0] <= end)
    invariant every d in 0..longest_phrase {
      words[d] == if d < depth { last[d] } else { 0 }
    }

    invariant every d in 0..depth { was_just_met(layers, next, d, last[d]) }
    invariant last[depth] == 0 or was_just_met(layers, next, depth, last[depth])
    invariant every phrases in common { rise_to(phrases, last, layers[0].size, first, end) }
    invariant every count, phrases in by_count {
      rise_to(phrases, last, layers[0].size, first, end) and not (0 <= count - lowest < common.size)
    }

    if layers[depth].get(next[depth]) is some(node)
        and (depth == 0 or node.parent == next[depth - 1] - 1) {
      words[depth] = node.word + 1
      prove value_of(last) < value_of(words)
      prove is_phrase(words, layers[0].size) and first < words[0] <= end
      spec last = words
      if edit common.get(node.count - lowest) is some(phrases) {
        phrases.push(words)
      } else {
        by_count.get_or_insert(node.count, []).push(words)
      }

      next[depth] += 1
      if depth + 1 < layers.size { depth += 1 } else { words[depth] = 0 }
    } else {
      depth -= 1
      words[depth] = 0
    }
  }

  var runs = List<Run>()
  for above, phrases in take common {
    invariant every run in runs { 0 <= run.count - lowest < above }

    if not phrases.is_empty() { runs.push(Run { count: lowest + above, phrases }) }
  }

  for count in by_count.keys() {
    invariant every run in runs { not by_count.has(run.count) }
    invariant every _, phrases in by_count { rise_to(phrases, last, layers[0].size, first, end) }

    if by_count.swap_remove(count) is some(phrases) { runs.push(Run { count, phrases }) }
  }

  runs
}

// Some of the phrases of one run.
data Span { run: Size, start: Size, end: Size }

// Divides the runs into pieces that have about the same number of lines.
fn pieces_of(runs: [Run], words: ProofOnly<Spellings>) -> List<List<Span>> {
  claim pieces_text(result, runs, words) == list_text(runs, words)

  var pieces = List<List<Span>>(), piece = List<Span>(), lines = 0
  for i, run in runs {
    invariant pieces_text(pieces, runs, words) + piece_text(piece, runs, words)
      == list_text(runs[..i], words)

    for start in 0..run.phrases.size by lines_per_piece {
      invariant pieces_text(pieces, runs, words) + piece_text(piece, runs, words)
        == list_text(runs[..i], words)
          + lines_text(run.count, run.phrases[..min(start, run.phrases.size)], words)

      end = min(start + lines_per_piece, run.phrases.size)
      proof lines_join(run.count, run.phrases[..start], run.phrases[start..end], words)
      prove run.phrases[..start] + run.phrases[start..end] == run.phrases[..end]
      piece.push(Span { run: i, start, end })
      lines += end - start
      if lines >= lines_per_piece {
        pieces.push(piece.take())
        lines = 0
      }
    }
  }

  pieces.push(piece)
  pieces
}

// A word and a space, so that they can be copied with no branch on their size. That's in the last
// byte, which is `too_long` if they don't fit.
type Stamp = [u8; 16]

const too_long: u8 = 0xff

// Returns an empty stamp, and then one for each word.
fn stamps_of(words: Spellings) -> List<Stamp> {
  claim are_stamps(result, words)

  parallel.filled_by(words.size() + 1, i => stamp_of(words, i))
}

inline fn stamp_of(words: Spellings, i: Int) -> Stamp {
  claim is_stamp(result, words, i)

  var stamp: Stamp = [' '; 16]
  word = if i == 0 { [] } else { words.at(i - 1) }
  if word.size < 15 { stamp[..word.size].copy_from(word) }
  stamp[15] = if i == 0 { 0 } else if word.size < 15 { u8(word.size + 1) } else { too_long }
  stamp
}

fn lines_of(piece: [Span], runs: [Run], stamps: [Stamp], spellings: Spellings) -> List<u8> {
  proved require are_stamps(stamps, spellings), have_phrases(runs, spellings)
  claim result == piece_text(piece, runs, spellings)

  var text = List<u8>()
  text.reserve(32 * piece.sum(span => span.end - span.start))
  for span in piece {
    // A count has at most 19 digits.
    label = "{runs[span.run].count}\t"
    var start = [u8(0); 32]
    start[..label.size].copy_from(label)

    phrases = runs[span.run].phrases[span.start..span.end]
    spec before = text
    for i, words in phrases {
      invariant text == before + lines_text(runs[span.run].count, phrases[..i], spellings)

      if phrases.get(i + lead / 2) is some(later) {
        for word in later[1..] { stamps.prefetch(word) }
      }

      add_first(edit text, start, label.size)
      add_phrase(edit text, words, stamps, spellings)
    }
  }

  text
}

// Adds a phrase and the end of its line.
inline fn add_phrase(edit text: List<u8>, words: Words, stamps: [Stamp], spellings: Spellings) {
  proved require are_stamps(stamps, spellings), is_printable(words, spellings)
  claim text == old text + spelled(words, spellings) + ['\n']

  for at, word in words {
    invariant text + spaced_from(words, spellings, at)
      == old text + spaced_from(words, spellings, 0)

    size = stamps[word][15]
    if size != too_long {
      add_first(edit text, stamps[word], size)
    } else {
      text.extend(spellings.at(word - 1))
      text.push(' ')
    }
  }

  proof spaces_can_follow(words, spellings, 0)
  text[text.size - 1] = '\n'
}

// Adds the first `size` bytes, by copying all of them.
inline fn add_first<n>(edit text: List<u8>, bytes: [u8; n], size: Size) {
  end = text.size + size
  text.extend(bytes)
  text.truncate(end)
}
