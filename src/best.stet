// What a group should have, and why its run is all that needs looking at. None of this is compiled.
part of groups

// The size of a word's first `letters` characters, as far as the word goes.
spec fn start_size(word: [u8], letters: Int) -> Int {
  claim 0 <= result <= word.size and result <= 4 * max(letters, 0)

  if letters <= 0 { return 0 }
  size = start_size(word, letters - 1)
  if size == word.size { return size }
  size + if utf8_whole(word, size) { utf8_width(word[size]) } else { 1 }
}

spec fn is_start_size(word: [u8], size: Int, letters: Int) -> Bool {
  claim if result { 0 <= size <= start_size(word, letters) }

  size == start_size(word, letters) or (letters > 0 and is_start_size(word, size, letters - 1))
}

spec fn are_start_sizes(sizes: StartSizes, word: [u8], letters: Int) -> Bool {
  every size in 0..64 {
    ((sizes >> size) & 1 == 1) == is_start_size(word, size, letters)
  }
}

spec fn Chooser.word_of(self, node: Node) -> [u8] { @words.word(node.word) }

spec fn Chooser.is_in_run(self, node: Node, context: Rank, start: [u8]) -> Bool {
  node.parent == context and start.is_prefix_of(@word_of(node))
}

// Whether this node's word is suggested after the context, and has the start.
spec fn Chooser.competes(self, node: Node, context: Rank, start: [u8]) -> Bool {
  @is_in_run(node, context, start) and is_start_size(@word_of(node), start.size, @letters)
}

// The more frequent phrase wins, and a tie goes to the word that's first in byte order.
spec fn Chooser.beats(self, node: Node, other: Node) -> Bool {
  node.count > other.count or (node.count == other.count and @word_of(node).less(@word_of(other)))
}

// Whether these are the best of all the layer's words for a context and a start, with their counts,
// and with the best first. A word is left out only if the group is full of better ones.
pub spec fn Chooser.are_best(
  self,
  picks: [Pick],
  layer: [Node],
  context: Rank,
  start: [u8],
) -> Bool {
  picks.size <= @keep
    and (every pick in picks {
      pick.rank < layer.size
        and @competes(layer[pick.rank], context, start)
        and pick.count == layer[pick.rank].count
    })
    and (every j in 0..picks.size {
      every i in 0..j { @beats(layer[picks[i].rank], layer[picks[j].rank]) }
    })
    and every rank, node in layer {
      if @competes(node, context, start) and not (any pick in picks { pick.rank == rank }) {
        picks.size == @keep and every pick in picks { @beats(layer[pick.rank], node) }
      }
    }
}

pub spec fn Chooser.is_sorted(self, layer: [Node]) -> Bool {
  ranking.is_sorted_layer(layer, @words.bounds.size - 1)
}

proof fn nodes_rise(chooser: Chooser, layer: [Node], i: Int, j: Int) {
  require chooser.is_sorted(layer), 0 <= i < j < layer.size
  claim layer[i].parent <= layer[j].parent
  claim if layer[i].parent == layer[j].parent {
    layer[i].word < layer[j].word and chooser.word_of(layer[i]).less(chooser.word_of(layer[j]))
  }

  if i < j - 1 { nodes_rise(chooser, layer, i, j - 1) }
  if layer[i].parent == layer[j].parent {
    ranking.words_rise(chooser.words, layer[i].word, layer[j].word)
  }
}

proof fn words_between_share_starts(start: [u8], low: [u8], word: [u8], high: [u8]) {
  require start.is_prefix_of(low), start.is_prefix_of(high), low.less(word), word.less(high)
  claim start.is_prefix_of(word)

  if start.size > 0 {
    words_between_share_starts(start[1..], low[1..], word[1..], high[1..])
  }
}

proof fn runs_have_no_gaps(chooser: Chooser, layer: [Node], start: [u8], i: Int, k: Int, j: Int) {
  require chooser.is_sorted(layer), 0 <= i <= k <= j < layer.size
  require chooser.is_in_run(layer[i], layer[i].parent, start)
  require chooser.is_in_run(layer[j], layer[i].parent, start)
  claim chooser.is_in_run(layer[k], layer[i].parent, start)

  if i < k < j {
    // The middle word is between the other two in byte order.
    nodes_rise(chooser, layer, i, k)
    nodes_rise(chooser, layer, k, j)
    words_between_share_starts(
      start,
      chooser.word_of(layer[i]),
      chooser.word_of(layer[k]),
      chooser.word_of(layer[j]),
    )
  }
}

// Whether a group is chosen at this node, for the first `size` bytes of its word.
spec fn Chooser.is_tried(self, layer: [Node], rank: Int, size: Int) -> Bool {
  node = layer.get(rank) else return false
  word = @word_of(node)
  0 <= size <= start_size(word, @letters)
    and (rank == 0 or not @is_in_run(layer[rank - 1], node.parent, word[..size]))
}

// No group is missed: each start of each word is tried at some node of its context.
pub proof fn every_start_is_tried(chooser: Chooser, layer: [Node], rank: Int, start: [u8]) {
  require 0 <= rank < layer.size, chooser.competes(layer[rank], layer[rank].parent, start)
  claim any first in 0..=rank {
    chooser.is_tried(layer, first, start.size)
      and chooser.is_in_run(layer[first], layer[rank].parent, start)
  }

  first = run_beginning(chooser, layer, rank, start)
  starts_are_within_reach(
    chooser.word_of(layer[rank]),
    chooser.word_of(layer[first]),
    start,
    chooser.letters,
  )
}

spec fn run_beginning(chooser: Chooser, layer: [Node], rank: Int, start: [u8]) -> Int {
  require 0 <= rank < layer.size, chooser.is_in_run(layer[rank], layer[rank].parent, start)
  claim 0 <= result <= rank and chooser.is_in_run(layer[result], layer[rank].parent, start)
  claim result == 0 or not chooser.is_in_run(layer[result - 1], layer[rank].parent, start)

  if rank == 0 or not chooser.is_in_run(layer[rank - 1], layer[rank].parent, start) { return rank }
  run_beginning(chooser, layer, rank - 1, start)
}

// A word that begins with the bytes of another's start has no more characters in them.
proof fn starts_are_within_reach(word: [u8], other: [u8], start: [u8], letters: Int) {
  require start.is_prefix_of(word), start.is_prefix_of(other)
  claim if is_start_size(word, start.size, letters) { start.size <= start_size(other, letters) }
  claim if start_size(word, letters) <= start.size {
    start_size(other, letters) == start_size(word, letters)
      or start_size(other, letters) >= start.size
  }

  if letters > 0 { starts_are_within_reach(word, other, start, letters - 1) }
}

// A context's starts are tried in byte order, so none is tried twice.
pub proof fn tried_starts_rise(chooser: Chooser, layer: [Node], i: Int, a: Int, j: Int, b: Int) {
  require chooser.is_sorted(layer), chooser.is_tried(layer, i, a), chooser.is_tried(layer, j, b)
  require layer[i].parent == layer[j].parent, i < j or (i == j and a < b)
  claim chooser.word_of(layer[i])[..a].less(chooser.word_of(layer[j])[..b])

  (word, later) = (chooser.word_of(layer[i]), chooser.word_of(layer[j]))
  if i < j {
    nodes_rise(chooser, layer, i, j)
    if chooser.is_in_run(layer[i], layer[i].parent, later[..b]) {
      runs_have_no_gaps(chooser, layer, later[..b], i, j - 1, j)
    }
  }

  starts_rise(word, a, later, b)
}

proof fn starts_rise(word: [u8], a: Int, later: [u8], b: Int) {
  require 0 <= a <= word.size, 0 <= b <= later.size
  require (word == later and a < b) or (word.less(later) and not later[..b].is_prefix_of(word))
  claim word[..a].less(later[..b])

  if a > 0 and b > 0 and word[0] == later[0] { starts_rise(word[1..], a - 1, later[1..], b - 1) }
}

proof fn longest_start_is_last_bit(sizes: StartSizes, word: [u8], letters: Letters) {
  require are_start_sizes(sizes, word, letters)
  claim sizes.bit_width() - 1 == start_size(word, letters)

  prove (sizes >> start_size(word, letters)) & 1 == 1
  prove (sizes >> (sizes.bit_width() - 1)) & 1 == 1
}
