// What a group should have, and why its run is all that needs looking at. None of this is compiled.
part of groups

// The size of a word's first `letters` characters, as far as the word goes.
spec fn start_size(word: [u8], letters: Int) -> Int {
  claim 0 <= result <= word.size and result <= 4 * max(letters, 0)

  if letters <= 0 { return 0 }
  size = start_size(word, letters - 1)
  if size == word.size { return size }
  size + if utf8_whole(word, size) { utf8_width(word[size]) } else { 1 }
}

spec fn is_start_size(word: [u8], size: Int, letters: Int) -> Bool {
  size == start_size(word, letters) or (letters > 0 and is_start_size(word, size, letters - 1))
}

spec fn are_start_sizes(sizes: StartSizes, word: [u8], letters: Int) -> Bool {
  every size in 0..64 {
    ((sizes >> size) & 1 == 1) == is_start_size(word, size, letters)
  }
}

spec fn Chooser.word_of(self, node: Node) -> [u8] { @words.word(node.word) }

spec fn Chooser.is_in_run(self, node: Node, context: Rank, start: [u8]) -> Bool {
  node.parent == context and start.is_prefix_of(@word_of(node))
}

// Whether this node's word is suggested after the context, and has the start.
spec fn Chooser.competes(self, node: Node, context: Rank, start: [u8]) -> Bool {
  @is_in_run(node, context, start) and is_start_size(@word_of(node), start.size, @letters)
}

// The more frequent phrase wins, and a tie goes to the word that's first in byte order.
spec fn Chooser.beats(self, node: Node, other: Node) -> Bool {
  node.count > other.count or (node.count == other.count and @word_of(node).less(@word_of(other)))
}

// Whether these are the best of all the layer's words for a context and a start, with their counts,
// and with the best first. A word is left out only if the group is full of better ones.
pub spec fn Chooser.are_best(
  self,
  picks: [Pick],
  layer: [Node],
  context: Rank,
  start: [u8],
) -> Bool {
  picks.size <= @keep
    and (every pick in picks {
      pick.rank < layer.size
        and @competes(layer[pick.rank], context, start)
        and pick.count == layer[pick.rank].count
    })
    and (every j in 0..picks.size {
      every i in 0..j { @beats(layer[picks[i].rank], layer[picks[j].rank]) }
    })
    and every rank, node in layer {
      if @competes(node, context, start) and not (any pick in picks { pick.rank == rank }) {
        picks.size == @keep and every pick in picks { @beats(layer[pick.rank], node) }
      }
    }
}

pub spec fn Chooser.is_sorted(self, layer: [Node]) -> Bool {
  ranking.is_sorted_layer(layer, @words.bounds.size - 1)
}

proof fn nodes_rise(chooser: Chooser, layer: [Node], i: Int, j: Int) {
  require chooser.is_sorted(layer), 0 <= i < j < layer.size
  claim layer[i].parent <= layer[j].parent
  claim if layer[i].parent == layer[j].parent {
    layer[i].word < layer[j].word and chooser.word_of(layer[i]).less(chooser.word_of(layer[j]))
  }

  if i < j - 1 { nodes_rise(chooser, layer, i, j - 1) }
  if layer[i].parent == layer[j].parent {
    ranking.words_rise(chooser.words, layer[i].word, layer[j].word)
  }
}

proof fn words_between_share_starts(start: [u8], low: [u8], word: [u8], high: [u8]) {
  require start.is_prefix_of(low), start.is_prefix_of(high), low.less(word), word.less(high)
  claim start.is_prefix_of(word)

  if start.size > 0 {
    words_between_share_starts(start[1..], low[1..], word[1..], high[1..])
  }
}

proof fn runs_have_no_gaps(chooser: Chooser, layer: [Node], start: [u8], i: Int, k: Int, j: Int) {
  require chooser.is_sorted(layer), 0 <= i <= k <= j < layer.size
  require chooser.is_in_run(layer[i], layer[i].parent, start)
  require chooser.is_in_run(layer[j], layer[i].parent, start)
  claim chooser.is_in_run(layer[k], layer[i].parent, start)

  if i < k < j {
    nodes_rise(chooser, layer, i, k)
    nodes_rise(chooser, layer, k, j)
    words_between_share_starts(
      start,
      chooser.word_of(layer[i]),
      chooser.word_of(layer[k]),
      chooser.word_of(layer[j]),
    )
  }
}
