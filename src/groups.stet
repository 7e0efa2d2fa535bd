// Chooses the words of each group in the table of suggestions.
//
// In a layer of the tree, the words that are suggested after one context are side by side, in byte
// order, since they have the same parent. So are those among them that begin with the same bytes,
// which are a run. A group is chosen from the run for its start. Runs are met in the byte order of
// their starts, so the groups need no sorting.
part best

import parallel
import ./listing { Spellings }
import ./ranking { Node, Rank }

// How many words a group may have.
pub type Keep = Int where it >= 1

// How many characters a start may have.
pub type Letters = Int where 0 <= it <= 10

// Bit n is set if a word's first n bytes are one of its starts.
type StartSizes = u64

// A group's word, with its phrase's rank in the layer.
pub data Pick { rank: Rank, count: Int }

// `context` is the context's rank in the layer above, and the start has `letters` characters. The
// best pick is first.
pub data Group { context: Rank, start: [u8], letters: Size, picks: [Pick] }

pub type Chooser {
  keep: Keep,
  pub readonly letters: Letters,
  pub readonly words: Spellings,
  start_sizes: List<StartSizes>,
}
  claim ranking.is_sorted_vocabulary(@words)
  claim every i, sizes in @start_sizes { are_start_sizes(sizes, @words.word(i), @letters) }

pub fn Chooser.new(take words: Spellings, keep: Keep, letters: Letters) -> Chooser {
  proved require ranking.is_sorted_vocabulary(words)
  claim result.words == words and result.keep == keep and result.letters == letters

  start_sizes = parallel.filled_by(words.size(), i => start_sizes_of(words.at(i), letters))
  Chooser { keep, letters, words, start_sizes }
}

fn start_sizes_of(word: [u8], letters: Letters) -> StartSizes {
  claim are_start_sizes(result, word, letters)

  var sizes: StartSizes = 1, size = 0
  for done in 0..letters {
    invariant size == start_size(word, done) and are_start_sizes(sizes, word, done)

    if size == word.size { continue }

    // A byte that isn't UTF-8 is a character by itself.
    size += if word.decode_char(size) is some((_, width)) { width } else { 1 }
    sizes |= 1 << size
  }

  sizes
}

// Visits, in the table's order, each group whose run begins in `from..to`. `picks` is working
// space.
pub inline fn Chooser.for_each_group(
  self,
  layer: [Node],
  from: Size,
  to: Size,
  edit picks: List<Pick>,
  visit: fn(Group),
) {
  proved require @is_sorted(layer)

  for first in from..to {
    node = layer[first]
    word = @words.at(node.word)
    (shortest, longest) = @new_start_sizes(layer, first)
    for size in shortest..=longest {
      @choose(layer, first, word[..size], edit picks)
      if picks.first() is some(best) {
        letters = (@start_sizes[layer[best.rank].word] & ((1 << size) - 1)).count_ones()
        visit(Group { context: node.parent, start: word[..size], letters, picks })
      }
    }
  }
}

// Returns the least and the greatest size of a start whose run may begin at this node.
inline fn Chooser.new_start_sizes(self, layer: [Node], rank: Size) -> (Size, Size) {
  proved require @is_sorted(layer), rank < layer.size
  claim every size in 0..=64 {
    (result.0 <= size <= result.1) == @is_tried(layer, rank, size)
  }

  claim result.1 < 64

  node = layer[rank]
  longest = @start_sizes[node.word].bit_width() - 1
  proof longest_start_is_last_bit(@start_sizes[node.word], @word_of(node), @letters)
  if rank == 0 or layer[rank - 1].parent != node.parent { return (0, longest) }
  (@words.at(layer[rank - 1].word).common_prefix(@words.at(node.word)).size + 1, longest)
}

// Puts in `picks` the group for this start, whose run begins at `first`.
fn Chooser.choose(self, layer: [Node], first: Size, start: [u8], edit picks: List<Pick>) {
  proved require @is_sorted(layer), first < layer.size
  proved require @is_in_run(layer[first], layer[first].parent, start)
  proved require first == 0 or not @is_in_run(layer[first - 1], layer[first].parent, start)
  claim @are_best(picks, layer, layer[first].parent, start)

  context = layer[first].parent
  picks.clear()
  var rank = first
  prove every i in 0..first {
    if @is_in_run(layer[i], context, start) { false }
  } by {
    runs_have_no_gaps(self, layer, start, i, first - 1, first)
  }

  while layer.get(rank) is some(node)
      and node.parent == context
      and @words.at(node.word).starts_with(start) {
    invariant every pick in picks {
      pick.rank < rank
        and @competes(layer[pick.rank], context, start)
        and pick.count == layer[pick.rank].count
    }

    invariant every j in 0..picks.size {
      every i in 0..j { picks[i].rank < picks[j].rank }
    }

    invariant every i in 0..rank {
      if @competes(layer[i], context, start) {
        any pick in picks { pick.rank == i }
      }
    }

    // The same bytes may be stray ones in one word, and only part of a character in the next.
    if (@start_sizes[node.word] >> start.size) & 1 == 1 {
      picks.push(Pick { rank: Rank(rank), count: node.count })
    }

    rank += 1
  }

  prove every i in rank..layer.size {
    if @is_in_run(layer[i], context, start) { false }
  } by {
    runs_have_no_gaps(self, layer, start, first, rank, i)
  }

  // The sort is stable, so ties stay in byte order.
  picks.sort_with((a, b) => a.count > b.count)
  prove every j in 0..picks.size {
    every i in 0..j { picks[i].count >= picks[j].count }
  }

  prove every j in 0..picks.size {
    every i in 0..j {
      picks[i].count > picks[j].count
        or (picks[i].count == picks[j].count and picks[i].rank < picks[j].rank)
    }
  }

  prove every j in 0..layer.size {
    every i in 0..j {
      if layer[i].parent == layer[j].parent { @word_of(layer[i]).less(@word_of(layer[j])) }
    }
  } by {
    nodes_rise(self, layer, i, j)
  }

  prove every j in 0..picks.size {
    every i in 0..j { @beats(layer[picks[i].rank], layer[picks[j].rank]) }
  }

  picks.truncate(@keep)
}
