// Chooses the words of each group in the table of suggestions.
//
// In a layer of the tree, the words that are suggested after one context are side by side, in byte
// order, since they have the same parent. So are those among them that begin with the same bytes,
// which are a run. A group is chosen from the run for its start. Runs are met in the byte order of
// their starts, so the groups need no sorting.
import parallel
import ./listing { Spellings }
import ./ranking { Node, Rank }

// How many words a group may have.
pub type Keep = Int where it >= 1

// How many characters a start may have.
pub type Letters = Int where 0 <= it <= 10

// Bit n is set if a word's first n bytes are one of its starts.
type StartSizes = u64

// A group's word, with its phrase's rank in the layer.
pub data Pick { rank: Rank, count: Int }

// `context` is the context's rank in the layer above, and the start has `letters` characters. The
// best pick is first.
pub data Group { context: Rank, start: [u8], letters: Size, picks: [Pick] }

pub type Chooser {
  keep: Keep,
  pub readonly letters: Letters,
  pub readonly words: Spellings,
  start_sizes: List<StartSizes>,
}

pub fn Chooser.new(take words: Spellings, keep: Keep, letters: Letters) -> Chooser {
  start_sizes = parallel.filled_by(words.size(), i => start_sizes_of(words.at(i), letters))
  Chooser { keep, letters, words, start_sizes }
}

fn start_sizes_of(word: [u8], letters: Letters) -> StartSizes {
  var sizes: StartSizes = 1, size = 0
  for _ in 0..letters {
    if size == word.size { break }

    // A byte that isn't UTF-8 is a character by itself.
    size += if word.decode_char(size) is some((_, width)) { width } else { 1 }
    sizes |= 1 << size
  }

  sizes
}

// Visits, in the table's order, each group whose run begins in `from..to`. `picks` is working
// space.
pub inline fn Chooser.for_each_group(
  self,
  layer: [Node],
  from: Size,
  to: Size,
  edit picks: List<Pick>,
  visit: fn(Group),
) {
  for first in from..to {
    node = layer[first]
    word = @words.at(node.word)
    longest = @start_sizes[node.word].bit_width() - 1
    for size in @shortest_new_start(layer, first)..=longest {
      @choose(layer, first, word[..size], edit picks)
      if picks.first() is some(best) {
        letters = (@start_sizes[layer[best.rank].word] & ((1 << size) - 1)).count_ones()
        visit(Group { context: node.parent, start: word[..size], letters, picks })
      }
    }
  }
}

// Returns the fewest bytes of this node's word whose run begins here, and not at an earlier node.
inline fn Chooser.shortest_new_start(self, layer: [Node], rank: Size) -> Size {
  if rank == 0 or layer[rank - 1].parent != layer[rank].parent { return 0 }
  @words.at(layer[rank - 1].word).common_prefix(@words.at(layer[rank].word)).size + 1
}

// Puts in `picks` the group for this start, whose run begins at `first`.
fn Chooser.choose(self, layer: [Node], first: Size, start: [u8], edit picks: List<Pick>) {
  picks.clear()
  for rank in first..layer.size {
    node = layer[rank]
    if node.parent != layer[first].parent or not @words.at(node.word).starts_with(start) { break }

    // The same bytes may be stray ones in one word, and only part of a character in the next.
    if (@start_sizes[node.word] >> start.size) & 1 == 1 {
      picks.push(Pick { rank: Rank(rank), count: node.count })
    }
  }

  // The sort is stable, so ties stay in byte order.
  picks.sort_by_int(pick => -pick.count)
  picks.truncate(@keep)
}
