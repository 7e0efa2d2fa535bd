// Chooses the words of each group in the table of suggestions.
//
// In a layer of the tree, the words that are suggested after one context are side by side, in byte
// order, since they have the same parent.
import ./ranking { Node, Rank }

// How many words a group may have.
pub type Keep = Int where it >= 1

// A group's word, with its phrase's rank in the layer.
pub data Pick { rank: Rank, count: Int }

pub data Chooser { keep: Keep }

// Visits, in the table's order, each group that's chosen from a run of nodes which begins in
// `from..to`. `visit` is given the rank of the run's first node, and the group with its best first.
pub inline fn Chooser.for_each_group(
  self,
  layer: [Node],
  from: Size,
  to: Size,
  edit best: List<Pick>,
  visit: fn(Size, [Pick]),
) {
  for first in from..to {
    if first == 0 or layer[first - 1].parent != layer[first].parent {
      @choose(layer, first, edit best)
      visit(first, best)
    }
  }
}

// Puts in `best` the group of the context whose first node is `first`.
fn Chooser.choose(self, layer: [Node], first: Size, edit best: List<Pick>) {
  best.clear()
  for rank in first..layer.size {
    if layer[rank].parent != layer[first].parent { break }
    best.push(Pick { rank: Rank(rank), count: layer[rank].count })
  }

  // The sort is stable, so ties stay in byte order.
  best.sort_by_int(pick => -pick.count)
  best.truncate(@keep)
}
