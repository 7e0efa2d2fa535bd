// Prints the table of suggestions.
//
// Each context is a phrase in the ranking's tree, and suggests the phrases below it. So a walk of
// the tree meets the contexts in byte order. It only cuts the work into pieces, whose groups are
// then chosen and printed on all cores.
import cores
import parallel
import ./compacting { Standings }
import ./groups { Chooser, Group, Keep, Letters, Pick }
import ./listing { Listing, Spellings }
import ./ranking { Node, Rank, Tree }
import ./seams { longest_phrase }

const nodes_per_piece = 1 << 12

// What the command line says about the table.
pub data Shape { keep: Keep, letters: Letters = 0, is_compact: Bool = false }

// Some neighboring nodes of one layer.
data Span { depth: u8, from: Rank, to: Rank }

// Makes the table's lines. `write` is given them in order, with `output`, while the other cores
// make more.
pub fn write_table<S: Owned, E: Copy>(
  take listing: Listing,
  shape: Shape,
  take output: S,
  write: concurrent fn(edit S, take List<u8>) fails E,
) -> S {
  Tree { words, layers } = take Tree.of(listing)
  if not ranking.are_in_byte_order(words) or not ranking.is_tree(layers, words.size()) {
    panic("the tree is sorted")
  }

  chooser = Chooser(words, shape.keep, shape.letters)
  standings = standings_for(layers, chooser, shape.is_compact)
  cores.fold(
    pieces_of(layers, nodes_per_piece),
    :in_order,
    output,
    piece => lines_of(piece, layers, chooser, standings),
    write,
  )
}

// Only a compact table needs standings, and not for the longest phrases.
fn standings_for(layers: [List<Node>], chooser: Chooser, is_compact: Bool) -> List<Standings> {
  proved require every layer in layers { chooser.is_sorted(layer) }

  if not is_compact { return [] }
  parallel.map(layers[..layers.size - 1], layer => Standings.of(layer, chooser))
}

// Divides the nodes into pieces of `piece_size`, in the byte order of their contexts. A context
// with many words may go on from one piece to the next.
fn pieces_of(layers: [List<Node>], piece_size: Size) -> List<List<Span>> {
  var plan = Plan { piece_size }
  plan.add_context(layers, 0, 0)
  if plan.next.sum() != layers.sum(layer => layer.size) { panic("the walk meets every phrase") }
  take plan.pieces
}

// `next` has each layer's first node that isn't in a piece, and the last piece has `room` for more.
type Plan {
  piece_size: Size,
  pieces: List<List<Span>> = [],
  room: Size = 0,
  next: [Size; longest_phrase] = [0; longest_phrase],
}

// Adds the nodes at this depth that have this parent, and then all that are below them.
fn Plan.add_context(edit self, layers: [List<Node>], depth: Size, parent: Size) {
  first = @next[depth]
  while layers[depth].get(@next[depth]) is some(node) and node.parent == parent { @add_node(depth) }
  if depth + 1 == layers.size { return }

  end = @next[depth]
  while layers[depth + 1].get(@next[depth + 1]) is some(child) and first <= child.parent < end {
    @add_context(layers, depth + 1, child.parent)
  }
}

inline fn Plan.add_node(edit self, depth: Size) {
  if @room == 0 {
    @pieces.push([])
    @room = @piece_size
  }

  edit piece = @pieces[@pieces.size - 1]
  if edit piece.last() is some(span) and span.depth == depth {
    span.to += 1
  } else {
    piece.push(Span { depth: u8(depth), from: Rank(@next[depth]), to: Rank(@next[depth] + 1) })
  }

  @next[depth] += 1
  @room -= 1
}

fn lines_of(
  piece: [Span],
  layers: [List<Node>],
  chooser: Chooser,
  standings: [Standings],
) -> List<u8> {
  proved require every layer in layers { chooser.is_sorted(layer) }

  var text = List<u8>(), context = List<u8>(), picks = List<Pick>()
  for span in piece {
    layer = layers[span.depth]
    var spelled: Rank? = none
    chooser.for_each_group(layer, span.from, span.to, edit picks, group => {
      if standings.get(Int(span.depth) - 1) is some(shorter)
          and shorter.is_repeated_by(group, layer) {
        return
      }

      if spelled != group.context {
        context.clear()
        add_phrase(edit context, layers[..span.depth], group.context, chooser.words)
        spelled = group.context
      }

      add_lines(edit text, context, group, layer, chooser)
    })
  }

  text
}

// Adds the phrase that has this rank in the last of the layers, or nothing if there are none.
fn add_phrase(edit text: List<u8>, layers: [List<Node>], rank: Rank, words: Spellings) {
  layer = layers.last() else return
  add_phrase(edit text, layers[..layers.size - 1], layer[rank].parent, words)
  if layers.size > 1 { text.push(' ') }
  text.extend(words.at(layer[rank].word))
}

inline fn add_lines(
  edit text: List<u8>,
  context: [u8],
  group: Group,
  layer: [Node],
  chooser: Chooser,
) {
  // Each group that's printed has exactly its best words.
  proved require chooser.are_best(group.picks, layer, group.context, group.start)

  for pick in group.picks {
    text.extend(context)
    text.push('\t')
    text.extend(group.start)
    text.push('\t')
    text.extend(chooser.words.at(layer[pick.rank].word))
    text.push('\t')
    text.extend_number(pick.count, 10)
    text.push('\n')
  }
}
