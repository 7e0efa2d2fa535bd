// Finds the groups that --compact leaves out.
//
// A listed phrase is listed without its first word too. So the group for the shorter context has at
// least as many words, and a lookup only goes on to it for those that it lacks. The two lookups are
// therefore the same exactly when the shorter context's group begins with the whole of this one.
part lookups

import parallel
import ./groups { Chooser, Group, Pick }
import ./ranking { Node, Rank }

const nodes_per_part = 1 << 14

// 1 for a group's best word, 2 for the next, and 0 for a word that missed the cut.
type Standing = u32

// Where each phrase of one layer stands in its groups. `rows` has a row for each rank, with a
// column for each number of letters. `ranks` is in the order of the phrases' ids.
pub type Standings { columns: Size, rows: List<Standing>, ranks: List<Rank> }

pub fn Standings.of(layer: [Node], chooser: Chooser) -> Standings {
  proved require chooser.is_sorted(layer)

  // A part has whole contexts, so that its groups have only its own nodes.
  contexts = layer.chunks(nodes_per_part).map(part => part[0].parent)
  bounds =
    contexts.map(context => layer.partition_point(node => node.parent < context)) + [layer.size]

  columns = chooser.letters + 1
  var rows = List<Standing>.filled(layer.size * columns, 0)
  parallel.parts(edit rows, bounds.map(bound => bound * columns), (k, edit own) => {
    var picks = List<Pick>()
    chooser.for_each_group(layer, bounds[k], bounds[k + 1], edit picks, group => {
      for i, pick in group.picks {
        own[(pick.rank - bounds[k]) * columns + group.letters] = Standing(i + 1)
      }
    })
  })

  Standings { columns, rows, ranks: ranking.ranks_in(layer) }
}

// Whether a group of the next layer changes no lookup.
pub fn Standings.is_repeated_by(self, group: Group, layer: [Node]) -> Bool {
  every i, pick in group.picks {
    @rows[@ranks[layer[pick.rank].back - 1] * @columns + group.letters] == i + 1
  }
}
