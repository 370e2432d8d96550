// Arranges a graph whose nodes are already in columns, so that linked nodes end up near each other.
// It's the usual way to draw one: sweep back and forth, pulling each node toward its neighbors.

const sweeps = 12

// `ahead` and `behind` are the nodes that this one is linked to, in the columns on either side.
pub data Node { column: Int, height: F64, ahead: List<Int> = [], behind: List<Int> = [] }

// `middles` says how far down each node is.
pub data Arrangement { middles: List<F64>, height: F64 }

// No two nodes in a column overlap, and the whole is no taller than its fullest column.
pub fn arrange(nodes: [Node]) -> Arrangement {
  var columns = List<List<Int>>()
  for id, node in nodes {
    while columns.size <= node.column { columns.push([]) }
    columns[node.column].push(id)
  }

  var height = 0.0
  for column in columns { height = max(height, column.sum(id => nodes[id].height)) }
  var middles = List.filled(nodes.size, height / 2.0)
  for sweep in 0..sweeps {
    is_forward = sweep % 2 == 0
    for step in 0..columns.size {
      edit column = columns[if is_forward { step } else { columns.size - 1 - step }]
      wishes =
        Map.of(column, id => (id, wish(nodes[id], middles, is_forward, sweep) else middles[id]))
      column.sort_with((a, b) => wishes[a] < wishes[b])
      packed = pack(column.map(id => wishes[id]), column.map(id => nodes[id].height), height)
      for at, id in column { middles[id] = packed[at] }
    }
  }

  Arrangement { middles, height }
}

// Where a node would like to be. The early sweeps look only at the column that they've just left,
// which untangles the links, and the later ones look both ways, which straightens them.
fn wish(node: Node, middles: [F64], is_forward: Bool, sweep: Int) -> F64? {
  neighbors = if sweep > sweeps / 2 {
    node.ahead + node.behind
  } else if is_forward {
    node.ahead
  } else {
    node.behind
  }

  if neighbors.is_empty() { return none }
  neighbors.sum(id => middles[id]) / F64(neighbors.size)
}

// Nodes that touch move as one. `total` adds up how far each of them wants the clump to slide.
data Clump { total: F64, count: Int }

fn Clump.slide(self) -> F64 { @total / F64(@count) }

// Stacks the nodes in order, and then slides each as near to its wish as its neighbors allow.
fn pack(wishes: [F64], heights: [F64], room: F64) -> List<F64> {
  stacked = List.filled_by(heights.size, at => heights[..at].sum() + heights[at] / 2.0)
  var clumps = List<Clump>()
  for at, wanted in wishes {
    var clump = Clump { total: wanted - stacked[at], count: 1 }
    while clumps.last() is some(above) and above.slide() > clump.slide() {
      clump = Clump { total: above.total + clump.total, count: above.count + clump.count }
      _ = clumps.pop()
    }

    clumps.push(clump)
  }

  spare = max(room - heights.sum(), 0.0)
  slides = clumps.flat_map(clump => List.filled(clump.count, clump.slide().clamp(0.0, spare)))
  List.filled_by(stacked.size, at => stacked[at] + slides[at])
}
