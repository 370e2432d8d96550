// Lays out the diagram of who must be faster than whom. Swimmers who are linked form a group, with
// the fastest in the first column. The groups are stacked, and those yet to race wait under them.
import ../rules/evidence { Evidence }
import ../rules/ranking { Swimmer, everyone }
import ./layers { Node, arrange }

const bench_width = 10
const bench_gap = 0.3
const fewest_columns = 5

// A link that skips a column takes this much of a row there, so it never passes behind a swimmer.
const link_height = 0.25

// `along` goes from 0 at the fast end to 1 at the slow end, and `across` is counted in rows.
pub data Spot { along: F64, across: F64 }

pub data Link { faster: Swimmer, slower: Swimmer, route: List<Spot> }

// `bench_top` is where those who haven't raced begin, if there are any.
pub data Layout {
  spots: List<Spot>,
  links: List<Link> = [],
  columns: Int,
  rows: F64 = 0.0,
  bench_top: F64? = none,
}

// `roster` has the whole field, in the order that they wait in.
pub fn lay_out(evidence: Evidence, roster: [Swimmer]) -> Layout {
  depths = depths_of(evidence)
  columns = max((depths.max() else 0) + 1, fewest_columns)
  var layout = Layout {
    spots: List.filled(evidence.size, Spot { along: 0.0, across: 0.0 }),
    columns,
  }

  for group in groups_of(evidence) { layout.add_group(evidence, group, depths) }
  layout.add_bench(roster.filter(swimmer => not evidence.has_raced(swimmer)))
  layout
}

// A swimmer's depth is the length of the longest chain that's ahead of it.
fn depths_of(evidence: Evidence) -> List<Int> {
  var depths = List.filled(evidence.size, 0)
  for faster in evidence.ranking().order() {
    for slower in 0..evidence.size {
      if evidence.beats(faster, slower) { depths[slower] = max(depths[slower], depths[faster] + 1) }
    }
  }

  depths
}

// The groups are in the order that they first raced, so a new one doesn't push the others about.
fn groups_of(evidence: Evidence) -> List<List<Swimmer>> {
  var groups = List<List<Swimmer>>()
  for heat in evidence.heats {
    at = groups.find_where(group => overlap(group, heat)) else groups.size
    var joined = groups.filter(group => overlap(group, heat)).flat_map(group => group)
    joined.append(heat.filter(swimmer => not joined.has(swimmer)))
    groups.retain(group => not overlap(group, heat))
    groups.insert(at, joined)
  }

  groups
}

fn overlap(a: [Swimmer], b: [Swimmer]) -> Bool { a.any(swimmer => b.has(swimmer)) }

fn Layout.add_group(edit self, evidence: Evidence, group: [Swimmer], depths: [Int]) {
  var nodes = group.map(swimmer => Node { column: depths[swimmer], height: 1.0 })
  var paths = List<List<Int>>()
  for from, faster in group {
    for to, slower in group {
      if evidence.beats_directly(faster, slower) { paths.push(connect(edit nodes, from, to)) }
    }
  }

  arrangement = arrange(nodes)
  spots = List.filled_by(nodes.size, id => Spot {
    along: middle_of(nodes[id].column, @columns),
    across: @rows + arrangement.middles[id],
  })

  for id, swimmer in group { @spots[swimmer] = spots[id] }
  for path in paths {
    @links.push(Link {
      faster: group[path[0]],
      slower: group[path[path.size - 1]],
      route: path.map(id => spots[id]),
    })
  }

  @rows += arrangement.height
}

// Joins two nodes by way of a thin one in each column between them, and returns all of those.
fn connect(edit nodes: List<Node>, from: Int, to: Int) -> List<Int> {
  var path: List<Int> = [from]
  for column in nodes[from].column + 1..nodes[to].column {
    path.push(nodes.size)
    nodes.push(Node { column, height: link_height })
  }

  path.push(to)
  for step in 1..path.size {
    nodes[path[step - 1]].behind.push(path[step])
    nodes[path[step]].ahead.push(path[step - 1])
  }

  path
}

fn Layout.add_bench(edit self, waiting: [Swimmer]) {
  if waiting.is_empty() { return }
  lines = waiting.size.ceil_div(bench_width)
  per_line = waiting.size.ceil_div(lines)
  top = if @links.is_empty() { 0.0 } else { @rows + bench_gap / 2.0 }
  first_row = if @links.is_empty() { 0.0 } else { @rows + bench_gap }
  for at, swimmer in waiting {
    @spots[swimmer] = Spot {
      along: middle_of(at % per_line, per_line),
      across: first_row + F64(at / per_line) + 0.5,
    }
  }

  @bench_top = top
  @columns = max(@columns, per_line)
  @rows = first_row + F64(lines)
}

fn middle_of(column: Int, columns: Int) -> F64 { (F64(column) + 0.5) / F64(columns) }
