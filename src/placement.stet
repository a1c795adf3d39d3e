// Chooses the blocks that get counters.

import graph { UnionFind }
import ./flow { Flow }

// The edges outside a spanning tree give the counts of those in it, and none of them follows from
// the others. So this keeps the hottest spanning tree free of counters, by Kruskal's algorithm, and
// returns the remaining blocks in order.
pub fn coldest_blocks(flow: Flow, expected_counts: [F64]) -> List<Size> {
  require expected_counts.size == flow.edges.size

  // In a tie the later block joins the tree, so that a counter goes at the start of a path.
  var hottest_first: List<Size> = List.filled_by(flow.edges.size, block => block)
  hottest_first.sort_by(block => (-expected_counts[block], -block))

  var joined = UnionFind.new(), counted = List<Size>()
  for block in hottest_first {
    edge = flow.edges[block] else continue
    if not joined.union(edge.source, edge.target) { counted.push(block) }
  }

  counted.sorted()
}
