// Chooses the blocks that get counters.

import graph { UnionFind }
import ../proof/balance { and_stops, source_of, target_of }
import ../proof/components { closes_cycle, component, touches }
import ../proof/spanning_tree { are_distinct, links_of, tree_has_detour, tree_has_no_cycle }
import ./flow { Flow }
import ./outline { is_rising }

// The edges outside a spanning tree give the counts of those in it, and none of them follows from
// the others. So this keeps the hottest spanning tree free of counters, by Kruskal's algorithm, and
// returns the remaining blocks in order. The stops stay out of the tree, since the user gives them.
pub fn coldest_blocks(flow: Flow, expected_counts: [F64]) -> List<Size> {
  require expected_counts.size == flow.block_count
  claim is_rising(result)
    and every block in result { block < flow.block_count and source_of(flow, block) >= 0 }
  claim leaves_no_cycle(flow, and_stops(flow, result))
  claim every block in result { has_hotter_detour(flow, result, expected_counts, block) }

  // In a tie the later block joins the tree, so that a counter goes at the start of a path.
  var hottest_first: List<Size> = List.filled_by(flow.block_count, block => block)
  hottest_first.sort_by(block => (-expected_counts[block], -block))
  spec links = links_of(flow, hottest_first)

  var joined = UnionFind.new(), counted = List<Size>()
  for at, block in hottest_first {
    invariant every junction: Size {
      joined.smallest_in_set(junction) == component(links, at, junction)
    }

    invariant are_distinct(counted)
    invariant every place, listed in hottest_first {
      counted.has(listed)
        == (place < at and source_of(flow, listed) >= 0 and closes_cycle(links, place))
    }

    edge = flow.edges[block] else continue
    if not joined.union(edge.source, edge.target) { counted.push(block) }
  }

  counted.sort()
  prove every block in counted { hottest_first.has(block) }
  proof tree_has_no_cycle(flow, hottest_first, counted)
  prove every at, block in hottest_first {
    if counted.has(block) { has_hotter_detour(flow, counted, expected_counts, block) }
  } by {
    tree_has_detour(flow, hottest_first, counted, expected_counts, at)
  }

  counted
}

// The claims above are written in these terms, which are never compiled.

// Whether the edges that aren't measured form a forest. That's so if any choice of them has a leaf.
pub spec fn leaves_no_cycle(flow: Flow, measured: [Int]) -> Bool {
  opaque

  every is_chosen: List<Bool> {
    if is_chosen.size == flow.edges.size
        and (every edge in measured { is_chosen.get(edge) != true })
        and (any edge in 0..flow.edges.size { is_chosen[edge] and source_of(flow, edge) >= 0 }) {
      any edge in 0..flow.edges.size {
        is_leaf(flow, is_chosen, edge, source_of(flow, edge))
          or is_leaf(flow, is_chosen, edge, target_of(flow, edge))
      }
    }
  }
}

// Whether `edge` joins this junction to another, and no other chosen edge touches it.
pub spec fn is_leaf(flow: Flow, is_chosen: [Bool], edge: Int, junction: Int) -> Bool {
  source_of(flow, edge) != target_of(flow, edge)
    and is_chosen.get(edge) == true
    and every other, chosen in is_chosen {
      if chosen and touches(ends_of(flow, other), junction) { other == edge }
    }
}

// Whether this block's ends are joined by edges that have no counters and are no colder than it.
// That's so if, however the junctions are split in two, one of those edges crosses if it does.
pub spec fn has_hotter_detour(
  flow: Flow,
  counted: [Int],
  expected_counts: [F64],
  block: Int,
) -> Bool {
  opaque

  every side: List<Bool> {
    if crosses(flow, side, block) {
      any other in 0..flow.block_count {
        crosses(flow, side, other)
          and not counted.has(other)
          and not is_colder(expected_counts, other, block)
      }
    }
  }
}

pub spec fn crosses(flow: Flow, side: [Bool], block: Int) -> Bool {
  (side.get(source_of(flow, block)) == true) != (side.get(target_of(flow, block)) == true)
}

pub spec fn is_colder(expected_counts: [F64], block: Int, other: Int) -> Bool {
  0 <= block < expected_counts.size
    and 0 <= other < expected_counts.size
    and expected_counts[block] < expected_counts[other]
}

pub spec fn ends_of(flow: Flow, edge: Int) -> (Int, Int) {
  (source_of(flow, edge), target_of(flow, edge))
}
