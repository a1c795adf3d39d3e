// Chooses the blocks that get counters.

import graph { UnionFind }
import ../proof/balance { and_stops, source_of, target_of }
import ../proof/components { closes_cycle, component, degree, far_leaf, stays_on_its_side, touches }
import ./flow { Flow }
import ./outline { is_rising }

// The edges outside a spanning tree give the counts of those in it, and none of them follows from
// the others. So this keeps the hottest spanning tree free of counters, by Kruskal's algorithm, and
// returns the remaining blocks in order. The stops stay out of the tree, since the user gives them.
pub fn coldest_blocks(flow: Flow, expected_counts: [F64]) -> List<Size> {
  require expected_counts.size == flow.block_count
  claim is_rising(result)
    and every block in result { block < flow.block_count and source_of(flow, block) >= 0 }
  claim leaves_no_cycle(flow, and_stops(flow, result))
  claim every block in result { has_hotter_detour(flow, result, expected_counts, block) }

  // In a tie the later block joins the tree, so that a counter goes at the start of a path.
  var hottest_first: List<Size> = List.filled_by(flow.block_count, block => block)
  hottest_first.sort_by(block => (-expected_counts[block], -block))
  spec links = links_of(flow, hottest_first)

  var joined = UnionFind.new(), counted = List<Size>()
  for at, block in hottest_first {
    invariant every junction: Size {
      joined.smallest_in_set(junction) == component(links, at, junction)
    }

    invariant are_distinct(counted)
    invariant every place, listed in hottest_first {
      counted.has(listed)
        == (place < at and source_of(flow, listed) >= 0 and closes_cycle(links, place))
    }

    edge = flow.edges[block] else continue
    if not joined.union(edge.source, edge.target) { counted.push(block) }
  }

  counted.sort()
  prove every block in counted { hottest_first.has(block) }
  proof tree_has_no_cycle(flow, hottest_first, counted)
  prove every at, block in hottest_first {
    if counted.has(block) { has_hotter_detour(flow, counted, expected_counts, block) }
  } by {
    tree_has_detour(flow, hottest_first, counted, expected_counts, at)
  }

  counted
}

// The claims above are written in these terms, which are never compiled.

// Whether the edges that aren't counted form a forest. That's so if any choice of them has a leaf.
pub spec fn leaves_no_cycle(flow: Flow, counted: [Int]) -> Bool {
  opaque

  every is_chosen: List<Bool> {
    if is_chosen.size == flow.edges.size
        and (every block in counted { is_chosen.get(block) != true })
        and (any block in 0..flow.edges.size { is_chosen[block] and source_of(flow, block) >= 0 }) {
      any block in 0..flow.edges.size {
        is_leaf(flow, is_chosen, block, source_of(flow, block))
          or is_leaf(flow, is_chosen, block, target_of(flow, block))
      }
    }
  }
}

// Whether `block` joins this junction to another, and no other chosen block touches it.
pub spec fn is_leaf(flow: Flow, is_chosen: [Bool], block: Int, junction: Int) -> Bool {
  source_of(flow, block) != target_of(flow, block)
    and is_chosen.get(block) == true
    and every other, chosen in is_chosen {
      if chosen and touches(ends_of(flow, other), junction) { other == block }
    }
}

// Whether this block's ends are joined by edges that have no counters and are no colder than it.
// That's so if, however the junctions are split in two, one of those edges crosses if it does.
pub spec fn has_hotter_detour(
  flow: Flow,
  counted: [Int],
  expected_counts: [F64],
  block: Int,
) -> Bool {
  opaque

  every side: List<Bool> {
    if crosses(flow, side, block) {
      any other in 0..flow.block_count {
        crosses(flow, side, other)
          and not counted.has(other)
          and not is_colder(expected_counts, other, block)
      }
    }
  }
}

pub spec fn crosses(flow: Flow, side: [Bool], block: Int) -> Bool {
  (side.get(source_of(flow, block)) == true) != (side.get(target_of(flow, block)) == true)
}

pub spec fn is_colder(expected_counts: [F64], block: Int, other: Int) -> Bool {
  0 <= block < expected_counts.size
    and 0 <= other < expected_counts.size
    and expected_counts[block] < expected_counts[other]
}

spec fn ends_of(flow: Flow, block: Int) -> (Int, Int) {
  (source_of(flow, block), target_of(flow, block))
}

spec fn links_of(flow: Flow, order: [Int]) -> [(Int, Int)] {
  order.map(block => ends_of(flow, block))
}

spec fn are_distinct(blocks: [Int]) -> Bool {
  every later in 0..blocks.size {
    every earlier in 0..later { blocks[earlier] != blocks[later] }
  }
}

// Whether this lists each block once.
spec fn is_order(flow: Flow, order: [Int]) -> Bool {
  are_distinct(order)
    and (every block in order { 0 <= block < flow.block_count })
    and every block in 0..flow.block_count { order.has(block) }
}

spec fn is_hottest_first(order: [Int], expected_counts: [F64]) -> Bool {
  every later in 0..order.size {
    every earlier in 0..later { not is_colder(expected_counts, order[earlier], order[later]) }
  }
}

// Whether the counted blocks are those whose edges close a cycle, when they're taken in this order.
spec fn are_those_left_out(flow: Flow, order: [Int], counted: [Int]) -> Bool {
  every at, block in order {
    counted.has(block) == (source_of(flow, block) >= 0 and closes_cycle(links_of(flow, order), at))
  }
}

proof fn tree_has_detour(
  flow: Flow,
  order: [Int],
  counted: [Int],
  expected_counts: [F64],
  at: Int,
) {
  require is_order(flow, order),
    is_hottest_first(order, expected_counts),
    are_those_left_out(flow, order, counted)
  require 0 <= at < order.size, counted.has(order[at])
  claim has_hotter_detour(flow, counted, expected_counts, order[at])

  links = links_of(flow, order)
  prove every side: List<Bool> {
    if every earlier in 0..at {
      counted.has(order[earlier]) or not crosses(flow, side, order[earlier])
    } {
      not crosses(flow, side, order[at])
    }
  } by {
    stays_on_its_side(links, at, links[at].0, junction => side.get(junction) == true)
    stays_on_its_side(links, at, links[at].1, junction => side.get(junction) == true)
  }
}

proof fn tree_has_no_cycle(flow: Flow, order: [Int], counted: [Int]) {
  require is_order(flow, order), are_those_left_out(flow, order, counted)
  claim leaves_no_cycle(flow, and_stops(flow, counted))

  prove every is_chosen: List<Bool> {
    every at, block in order {
      if is_chosen.size == flow.edges.size
          and (every listed in and_stops(flow, counted) { is_chosen.get(listed) != true })
          and is_chosen[block]
          and source_of(flow, block) >= 0 {
        any last in 0..flow.edges.size {
          is_leaf(flow, is_chosen, last, source_of(flow, last))
            or is_leaf(flow, is_chosen, last, target_of(flow, last))
        }
      }
    }
  } by {
    choice_has_leaf(flow, order, counted, is_chosen, at)
  }
}

proof fn choice_has_leaf(flow: Flow, order: [Int], counted: [Int], is_chosen: [Bool], at: Int) {
  require is_order(flow, order), are_those_left_out(flow, order, counted)
  require is_chosen.size == flow.edges.size,
    every block in and_stops(flow, counted) { is_chosen.get(block) != true }
  require 0 <= at < order.size, is_chosen[order[at]], source_of(flow, order[at]) >= 0
  claim any block in 0..flow.edges.size {
    is_leaf(flow, is_chosen, block, source_of(flow, block))
      or is_leaf(flow, is_chosen, block, target_of(flow, block))
  }

  links = links_of(flow, order)
  flags = order.map(block => is_chosen.get(block) == true and source_of(flow, block) >= 0)
  leaf = far_leaf(links, flags, links.size, links[at].0)
  degree_counts(links, flags, links.size, leaf)
  prove every last in 0..links.size {
    if flags[last] and touches(links[last], leaf) { is_leaf(flow, is_chosen, order[last], leaf) }
  }
}

proof fn degree_counts(links: [(Int, Int)], is_chosen: [Bool], limit: Int, node: Int) {
  require 0 <= limit <= links.size, is_chosen.size == links.size
  decreases limit
  claim (degree(links, is_chosen, limit, node) > 0)
    == any at in 0..limit { is_chosen[at] and touches(links[at], node) }
  claim if degree(links, is_chosen, limit, node) == 1 {
    every at in 0..limit {
      every other in 0..limit {
        if is_chosen[at]
            and touches(links[at], node)
            and is_chosen[other]
            and touches(links[other], node) {
          at == other
        }
      }
    }
  }

  if limit > 0 { degree_counts(links, is_chosen, limit - 1, node) }
}
