// The proof that Kruskal's algorithm leaves a forest, with a hotter detour around each block that
// it leaves out. None of this is compiled.

import ../private/flow { Flow }
import ../private/placement {
  crosses, ends_of, has_hotter_detour, is_colder, is_leaf, leaves_no_cycle,
}
import ./balance { and_stops, source_of, target_of }
import ./components { closes_cycle, degree, far_leaf, stays_on_its_side, touches }

pub spec fn links_of(flow: Flow, order: [Int]) -> [(Int, Int)] {
  order.map(block => ends_of(flow, block))
}

pub spec fn are_distinct(blocks: [Int]) -> Bool {
  every later in 0..blocks.size {
    every earlier in 0..later { blocks[earlier] != blocks[later] }
  }
}

// Whether this lists each block once.
spec fn is_order(flow: Flow, order: [Int]) -> Bool {
  are_distinct(order)
    and (every block in order { 0 <= block < flow.block_count })
    and every block in 0..flow.block_count { order.has(block) }
}

spec fn is_hottest_first(order: [Int], expected_counts: [F64]) -> Bool {
  every later in 0..order.size {
    every earlier in 0..later { not is_colder(expected_counts, order[earlier], order[later]) }
  }
}

// Whether the counted blocks are those whose edges close a cycle, when they're taken in this order.
spec fn are_those_left_out(flow: Flow, order: [Int], counted: [Int]) -> Bool {
  every at, block in order {
    counted.has(block) == (source_of(flow, block) >= 0 and closes_cycle(links_of(flow, order), at))
  }
}

pub proof fn tree_has_detour(
  flow: Flow,
  order: [Int],
  counted: [Int],
  expected_counts: [F64],
  at: Int,
) {
  require is_order(flow, order),
    is_hottest_first(order, expected_counts),
    are_those_left_out(flow, order, counted)
  require 0 <= at < order.size, counted.has(order[at])
  claim has_hotter_detour(flow, counted, expected_counts, order[at])

  links = links_of(flow, order)
  prove every side: List<Bool> {
    if every earlier in 0..at {
      counted.has(order[earlier]) or not crosses(flow, side, order[earlier])
    } {
      not crosses(flow, side, order[at])
    }
  } by {
    stays_on_its_side(links, at, links[at].0, junction => side.get(junction) == true)
    stays_on_its_side(links, at, links[at].1, junction => side.get(junction) == true)
  }
}

pub proof fn tree_has_no_cycle(flow: Flow, order: [Int], counted: [Int]) {
  require is_order(flow, order), are_those_left_out(flow, order, counted)
  claim leaves_no_cycle(flow, and_stops(flow, counted))

  prove every is_chosen: List<Bool> {
    every at, block in order {
      if is_chosen.size == flow.edges.size
          and (every listed in and_stops(flow, counted) { is_chosen.get(listed) != true })
          and is_chosen[block]
          and source_of(flow, block) >= 0 {
        any last in 0..flow.edges.size {
          is_leaf(flow, is_chosen, last, source_of(flow, last))
            or is_leaf(flow, is_chosen, last, target_of(flow, last))
        }
      }
    }
  } by {
    choice_has_leaf(flow, order, counted, is_chosen, at)
  }
}

proof fn choice_has_leaf(flow: Flow, order: [Int], counted: [Int], is_chosen: [Bool], at: Int) {
  require is_order(flow, order), are_those_left_out(flow, order, counted)
  require is_chosen.size == flow.edges.size,
    every edge in and_stops(flow, counted) { is_chosen.get(edge) != true }
  require 0 <= at < order.size, is_chosen[order[at]], source_of(flow, order[at]) >= 0
  claim any edge in 0..flow.edges.size {
    is_leaf(flow, is_chosen, edge, source_of(flow, edge))
      or is_leaf(flow, is_chosen, edge, target_of(flow, edge))
  }

  links = links_of(flow, order)
  flags = order.map(block => is_chosen.get(block) == true and source_of(flow, block) >= 0)
  leaf = far_leaf(links, flags, links.size, links[at].0)
  degree_counts(links, flags, links.size, leaf)
  prove every last in 0..links.size {
    if flags[last] and touches(links[last], leaf) { is_leaf(flow, is_chosen, order[last], leaf) }
  }
}

proof fn degree_counts(links: [(Int, Int)], is_chosen: [Bool], limit: Int, node: Int) {
  require 0 <= limit <= links.size, is_chosen.size == links.size
  decreases limit
  claim (degree(links, is_chosen, limit, node) > 0)
    == any at in 0..limit { is_chosen[at] and touches(links[at], node) }
  claim if degree(links, is_chosen, limit, node) == 1 {
    every at in 0..limit {
      every other in 0..limit {
        if is_chosen[at]
            and touches(links[at], node)
            and is_chosen[other]
            and touches(links[other], node) {
          at == other
        }
      }
    }
  }

  if limit > 0 { degree_counts(links, is_chosen, limit - 1, node) }
}
