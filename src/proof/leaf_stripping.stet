// The proof that stripping leaves solves every block. None of this is compiled.

import ../private/flow { Flow }
import ../private/placement { is_leaf, leaves_no_cycle }
import ./balance { arriving, is_listed_once, leaving, source_of, target_of, total }

// Whether a block is counted, or is among the first `limit` of an order from `solving_order`.
pub spec fn is_solved(counted: [Int], order: [(Size, Size)], limit: Int, block: Int) -> Bool {
  counted.has(block) or any at, pair in order { at < limit and pair.1 == block }
}

// Whether each block is the last unknown one at its junction.
pub spec fn strips_leaves(flow: Flow, counted: [Int], order: [(Size, Size)]) -> Bool {
  every at, pair in order {
    pair.0 < flow.junction_count
      and source_of(flow, pair.1) >= 0
      and not is_solved(counted, order, at, pair.1)
      and meeting(flow, pair.0).has(pair.1)
      and every other in meeting(flow, pair.0) {
        other == pair.1 or is_solved(counted, order, at, other)
      }
  }
}

pub spec fn meeting(flow: Flow, junction: Int) -> [Int] {
  arriving(flow, junction, flow.edges.size) + leaving(flow, junction, flow.edges.size)
}

pub spec fn unknown_count(blocks: [Int], is_unknown: [Bool]) -> Int {
  blocks.count(block => is_unknown.get(block) == true)
}

pub proof fn one_less_unknown(blocks: [Int], is_unknown: [Bool], block: Int) {
  require is_unknown.get(block) == true
  claim unknown_count(blocks, is_unknown.with_item_at(block, false))
    == unknown_count(blocks, is_unknown) - blocks.count_of(block)

  if blocks.size > 0 {
    one_less_unknown(blocks[..blocks.size - 1], is_unknown, block)
  }
}

pub proof fn count_unknowns(blocks: [Int], is_unknown: [Bool], block: Int) {
  require is_unknown.get(block) == true
  claim (unknown_count(blocks, is_unknown) == blocks.count_of(block))
    == every other in blocks { other == block or is_unknown.get(other) != true }
  claim unknown_count(blocks, is_unknown) >= blocks.count_of(block)
}

proof fn leaf_has_one_unknown(flow: Flow, is_unknown: [Bool], block: Int, junction: Int) {
  require is_leaf(flow, is_unknown, block, junction), is_unknown.size == flow.edges.size
  require source_of(flow, block) == junction or target_of(flow, block) == junction
  claim unknown_count(meeting(flow, junction), is_unknown) == 1

  is_listed_once(flow, junction, flow.edges.size, block)
  count_unknowns(meeting(flow, junction), is_unknown, block)
}

// A forest that has no leaf left has no edge left.
pub proof fn nothing_is_left(flow: Flow, counted: [Int], is_unknown: List<Bool>) {
  require leaves_no_cycle(flow, counted),
    has_its_junctions(flow),
    is_unknown.size == flow.edges.size
  require every block in counted { is_unknown.get(block) != true }
  require every junction in 0..flow.junction_count {
    unknown_count(meeting(flow, junction), is_unknown) != 1
  }

  claim every block, edge in flow.edges { edge is none or not is_unknown[block] }

  prove every block in 0..flow.edges.size {
    not is_leaf(flow, is_unknown, block, source_of(flow, block))
  } by {
    leaf_has_one_unknown(flow, is_unknown, block, source_of(flow, block))
  }

  prove every block in 0..flow.edges.size {
    not is_leaf(flow, is_unknown, block, target_of(flow, block))
  } by {
    leaf_has_one_unknown(flow, is_unknown, block, target_of(flow, block))
  }
}

pub spec fn has_its_junctions(flow: Flow) -> Bool {
  every block in 0..flow.edges.size {
    source_of(flow, block) == target_of(flow, block)
      or max(source_of(flow, block), target_of(flow, block)) < flow.junction_count
  }
}

pub proof fn totals_agree(blocks: [Int], counts: [Int], others: [Int]) {
  require every block in blocks { counts.get(block) == others.get(block) }
  claim total(blocks, counts) == total(blocks, others)
}
