// The proof that stripping leaves solves every edge. None of this is compiled.

import ../private/flow { Flow }
import ../private/placement { is_leaf, leaves_no_cycle }
import ./balance { arriving, is_listed_once, leaving, source_of, target_of, total }

// Whether an edge is measured, or is among the first `limit` of an order from `solving_order`.
pub spec fn is_solved(measured: [Int], order: [(Size, Size)], limit: Int, edge: Int) -> Bool {
  measured.has(edge) or any at, pair in order { at < limit and pair.1 == edge }
}

// Whether each edge is the last unknown one at its junction.
pub spec fn strips_leaves(flow: Flow, measured: [Int], order: [(Size, Size)]) -> Bool {
  every at, pair in order {
    pair.0 < flow.junction_count
      and source_of(flow, pair.1) >= 0
      and not is_solved(measured, order, at, pair.1)
      and meeting(flow, pair.0).has(pair.1)
      and every other in meeting(flow, pair.0) {
        other == pair.1 or is_solved(measured, order, at, other)
      }
  }
}

pub spec fn meeting(flow: Flow, junction: Int) -> [Int] {
  arriving(flow, junction, flow.edges.size) + leaving(flow, junction, flow.edges.size)
}

pub spec fn unknown_count(edges: [Int], is_unknown: [Bool]) -> Int {
  edges.count(edge => is_unknown.get(edge) == true)
}

pub proof fn one_less_unknown(edges: [Int], is_unknown: [Bool], edge: Int) {
  require is_unknown.get(edge) == true
  claim unknown_count(edges, is_unknown.with_item_at(edge, false))
    == unknown_count(edges, is_unknown) - edges.count_of(edge)

  if edges.size > 0 { one_less_unknown(edges[..edges.size - 1], is_unknown, edge) }
}

pub proof fn count_unknowns(edges: [Int], is_unknown: [Bool], edge: Int) {
  require is_unknown.get(edge) == true
  claim (unknown_count(edges, is_unknown) == edges.count_of(edge))
    == every other in edges { other == edge or is_unknown.get(other) != true }
  claim unknown_count(edges, is_unknown) >= edges.count_of(edge)
}

proof fn leaf_has_one_unknown(flow: Flow, is_unknown: [Bool], edge: Int, junction: Int) {
  require is_leaf(flow, is_unknown, edge, junction), is_unknown.size == flow.edges.size
  require source_of(flow, edge) == junction or target_of(flow, edge) == junction
  claim unknown_count(meeting(flow, junction), is_unknown) == 1

  is_listed_once(flow, junction, flow.edges.size, edge)
  count_unknowns(meeting(flow, junction), is_unknown, edge)
}

// A forest that has no leaf left has no edge left.
pub proof fn nothing_is_left(flow: Flow, measured: [Int], is_unknown: List<Bool>) {
  require leaves_no_cycle(flow, measured),
    has_its_junctions(flow),
    is_unknown.size == flow.edges.size
  require every edge in measured { is_unknown.get(edge) != true }
  require every junction in 0..flow.junction_count {
    unknown_count(meeting(flow, junction), is_unknown) != 1
  }

  claim every edge, ends in flow.edges { ends is none or not is_unknown[edge] }

  prove every edge in 0..flow.edges.size {
    not is_leaf(flow, is_unknown, edge, source_of(flow, edge))
  } by {
    leaf_has_one_unknown(flow, is_unknown, edge, source_of(flow, edge))
  }

  prove every edge in 0..flow.edges.size {
    not is_leaf(flow, is_unknown, edge, target_of(flow, edge))
  } by {
    leaf_has_one_unknown(flow, is_unknown, edge, target_of(flow, edge))
  }
}

pub spec fn has_its_junctions(flow: Flow) -> Bool {
  every edge in 0..flow.edges.size {
    source_of(flow, edge) == target_of(flow, edge)
      or max(source_of(flow, edge), target_of(flow, edge)) < flow.junction_count
  }
}

pub proof fn totals_agree(edges: [Int], counts: [Int], others: [Int]) {
  require every edge in edges { counts.get(edge) == others.get(edge) }
  claim total(edges, counts) == total(edges, others)
}
