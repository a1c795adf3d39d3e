// The terms that the claims about counts are written in, and the proof that round trips balance.
// An edge may be a block's or a stop's. None of this is compiled.

import ../private/flow { Flow }
import ../private/outline { is_rising }

// A count for each block or edge, which may be of any size. A claim about every `List<Int>` would
// leave out those that don't fit in an Int.
pub spec data Unbounded { counts: List<Int> }

// Whether each edge of a trip ends at the junction where the next begins, and the last leads back
// to the first. Several runs, one after another, are one round trip.
pub spec fn is_round_trip(flow: Flow, trip: [Int]) -> Bool {
  (every edge in trip { 0 <= edge < flow.edges.size and flow.edges[edge] is not none })
    and is_path(flow, trip)
    and (trip.size == 0 or target_of(flow, trip[trip.size - 1]) == source_of(flow, trip[0]))
}

// How often a trip takes each edge.
pub spec fn tallies(flow: Flow, trip: [Int]) -> [Int] {
  range_list(0, flow.edges.size).map(edge => trip.count_of(edge))
}

// Whether as much leaves each junction as arrives, and an edge that's none has a count of 0.
pub spec fn is_balanced(flow: Flow, counts: [Int]) -> Bool {
  counts.size == flow.edges.size
    and (every edge, ends in flow.edges {
      if ends is none { counts[edge] == 0 }
    })
    and every junction in 0..flow.junction_count {
      total(arriving(flow, junction, flow.edges.size), counts)
        == total(leaving(flow, junction, flow.edges.size), counts)
    }
}

pub spec fn total(edges: [Int], counts: [Int]) -> Int { edges.sum(edge => counts.get(edge) else 0) }

// The edges below `limit` that come to a junction from another.
pub spec fn arriving(flow: Flow, junction: Int, limit: Int) -> [Int] {
  range_list(0, limit)
    .filter(edge => target_of(flow, edge) == junction and source_of(flow, edge) != junction)
}

// The edges below `limit` that go from a junction to another.
pub spec fn leaving(flow: Flow, junction: Int, limit: Int) -> [Int] {
  range_list(0, limit)
    .filter(edge => source_of(flow, edge) == junction and target_of(flow, edge) != junction)
}

// These two are -1, which is no junction, for an edge that's none.
pub spec fn source_of(flow: Flow, edge: Int) -> Int {
  if 0 <= edge < flow.edges.size and flow.edges[edge] is some(ends) { ends.source } else { -1 }
}

pub spec fn target_of(flow: Flow, edge: Int) -> Int {
  if 0 <= edge < flow.edges.size and flow.edges[edge] is some(ends) { ends.target } else { -1 }
}

// The stops below `limit` that have edges.
pub spec fn stop_edges(flow: Flow, limit: Int) -> [Int] {
  decreases max(limit, 0)
  claim is_rising(result)
  claim every edge in result {
    flow.block_count <= edge < limit and source_of(flow, edge) >= 0
  }

  claim every edge in flow.block_count..limit { source_of(flow, edge) < 0 or result.has(edge) }

  if limit <= flow.block_count { return [] }
  stop_edges(flow, limit - 1) + if source_of(flow, limit - 1) >= 0 { [limit - 1] } else { [] }
}

// These blocks, and then all the stops that have edges.
pub spec fn and_stops(flow: Flow, blocks: [Int]) -> [Int] {
  blocks + stop_edges(flow, flow.edges.size)
}

pub spec fn is_path(flow: Flow, path: [Int]) -> Bool {
  every at in 1..path.size { target_of(flow, path[at - 1]) == source_of(flow, path[at]) }
}

pub proof fn round_trips_balance(flow: Flow, trip: [Int]) {
  require is_round_trip(flow, trip)
  claim is_balanced(flow, tallies(flow, trip))

  size = flow.edges.size
  counts = tallies(flow, trip)
  prove every junction in 0..flow.junction_count {
    total(arriving(flow, junction, size), counts) == total(leaving(flow, junction, size), counts)
  } by {
    if trip.size > 0 { only_ends_are_unbalanced(flow, trip, junction) }
    total_is_visits(arriving(flow, junction, size), counts, trip)
    total_is_visits(leaving(flow, junction, size), counts, trip)
  }
}

pub spec fn visits(edges: [Int], path: [Int]) -> Int { path.sum(edge => edges.count_of(edge)) }

pub proof fn total_is_visits(edges: [Int], counts: [Int], trip: [Int]) {
  require every edge in edges { counts.get(edge) == trip.count_of(edge) }
  claim total(edges, counts) == visits(edges, trip)

  if edges.last() is some(last) {
    rest = edges[..edges.size - 1]
    total_is_visits(rest, counts, trip)
  }
}

// A path leaves each junction that it arrives at, apart from where it begins and ends.
proof fn only_ends_are_unbalanced(flow: Flow, path: [Int], junction: Int) {
  require path.size > 0, is_path(flow, path)
  claim visits(arriving(flow, junction, flow.edges.size), path)
      + one_if(source_of(flow, path[0]) == junction)
    == visits(leaving(flow, junction, flow.edges.size), path)
      + one_if(target_of(flow, path[path.size - 1]) == junction)

  if path.size > 1 {
    only_ends_are_unbalanced(flow, path[..path.size - 1], junction)
  }

  is_listed_once(flow, junction, flow.edges.size, path[path.size - 1])
}

pub spec fn one_if(condition: Bool) -> Int {
  if condition { 1 } else { 0 }
}

pub proof fn is_listed_once(flow: Flow, junction: Int, limit: Int, edge: Int) {
  spec is_source = source_of(flow, edge) == junction
  spec is_target = target_of(flow, edge) == junction
  claim arriving(flow, junction, limit).count_of(edge)
    == one_if(0 <= edge < limit and is_target and not is_source)
  claim leaving(flow, junction, limit).count_of(edge)
    == one_if(0 <= edge < limit and is_source and not is_target)

  if limit > 0 { is_listed_once(flow, junction, limit - 1, edge) }
}
