// Turns a tree into a graph that has one edge for each block. A completed run is a round trip in
// that graph, which takes a block's edge each time that the block starts.
//
// If runs may stop, each block has a second edge, its stop, which leads to the end of the root as a
// `return` would. A run that's stopped at the block takes that edge, and so it's a round trip too.

import ../proof/balance { stop_edges }
import ../proof/control {
  is_move, is_move_within, is_stop_move, links_are_complete, point_of_stop, stop_of,
}
import ../proof/independence { detours_free_counts, has_no_other_rules }
import ../proof/reachability { marks_every_start, start_is_reached }
import ../proof/round_trips { has_every_run, runs_are_round_trips }
import ../proof/runs { can_start }
import ./connections { Groups, leading_to, reached_from }
import ./outline { Node, Outline, root }

pub data Edge { source: Size, target: Size }

// The edges run between junctions. A junction is a group of points in the program that control
// moves between without starting a block. `stop_edge` says how the edges are numbered. An edge is
// none if no run can take it.
pub data Flow {
  edges: List<Edge?>,
  block_count: Size,
  junction_count: Size,
  // For each point, whether a run can get there, even one that never ends.
  is_reachable: List<Bool>,
} where edges.size == block_count or edges.size == 2 * block_count

pub fn Flow.of(outline: Outline, allow_stops: Bool = false) -> Flow {
  claim result.block_count == outline.nodes.size and result.allows_stops() == allow_stops
  claim has_every_run(result, outline)
  claim has_no_other_rules(result, outline)
  claim marks_every_start(result, outline)

  block_count = outline.nodes.size
  edge_count = if allow_stops { 2 * block_count } else { block_count }
  point_count = points_per_block * edge_count
  starts = List.filled_by(edge_count, edge => (before(edge), inside(edge)))
  var moves = moves_between_starts(outline)
  if allow_stops { moves.append(moves_of_stops(outline)) }

  // What no run can use is left out. If it stayed, a counter would be spent on measuring a path
  // that's always zero.
  links = starts + moves
  proof links_are_complete(outline, allow_stops, starts, moves)
  is_reachable = reached_from(before(root), point_count, links)
  prove every block, node in outline.nodes {
    if can_start(outline.blocks[root], node.name) { is_reachable[before(block)] }
  } by {
    start_is_reached(outline, links, root, node.name)
  }

  can_end = leading_to(after(root), point_count, links)
  is_live = List.filled_by(point_count, point => is_reachable[point] and can_end[point])

  live_moves = moves.filter(((source, target)) => is_live[source] and is_live[target])
  junctions = Groups.of(point_count, live_moves)
  edges = starts.map(((source, target)) => {
    edge = Edge { source: junctions.labels[source], target: junctions.labels[target] }
    if is_live[source] { some(edge) } else { none }
  })

  flow = Flow { edges, block_count, junction_count: junctions.count, is_reachable }
  proof runs_are_round_trips(flow, outline, links, junctions.labels)
  proof detours_free_counts(flow, outline, links, live_moves, junctions.labels)
  flow
}

// The edge of the stop at this block. A block's own edge has the block's number, and the stops come
// after all of those, in the same order.
pub fn stop_edge(outline: Outline, block: Size) -> Int {
  claim result == stop_of(outline, block)

  outline.nodes.size + block
}

pub fn is_stop(outline: Outline, edge: Size) -> Bool { edge >= stop_edge(outline, root) }

// The block that this edge starts, or stops at.
pub fn block_of(outline: Outline, edge: Size) -> Size {
  if is_stop(outline, edge) { edge - stop_edge(outline, root) } else { edge }
}

pub fn Flow.allows_stops(self) -> Bool { @edges.size > @block_count }

// Whether a run can start this block, even one that never ends.
pub fn Flow.reaches(self, block: Size) -> Bool { @is_reachable[before(block)] }

// Whether stops are allowed, and a run can get to this block's.
pub fn Flow.can_stop_at(self, outline: Outline, block: Size) -> Bool {
  @allows_stops() and @edges[stop_edge(outline, block)] is not none
}

// The edges of the stops that a run can take, in order.
pub fn Flow.stops(self) -> List<Size> {
  claim result == stop_edges(self, @edges.size)

  var stops = List<Size>()
  for edge in @block_count..@edges.size {
    if @edges[edge] is not none { stops.push(edge) }
  }

  stops
}

// Control is at one of these points just before a block starts, just after it starts, and when it
// ends. A stop has points too, as if it were a block.
const points_per_block = 3

fn before(block: Int) -> Int { points_per_block * block }
fn inside(block: Int) -> Int { points_per_block * block + 1 }
fn after(block: Int) -> Int { points_per_block * block + 2 }

// Every way that control can go from one point to the next, apart from starting a block.
fn moves_between_starts(outline: Outline) -> List<(Int, Int)> {
  claim every move: (Int, Int) {
    result.has(move) == is_move(outline, outline.nodes.size, move)
  }

  // The end of one run leads to the start of the next.
  var moves: List<(Int, Int)> = [(after(root), before(root))]
  for block, node in outline.nodes {
    invariant every move: (Int, Int) { moves.has(move) == is_move(outline, block, move) }

    moves.append(moves_within(block, node))
    for exit in node.exits { moves.push((inside(exit), after(block))) }
  }

  moves
}

fn moves_within(block: Int, node: Node) -> List<(Int, Int)> {
  claim every move: (Int, Int) { result.has(move) == is_move_within(block, node, move) }

  top = inside(block)
  end = after(block)
  match node.kind {
    :step | :sequence => {
      sources = [top] + node.children.map(child => after(child))
      targets = node.children.map(child => before(child)) + [end]
      List.filled_by(sources.size, at => (sources[at], targets[at]))
    }
    :choice(_) => node.children.flat_map(arm => [(top, before(arm)), (after(arm), end)])
    :while_loop(_) => lap(top, node.children[0]) + [(top, end)]
    :do_while(_) => lap(top, node.children[0]) + [(after(node.children[0]), end)]
    :forever => lap(top, node.children[0])
    :exit(_) => []  // Its move is listed with its target.
  }
}

// The moves from the top of a loop into its body, and back again.
fn lap(top: Int, body: Int) -> List<(Int, Int)> { [(top, before(body)), (after(body), top)] }

// The moves into each stop, and from there to the end of the run.
fn moves_of_stops(outline: Outline) -> List<(Int, Int)> {
  claim every move: (Int, Int) {
    result.has(move) == is_stop_move(outline, outline.nodes.size, move)
  }

  var moves = List<(Int, Int)>()
  for block, node in outline.nodes {
    point = stopping_point(block, node) else continue
    stop = stop_edge(outline, block)
    moves.push((point, before(stop)))
    moves.push((inside(stop), after(root)))
  }

  moves
}

// Where control is in a run that's stopped at this block. This is none if no run stops at its kind.
pub fn stopping_point(block: Int, node: Node) -> Int? {
  claim result == point_of_stop(block, node)

  match node.kind {
    :step | :exit(_) | :choice(_) | :while_loop(_) => inside(block)
    :do_while(_) => after(node.children[0])
    :sequence | :forever => none
  }
}
