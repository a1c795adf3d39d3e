// The points that control passes in a tree and the links between them, as terms for the claims.
// None of this is compiled.

import ../private/outline { Node, Outline, root }
import ./routes { Route, is_route, routes_join }

pub spec fn before(block: Int) -> Int { 3 * block }
pub spec fn inside(block: Int) -> Int { 3 * block + 1 }
pub spec fn after(block: Int) -> Int { 3 * block + 2 }

// Whether control can go straight from one point to another in this block, apart from by an exit.
pub spec fn is_move_within(block: Int, node: Node, move: (Int, Int)) -> Bool {
  parts = node.children
  match node.kind {
    :step | :sequence => any done in 0..=parts.size { move == move_after(block, parts, done) }
    :choice(_) => any arm in parts {
      move == (inside(block), before(arm)) or move == (after(arm), after(block))
    }
    :while_loop(_) => is_lap(block, parts, move) or move == (inside(block), after(block))
    :do_while(_) =>
      is_lap(block, parts, move) or (parts.size > 0 and move == (after(parts[0]), after(block)))
    :forever => is_lap(block, parts, move)
    :exit(_) => false
  }
}

// The move that a sequence makes once this many of its parts are done.
pub spec fn move_after(block: Int, parts: [Int], done: Int) -> (Int, Int) {
  from = if 0 < done <= parts.size { after(parts[done - 1]) } else { inside(block) }
  to = if 0 <= done < parts.size { before(parts[done]) } else { after(block) }
  (from, to)
}

spec fn is_lap(block: Int, parts: [Int], move: (Int, Int)) -> Bool {
  body = parts.first() else return false
  move == (inside(block), before(body)) or move == (after(body), inside(block))
}

// Whether it's a move within this block, or the jump of an exit whose target is this block.
pub spec fn is_move_of(block: Int, node: Node, move: (Int, Int)) -> Bool {
  is_move_within(block, node, move)
    or any exit in node.exits { move == (inside(exit), after(block)) }
}

// Whether it's a move of one of the first `limit` blocks, or leads from one run to the next.
pub spec fn is_move(outline: Outline, limit: Int, move: (Int, Int)) -> Bool {
  move == (after(root), before(root))
    or any block, node in outline.nodes { block < limit and is_move_of(block, node, move) }
}

// A block's stop is numbered, and started, as if it were another block.
pub spec fn stop_of(outline: Outline, block: Int) -> Int { outline.nodes.size + block }

// Where control is in a run that's stopped at this block, if one can be.
pub spec fn point_of_stop(block: Int, node: Node) -> Int? {
  match node.kind {
    :step | :exit(_) | :choice(_) | :while_loop(_) => inside(block)
    :do_while(_) => after(try node.children.first())
    :sequence | :forever => none
  }
}

// Whether it leads into this block's stop, or from there to the end of the run.
pub spec fn is_move_of_stop(outline: Outline, block: Int, move: (Int, Int)) -> Bool {
  node = outline.nodes.get(block) else return false
  point = point_of_stop(block, node) else return false
  stop = stop_of(outline, block)
  move == (point, before(stop)) or move == (inside(stop), after(root))
}

// Whether it's a move of the stop of one of the first `limit` blocks.
pub spec fn is_stop_move(outline: Outline, limit: Int, move: (Int, Int)) -> Bool {
  any block in 0..limit { is_move_of_stop(outline, block, move) }
}

pub spec fn edge_count(outline: Outline, allow_stops: Bool) -> Int {
  if allow_stops { 2 * outline.nodes.size } else { outline.nodes.size }
}

pub spec fn is_start(outline: Outline, allow_stops: Bool, link: (Int, Int)) -> Bool {
  link.0 % 3 == 0
    and 0 <= link.0 < before(edge_count(outline, allow_stops))
    and link.1 == link.0 + 1
}

pub spec fn is_any_move(outline: Outline, allow_stops: Bool, link: (Int, Int)) -> Bool {
  is_move(outline, outline.nodes.size, link)
    or (allow_stops and is_stop_move(outline, outline.nodes.size, link))
}

// A tree's links have all its stops or none, so the root's tells which.
pub spec fn has_stops(outline: Outline, links: [(Int, Int)]) -> Bool {
  links.has((before(stop_of(outline, root)), inside(stop_of(outline, root))))
}

// Whether these links are all the starts and moves of the tree, and no others.
pub spec fn are_links_of(outline: Outline, links: [(Int, Int)]) -> Bool {
  opaque

  allow_stops = has_stops(outline, links)
  (every link in links {
    is_start(outline, allow_stops, link) or is_any_move(outline, allow_stops, link)
  })
    and every link: (Int, Int) {
      if is_start(outline, allow_stops, link) or is_any_move(outline, allow_stops, link) {
        links.has(link)
      }
    }
}

// The blocks and stops that are started along a route.
pub spec fn trip_along(steps: [(Int, Int)]) -> [Int] {
  steps.flat_map(step => if step.0 % 3 == 0 { [step.0 / 3] } else { [] })
}

// Whether control can get from one point to another, and start just these blocks on the way.
pub spec fn walks(links: [(Int, Int)], from: Int, trip: [Int], to: Int) -> Bool {
  opaque

  any route: Route {
    is_route(links, route.steps, from, to) and trip_along(route.steps) == trip
  }
}

pub proof fn route_walks(links: [(Int, Int)], route: Route, from: Int, to: Int) {
  require is_route(links, route.steps, from, to)
  claim walks(links, from, trip_along(route.steps), to)
}

pub proof fn link_walks(links: [(Int, Int)], from: Int, to: Int) {
  require links.has((from, to))
  claim walks(links, from, if from % 3 == 0 { [from / 3] } else { [] }, to)

  route_walks(links, Route { steps: [(from, to)] }, from, to)
}

pub proof fn walks_join(
  links: [(Int, Int)],
  from: Int,
  first: [Int],
  via: Int,
  second: [Int],
  to: Int,
) {
  require walks(links, from, first, via), walks(links, via, second, to)
  claim walks(links, from, first + second, to)

  prove every early: Route {
    every late: Route {
      if is_route(links, early.steps, from, via) and is_route(links, late.steps, via, to) {
        walks(links, from, trip_along(early.steps) + trip_along(late.steps), to)
      }
    }
  } by {
    routes_join(links, early.steps, late.steps, from, via, to)
  }
}

pub proof fn links_are_complete(
  outline: Outline,
  allow_stops: Bool,
  starts: [(Int, Int)],
  moves: List<(Int, Int)>,
) {
  require starts.size == edge_count(outline, allow_stops),
    every edge, start in starts { start == (before(edge), inside(edge)) }
  require every move in moves { is_any_move(outline, allow_stops, move) }
  require every move: (Int, Int) {
    if is_any_move(outline, allow_stops, move) { moves.has(move) }
  }

  claim are_links_of(outline, starts + moves) and has_stops(outline, starts + moves) == allow_stops
  claim every move in moves { move.0 % 3 != 0 }

  prove every link: (Int, Int) {
    if is_start(outline, allow_stops, link) { starts[link.0 / 3] == link and starts.has(link) }
  }
}

// A link joins two of the tree's points, and the only one from before a block is its start.
pub proof fn link_is_sound(outline: Outline, links: [(Int, Int)], link: (Int, Int)) {
  require are_links_of(outline, links), links.has(link)

  spec point_count = before(edge_count(outline, has_stops(outline, links)))
  claim 0 <= link.0 < point_count and 0 <= link.1 < point_count
  claim if link.0 % 3 == 0 {
    link.1 == link.0 + 1
  } else {
    is_any_move(outline, has_stops(outline, links), link)
  }
}
