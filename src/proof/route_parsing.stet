// The proof that every walk from the start of a tree back to its start is what some runs do.
// None of this is compiled.

import ../private/outline { Outline, encloses, number, root }
import ./control {
  after, are_links_of, before, has_stops, inside, is_any_move, is_move_within, link_is_sound,
  point_of_stop, stop_of, trip_along, walks,
}
import ./routes { Route, is_route }
import ./run_trips { can_be_inner, end_of, is_run_in, point_after, run_fits, trip_of, trip_within }
import ./runs { History, Run, carries_on, is_run_of }

// Whether some runs start just these blocks and stops.
pub spec fn can_happen(outline: Outline, allow_stops: Bool, trip: [Int]) -> Bool {
  opaque

  any history: History {
    history.is_of(outline.blocks[root], allow_stops) and trip_of(outline, history.runs) == trip
  }
}

pub proof fn walk_can_happen(outline: Outline, links: [(Int, Int)], trip: [Int]) {
  require are_links_of(outline, links), walks(links, before(root), trip, before(root))
  claim can_happen(outline, has_stops(outline, links), trip)

  prove every route: Route {
    if is_route(links, route.steps, before(root), before(root)) {
      can_happen(outline, has_stops(outline, links), trip_along(route.steps))
    }
  } by {
    history = parse_history(outline, links, route.steps)
    prove history.is_of(outline.blocks[root], has_stops(outline, links))
      and trip_of(outline, history.runs) == trip_along(route.steps)
  }
}

// Reads a route as a parser would.
spec fn parse_history(outline: Outline, links: [(Int, Int)], steps: [(Int, Int)]) -> History {
  require are_links_of(outline, links), is_route(links, steps, before(root), before(root))
  decreases steps.size
  claim result.is_of(outline.blocks[root], has_stops(outline, links))
    and trip_of(outline, result.runs) == trip_along(steps)

  if steps.size == 0 { return History { runs: [] } }
  proof link_is_sound(outline, links, steps[0])
  first = parse_run(outline, links, just_started(outline, root), inside(root), steps[1..])
  prove first.run.leaving is none and is_run_of(first.run, outline.blocks[root]) by {
    unfold is_run_in(outline, first.run)
  }

  proof link_is_sound(outline, links, first.rest[0])
  prove first.rest[0].1 == before(root)
  History { runs: [first.run] + parse_history(outline, links, first.rest[1..]).runs }
}

// A run, and the steps that are left after it.
spec data Parsed { run: Run, rest: List<(Int, Int)> }

spec fn just_started(outline: Outline, block: Int) -> Run {
  Run { name: outline.nodes.get(block)?.name else "", inner: [], leaving: none, is_stopped: false }
}

// Whether this is a run so far, which has brought control to this point.
spec fn is_midway(outline: Outline, run: Run, point: Int) -> Bool {
  block = number(outline, run.name)
  node = outline.nodes.get(block) else return false
  carries_on(run)
    and (every at, inner in run.inner {
      carries_on(inner) and can_be_inner(outline, block, at, inner)
    })
    and (node.kind is not :choice(_) or run.inner.size <= 1)
    and (point == point_after(outline, run, run.inner.size)
      or (point == inside(block) and node.kind is :while_loop(_) | :do_while(_) | :forever))
}

// Whether the run is over or stopped, and any exit that it took is for a block around it.
spec fn is_over(outline: Outline, run: Run) -> Bool {
  is_run_in(outline, run)
    and if run.leaving is some(target) {
      encloses(outline.nodes, number(outline, target), number(outline, run.name))
    }
}

// Finishes a run that's midway.
spec fn parse_run(
  outline: Outline,
  links: [(Int, Int)],
  run: Run,
  point: Int,
  steps: [(Int, Int)],
) -> Parsed {
  require are_links_of(outline, links),
    is_midway(outline, run, point),
    is_route(links, steps, point, before(root))
  decreases steps.size
  claim result.run.name == run.name and is_over(outline, result.run)
  claim has_stops(outline, links) or not result.run.is_stopped
  claim result.rest.size < steps.size
    and is_route(links, result.rest, end_of(outline, result.run), before(root))
  claim trip_within(outline, result.run) + trip_along(result.rest)
    == trip_within(outline, run) + trip_along(steps)

  block = number(outline, run.name)
  next = steps[0].1
  rest = steps[1..]
  proof next_move(outline, links, run, point, next)
  prove trip_along(steps) == trip_along(rest)
  if next == before(stop_of(outline, block)) {
    proof stop_ends_run(outline, links, block, rest)
    return Parsed { run: Run { ..run, is_stopped: true }, rest: rest[2..] }
  }

  if outline.nodes[block].kind is :exit(target) {
    return Parsed { run: Run { ..run, leaving: target }, rest }
  }

  if next == after(block) { return Parsed { run, rest } }
  if next == inside(block) { return parse_run(outline, links, run, next, rest) }

  child = next / 3
  proof link_is_sound(outline, links, rest[0])
  prove trip_along(rest) == [child] + trip_along(rest[1..])
  inner = parse_run(outline, links, just_started(outline, child), inside(child), rest[1..])
  longer = with_inner(run, inner.run)
  proof inner_run_is_added(outline, run, inner.run)
  prove trip_within(outline, longer) + trip_along(inner.rest)
    == trip_within(outline, run) + trip_along(steps)
  if not carries_on(inner.run) { return Parsed { run: longer, rest: inner.rest } }
  parse_run(outline, links, longer, after(child), inner.rest)
}

spec fn with_inner(run: Run, inner: Run) -> Run {
  leaving = if inner.leaving == run.name { none } else { inner.leaving }
  Run { name: run.name, inner: run.inner + [inner], leaving, is_stopped: inner.is_stopped }
}

// Whether a run that's midway can start this child next.
spec fn can_come_next(outline: Outline, run: Run, child: Int) -> Bool {
  node = outline.nodes.get(number(outline, run.name)) else return false
  (any place, listed in node.children {
    listed == child and (node.kind is not :sequence or place == run.inner.size)
  }) and (node.kind is not :choice(_) or run.inner.size == 0)
}

proof fn next_move(outline: Outline, links: [(Int, Int)], run: Run, point: Int, next: Int) {
  require are_links_of(outline, links), is_midway(outline, run, point), links.has((point, next))

  spec block = number(outline, run.name)
  claim point % 3 != 0
  claim if next == before(stop_of(outline, block)) {
    has_stops(outline, links) and is_over(outline, Run { ..run, is_stopped: true })
  } else if outline.nodes[block].kind is :exit(target) {
    next == after(number(outline, target)) and is_over(outline, Run { ..run, leaving: target })
  } else if next == after(block) {
    is_over(outline, run)
  } else if next == inside(block) {
    is_midway(outline, run, next)
  } else {
    next % 3 == 0
      and can_come_next(outline, run, next / 3)
      and is_midway(outline, run, point_after(outline, run, run.inner.size))
  }

  link_is_sound(outline, links, (point, next))
  owner_moves(outline, has_stops(outline, links), block, point, next)
  run_fits(outline, run)
  run_fits(outline, Run { ..run, is_stopped: true })
}

// The only way on from before a stop is through it, to the end of the run.
proof fn stop_ends_run(outline: Outline, links: [(Int, Int)], block: Int, steps: [(Int, Int)]) {
  spec stop = stop_of(outline, block)

  require are_links_of(outline, links),
    0 <= block,
    is_route(links, steps, before(stop), before(root))

  claim steps.size >= 2 and is_route(links, steps[2..], after(root), before(root))
  claim trip_along(steps) == [stop] + trip_along(steps[2..])

  link_is_sound(outline, links, steps[0])
  prove steps == [steps[0], steps[1]] + steps[2..]
}

// Only a block itself decides where control goes from inside it, or from the end of a child.
proof fn owner_moves(outline: Outline, allow_stops: Bool, block: Int, from: Int, to: Int) {
  require 0 <= block < outline.nodes.size, is_any_move(outline, allow_stops, (from, to))

  spec node = outline.nodes[block]

  require from == inside(block) or any child in node.children { from == after(child) }

  claim if to == before(stop_of(outline, block)) {
    allow_stops and point_of_stop(block, node) == from
  } else if node.kind is :exit(target) {
    to == after(number(outline, target))
  } else {
    is_move_within(block, node, (from, to))
  }
}

proof fn inner_run_is_added(outline: Outline, run: Run, inner: Run) {
  require is_midway(outline, run, point_after(outline, run, run.inner.size))
  require is_over(outline, inner), can_come_next(outline, run, number(outline, inner.name))

  spec longer = with_inner(run, inner)
  claim trip_within(outline, longer) == trip_within(outline, run) + trip_within(outline, inner)
  claim if carries_on(inner) {
    is_midway(outline, longer, end_of(outline, inner))
  } else {
    is_over(outline, longer) and end_of(outline, longer) == end_of(outline, inner)
  }

  run_fits(outline, longer)
}
