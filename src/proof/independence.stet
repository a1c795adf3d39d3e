// The proof that a block's count can change while those of some others stay the same, if its ends
// are joined by a detour around them. None of this is compiled.

import ../private/connections { are_together, joins_no_more }
import ../private/flow { Flow }
import ../private/outline { Outline, number, root }
import ../private/placement { crosses, has_hotter_detour, is_colder }
import ./balance { one_if, source_of }
import ./control {
  after, are_links_of, before, has_stops, inside, link_walks, stop_of, trip_along, walks,
  walks_join,
}
import ./round_trips { is_flow_of, is_live }
import ./route_parsing { can_happen, walk_can_happen }
import ./routes { Route, is_route, leads_on, link_leads }
import ./run_trips { strangers_never_stop, trip_counts, trip_of }
import ./runs { History, cannot_be_deduced, fewer_tell_no_more }

// Whether this counter's reading can't be deduced from the other counters and the stops, even with
// the counts of all the blocks that are expected to be colder.
pub spec fn is_irreplaceable(
  outline: Outline,
  allow_stops: Bool,
  counted: [Int],
  expected_counts: [F64],
  block: Int,
) -> Bool {
  outline.nodes.get(block) is some(node)
    and cannot_be_deduced(
      outline.blocks[root],
      allow_stops,
      node.name,
      outline.names(counted_or_colder(counted, expected_counts, block)),
    )
}

spec fn counted_or_colder(counted: [Int], expected_counts: [F64], block: Int) -> [Int] {
  range_list(0, expected_counts.size)
    .filter(other => counted.has(other) or is_colder(expected_counts, other, block))
}

pub proof fn counter_is_needed(
  flow: Flow,
  outline: Outline,
  counted: [Int],
  expected_counts: [F64],
  block: Int,
) {
  require has_no_other_rules(flow, outline),
    has_hotter_detour(flow, counted, expected_counts, block)
  require flow.block_count == outline.nodes.size, expected_counts.size == outline.nodes.size
  require counted.has(block),
    every other in counted { other < flow.block_count and source_of(flow, other) >= 0 }
  claim is_irreplaceable(outline, flow.allows_stops(), counted, expected_counts, block)
  claim cannot_be_deduced(
    outline.blocks[root],
    flow.allows_stops(),
    outline.nodes[block].name,
    outline.names(counted),
  )

  watched = counted_or_colder(counted, expected_counts, block)
  prove every other in 0..expected_counts.size {
    watched.has(other) == (counted.has(other) or is_colder(expected_counts, other, block))
  }

  prove every other in counted { watched.has(other) }
  prove has_detour(flow, watched, block)

  // The detour gives runs that change this count, and none of the other watched ones.
  prove is_free(flow, outline, Question { watched, block })

  fewer_tell_no_more(
    outline.blocks[root],
    flow.allows_stops(),
    outline.nodes[block].name,
    outline.names(watched),
    outline.names(counted),
  )
}

// Whether the only rules that tie one block's count to those of others are the graph's own.
pub spec fn has_no_other_rules(flow: Flow, outline: Outline) -> Bool {
  opaque

  every question: Question {
    if has_detour(flow, question.watched, question.block) { is_free(flow, outline, question) }
  }
}

// Can the counts of the other watched blocks, and the stops, give this one's?
spec data Question { watched: List<Int>, block: Int }

spec fn is_free(flow: Flow, outline: Outline, question: Question) -> Bool {
  outline.nodes.get(question.block) is some(node)
    and cannot_be_deduced(
      outline.blocks[root],
      flow.allows_stops(),
      node.name,
      outline.names(question.watched),
    )
}

// Whether this block is watched, and its ends are joined by blocks that aren't.
spec fn has_detour(flow: Flow, watched: [Int], block: Int) -> Bool {
  opaque

  source_of(flow, block) >= 0
    and watched.has(block)
    and watched.all(other => 0 <= other < flow.block_count)
    and every side: List<Bool> {
      if crosses(flow, side, block) {
        any other in 0..flow.block_count { crosses(flow, side, other) and not watched.has(other) }
      }
    }
}

// Whether points only share a junction if live moves join them.
pub spec fn has_least_junctions(
  links: [(Int, Int)],
  live_moves: [(Int, Int)],
  labels: [Int],
) -> Bool {
  joins_no_more(live_moves, labels)
    and labels.size <= 1 << 48
    and (every label in labels { 0 <= label < labels.size })
    and every move in live_moves {
      links.has(move) and move.0 % 3 != 0 and is_live(links, move.0) and is_live(links, move.1)
    }
}

pub proof fn detours_free_counts(
  flow: Flow,
  outline: Outline,
  links: [(Int, Int)],
  live_moves: [(Int, Int)],
  labels: [Int],
) {
  require is_flow_of(flow, outline, links, labels), has_least_junctions(links, live_moves, labels)
  claim has_no_other_rules(flow, outline)

  prove every question: Question {
    if has_detour(flow, question.watched, question.block) { is_free(flow, outline, question) }
  } by {
    Question { watched, block } = question

    start_is_live(outline, links, block)
    lies_between_walks(outline, links, before(block), inside(block))
    prove every around: Trips {
      if goes_around(links, around, before(block), inside(block)) {
        is_free(flow, outline, question)
      }
    } by {
      detour_is_level(flow, outline, links, live_moves, labels, watched, around.first, block)
      level_start_is_free(outline, links, watched, around, block)
    }
  }
}

// The user knows how many runs took each stop, so they're all watched too.
spec fn with_all_stops(outline: Outline, watched: [Int]) -> [Int] {
  watched + range_list(stop_of(outline, root), stop_of(outline, outline.nodes.size))
}

spec data Trips { first: List<Int>, second: List<Int> }

// Whether the first walks from the start of the tree to `from`, and the second from `to` back
// there.
spec fn goes_around(links: [(Int, Int)], trips: Trips, from: Int, to: Int) -> Bool {
  walks(links, before(root), trips.first, from) and walks(links, to, trips.second, before(root))
}

// Whether some walk to this point takes each watched edge as often as `base` does, together with
// some runs. That spreads both ways along each live link that takes no watched edge.
spec fn is_level(links: [(Int, Int)], watched: [Int], base: [Int], point: Int) -> Bool {
  opaque

  any trips: Trips { shows_level(links, watched, base, point, trips) }
}

spec fn shows_level(
  links: [(Int, Int)],
  watched: [Int],
  base: [Int],
  point: Int,
  trips: Trips,
) -> Bool {
  walks(links, before(root), trips.first, point)
    and walks(links, before(root), trips.second, before(root))
    and every edge in watched {
      trips.first.count_of(edge) == trips.second.count_of(edge) + base.count_of(edge)
    }
}

proof fn level_is_shown(
  links: [(Int, Int)],
  watched: [Int],
  base: [Int],
  point: Int,
  trips: Trips,
) {
  require shows_level(links, watched, base, point, trips)
  claim is_level(links, watched, base, point)
}

proof fn level_spreads(
  outline: Outline,
  links: [(Int, Int)],
  watched: [Int],
  base: [Int],
  from: Int,
  to: Int,
) {
  require are_links_of(outline, links),
    links.has((from, to)),
    is_live(links, from),
    is_live(links, to)
  require from % 3 != 0 or not watched.has(from / 3)
  claim is_level(links, watched, base, from) == is_level(links, watched, base, to)

  home = before(root)
  step: [Int] = if from % 3 == 0 { [from / 3] } else { [] }
  link_walks(links, from, to)
  prove every trips: Trips {
    if shows_level(links, watched, base, from, trips) { is_level(links, watched, base, to) }
  } by {
    walks_join(links, home, trips.first, from, step, to)
    level_is_shown(links, watched, base, to, Trips { ..trips, first: trips.first + step })
  }

  // A walk can't go backward, but it can finish its run and start another. The runs then
  // gain one that takes the link, to make up for that.
  lies_between_walks(outline, links, from, to)
  prove every trips: Trips {
    every around: Trips {
      if shows_level(links, watched, base, to, trips) and goes_around(links, around, from, to) {
        is_level(links, watched, base, from)
      }
    }
  } by {
    walks_join(links, home, trips.first, to, around.second, home)
    walks_join(links, home, trips.first + around.second, home, around.first, from)
    run_is_added(links, trips.second, around, from, step, to)
    level_is_shown(links, watched, base, from, Trips {
      first: trips.first + around.second + around.first,
      second: trips.second + around.first + step + around.second,
    })
  }
}

proof fn run_is_added(
  links: [(Int, Int)],
  trip: [Int],
  around: Trips,
  from: Int,
  step: [Int],
  to: Int,
) {
  require walks(links, before(root), trip, before(root)),
    goes_around(links, around, from, to),
    walks(links, from, step, to)
  claim walks(links, before(root), trip + around.first + step + around.second, before(root))

  home = before(root)
  walks_join(links, home, trip, home, around.first, from)
  walks_join(links, home, trip + around.first, from, step, to)
  walks_join(links, home, trip + around.first + step, to, around.second, home)
}

proof fn detour_is_level(
  flow: Flow,
  outline: Outline,
  links: [(Int, Int)],
  live_moves: [(Int, Int)],
  labels: [Int],
  watched: [Int],
  base: [Int],
  block: Int,
) {
  require is_flow_of(flow, outline, links, labels), has_least_junctions(links, live_moves, labels)
  require source_of(flow, block) >= 0,
    has_detour(flow, watched, block),
    walks(links, before(root), base, before(block))

  spec known = with_all_stops(outline, watched)
  claim is_level(links, known, base, inside(block))

  level_is_shown(links, known, base, before(block), Trips { first: base, second: [] })

  points = range_list(0, labels.size).map(point => is_level(links, known, base, point))
  prove every move in live_moves { are_together(points, move.0, move.1) } by {
    level_spreads(outline, links, known, base, move.0, move.1)
  }

  side = junctions_among(points, labels)
  junctions_keep_sides(live_moves, labels, points)
  prove every other in 0..flow.block_count {
    if source_of(flow, other) >= 0 and not watched.has(other) { not crosses(flow, side, other) }
  } by {
    start_is_live(outline, links, other)
    level_spreads(outline, links, known, base, before(other), inside(other))
  }

  // No detour leaves the level junctions, so the block doesn't either.
  prove not crosses(flow, side, block)
}

// A flag for each junction, which is set if any of its points is flagged.
spec fn junctions_among(points: [Bool], labels: [Int]) -> [Bool] {
  range_list(0, labels.size)
    .map(junction => any point, label in labels { label == junction and points.get(point) == true })
}

proof fn junctions_keep_sides(moves: [(Int, Int)], labels: [Int], points: [Bool]) {
  require joins_no_more(moves, labels), points.size == labels.size, labels.size <= 1 << 48
  require every label in labels { 0 <= label < labels.size }
  require every move in moves { are_together(points, move.0, move.1) }
  claim every point, label in labels { junctions_among(points, labels)[label] == points[point] }
}

// The walk to the inside of the block then makes one history. The other goes by its start.
proof fn level_start_is_free(
  outline: Outline,
  links: [(Int, Int)],
  watched: [Int],
  around: Trips,
  block: Int,
) {
  require are_links_of(outline, links),
    watched.has(block),
    every other in watched { 0 <= other < outline.nodes.size }
  require goes_around(links, around, before(block), inside(block)),
    is_level(links, with_all_stops(outline, watched), around.first, inside(block))

  spec allow_stops = has_stops(outline, links)
  claim cannot_be_deduced(
    outline.blocks[root],
    allow_stops,
    outline.nodes[block].name,
    outline.names(watched),
  )

  link_walks(links, before(block), inside(block))
  prove every trips: Trips {
    if shows_level(links, with_all_stops(outline, watched), around.first, inside(block), trips) {
      cannot_be_deduced(
        outline.blocks[root],
        allow_stops,
        outline.nodes[block].name,
        outline.names(watched),
      )
    }
  } by {
    fewer = trips.first + around.second
    more = trips.second + around.first + [block] + around.second
    walks_join(links, before(root), trips.first, inside(block), around.second, before(root))
    run_is_added(links, trips.second, around, before(block), [block], inside(block))

    // Both end where they began, so both are what some runs do.
    walk_can_happen(outline, links, fewer)
    walk_can_happen(outline, links, more)  // This one starts the block once more.
    trips_differ(outline, allow_stops, watched, fewer, more, block)
  }
}

proof fn trips_differ(
  outline: Outline,
  allow_stops: Bool,
  watched: [Int],
  fewer: [Int],
  more: [Int],
  block: Int,
) {
  require can_happen(outline, allow_stops, fewer),
    can_happen(outline, allow_stops, more),
    watched.has(block)
  require every other in watched { 0 <= other < outline.nodes.size }
  require every other in with_all_stops(outline, watched) {
    more.count_of(other) == fewer.count_of(other) + one_if(other == block)
  }

  spec tree = outline.blocks[root]
  claim cannot_be_deduced(tree, allow_stops, outline.nodes[block].name, outline.names(watched))

  prove every first: History {
    every second: History {
      if first.is_of(tree, allow_stops)
          and trip_of(outline, first.runs) == fewer
          and second.is_of(tree, allow_stops)
          and trip_of(outline, second.runs) == more {
        cannot_be_deduced(tree, allow_stops, outline.nodes[block].name, outline.names(watched))
      }
    }
  } by {
    prove every other in watched {
      second.count(outline.nodes[other].name)
        == first.count(outline.nodes[other].name) + one_if(other == block)
    } by {
      trip_counts(outline, first.runs, other)
      trip_counts(outline, second.runs, other)
    }

    prove every name: Text { first.stopped(name) == second.stopped(name) } by {
      stopped = number(outline, name)
      if stopped >= 0 {
        prove with_all_stops(outline, watched)[watched.size + stopped] == stop_of(outline, stopped)
        trip_counts(outline, first.runs, stopped)
        trip_counts(outline, second.runs, stopped)
      } else {
        strangers_never_stop(outline, first, name)
        strangers_never_stop(outline, second, name)
      }
    }
  }
}

proof fn lies_between_walks(outline: Outline, links: [(Int, Int)], from: Int, to: Int) {
  require are_links_of(outline, links), is_live(links, from), is_live(links, to)
  claim any around: Trips { goes_around(links, around, from, to) }

  link_leads(links, after(root), before(root))
  leads_on(links, to, after(root), before(root))
  prove every early: Route {
    every late: Route {
      if is_route(links, early.steps, before(root), from)
          and is_route(links, late.steps, to, before(root)) {
        any around: Trips { goes_around(links, around, from, to) }
      }
    }
  } by {
    prove goes_around(
      links,
      Trips { first: trip_along(early.steps), second: trip_along(late.steps) },
      from,
      to,
    )
  }
}

// The only way on from before a block is to start it.
proof fn start_is_live(outline: Outline, links: [(Int, Int)], block: Int) {
  require are_links_of(outline, links),
    0 <= block < outline.nodes.size,
    is_live(links, before(block))
  claim is_live(links, inside(block))

  link_leads(links, before(block), inside(block))
  leads_on(links, before(root), before(block), inside(block))
}
