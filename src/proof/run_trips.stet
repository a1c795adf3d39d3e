// The proof that every run of a tree is a walk along its links. None of this is compiled.

import ../private/outline { Outline, number, root }
import ./control {
  after, are_links_of, before, has_stops, inside, is_move_of, link_walks, move_after, point_of_stop,
  stop_of, walks, walks_join,
}
import ./routes { leads_to }
import ./runs {
  History, Run, carries_on, exit_taken, has_right_end, is_run_of, stops_here, times_started,
  times_stopped,
}

// Whether it's a run of the block that has its name.
pub spec fn is_run_in(outline: Outline, run: Run) -> Bool {
  opaque

  outline.blocks.get(number(outline, run.name)) is some(block) and is_run_of(run, block)
}

// The blocks that these runs start and the stops that they take, in order.
pub spec fn trip_of(outline: Outline, runs: [Run]) -> [Int] {
  runs.flat_map(run => trip_within(outline, run))
}

pub spec fn trip_within(outline: Outline, run: Run) -> [Int] {
  [number(outline, run.name)]
    + run.inner.flat_map(inner => trip_within(outline, inner))
    + own_stop(outline, run)
}

pub spec fn own_stop(outline: Outline, run: Run) -> [Int] {
  block = number(outline, run.name)
  if stops_here(run) and block >= 0 { [stop_of(outline, block)] } else { [] }
}

// The point where a run leaves control.
pub spec fn end_of(outline: Outline, run: Run) -> Int {
  if run.is_stopped { return after(root) }
  after(number(outline, run.leaving else run.name))
}

// Whether `inner` can be the run at this position within a run of `block`.
pub spec fn can_be_inner(outline: Outline, block: Int, at: Int, inner: Run) -> Bool {
  node = outline.nodes.get(block) else return false
  child = number(outline, inner.name)
  is_run_in(outline, inner)
    and node.children.has(child)
    and (node.kind is not :sequence or node.children.get(at) == child)
}

// What `is_run_of` says of a run, in terms of the outline.
pub proof fn run_fits(outline: Outline, run: Run) {
  spec block = number(outline, run.name)
  claim is_run_in(outline, run)
    == (0 <= block < outline.nodes.size
      and has_right_end(run, outline.blocks[block])
      and every at, inner in run.inner {
        (carries_on(inner) or at == run.inner.size - 1) and can_be_inner(outline, block, at, inner)
      })

  if 0 <= block < outline.nodes.size {
    prove every at, inner in run.inner {
      can_be_inner(outline, block, at, inner)
        == any place, child in outline.blocks[block].children {
          (place == at or outline.blocks[block].kind is not :sequence) and is_run_of(inner, child)
        }
    }
  }

  unfold is_run_in(outline, run)
}

pub proof fn history_walks(outline: Outline, links: [(Int, Int)], runs: [Run]) {
  require are_links_of(outline, links),
    History { runs }.is_of(outline.blocks[root], has_stops(outline, links))
  claim walks(links, before(root), trip_of(outline, runs), before(root))
  claim runs.size == 0 or leads_to(links, before(root), after(root))

  if runs.last() is some(last) {
    earlier = runs[..runs.size - 1]
    history_walks(outline, links, earlier)
    run_walks(outline, links, last)
    walks_join(
      links,
      before(root),
      trip_of(outline, earlier),
      before(root),
      trip_within(outline, last),
      after(root),
    )
    link_walks(links, after(root), before(root))
    walks_join(links, before(root), trip_of(outline, runs), after(root), [], before(root))
  }
}

pub proof fn run_walks(outline: Outline, links: [(Int, Int)], run: Run) {
  require are_links_of(outline, links), is_run_in(outline, run)
  require has_stops(outline, links) or not run.is_stopped

  spec block = number(outline, run.name)
  claim walks(links, before(block), trip_within(outline, run), end_of(outline, run))

  run_fits(outline, run)
  prove every inner in run.inner {
    walks(
      links,
      before(number(outline, inner.name)),
      trip_within(outline, inner),
      end_of(outline, inner),
    )
  } by {
    run_walks(outline, links, inner)
  }

  size = run.inner.size
  inner_runs_walk(outline, links, run, size)
  trip = [block] + trip_of(outline, run.inner)
  point = point_after(outline, run, size)
  kind = outline.nodes[block].kind
  if stops_here(run) {
    if kind is :while_loop(_) and size > 0 {
      moves_on(outline, links, block, before(block), trip, point, inside(block))
      walk_stops(outline, links, block, trip, inside(block))
    } else {
      walk_stops(outline, links, block, trip, point)  // Control is already where the run stops.
    }
  } else if kind is :exit(target) {
    moves_on(
      outline,
      links,
      number(outline, target),
      before(block),
      trip,
      point,
      after(number(outline, target)),
    )
  } else if not run.is_stopped and exit_taken(run, outline.blocks[block]) is none {
    if kind is :while_loop(_) and size > 0 {
      moves_on(outline, links, block, before(block), trip, point, inside(block))
      moves_on(outline, links, block, before(block), trip, inside(block), after(block))
    } else {
      prove if kind is :step | :sequence {
        (point, after(block)) == move_after(block, outline.nodes[block].children, size)
      }

      moves_on(outline, links, block, before(block), trip, point, after(block))
    }
  }
}

// Where control is once this many of a run's inner runs are done.
pub spec fn point_after(outline: Outline, run: Run, done: Int) -> Int {
  if 0 < done <= run.inner.size {
    end_of(outline, run.inner[done - 1])
  } else {
    inside(number(outline, run.name))
  }
}

proof fn inner_runs_walk(outline: Outline, links: [(Int, Int)], run: Run, done: Int) {
  require are_links_of(outline, links), is_run_in(outline, run), 0 <= done <= run.inner.size
  require every inner in run.inner {
    walks(
      links,
      before(number(outline, inner.name)),
      trip_within(outline, inner),
      end_of(outline, inner),
    )
  }

  decreases done

  spec block = number(outline, run.name)
  claim walks(
    links,
    before(block),
    [block] + trip_of(outline, run.inner[..done]),
    point_after(outline, run, done),
  )

  run_fits(outline, run)
  if done == 0 {
    link_walks(links, before(block), inside(block))
  } else {
    inner_runs_walk(outline, links, run, done - 1)
    inner = run.inner[done - 1]
    next = before(number(outline, inner.name))
    trip = [block] + trip_of(outline, run.inner[..done - 1])
    point = point_after(outline, run, done - 1)
    node = outline.nodes[block]
    if done > 1 and node.kind is not :sequence {
      moves_on(outline, links, block, before(block), trip, point, inside(block))
      moves_on(outline, links, block, before(block), trip, inside(block), next)
    } else {
      moves_on(outline, links, block, before(block), trip, point, next)
    }

    walks_join(
      links,
      before(block),
      trip,
      next,
      trip_within(outline, inner),
      end_of(outline, inner),
    )
  }
}

// A walk can go on by one of a block's moves.
proof fn moves_on(
  outline: Outline,
  links: [(Int, Int)],
  block: Int,
  from: Int,
  trip: [Int],
  via: Int,
  to: Int,
) {
  require are_links_of(outline, links), walks(links, from, trip, via)
  require 0 <= block < outline.nodes.size, is_move_of(block, outline.nodes[block], (via, to))
  claim walks(links, from, trip, to)

  link_walks(links, via, to)
  walks_join(links, from, trip, via, [], to)
}

// A walk into a block can go on by its stop, to the end of the run.
proof fn walk_stops(outline: Outline, links: [(Int, Int)], block: Int, trip: [Int], point: Int) {
  require are_links_of(outline, links),
    has_stops(outline, links),
    walks(links, before(block), trip, point)
  require 0 <= block < outline.nodes.size, point_of_stop(block, outline.nodes[block]) == point

  spec stop = stop_of(outline, block)
  claim walks(links, before(block), trip + [stop], after(root))

  link_walks(links, point, before(stop))  // It goes to the stop, through it, and on to the end.
  walks_join(links, before(block), trip, point, [], before(stop))
  link_walks(links, before(stop), inside(stop))
  walks_join(links, before(block), trip, before(stop), [stop], inside(stop))
  link_walks(links, inside(stop), after(root))
  walks_join(links, before(block), trip + [stop], inside(stop), [], after(root))
}

// A trip has each block as often as a counter on it would show, and each stop once for each run
// that stopped there.
pub proof fn trip_counts(outline: Outline, runs: [Run], block: Int) {
  require 0 <= block < outline.nodes.size
  claim trip_of(outline, runs).count_of(block) == History { runs }.count(outline.nodes[block].name)
  claim trip_of(outline, runs).count_of(stop_of(outline, block))
    == History { runs }.stopped(outline.nodes[block].name)

  prove every run in runs { is_counted(outline, run, block) } by {
    run_is_counted(outline, run, block)
  }

  counts_add_up(outline, runs, block)
}

spec fn is_counted(outline: Outline, run: Run, block: Int) -> Bool {
  outline.nodes.get(block) is some(node)
    and trip_within(outline, run).count_of(block) == times_started(run, node.name)
    and trip_within(outline, run).count_of(stop_of(outline, block)) == times_stopped(run, node.name)
}

proof fn run_is_counted(outline: Outline, run: Run, block: Int) {
  require 0 <= block < outline.nodes.size
  claim is_counted(outline, run, block)

  prove every inner in run.inner { is_counted(outline, inner, block) } by {
    run_is_counted(outline, inner, block)
  }

  counts_add_up(outline, run.inner, block)
}

proof fn counts_add_up(outline: Outline, runs: [Run], block: Int) {
  require 0 <= block < outline.nodes.size, every run in runs { is_counted(outline, run, block) }
  claim trip_of(outline, runs).count_of(block)
    == runs.sum(run => times_started(run, outline.nodes[block].name))
  claim trip_of(outline, runs).count_of(stop_of(outline, block))
    == runs.sum(run => times_stopped(run, outline.nodes[block].name))

  if runs.last() is some(last) {
    earlier = runs[..runs.size - 1]
    counts_add_up(outline, earlier, block)
  }
}

// No run stops at a name that isn't in the tree.
pub proof fn strangers_never_stop(outline: Outline, history: History, name: Text) {
  require history.is_of(outline.blocks[root], true), number(outline, name) < 0
  claim history.stopped(name) == 0

  prove every run in history.runs { times_stopped(run, name) == 0 } by {
    stranger_has_no_stop(outline, run, name)
  }
}

proof fn stranger_has_no_stop(outline: Outline, run: Run, name: Text) {
  require is_run_in(outline, run), number(outline, name) < 0
  claim times_stopped(run, name) == 0

  prove every inner in run.inner { times_stopped(inner, name) == 0 } by {
    stranger_has_no_stop(outline, inner, name)
  }
}
