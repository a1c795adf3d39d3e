// The proof that the counts of any runs balance, and pass the checks on loops. None of this
// is compiled.

import ../private/consistency {
  Escapes, explains_block, explains_loops, parents_ran, passes_loop_tests, stops_started,
}
import ../private/flow { Flow }
import ../private/outline { Outline, is_rising, number, root }
import ./balance {
  is_balanced, one_if, round_trips_balance, tallies, total, total_is_visits, visits,
}
import ./control { stop_of }
import ./round_trips { has_every_run }
import ./run_trips { is_run_in, own_stop, run_fits, trip_counts, trip_of }
import ./runs { History, Run, carries_on, stops_here }

// What a counter on each block would show.
pub spec fn counts_of(outline: Outline, history: History) -> [Int] {
  outline.nodes.map(node => history.count(node.name))
}

// How many runs stopped at each block.
pub spec fn stops_of(outline: Outline, history: History) -> [Int] {
  outline.nodes.map(node => history.stopped(node.name))
}

// How many runs took each edge.
pub spec fn edge_counts_of(flow: Flow, outline: Outline, history: History) -> [Int] {
  counts_of(outline, history) + if flow.allows_stops() { stops_of(outline, history) } else { [] }
}

pub spec fn are_possible(outline: Outline, counts: [Int], stopped: [Int]) -> Bool {
  counts.all(count => count >= 0)
    and stopped.all(runs => runs >= 0)
    and parents_ran(outline.nodes, counts)
    and stops_started(counts, stopped)
    and passes_loop_tests(outline.nodes, counts, stopped)
}

pub proof fn history_balances(flow: Flow, outline: Outline, history: History) {
  require has_every_run(flow, outline), flow.block_count == outline.nodes.size
  require history.is_of(outline.blocks[root], flow.allows_stops())

  spec counts = edge_counts_of(flow, outline, history)
  claim is_balanced(flow, counts)
  claim flow.allows_stops() or stops_of(outline, history).all(runs => runs == 0)

  trip = trip_of(outline, history.runs)
  history_is_tallied(outline, history)
  prove counts == tallies(flow, trip)
  round_trips_balance(flow, trip)
}

pub proof fn history_is_tallied(outline: Outline, history: History) {
  spec trip = trip_of(outline, history.runs)
  claim every block, count in counts_of(outline, history) { count == trip.count_of(block) } by {
    trip_counts(outline, history.runs, block)
  }

  claim every block, runs in stops_of(outline, history) {
    runs == trip.count_of(stop_of(outline, block))
  } by {
    trip_counts(outline, history.runs, block)
  }
}

pub proof fn history_is_possible(outline: Outline, history: History) {
  require history.is_of(outline.blocks[root], true)

  spec counts = counts_of(outline, history)
  spec stopped = stops_of(outline, history)
  claim are_possible(outline, counts, stopped)

  trip = trip_of(outline, history.runs)
  history_is_tallied(outline, history)
  prove every block, runs in stopped { runs == stops_in(outline, trip).count_of(block) }

  escapes = escapes_of(outline, history.runs)
  tally = Escapes { escapes: range_list(0, counts.size).map(block => escapes.count_of(block)) }
  prove every block, node in outline.nodes {
    explains_block(block, node, counts, stopped, tally.escapes)
      and (counts[block] > 0 or total(node.children, counts) == 0)
  } by {
    history_is_accounted(outline, history, block)
    total_is_visits(node.children, tally.escapes, escapes)
    total_is_visits(node.children, counts, trip)
    total_is_visits(node.exits, counts, trip)
    total_is_visits(node.exits, stopped, stops_in(outline, trip))
  }

  prove explains_loops(outline.nodes, counts, stopped, tally.escapes)
}

proof fn history_is_accounted(outline: Outline, history: History, block: Int) {
  require history.is_of(outline.blocks[root], true), 0 <= block < outline.nodes.size
  claim is_accounted(outline, history.runs, block)
  claim history.runs.count(run => is_child(outline, block, run)) == 0

  prove every run in history.runs {
    is_run_in(outline, run) and number(outline, run.name) == root
  }

  prove every run in history.runs { is_accounted(outline, [run], block) } by {
    run_is_accounted(outline, run, block)
  }

  runs_are_accounted(outline, history.runs, block)
}

// The blocks whose stops a trip takes. Those that it starts become negative, which is no block.
spec fn stops_in(outline: Outline, trip: [Int]) -> [Int] {
  trip.map(edge => edge - outline.nodes.size)
}

// The blocks that a run didn't get to the end of, once for each time.
spec fn escapes_of(outline: Outline, runs: [Run]) -> [Int] {
  runs.flat_map(run => escapes_within(outline, run))
}

spec fn escapes_within(outline: Outline, run: Run) -> [Int] {
  (if carries_on(run) { [] } else { [number(outline, run.name)] })
    + run.inner.flat_map(inner => escapes_within(outline, inner))
}

spec fn is_child(outline: Outline, block: Int, run: Run) -> Bool {
  outline.nodes.get(block) is some(node)
    and any child in node.children { child == number(outline, run.name) }
}

// What holds of one block's counts over runs that follow each other, of which only the last can be
// cut short, unless they're runs of the whole tree. They may be inside a run of that block, which
// then isn't counted yet.
spec fn is_accounted(outline: Outline, runs: [Run], block: Int) -> Bool {
  node = outline.nodes.get(block) else return false
  trip = trip_of(outline, runs)
  escapes = escapes_of(outline, runs)
  stops = stops_in(outline, trip)
  starts = trip.count_of(block)
  passes = visits(node.children, trip) - runs.count(run => is_child(outline, block, run))
  is_ending = runs.last() is some(last) and not carries_on(last) and is_child(outline, block, last)
  is_arriving = runs.last() is some(final) and final.leaving == node.name
  cut_short = (if node.kind is :exit(_) { starts } else { stops.count_of(block) })
    + visits(node.children, escapes)
    - one_if(is_ending)
  jumps = visits(node.exits, trip) - visits(node.exits, stops)
  cut_short == escapes.count_of(block) + jumps - one_if(is_arriving)
    and cut_short <= starts
    and (starts > 0 or passes == 0)
    and (node.kind is not :do_while(_) or passes >= starts)
}

proof fn run_is_accounted(outline: Outline, run: Run, block: Int) {
  require is_run_in(outline, run), 0 <= block < outline.nodes.size
  claim is_accounted(outline, [run], block)

  run_fits(outline, run)
  prove every inner in run.inner { is_accounted(outline, [inner], block) } by {
    run_is_accounted(outline, inner, block)
  }

  runs_are_accounted(outline, run.inner, block)
  prove every inner in run.inner { inner.leaving is none or not inner.is_stopped } by {
    run_fits(outline, inner)
  }

  own = number(outline, run.name)
  node = outline.nodes[block]
  rising_has_no_repeats(node.children, own)
  rising_has_no_repeats(node.exits, own)
  prove stops_in(outline, own_stop(outline, run)) == if stops_here(run) { [own] } else { [] }
  prove visits(node.children, own_stop(outline, run)) == 0
    and visits(node.exits, own_stop(outline, run)) == 0
  prove visits(node.exits, [own - outline.nodes.size]) == 0
  prove every inner in run.inner { is_child(outline, block, inner) == (own == block) }
  prove run.inner.count(inner => is_child(outline, block, inner))
    == if own == block { run.inner.size } else { 0 }
  prove node.exits.has(own) == (outline.nodes[own].kind is :exit(target) and target == node.name)
  prove trip_of(outline, [run]) == [own] + trip_of(outline, run.inner) + own_stop(outline, run)
  prove stops_in(outline, trip_of(outline, [run]))
    == [own - outline.nodes.size]
      + stops_in(outline, trip_of(outline, run.inner))
      + stops_in(outline, own_stop(outline, run))
  prove escapes_of(outline, [run])
    == (if carries_on(run) { [] } else { [own] }) + escapes_of(outline, run.inner)

  trip = trip_of(outline, [run])
  inner_trip = trip_of(outline, run.inner)
  prove trip.count_of(block) == one_if(own == block) + inner_trip.count_of(block)
  prove visits(node.children, trip)
    == one_if(is_child(outline, block, run)) + visits(node.children, inner_trip)
  prove visits(node.exits, trip) == one_if(node.exits.has(own)) + visits(node.exits, inner_trip)
  prove stops_in(outline, trip).count_of(block)
    == one_if(own == block and stops_here(run)) + stops_in(outline, inner_trip).count_of(block)
  prove visits(node.exits, stops_in(outline, trip))
    == one_if(node.exits.has(own) and stops_here(run))
      + visits(node.exits, stops_in(outline, inner_trip))
  prove escapes_of(outline, [run]).count_of(block)
    == one_if(own == block and not carries_on(run)) + escapes_of(outline, run.inner).count_of(block)
  prove visits(node.children, escapes_of(outline, [run]))
    == one_if(is_child(outline, block, run) and not carries_on(run))
      + visits(node.children, escapes_of(outline, run.inner))
  prove is_accounted(outline, [run], block) by {
    cases own == block
    cases stops_here(run)
  }
}

proof fn runs_are_accounted(outline: Outline, runs: [Run], block: Int) {
  require 0 <= block < outline.nodes.size
  require every at, run in runs {
    is_accounted(outline, [run], block)
      and (at == runs.size - 1
        or carries_on(run)
        or (run.leaving is none and not is_child(outline, block, run)))
  }

  claim is_accounted(outline, runs, block)

  if runs.last() is some(last) {
    earlier = runs[..runs.size - 1]
    runs_are_accounted(outline, earlier, block)
    prove trip_of(outline, runs) == trip_of(outline, earlier) + trip_of(outline, [last])
    prove stops_in(outline, trip_of(outline, runs))
      == stops_in(outline, trip_of(outline, earlier)) + stops_in(outline, trip_of(outline, [last]))
    prove escapes_of(outline, runs) == escapes_of(outline, earlier) + escapes_of(outline, [last])
    prove runs.count(run => is_child(outline, block, run))
      == earlier.count(run => is_child(outline, block, run))
        + [last].count(run => is_child(outline, block, run))
  }
}

proof fn rising_has_no_repeats(blocks: [Int], block: Int) {
  require is_rising(blocks)
  claim blocks.count_of(block) == one_if(blocks.has(block))

  if blocks.size > 0 { rising_has_no_repeats(blocks[..blocks.size - 1], block) }
}
