// The proof that the counts of completed runs balance, and pass the checks on loops. None of this
// is compiled.

import ./balance {
  is_balanced, one_if, round_trips_balance, tallies, total, total_is_visits, visits,
}
import ./consistency { Escapes, explains_block, explains_loops, parents_ran, passes_loop_tests }
import ./flow { Flow }
import ./flow_proofs { has_every_run }
import ./outline { Outline, is_rising, root }
import ./run_walks { is_run_in, number, run_fits, trip_counts, trip_of }
import ./runs { History, Run }

// What a counter on each block would show.
pub spec fn counts_of(outline: Outline, history: History) -> [Int] {
  outline.nodes.map(node => history.count(node.name))
}

pub spec fn are_possible(outline: Outline, counts: [Int]) -> Bool {
  counts.all(count => count >= 0)
    and parents_ran(outline.nodes, counts)
    and passes_loop_tests(outline.nodes, counts)
}

pub proof fn history_is_possible(flow: Flow, outline: Outline, history: History) {
  require has_every_run(flow, outline), flow.edges.size == outline.nodes.size
  require history.is_of(outline.blocks[root])

  spec counts = counts_of(outline, history)
  claim is_balanced(flow, counts)
  claim are_possible(outline, counts)

  trip = trip_of(outline, history.runs)
  prove every block, count in counts { count == trip.count_of(block) } by {
    trip_counts(outline, history.runs, block)
  }

  prove counts == tallies(flow, trip)
  prove is_balanced(flow, counts) by {
    unfold has_every_run(flow, outline)
    round_trips_balance(flow, trip)
  }

  tally = Escapes { escapes: tallies(flow, escapes_of(outline, history.runs)) }
  prove every block, node in outline.nodes {
    explains_block(block, node, counts, tally.escapes)
      and (counts[block] > 0 or total(node.children, counts) == 0)
  } by {
    history_is_accounted(outline, history, block)
    total_is_visits(node.children, tally.escapes, escapes_of(outline, history.runs))
    total_is_visits(node.children, counts, trip)
    total_is_visits(node.exits, counts, trip)
  }

  prove explains_loops(outline.nodes, counts, tally.escapes)
  prove every block, node in outline.nodes {
    if node.parent is some(parent) {
      counts[block] <= total(outline.nodes[parent].children, counts)
    }
  } by {
    if node.parent is some(parent) {
      is_part_of_total(outline.nodes[parent].children, counts, block)
    }
  }
}

pub proof fn totals_by_name(outline: Outline, history: History, blocks: [Int]) {
  require every block in blocks { 0 <= block < outline.nodes.size }
  claim total(blocks, counts_of(outline, history))
    == outline.names(blocks).sum(name => history.count(name))

  if blocks.size > 0 { totals_by_name(outline, history, blocks[..blocks.size - 1]) }
}

proof fn is_part_of_total(blocks: [Int], counts: [Int], block: Int) {
  require every count in counts { count >= 0 }
  claim total(blocks, counts) >= if blocks.has(block) { counts.get(block) else 0 } else { 0 }

  if blocks.size > 0 { is_part_of_total(blocks[..blocks.size - 1], counts, block) }
}

proof fn history_is_accounted(outline: Outline, history: History, block: Int) {
  require history.is_of(outline.blocks[root]), 0 <= block < outline.nodes.size
  claim is_accounted(outline, history.runs, block)
  claim history.runs.count(run => is_child(outline, block, run)) == 0

  prove every run in history.runs {
    is_run_in(outline, run) and number(outline, run.name) == root
  } by {
    unfold is_run_in(outline, run)
  }

  prove every run in history.runs { is_accounted(outline, [run], block) } by {
    run_is_accounted(outline, run, block)
  }

  runs_are_accounted(outline, history.runs, block)
}

// The blocks that an exit left for one further out, once for each time.
spec fn escapes_of(outline: Outline, runs: [Run]) -> [Int] {
  runs.flat_map(run => escapes_within(outline, run))
}

spec fn escapes_within(outline: Outline, run: Run) -> [Int] {
  (if run.leaving is none { [] } else { [number(outline, run.name)] })
    + run.inner.flat_map(inner => escapes_within(outline, inner))
}

spec fn is_child(outline: Outline, block: Int, run: Run) -> Bool {
  outline.nodes.get(block) is some(node)
    and any child in node.children { child == number(outline, run.name) }
}

// What holds of one block's counts over runs that follow each other, of which only the last can be
// cut short. They may be inside a run of that block, which then isn't counted yet.
spec fn is_accounted(outline: Outline, runs: [Run], block: Int) -> Bool {
  node = outline.nodes.get(block) else return false
  trip = trip_of(outline, runs)
  escapes = escapes_of(outline, runs)
  starts = trip.count_of(block)
  passes = visits(node.children, trip) - runs.count(run => is_child(outline, block, run))
  is_ending =
    runs.last() is some(last) and last.leaving is not none and is_child(outline, block, last)
  is_arriving = runs.last() is some(final) and final.leaving == node.name
  cut_short = (if node.kind is :exit(_) { starts } else { 0 })
    + visits(node.children, escapes)
    - one_if(is_ending)
  cut_short == escapes.count_of(block) + visits(node.exits, trip) - one_if(is_arriving)
    and cut_short <= starts
    and (starts > 0 or passes == 0)
    and (node.kind is not :do_while(_) or passes >= starts)
}

proof fn run_is_accounted(outline: Outline, run: Run, block: Int) {
  require is_run_in(outline, run), 0 <= block < outline.nodes.size
  claim is_accounted(outline, [run], block)

  run_fits(outline, run)
  prove every inner in run.inner { is_accounted(outline, [inner], block) } by {
    run_is_accounted(outline, inner, block)
  }

  runs_are_accounted(outline, run.inner, block)

  own = number(outline, run.name)
  node = outline.nodes[block]
  is_listed_once(node.children, own)
  is_listed_once(node.exits, own)
  prove every inner in run.inner { is_child(outline, block, inner) == (own == block) }
  prove run.inner.count(inner => is_child(outline, block, inner))
    == if own == block { run.inner.size } else { 0 }
  prove node.exits.has(own) == (outline.nodes[own].kind is :exit(target) and target == node.name)
  prove trip_of(outline, [run]) == [own] + trip_of(outline, run.inner)
  prove escapes_of(outline, [run])
    == (if run.leaving is none { [] } else { [own] }) + escapes_of(outline, run.inner)
}

proof fn runs_are_accounted(outline: Outline, runs: [Run], block: Int) {
  require 0 <= block < outline.nodes.size
  require every at, run in runs {
    is_accounted(outline, [run], block) and (run.leaving is none or at == runs.size - 1)
  }

  claim is_accounted(outline, runs, block)

  if runs.last() is some(last) {
    earlier = runs[..runs.size - 1]
    runs_are_accounted(outline, earlier, block)
    prove trip_of(outline, runs) == trip_of(outline, earlier) + trip_of(outline, [last])
    prove escapes_of(outline, runs) == escapes_of(outline, earlier) + escapes_of(outline, [last])
  }
}

proof fn is_listed_once(blocks: [Int], block: Int) {
  require is_rising(blocks)
  claim blocks.count_of(block) == one_if(blocks.has(block))

  if blocks.size > 0 { is_listed_once(blocks[..blocks.size - 1], block) }
}
