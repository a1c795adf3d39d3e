// The proof that the root's count, less all the stops, is the number of runs that completed. None
// of this is compiled.

import ../private/outline { Outline, number, root }
import ./control { stop_of }
import ./run_counts { counts_of, history_is_tallied, stops_of }
import ./run_trips { is_run_in, run_fits, trip_of, trip_within }
import ./runs { History, Run, is_stopped_inside }

pub proof fn others_completed(outline: Outline, history: History) {
  require history.is_of(outline.blocks[root], true)
  claim counts_of(outline, history)[root] - stops_of(outline, history).sum() == history.completed()
  claim stops_of(outline, history).sum() == history.runs.count(run => run.is_stopped)

  prove every run in history.runs {
    is_one_run(outline, run) and number(outline, run.name) == root
  } by {
    run_is_one(outline, run)
  }

  runs_add_up(outline, history.runs)
  history_is_tallied(outline, history)
  stops_add_up(outline, trip_of(outline, history.runs), stops_of(outline, history))
}

// How often a trip takes the stops of the first `limit` blocks.
spec fn stops_taken(outline: Outline, trip: [Int], limit: Int) -> Int {
  trip.count(edge => stop_of(outline, root) <= edge < stop_of(outline, limit))
}

// Whether the run starts the root only if it's the root's own, and takes one stop if it's stopped
// and none otherwise.
spec fn is_one_run(outline: Outline, run: Run) -> Bool {
  trip = trip_within(outline, run)
  trip.count_of(root) == Int(number(outline, run.name) == root)
    and stops_taken(outline, trip, outline.nodes.size) == Int(run.is_stopped)
}

proof fn run_is_one(outline: Outline, run: Run) {
  require is_run_in(outline, run)
  claim is_one_run(outline, run)

  run_fits(outline, run)
  prove every inner in run.inner {
    is_one_run(outline, inner) and number(outline, inner.name) != root
  } by {
    run_is_one(outline, inner)
  }

  runs_add_up(outline, run.inner)
  prove run.inner.count(inner => inner.is_stopped) == Int(is_stopped_inside(run)) by {
    if run.inner.size > 0 {
      prove run.inner[..run.inner.size - 1].count(inner => inner.is_stopped) == 0
    }
  }
}

proof fn runs_add_up(outline: Outline, runs: [Run]) {
  require every run in runs { is_one_run(outline, run) }

  spec trip = trip_of(outline, runs)
  claim trip.count_of(root) == runs.count(run => number(outline, run.name) == root)
  claim stops_taken(outline, trip, outline.nodes.size) == runs.count(run => run.is_stopped)

  if runs.size > 0 { runs_add_up(outline, runs[..runs.size - 1]) }
}

proof fn stops_add_up(outline: Outline, trip: [Int], stopped: [Int]) {
  require every block, runs in stopped { runs == trip.count_of(stop_of(outline, block)) }
  claim stopped.sum() == stops_taken(outline, trip, stopped.size)

  if stopped.size > 0 { stops_add_up(outline, trip, stopped[..stopped.size - 1]) }
}
