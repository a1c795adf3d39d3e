// Counts how often every block of a program tree runs, with counters on only a few of them.

pub module

part src/tree, src/plan, src/stops, src/report, src/readings, src/period, src/annotated
part src/plan_proofs, src/unreached_proofs

import ./src/balance { Unbounded, and_stops, source_of, stop_edges, total }
import ./src/completions { others_completed }
import ./src/consistency
import ./src/estimate
import ./src/flow { Flow, stopping_point }
import ./src/flow_proofs { has_every_run }
import ./src/growth { nothing_falls }
import ./src/independence { counter_is_needed, has_no_other_rules, is_irreplaceable }
import ./src/matching { is_same_program }
import ./src/outline { Outline, encloses, is_rising, parent_of, root }
import ./src/placement
import ./src/run_counts {
  are_possible, counts_of, edge_counts_of, history_balances, history_is_possible, stops_of,
}
import ./src/run_walks { number }
import ./src/runs { History, can_start, cannot_be_deduced }
import ./src/solver { Equation, Solver, is_known }
import ./src/starts { has_every_start, marks_every_start }
