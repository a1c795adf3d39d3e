// Counts how often every block of a program tree runs, with counters on only a few of them.

pub module

part src/public/tree
part src/public/plan
part src/public/stops
part src/public/report
part src/public/readings
part src/public/period
part src/public/annotated
part src/public/printing
part src/proof/sources

import big { Integer }
import ./src/private/consistency
import ./src/private/endless
import ./src/private/estimate
import ./src/private/flow { Flow, block_of, is_stop, stopping_point }
import ./src/private/outline { Outline, number, root }
import ./src/private/placement
import ./src/private/solver { Equation, Solver, is_known, values_of }
import ./src/private/unreached { ran, unreached_parts }
import ./src/proof/annotating { are_waiting, children_come_first }
import ./src/proof/balance { Unbounded, and_stops, source_of, stop_edges, total }
import ./src/proof/completions { others_completed }
import ./src/proof/control { stop_of }
import ./src/proof/growth { nothing_falls }
import ./src/proof/independence { counter_is_needed, has_no_other_rules, is_irreplaceable }
import ./src/proof/matching { is_same_program }
import ./src/proof/outermost { is_in_unreached_part, own_count_decides, parts_are_exact }
import ./src/proof/reachability { has_every_start }
import ./src/proof/round_trips { has_every_run }
import ./src/proof/run_counts {
  are_possible, counts_of, edge_counts_of, history_balances, history_is_possible, stops_of,
}
import ./src/proof/runs { History, can_start, cannot_be_deduced }
