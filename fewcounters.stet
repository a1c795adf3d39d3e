// Counts how often every block of a program tree runs, with counters on only a few of them.

pub module

part src/tree, src/plan, src/report, src/annotated, src/unreached_proofs

import ./src/balance { is_round_trip, round_trips_balance, tallies }
import ./src/consistency
import ./src/estimate
import ./src/flow { Flow }
import ./src/outline { Outline }
import ./src/placement
import ./src/solver { Solver }
