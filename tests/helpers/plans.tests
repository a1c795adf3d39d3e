// Makes plans and reports for the tests.

import random { Rng }
import ../../fewcounters { Block, Plan, Report, Stop, stop }
import ./examples { request }
import ./trees { names_in }
import ../models/interpreter { Trace, times_listed }
import ../models/reach { loop_fault }

// A plan that has counters on just these blocks, which are in the order that they're written.
pub fn counting(tree: Block, blocks: [Text], allow_stops: Bool = false) -> Plan {
  plan = Plan.from_expected(tree, name => if blocks.has(name) { 0.0 } else { 1.0 }, allow_stops)
  expect plan.counters() == blocks
  plan
}

// A plan with random counters. It allows stops if it's told to, or if the tree needs them.
pub fn random_plan(tree: Block, allow_stops: Bool, edit rng: Rng) -> Plan {
  costs = Map.of(names_in(tree), name => (name, rng.float()))
  Plan.from_expected(tree, name => costs[name], allow_stops or loop_fault(tree, false) is not none)
}

// The report of a plan that allows stops.
pub fn report_on(tree: Block, readings: [Int], stops: [Stop]) -> Report {
  Plan.new(tree, allow_stops: true).report(readings, stops)
}

// An ordinary plan's report on `request`. The readings are of "deny", "hit" and "miss".
pub fn requests(readings: [Int]) -> Report { Plan.new(request()).report(readings) }

// What the plan's counters would show after these runs.
pub fn true_readings(plan: Plan, traces: [Trace]) -> List<Int> {
  started = traces.flat_map(trace => trace.started)
  plan.counters().map(name => times_listed([name], started))
}

// A stop for each of these runs that didn't complete.
pub fn true_stops(traces: [Trace]) -> List<Stop> {
  traces.filter_map(trace => trace.stopped_at).map(name => stop(name, 1))
}
