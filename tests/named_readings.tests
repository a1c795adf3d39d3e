// Readings that carry the names of their counters' blocks.

import random { Rng }
import ../fewcounters { Block, Plan, Report, arm, choice, sequence, step, stop, Stop }
import ./interpreter { random_run_or_stop }
import ./report { times_started }
import ./trees { TreeSize, names_in, random_tree }

// The weights of "a" and "c" are given, and the others are 1.
fn two_choices(a_weight: F64, c_weight: F64) -> Block {
  sequence("flow", [
    choice("first", [arm(a_weight, step("a")), arm(1.0, step("b"))]),
    choice("second", [arm(c_weight, step("c")), arm(1.0, step("d"))]),
  ])
}

fn flow() -> Block { two_choices(9.0, 2.0) }
fn retuned() -> Block { two_choices(2.0, 9.0) }

// A plan can't be told the names yet, so they're dropped.
fn report_named(plan: Plan, saved: [(Text, Int)], stops: [Stop] = []) -> Report {
  plan.report(saved.map(((_, count)) => count), stops)
}

test "saved readings are rejected once a changed guess has moved the counters" {
  expect Plan.new(flow()).counters() == ["b", "c", "d"]
  expect Plan.new(retuned()).counters() == ["a", "b", "d"]

  saved: List<(Text, Int)> = [("b", 10), ("c", 70), ("d", 30)]
  report = report_named(Plan.new(flow()), saved)
  expect report.completed() == 100 and report.count("a") == 90
  expect report_named(Plan.new(retuned()), saved) fails _
}

fn random_plan(tree: Block, allow_stops: Bool, edit rng: Rng) -> Plan {
  costs = Map.of(names_in(tree), name => (name, rng.float()))
  Plan.from_expected(tree, name => costs[name], allow_stops)
}

test "true readings are rejected or give the true counts, whichever plan they were taken under" (
  seed: u32,
  size: TreeSize,
) {
  var rng = random.new(seed)
  tree = random_tree(size, edit rng)
  for _ in 0..10 {
    traces = List
      .filled_by(rng.below(8), _ => random_run_or_stop(tree, edit rng))
      .filter_map(trace => trace)
    started = traces.flat_map(trace => trace.started)
    stops = traces.filter_map(trace => trace.stopped_at).map(name => stop(name, 1))
    taken_under = random_plan(tree, stops.size > 0 or rng.chance(0.5), edit rng)
    var saved = taken_under.counters().map(name => (name, times_started([name], started)))
    rng.shuffle(edit saved)

    plan = random_plan(tree, rng.chance(0.5), edit rng)
    report = report_named(plan, saved, stops) catch _ { continue }
    expect report.completed() == traces.size - stops.size
    for name in names_in(tree) { expect report.count(name) == times_started([name], started) }
  }
}
