// Readings that carry the names of their counters' blocks.

import ../fewcounters { Block, Plan, Report, arm, choice, sequence, step }

// The weights of "a" and "c" are given, and the others are 1.
fn two_choices(a_weight: F64, c_weight: F64) -> Block {
  sequence("flow", [
    choice("first", [arm(a_weight, step("a")), arm(1.0, step("b"))]),
    choice("second", [arm(c_weight, step("c")), arm(1.0, step("d"))]),
  ])
}

fn flow() -> Block { two_choices(9.0, 2.0) }
fn retuned() -> Block { two_choices(2.0, 9.0) }

// A plan can't be told the names yet, so they're dropped.
fn report_named(plan: Plan, saved: [(Text, Int)]) -> Report {
  plan.report(saved.map(((_, count)) => count))
}

test "saved readings are rejected once a changed guess has moved the counters" {
  expect Plan.new(flow()).counters() == ["b", "c", "d"]
  expect Plan.new(retuned()).counters() == ["a", "b", "d"]

  saved: List<(Text, Int)> = [("b", 10), ("c", 70), ("d", 30)]
  report = report_named(Plan.new(flow()), saved)
  expect report.completed() == 100 and report.count("a") == 90
  expect report_named(Plan.new(retuned()), saved) fails _
}
