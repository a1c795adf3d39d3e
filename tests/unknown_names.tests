// Asking about a name that isn't in the tree.

import sim
import tasks
import ../fewcounters { Period, Plan, step }

test "a misspelled name doesn't pass for a block with no counter" {
  sim.allow_panics(1)
  plan = Plan.new(step("main"))
  expect plan.has("main") and not plan.has("misspelled")
  expect tasks.isolated(() => plan.counter_on("misspelled")) fails tasks.StopReport { .. }
}

test "asking a plan, a report or a period about a name that isn't in the tree panics" {
  sim.allow_panics(4)
  plan = Plan.new(step("main"))
  report = plan.report([1])
  period = Period.between(report, report)
  expect not plan.has("Main") and not report.has("Main") and not period.has("Main")
  expect tasks.isolated(() => copy plan.source("Main")) fails tasks.StopReport { .. }
  expect tasks.isolated(() => report.count("Main")) fails tasks.StopReport { .. }
  expect tasks.isolated(() => report.stopped("Main")) fails tasks.StopReport { .. }
  expect tasks.isolated(() => period.count("Main")) fails tasks.StopReport { .. }
}
