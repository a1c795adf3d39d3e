// Asking about a name that isn't in the tree.

import sim
import tasks
import ../fewcounters { Plan, step }

test "a misspelled name doesn't pass for a block with no counter" {
  sim.allow_panics(1)
  plan = Plan.new(step("main"))
  expect plan.has("main") and not plan.has("misspelled")
  expect tasks.isolated(() => plan.counter_on("misspelled")) fails tasks.StopReport { .. }
}
