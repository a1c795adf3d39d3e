// The trees that a plan and a report give.

import random
import ../fewcounters { Plan }
import ./helpers/answers { check_same_shape }
import ./helpers/plans { true_readings }
import ./helpers/trees { TreeSize, measurable_tree }
import ./models/interpreter { random_runs }

test "an annotated tree is the user's own, with the right note on each block" (
  seed: u32,
  size: TreeSize,
) {
  var rng = random.new(seed)
  allow_stops = each(false, true)
  tree = measurable_tree(size, edit rng, allow_stops: allow_stops)
  plan = Plan.new(tree, allow_stops)
  check_same_shape(plan.tree(), tree, name => plan.source(name))

  report = plan.report(true_readings(plan, random_runs(tree, 1, false, edit rng)))
  check_same_shape(report.tree(), tree, name => report.count(name))
}
