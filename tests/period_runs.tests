// Periods of random runs, some of which are under way at either report.

import random { Rng }
import ../fewcounters { Block, Period, Report }
import ./helpers/answers { check_same_shape }
import ./helpers/plans { random_plan, true_readings, true_stops }
import ./helpers/trees { TreeSize, measurable_tree, names_in }
import ./models/interpreter { Trace, outermost_idle, run_for, times_listed }

// A true report on these runs. Its plan has random counters, and may be an ordinary one if they
// all completed and the tree has no endless loop.
fn true_report(tree: Block, traces: [Trace], edit rng: Rng) -> Report {
  stops = true_stops(traces)
  plan = random_plan(tree, stops.size > 0 or rng.chance(0.5), edit rng)
  plan.report(true_readings(plan, traces), stops)
}

test "a period shows just what happened between two true reports" (seed: u32, size: TreeSize) {
  var rng = random.new(seed)
  tree = measurable_tree(size, edit rng, allow_stops: true)
  for _ in 0..10 {
    var earlier = List<Trace>(), later = List<Trace>(), started = List<Text>(), completed = 0
    for _ in 0..rng.below(5) {
      dice_seed = rng.below(1_000_000)
      var dice = random.new(dice_seed), same_dice = random.new(dice_seed)
      patience = rng.below(1 + rng.below(20))
      before = run_for(tree, patience, edit dice) else continue
      after = run_for(tree, patience + rng.below(1 + rng.below(20)), edit same_dice) else continue

      had_begun = rng.chance(0.7)
      had_completed = had_begun and before.stopped_at is none
      if had_begun { earlier.push(before) }
      later.push(after)
      started.extend(after.started[if had_begun { before.started.size } else { 0 }..])
      if after.stopped_at is none and not had_completed { completed += 1 }
    }

    first = true_report(tree, earlier, edit rng)
    second = true_report(tree, later, edit rng)
    period = Period.between(first, second)
    for name in names_in(tree) { expect period.count(name) == times_listed([name], started) }
    expect period.completed() == completed
    expect period.never_reached() == outermost_idle(tree, started)
    check_same_shape(period.tree(), tree, name => times_listed([name], started))

    if names_in(tree).first_where(name => started.has(name)) is some(risen) {
      expect Period.between(second, first) fails :count_fell(name) and name == risen
    } else if completed > 0 {
      expect Period.between(second, first) fails :completed_fell(name) and name == tree.name
    }
  }
}
