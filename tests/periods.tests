// The period between two reports.

import random { Rng }
import ../fewcounters { Block, Period, Report, stop }
import ./helpers/answers { check_same_shape, counts_in }
import ./helpers/examples { request, server }
import ./helpers/plans { random_plan, report_on, requests, true_readings, true_stops }
import ./helpers/trees { TreeSize, measurable_tree, names_in }
import ./models/interpreter { Trace, outermost_idle, run_for, times_listed }

test "a period's counts are the later ones less the earlier" {
  period = Period.between(requests([10, 880, 110]), requests([10, 1330, 160]))
  expect counts_in(period, request()) == [500, 500, 500, 0, 500, 450, 50, 500]
  expect period.completed() == 500 and period.never_reached() == ["deny"]
  expect period.has("deny") and not period.has("delay")
  expect "{period}" == """
    500  request
    500    auth
    500      allow
      0      deny  [never reached]
    500    cache
    450      hit
     50      miss
    500    reply
    """
}

test "if every run in a period took an exit, what follows it was never reached" {
  period = Period.between(requests([10, 880, 110]), requests([13, 880, 110]))
  expect counts_in(period, request()) == [3, 3, 0, 3, 0, 0, 0, 0] and period.completed() == 3
  expect period.never_reached() == ["allow", "cache", "reply"]
}

test "nothing ran between a report and itself" {
  period = Period.between(requests([10, 880, 110]), requests([10, 880, 110]))
  expect counts_in(period, request()) == [0, 0, 0, 0, 0, 0, 0, 0] and period.completed() == 0
  expect period.never_reached() == ["request"]
}

test "the period since counting began looks just like the later report" {
  later = requests(each([10, 880, 110], [3, 0, 0]))
  period = Period.between(requests([0, 0, 0]), later)
  expect "{period}" == "{later}" and period.tree() == later.tree()
}

test "runs that had stopped can complete in a period" {
  earlier = report_on(request(), [10, 880, 107], [stop("allow", 3), stop("miss", 2)])
  period = Period.between(earlier, report_on(request(), [12, 970, 117], [stop("allow", 1)]))
  expect counts_in(period, request()) == [100, 100, 98, 2, 100, 90, 10, 102]
  expect period.completed() == 104 and period.never_reached().is_empty()
  expect "{period}" == """
    100  request
    100    auth
     98      allow
      2      deny
    100    cache
     90      hit
     10      miss
    102    reply
    """
}

test "a period can hold the largest count" {
  period = Period.between(requests([0, 0, 0]), requests([0, Int.max_value(), 0]))
  expect period.count("hit") == Int.max_value() and period.completed() == Int.max_value()
}

test "a server that began before the period isn't listed as never reached" {
  earlier = report_on(server(), [90, 10], [stop("wait", 1)])
  period = Period.between(earlier, report_on(server(), [140, 10], [stop("wait", 1)]))
  expect counts_in(period, server()) == [0, 0, 0, 50, 50, 50, 50, 0]
  expect period.never_reached() == ["boot", "put"]
  expect "{period}" == """
     0  main
     0    boot  [never reached]
     0    serve
    50      turn
    50        wait
    50        kind
    50          get
     0          put  [never reached]
    """
}

test "a block whose count didn't rise is looked into, even inside one whose count did" {
  // The run that was choosing in "cache" has a hit, and a new one is denied.
  earlier = report_on(request(), [0, 0, 0], [stop("cache", 1)])
  period = Period.between(earlier, requests([1, 1, 0]))
  expect counts_in(period, request()) == [1, 1, 0, 1, 0, 1, 0, 1]
  expect period.never_reached() == ["allow", "miss"]
}

test "a run that only finishes starts nothing" {
  period = Period.between(report_on(request(), [0, 5, 0], [stop("reply", 1)]), requests([0, 5, 0]))
  expect period.completed() == 1 and period.never_reached() == ["request"]
}

// A true report on these runs. Its plan has random counters, and may be an ordinary one if they
// all completed and the tree has no endless loop.
fn true_report(tree: Block, traces: [Trace], edit rng: Rng) -> Report {
  stops = true_stops(traces)
  plan = random_plan(tree, stops.size > 0 or rng.chance(0.5), edit rng)
  plan.report(true_readings(plan, traces), stops)
}

test "a period shows just what happened between two true reports" (seed: u32, size: TreeSize) {
  var rng = random.new(seed)
  tree = measurable_tree(size, edit rng, allow_stops: true)
  for _ in 0..10 {
    var earlier = List<Trace>(), later = List<Trace>(), started = List<Text>(), completed = 0
    for _ in 0..rng.below(5) {
      dice_seed = rng.below(1_000_000)
      var dice = random.new(dice_seed), same_dice = random.new(dice_seed)
      patience = rng.below(1 + rng.below(20))
      before = run_for(tree, patience, edit dice) else continue
      after = run_for(tree, patience + rng.below(1 + rng.below(20)), edit same_dice) else continue

      had_begun = rng.chance(0.7)
      had_completed = had_begun and before.stopped_at is none
      if had_begun { earlier.push(before) }
      later.push(after)
      started.extend(after.started[if had_begun { before.started.size } else { 0 }..])
      if after.stopped_at is none and not had_completed { completed += 1 }
    }

    first = true_report(tree, earlier, edit rng)
    second = true_report(tree, later, edit rng)
    period = Period.between(first, second)
    for name in names_in(tree) { expect period.count(name) == times_listed([name], started) }
    expect period.completed() == completed
    expect period.never_reached() == outermost_idle(tree, started)
    check_same_shape(period.tree(), tree, name => times_listed([name], started))

    if names_in(tree).first_where(name => started.has(name)) is some(risen) {
      expect Period.between(second, first) fails :count_fell(name) and name == risen
    } else if completed > 0 {
      expect Period.between(second, first) fails :completed_fell(name) and name == tree.name
    }
  }
}
