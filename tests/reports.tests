// The counts that true readings and stops give.

import random
import ../fewcounters { Plan, arm, choice, exit, sequence, step, stop }
import ./helpers/answers { counts_in }
import ./helpers/examples { job, leaving_at_once, request, retry, search, server, watcher }
import ./helpers/plans { counting, report_on, true_readings, true_stops }
import ./helpers/trees { TreeSize, measurable_tree, names_in }
import ./models/interpreter { outermost_idle, random_runs, times_listed }

test "readings become a count for every block" {
  report = counting(search(), ["search", "skip", "found"]).report([10, 50, 7])
  expect names_in(search()).map(name => report.count(name)) == [10, 10, 57, 50, 7, 3]
  expect report.never_reached().is_empty()
  expect report.has("scan") and not report.has("scam")
}

test "a report can correct the guesses for the next plan" {
  tree = sequence("main", [
    choice("auth", [arm(1.0, step("allow")), arm(1.0, exit("deny", "main"))]),
    choice("size", [arm(1.0, step("small")), arm(1.0, step("large"))]),
    choice("cache", [arm(9.0, step("hit")), arm(1.0, step("miss"))]),
  ])

  guessed = Plan.new(tree)
  expect guessed.counters() == ["deny", "small", "large", "miss"]

  last_report = guessed.report([5, 50, 50, 98])
  corrected = Plan.from_expected(tree, name => F64(last_report.count(name)))
  expect corrected.counters() == ["deny", "small", "large", "hit"]
}

test "a report counts the runs that crashed, and marks where" {
  report =
    report_on(request(), [10, 880, 107], [stop("allow", 1), stop("miss", 2), stop("allow", 2)])
  expect report.completed() == 995 and report.never_reached().is_empty()
  expect report.stopped("allow") == 3 and report.stopped("hit") == 0
  expect "{report}" == """
    1000  request
    1000    auth
     990      allow  [3 stopped]
      10      deny
     987    cache
     880      hit
     107      miss  [2 stopped]
     985    reply
    """
}

test "a run can stop at an exit, or in a choice before any arm" {
  report = report_on(request(), [1, 0, 0], [stop("deny", 1), stop("cache", 1)])
  expect counts_in(report, request()) == [2, 2, 1, 1, 1, 0, 0, 0]
  expect report.never_reached() == ["hit", "miss", "reply"] and report.completed() == 0
}

test "a server's loop is counted while it runs" {
  report = report_on(server(), [90, 10], [stop("wait", 1)])
  expect counts_in(report, server()) == [1, 1, 1, 101, 101, 100, 90, 10] and report.completed() == 0
  expect report_on(server(), [90, 10], []) fails :never_entered("serve")
}

test "the stops give the count of an endless loop" {
  report = report_on(watcher(), [4, 70], [stop("poll", 2)])
  expect counts_in(report, watcher()) == [6, 4, 2, 70] and report.completed() == 4
}

test "a run can stop in a loop's test or in its body" {
  scanning = report_on(job(), [5, 40], [stop("scan", 1), stop("row", 1)])
  expect counts_in(scanning, job()) == [5, 5, 40, 3] and scanning.completed() == 3
  expect scanning.stopped("scan") == 1
  expect report_on(retry(), [1, 1], [stop("retry", 1)]).completed() == 0
}

test "a stop of 0 runs is fine where no run can get" {
  expect report_on(leaving_at_once(), [3], [stop("dead", 0), stop("once", 0)]).completed() == 3
}

test "with no stops, every run completed" {
  ordinary = Plan.new(request()).report([10, 880, 110])
  expect ordinary.completed() == 1000 and ordinary.stopped("allow") == 0
  expect "{report_on(request(), [10, 880, 110], [])}" == "{ordinary}"
}

test "with or without stops, every count and formula agrees with a counter on each block" (
  seed: u32,
  size: TreeSize,
) {
  var rng = random.new(seed)
  allow_stops = each(false, true)
  tree = measurable_tree(size, edit rng, allow_stops: allow_stops)
  traces = random_runs(tree, rng.below(12), allow_stops, edit rng)
  started = traces.flat_map(trace => trace.started)
  stopped = traces.filter_map(trace => trace.stopped_at)

  plan = Plan.new(tree, allow_stops)
  var readings = List.filled(plan.counters().size, 0)
  for name in started {
    if plan.counter_on(name) is some(counter) { readings[counter] += 1 }
  }

  expect readings == true_readings(plan, traces)

  report = plan.report(readings, true_stops(traces))
  expect report.never_reached() == outermost_idle(tree, started)
  expect report.completed() == traces.size - stopped.size
  for name in names_in(tree) {
    expect report.count(name) == times_listed([name], started)
    expect report.stopped(name) == times_listed([name], stopped)
    expect report.count(name) == match plan.source(name) {
      :counter(counter) => readings[counter]
      :derived(formula) => times_listed(formula.plus, started)
        + times_listed(formula.plus_stopped, stopped)
        - times_listed(formula.minus, started)
        - times_listed(formula.minus_stopped, stopped)
      :impossible => 0
    }
  }
}
