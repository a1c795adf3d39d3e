// Reports on runs of which some stopped.

import random
import ../fewcounters { Plan, arm, choice, sequence, step, stop }
import ./helpers/answers { counts_in }
import ./helpers/examples { job, leaving_at_once, request, retry, server, watcher }
import ./helpers/plans { report_on }
import ./helpers/trees { TreeSize, measurable_tree, names_in }
import ./models/interpreter { outermost_idle, random_run_or_stop, times_started }

test "a report counts the runs that crashed, and marks where" {
  report =
    report_on(request(), [10, 880, 107], [stop("allow", 1), stop("miss", 2), stop("allow", 2)])
  expect report.completed() == 995 and report.never_reached().is_empty()
  expect report.stopped("allow") == 3 and report.stopped("hit") == 0
  expect "{report}" == """
    1000  request
    1000    auth
     990      allow  [3 stopped]
      10      deny
     987    cache
     880      hit
     107      miss  [2 stopped]
     985    reply
    """
}

test "a block where a run stopped was reached, and what follows it wasn't" {
  report = report_on(request(), [0, 0, 0], [stop("allow", 1)])
  expect counts_in(report, request()) == [1, 1, 1, 0, 0, 0, 0, 0]
  expect report.never_reached() == ["deny", "cache", "reply"] and report.completed() == 0
}

test "a step that crashes every run is only seen if the crashes are given as stops" {
  valid = choice("valid", [arm(9.0, step("save")), arm(1.0, step("skip"))])
  tree = sequence("job", [step("load"), valid])
  expect Plan.new(tree, each(false, true)).report([0, 0]).never_reached() == ["job"]
  expect report_on(tree, [0, 0], [stop("load", 5)]).never_reached() == ["valid"]
}

test "a run can stop at an exit, or in a choice before any arm" {
  report = report_on(request(), [1, 0, 0], [stop("deny", 1), stop("cache", 1)])
  expect counts_in(report, request()) == [2, 2, 1, 1, 1, 0, 0, 0]
  expect report.never_reached() == ["hit", "miss", "reply"] and report.completed() == 0
}

test "a server's loop is counted while it runs" {
  report = report_on(server(), [90, 10], [stop("wait", 1)])
  expect counts_in(report, server()) == [1, 1, 1, 101, 101, 100, 90, 10] and report.completed() == 0
  expect report_on(server(), [90, 10], []) fails :never_entered("serve")
}

test "the stops give the count of an endless loop" {
  report = report_on(watcher(), [4, 70], [stop("poll", 2)])
  expect counts_in(report, watcher()) == [6, 4, 2, 70] and report.completed() == 4
}

test "a run can stop in a loop's test or in its body" {
  scanning = report_on(job(), [5, 40], [stop("scan", 1), stop("row", 1)])
  expect counts_in(scanning, job()) == [5, 5, 40, 3] and scanning.completed() == 3
  expect scanning.stopped("scan") == 1
  expect report_on(retry(), [1, 1], [stop("retry", 1)]).completed() == 0
}

test "a stop of 0 runs is fine where no run can get" {
  expect report_on(leaving_at_once(), [3], [stop("dead", 0), stop("once", 0)]).completed() == 3
}

test "with no stops, every run completed" {
  ordinary = Plan.new(request()).report([10, 880, 110])
  expect ordinary.completed() == 1000 and ordinary.stopped("allow") == 0
  expect "{report_on(request(), [10, 880, 110], [])}" == "{ordinary}"
}

test "with true stops, every count and formula agrees with a counter on each block" (
  seed: u32,
  size: TreeSize,
) {
  var rng = random.new(seed), started = List<Text>(), stopped = List<Text>(), completed = 0
  tree = measurable_tree(size, edit rng, allow_stops: true)
  for _ in 0..rng.below(12) {
    trace = random_run_or_stop(tree, edit rng) else continue
    started += trace.started
    if trace.stopped_at is some(name) { stopped.push(name) } else { completed += 1 }
  }

  plan = Plan.new(tree, allow_stops: true)
  readings = plan.counters().map(name => times_started([name], started))
  report = plan.report(readings, stopped.map(name => stop(name, 1)))
  expect report.never_reached() == outermost_idle(tree, started)
  expect report.completed() == completed
  for name in names_in(tree) {
    expect report.count(name) == times_started([name], started)
    expect report.stopped(name) == stopped.count(each_name => each_name == name)
    expect report.count(name) == match plan.source(name) {
      :counter(counter) => readings[counter]
      :derived(formula) => times_started(formula.plus, started)
        + times_started(formula.plus_stopped, stopped)
        - times_started(formula.minus, started)
        - times_started(formula.minus_stopped, stopped)
      :impossible => 0
    }
  }
}
