// Readings that carry the names of their counters' blocks.

import json { Json }
import random
import ../fewcounters { Plan, Reading, arm, choice, exit, reading, sequence, step, stop }
import ./helpers/answers { verdict }
import ./helpers/examples { flow, retuned, server }
import ./helpers/plans { counting, random_plan, true_stops }
import ./helpers/trees { TreeSize, measurable_tree, names_in }
import ./models/interpreter { random_runs, times_listed }

// The readings of `flow` after 100 runs, of which 90 went through "a".
fn saved() -> List<Reading> { [reading("d", 30), reading("b", 10), reading("c", 70)] }

test "saved readings are rejected once a changed guess has moved the counters" {
  expect Plan.new(flow()).counters() == ["b", "c", "d"]
  expect Plan.new(retuned()).counters() == ["a", "b", "d"]

  report = Plan.new(flow()).report_named(saved())
  expect report.completed() == 100 and report.count("a") == 90
  expect Plan.new(retuned()).report_named(saved()) fails :not_a_counter("c")
}

test "bare readings aren't checked against the plan that they were taken under" {
  expect Plan.new(retuned()).report([10, 70, 30]).completed() == 80
}

data Saved { readings: List<Reading> }

Saved is Json

test "the saved names bring their counters back" {
  loaded = json.decode<Saved>(json.encode(Saved { readings: saved() }))
  plan = counting(retuned(), loaded.readings.map(given => given.name).sorted())
  report = plan.report_named(loaded.readings)
  expect plan.counters() == ["b", "c", "d"]
  expect report.completed() == 100 and report.count("a") == 90
}

test "a server's saved names bring its counters back, and go with its stop" {
  plan = counting(server(), ["get", "put"], allow_stops: true)
  report = plan.report_named([reading("put", 10), reading("get", 90)], [stop("kind", 1)])
  expect ["main", "turn", "wait", "kind"].map(name => report.count(name)) == [1, 101, 101, 101]
  expect report.completed() == 0 and report.never_reached().is_empty()
}

test "names don't show that the program was edited, if its counters stay the same" {
  edited = sequence("flow", [
    choice("first", [arm(9.0, step("a")), arm(1.0, exit("b", "flow"))]),
    choice("second", [arm(2.0, step("c")), arm(1.0, step("d"))]),
  ])

  plan = Plan.new(edited)
  report = plan.report_named([reading("b", 10), reading("c", 70), reading("d", 30)])
  expect plan.counters() == ["b", "c", "d"]
  expect report.completed() == 110 and report.count("a") == 100
}

test "the first repeated or foreign name is given, and failing that the first that's missing" {
  (b, c, d) = (reading("b", 10), reading("c", 70), reading("d", 30))
  (readings, message): (List<Reading>, Str) = each(
    ([d, b], `there's no reading for the counter on "c"`),
    ([b, c, b, d], `there's more than one reading for "b"`),
    ([b, reading("z", 1), b], `there's a reading for "z", but the plan has no counter on it`),
    ([], `there's no reading for the counter on "b"`),
    ([d, c, reading("b", -1)], `the readings imply a count of -1 for "b"`),
  )

  expect verdict(() => Plan.new(flow()).report_named(readings)) == message
}

test "a fault in the names comes after a bad stop, and before any in the counts" {
  plan = Plan.new(flow(), allow_stops: true)
  expect verdict(() => plan.report_named([reading("b", 10)], [stop("cc", 1)]))
    == `there's a stop at "cc", but no block has that name`
  expect Plan.new(flow()).report_named([], [stop("c", 0)]) fails :stops_not_allowed("c")

  most = stop("c", Int.max_value())
  expect verdict(() => plan.report_named([reading("b", -1)], [most, most]))
    == `there's no reading for the counter on "c"`
}

test "named readings go with stops" {
  readings = [reading("c", 70), reading("d", 30), reading("b", 10)]
  report = Plan.new(flow(), allow_stops: true).report_named(readings, [stop("c", 2)])
  expect report.count("flow") == 100 and report.completed() == 98
}

test "true readings are rejected or give the true counts, whichever plan they were taken under" (
  seed: u32,
  size: TreeSize,
) {
  var rng = random.new(seed)
  tree = measurable_tree(size, edit rng, allow_stops: true)
  for _ in 0..10 {
    traces = random_runs(tree, rng.below(8), true, edit rng)
    started = traces.flat_map(trace => trace.started)
    stops = true_stops(traces)
    taken_under = random_plan(tree, stops.size > 0 or rng.chance(0.5), edit rng)
    var readings = taken_under.counters().map(name => reading(name, times_listed([name], started)))
    rng.shuffle(edit readings)

    plan = random_plan(tree, rng.chance(0.5), edit rng)
    report = plan.report_named(readings, stops) catch _ { continue }
    expect report.completed() == traces.size - stops.size
    for name in names_in(tree) { expect report.count(name) == times_listed([name], started) }
  }
}

test "the names of any plan's counters bring just those counters back" (seed: u32, size: TreeSize) {
  var rng = random.new(seed)
  allow_stops = rng.chance(0.5)
  tree = measurable_tree(size, edit rng, allow_stops: allow_stops)
  counters = random_plan(tree, allow_stops, edit rng).counters()
  expect counting(tree, counters, allow_stops).counters() == counters
}
