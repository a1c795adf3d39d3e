// Stops that no runs could have given, and what a user is told about them.

import random
import ../fewcounters { Plan, Stop, arm, choice, exit, sequence, step, stop, while_loop }
import ./helpers/answers { verdict }
import ./helpers/examples { job, leaving_at_once, request, retry, server }
import ./helpers/plans { report_on }
import ./helpers/trees { TreeSize, measurable_tree, names_in }

const most = Int.max_value()

test "each fault in the stops has a message that names its block" {
  (stops, message): (List<Stop>, Str) = each(
    (
      [stop("miss", 2)],
      `the readings and stops imply that "miss" was stopped or left more often than entered`,
    ),
    ([stop("hit", 5)], "accepted"),
    ([stop("alow", 1)], `there's a stop at "alow", but no block has that name`),
    (
      [stop("request", 0)],
      `no run stops at "request", since it's a sequence or a loop with no test`,
    ),
    ([stop("hit", 2), stop("hit", -1)], `-1 runs can't have stopped at "hit"`),
    (
      [stop("allow", most), stop("allow", 1)],
      `the stops at "allow" add up to more than an Int holds`,
    ),
    ([stop("allow", most)], `the readings imply a count for "request" that's too large for an Int`),
  )

  expect verdict(() => report_on(request(), [0, 5, 1], stops)) == message
}

test "no run stops at a loop with no test" {
  expect report_on(server(), [0, 0], [stop("serve", 1)]) fails :cannot_stop("serve")
}

test "the first bad stop is named, before any fault in the readings" {
  readings: List<Int> = each([0, 5, 1], [0, -5, 1], [])
  expect report_on(request(), readings, [
    stop("miss", 9),
    stop("hit", -1),
    stop("alow", 1),
  ]) fails :negative_stop("hit", -1)
  expect report_on(request(), readings, [stop("alow", 1), stop("hit", -1)]) fails :unknown_stop(
    "alow"
  )
}

test "a wrong number of readings is named first, then a negative count, then too large a stop" {
  plan = Plan.new(leaving_at_once(), allow_stops: true)
  stops = [stop("dead", 1), stop("leave", most), stop("leave", 1)]
  expect plan.counters() == ["main"]
  expect plan.report([], stops) fails :wrong_size(1, 0)
  expect plan.report([-3], stops) fails :negative_count("main", -3)
  expect plan.report([3], stops) fails :stops_too_large("leave")
}

test "a stop that no run can get to is named before too many stops at a block" {
  plan = Plan.new(leaving_at_once(), allow_stops: true)
  expect plan.report([3], [stop("leave", 4), stop("dead", 1)]) fails :unreachable_stop("dead")
  expect plan.report([3], [stop("leave", 4)]) fails :too_many_stops("leave")
}

test "an ordinary plan takes no stops" {
  runs = each(0, 1)
  expect Plan.new(request()).report([0, 5, 1], [stop("hit", runs)]) fails problem
    and "{problem}" == `there's a stop at "hit", but the plan doesn't allow stops`
}

test "a negative count is named and exact, however large the stops add up to be" {
  expect report_on(job(), [1, 3], [stop("row", 2)]) fails :negative_count("save", -1)
  expect report_on(
    job(),
    [1, 3],
    [stop("row", most), stop("row", most), stop("scan", most)],
  ) fails :negative_count("save", count) and count == 1 - 3 * i128(most)
}

test "a do-while's body starts before a run can stop in its test" {
  expect report_on(retry(), [2, 1], [stop("retry", 1)]) fails :too_few_passes("retry")
}

test "no run stops in dead code, or in a test that no run reaches" {
  name = each("dead", "once")
  expect report_on(leaving_at_once(), [3], [stop(name, 1)]) fails problem
    and "{problem}" == "no run can get to the stop at \"{name}\""
}

test "each run that stops in a loop, or breaks out of it, has to have entered it" {
  item = choice("item", [arm(9.0, step("row")), arm(1.0, exit("break", "scan"))])
  mode = choice("mode", [arm(1.0, while_loop("scan", item)), arm(9.0, step("skip"))])
  tree = sequence("main", [mode, step("save")])
  expect Plan.new(tree, allow_stops: true).counters() == ["scan", "row", "break", "skip"]

  expect report_on(tree, [2, 5, 1, 9], [stop("row", 1)]).completed() == 10
  expect report_on(tree, [2, 5, 1, 9], [stop("row", 2)]) fails :too_many_stops("scan")
  expect report_on(tree, [2, 5, 3, 9], [stop("save", 1)]) fails :too_many_exits("scan")
}

test "huge readings and stops never panic, and any report on them adds up" (
  seed: u32,
  size: TreeSize,
) {
  var rng = random.new(seed)
  tree = measurable_tree(size, edit rng, allow_stops: true)
  plan = Plan.new(tree, allow_stops: true)
  names = names_in(tree)
  numbers = [0, 0, 1, most - 1, most]
  for _ in 0..20 {
    readings = plan.counters().map(_ => numbers[rng.below(5)])
    stops =
      List.filled_by(rng.below(4), _ => stop(names[rng.below(names.size)], numbers[rng.below(5)]))
    report = plan.report(readings, stops) catch _ { continue }
    expect report.completed() >= 0
    expect report.completed() + stops.sum(given => given.runs) == report.count(tree.name)
  }
}
