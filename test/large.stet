// Plans, reports and periods on very wide and very deep trees. Work that grew with the square of
// their size wouldn't finish, and a recursion would run out of stack.

import fewcounters {
  Block, Period, Plan, arm, choice, exit, forever, reading, sequence, step, stop, while_loop,
}

const levels = 100_000

// Leaves `target` or carries on.
fn guard(level: Int, target: Str) -> Block {
  choice("guard {level}", [arm(1.0, exit("leave {level}", target)), arm(9.0, step("stay {level}"))])
}

fn guards_in_a_row() -> Block {
  sequence("main", List.filled_by(levels, level => guard(level, "main")))
}

// The innermost body can break out of each of the loops around it.
fn nested_loops() -> Block {
  var tree = sequence("body", List.filled_by(levels, level => guard(level, "loop {level}")))
  for level in 0..levels { tree = while_loop("loop {level}", tree) }
  tree
}

// Checks the report of a run that takes no exit, and starts every other block once.
fn check(tree: Block, counters: Int) {
  began = Clock.monotonic()
  plan = Plan.new(tree)
  report = plan.report(plan.counters().map(name => if name.starts_with("leave") { 0 } else { 1 }))

  if plan.counters().size != counters { panic("the number of counters is wrong") }
  if report.never_reached() != List.filled_by(levels, level => "leave {level}") {
    panic("the unreached parts are wrong")
  }

  if report.tree().note != 1 or plan.tree().name != tree.name {
    panic("an annotated tree is wrong")
  }

  Console.print("{tree.name}: {Clock.monotonic() - began}")
}

// Checks the report of a run for each guard, which gets that far in its first pass and stops there.
fn check_stopped(tree: Block, counters: Int) {
  began = Clock.monotonic()
  plan = Plan.new(tree, allow_stops: true)
  readings = plan.counters().map(name => match name.cut(' ') {
    ("leave", _) => 0
    ("guard" | "stay", some(level)) => levels - (level.to_int() else panic("it's a number"))
    else => levels
  })

  report = plan.report(readings, List.filled_by(levels, level => stop("stay {level}", 1)))
  if plan.counters().size != counters { panic("the number of counters is wrong") }
  if report.completed() != 0 or report.count(tree.name) != levels { panic("the runs are wrong") }
  for level in 0..levels {
    if report.count("guard {level}") != levels - level { panic("a count is wrong") }
  }

  Console.print("{tree.name}, with stops: {Clock.monotonic() - began}")
}

// Checks the period in which a run gets from the first guard to the last. Each report has a plan of
// its own, and the blocks around the guards all started before the period.
fn check_period(tree: Block) {
  first_plan = Plan.new(tree, allow_stops: true)
  first_readings = first_plan.counters().map(name => match name.cut(' ') {
    ("leave", _) => 0
    ("guard" | "stay", level) => Int(level == "0")
    else => 1
  })

  earlier = first_plan.report(first_readings, [stop("stay 0", 1)])
  plan = Plan.new(tree, allow_stops: true)
  readings = plan.counters().map(name => Int(not name.starts_with("leave")))
  later = plan.report(readings, [stop("stay {levels - 1}", 1)])

  began = Clock.monotonic()
  period = Period.between(earlier, later)
  if period.completed() != 0 or period.tree().note != 0 { panic("the runs are wrong") }
  for level in 0..levels {
    if period.count("stay {level}") != Int(level > 0) { panic("a count is wrong") }
  }

  unreached = List.filled_by(levels, level => if level == 0 { "guard 0" } else { "leave {level}" })
  if period.never_reached() != unreached { panic("the unreached parts are wrong") }
  Console.print("{tree.name}, a period: {Clock.monotonic() - began}")
}

// Checks that the readings of a run give the same report when they're named, in the opposite order.
fn check_named(tree: Block) {
  plan = Plan.new(tree)
  readings = plan.counters().map(name => reading(name, Int(not name.starts_with("leave"))))
  bare = plan.report(readings.map(given => given.count))

  began = Clock.monotonic()
  report = plan.report_named(readings.reversed())
  Console.print("{tree.name}, named readings: {Clock.monotonic() - began}")
  if report.never_reached() != bare.never_reached() or report.completed() != 1 {
    panic("the named readings give another report")
  }
}

// Each of the nested loops can be left, but a run that leaves them all then enters an endless one.
fn check_refused(allow_stops: Bool) {
  var tree = sequence("body", List.filled_by(levels, level => guard(level, "loop {level}")))
  for level in 0..levels { tree = forever("loop {level}", tree) }
  tree = sequence("main", [tree, forever("halt", sequence("spin", []))])

  began = Clock.monotonic()
  _ = Plan.new(tree, allow_stops) catch problem {
    if problem is not :endless_loop("halt") | :nowhere_to_stop("halt") {
      panic("the fault is wrong")
    }

    return Console.print("{problem}: {Clock.monotonic() - began}")
  }

  panic("an endless loop was accepted")
}

fn main() {
  check(guards_in_a_row(), levels + 1)
  check(nested_loops(), 2 * levels + 1)
  check_stopped(guards_in_a_row(), levels + 1)
  check_stopped(nested_loops(), 2 * levels + 1)
  check_stopped(forever("serve", guards_in_a_row()), levels + 1)
  check_period(nested_loops())
  check_period(forever("serve", guards_in_a_row()))
  check_named(nested_loops())
  check_refused(false)
  check_refused(true)
}
