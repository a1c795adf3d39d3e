// Plans and reports on very wide and very deep trees. Work that grew with the square of their size
// wouldn't finish, and a recursion would run out of stack.

import fewcounters { Block, Plan, arm, choice, exit, sequence, step, while_loop }

const levels = 100_000

// Leaves `target` or carries on.
fn guard(level: Int, target: Str) -> Block {
  choice("guard {level}", [arm(1.0, exit("leave {level}", target)), arm(9.0, step("stay {level}"))])
}

fn guards_in_a_row() -> Block {
  sequence("main", List.filled_by(levels, level => guard(level, "main")))
}

// The innermost body can break out of each of the loops around it.
fn nested_loops() -> Block {
  var tree = sequence("body", List.filled_by(levels, level => guard(level, "loop {level}")))
  for level in 0..levels { tree = while_loop("loop {level}", tree) }
  tree
}

// Checks the report of a run that takes no exit, and starts every other block once.
fn check(tree: Block, counters: Int) {
  began = Clock.monotonic()
  plan = Plan.new(tree)
  report = plan.report(plan.counters().map(name => if name.starts_with("leave") { 0 } else { 1 }))

  if plan.counters().size != counters { panic("the number of counters is wrong") }
  if report.never_reached() != List.filled_by(levels, level => "leave {level}") {
    panic("the unreached parts are wrong")
  }

  if report.tree().note != 1 or plan.tree().name != tree.name {
    panic("an annotated tree is wrong")
  }

  Console.print("{tree.name}: {Clock.monotonic() - began}")
}

fn main() {
  check(guards_in_a_row(), levels + 1)
  check(nested_loops(), 2 * levels + 1)
}
