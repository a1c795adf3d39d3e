// Trees with a loop that a run can enter and never leave.

import random
import ../fewcounters {
  BadTree, Block, Plan, arm, choice, do_while, exit, forever, sequence, step, stop,
}
import ./helpers/examples { server }
import ./helpers/trees { TreeSize, all_trees, random_tree }
import ./models/reach { loop_fault }

fn mode() -> Block {
  choice("mode", [arm(1.0, step("help")), arm(99.0, server())])
}

// What's wrong with a tree, which can't depend on how the counters are placed.
fn fault(tree: Block, allow_stops: Bool = false) -> BadTree? {
  _ = Plan.new(tree, allow_stops) catch problem {
    expect Plan.from_expected(tree, _ => 1.0, allow_stops) fails same and same == problem
    return problem
  }

  expect Plan.from_expected(tree, _ => 1.0, allow_stops) succeeds
  none
}

test "a server that may be running isn't listed as never reached" {
  expect fault(each(mode(), server())) is some(problem)
    and "{problem}" == `no run can leave the loop "serve", so allow stops`

  plan = Plan.new(mode(), allow_stops: true)
  report = plan.report([2, 90, 10], [stop("wait", 1)])
  expect plan.counters() == ["help", "get", "put"] and report.never_reached().is_empty()
  expect ["mode", "main", "turn"].map(name => report.count(name)) == [3, 1, 101]
}

fn halt() -> Block { forever("halt", sequence("spin", [])) }

test "of nested endless loops the outer is named, after any other fault" {
  expect fault(forever("serve", sequence("turn", [step("wait"), halt()]))) == :endless_loop("serve")
  expect fault(forever("serve", sequence("turn", [step("spin"), halt()])), each(false, true))
    == :duplicate_name("spin")
}

test "a loop that a run can leave isn't named, even if an endless one follows it" {
  first = forever("first", exit("leave", "first"))
  expect fault(sequence("main", [first, halt()])) == :endless_loop("halt")
}

test "an exit that no run gets to, or that stays in the loop, is no way out" {
  body = each(
    sequence("turn", [halt(), exit("leave", "serve")]),
    sequence("turn", [exit("again", "turn")]),
  )
  expect fault(forever("serve", body)) == :endless_loop("serve")
}

test "a loop that no run can enter is no reason to refuse" {
  plan = Plan.new(sequence("main", [step("work"), exit("done", "main"), halt()]), each(false, true))
  expect plan.counters().size == 1 and plan.report([3]).never_reached() == ["halt"]
}

test "a loop with no test that has a way out is no reason to refuse" {
  ready = choice("ready", [arm(9.0, step("sleep")), arm(1.0, exit("leave", "poll"))])
  plan = Plan.new(forever("poll", ready), each(false, true))
  report = plan.report([18, 2])
  expect plan.counters() == ["sleep", "leave"]
  expect report.count("poll") == 2 and report.count("ready") == 20
}

fn go(take halting: Block) -> Block { choice("go", [arm(9.0, step("work")), arm(1.0, halting)]) }

test "a tree is refused if a run could be stuck where it can't be reported" {
  expect fault(go(halt())) == :endless_loop("halt")
  expect fault(go(halt()), allow_stops: true) is some(problem)
    and "{problem}" == `no run can be stopped in the loop "halt", so put a step in it`
}

test "a run that stays in an endless loop can be reported if the loop has a step" {
  tree = go(forever("halt", step("spin")))
  expect fault(tree) == :endless_loop("halt")

  plan = Plan.new(tree, allow_stops: true)
  report = plan.report([9, 50], [stop("spin", 1)])
  expect plan.counters() == ["work", "spin"]
  expect report.count("go") == 10 and report.count("halt") == 1
}

test "a place to stop only counts if a run can get to it" {
  expect fault(forever("serve", sequence("turn", [step("wait"), halt()])), true)
    == :nowhere_to_stop("halt")

  body = each(sequence("turn", [halt(), step("late")]), do_while("retry", halt()))
  expect fault(forever("serve", body), true) == :nowhere_to_stop("serve")
  expect fault(forever("serve", do_while("retry", sequence("nothing", []))), true) is none
}

test "every small tree is refused for just the first endless loop that a plan can't measure" {
  allow_stops = each(false, true)
  for tree in all_trees(5) {
    expect fault(tree, allow_stops) == loop_fault(tree, allow_stops)
  }
}

test "larger trees are refused for just the first endless loop that a plan can't measure" (
  seed: u32,
  size: TreeSize,
  allow_stops: Bool,
) {
  var rng = random.new(seed)
  for _ in 0..20 {
    tree = random_tree(size, edit rng)
    expect fault(tree, allow_stops) == loop_fault(tree, allow_stops)
  }
}
