// The formulas of the blocks that have no counters, and the blocks that are called impossible.

import random
import ../fewcounters { Block, Formula, Plan, exit, forever, sequence, step }
import ./helpers/examples { either, watcher }
import ./helpers/trees {
  Spread, TreeSize, all_trees, measurable_tree, measurable_trees, names_in, random_tree,
}
import ./models/deduction { RunSpace }
import ./models/reach { reach_of }

test "cold blocks get the counters, and the others get formulas" {
  tree = sequence("main", [either("ab", step("a"), step("b")), either("cd", step("c"), step("d"))])
  plan = Plan.from_expected(tree, name => if name is "a" | "b" | "d" { 1.0 } else { 5.0 })
  expect plan.counters() == ["a", "b", "d"]
  expect plan.counter_on("d") == 2 and plan.counter_on("c") is none
  expect plan.source("c") is :derived(difference) and "{difference}" == "cd - d"
  expect plan.source("ab") is :derived(sum) and "{sum}" == "a + b"
}

test "a formula keeps stops apart from counts" {
  plan = Plan.new(watcher(), allow_stops: true)
  expect plan.source("watch") == :derived(Formula { plus: [], minus: [], plus_stopped: ["poll"] })
}

test "a block that no run includes has no counter" {
  tree = sequence("main", [exit("return", "main"), either("late", step("a"), step("b"))])
  plan = Plan.from_expected(tree, _ => 1.0)
  expect plan.counters() == ["main"] and plan.source("late") == :impossible

  spinning = forever("spin", sequence("turn", [exit("again", "turn"), step("late")]))
  stoppable = Plan.from_expected(spinning, _ => 1.0, allow_stops: true)
  expect stoppable.counters() == ["turn"] and stoppable.source("late") == :impossible
}

// The blocks that a plan doesn't call impossible, or none if the tree is refused.
fn possible_blocks(tree: Block, allow_stops: Bool) -> List<Text>? {
  plan = Plan.new(tree, allow_stops) catch _ { return none }
  names_in(tree).filter(name => plan.source(name) is not :impossible)
}

// This model covers every run, even one that never ends.
fn check_against_reach(tree: Block, allow_stops: Bool) {
  if possible_blocks(tree, allow_stops) is some(names) { expect names == reach_of(tree).started }
}

// This one only has the runs that the plan allows.
fn check_against_runs(tree: Block, allow_stops: Bool) {
  space = RunSpace.of(tree, allow_stops)
  expect possible_blocks(tree, allow_stops) == names_in(tree).filter(name => space.includes(name))
}

test "in every small tree that's accepted, a block is impossible just when no run can start it" {
  allow_stops = each(false, true)
  for tree in all_trees(5) { check_against_reach(tree, allow_stops) }
  for tree in measurable_trees(5, allow_stops) { check_against_runs(tree, allow_stops) }
}

test "in larger trees that are accepted, a block is impossible just when no run can start it" (
  seed: u32,
  size: TreeSize,
  allow_stops: Bool,
) {
  var rng = random.new(seed)
  for _ in 0..20 {
    check_against_reach(random_tree(size, edit rng), allow_stops)
  }
}

test "in larger trees, an ordinary plan's impossible blocks are those in no completed run" (
  seed: u32,
  size: TreeSize,
) {
  var rng = random.new(seed)
  check_against_runs(measurable_tree(size, edit rng), false)
}

test "in larger trees with stops, the impossible blocks are those in no completed or stopped run" (
  seed: u32,
  size: TreeSize,
  spread: Spread,
) {
  var rng = random.new(seed)
  check_against_runs(measurable_tree(size, edit rng, spread, allow_stops: true), true)
}
