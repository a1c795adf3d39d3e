// Trees with a loop that a run can enter and never leave.

import random
import ../fewcounters { Block, Plan, arm, choice, step }
import ./reach { reach_of }
import ./stop_plans { server }
import ./trees { TreeSize, all_trees, names_in, random_tree }

fn mode() -> Block {
  choice("mode", [arm(1.0, step("help")), arm(99.0, server())])
}

fn never_reached(tree: Block, readings: [Int]) -> List<Text> {
  Plan.new(tree).report(readings).never_reached()
}

test "a server that may be running isn't listed as never reached" {
  expect never_reached(mode(), [2]) fails _
}

fn check_impossible_blocks(tree: Block) {
  plan = Plan.new(tree) catch _ { return }
  expect names_in(tree).filter(name => plan.source(name) is not :impossible)
    == reach_of(tree).started
}

test "in every small tree that's accepted, a block is impossible just when no run can start it" {
  for tree in all_trees(5) { check_impossible_blocks(tree) }
}

test "the same holds in larger trees" (seed: u32, size: TreeSize) {
  var rng = random.new(seed)
  for _ in 0..20 { check_impossible_blocks(random_tree(size, edit rng)) }
}
