// What a user is told when a tree or some readings are refused.

import random { Rng }
import ../fewcounters {
  BadTree, Block, Plan, arm, choice, do_while, exit, sequence, step, while_loop,
}
import ./helpers/trees { TreeSize }

fn tree_refusal(tree: Block) -> Text {
  _ = Plan.new(tree) catch problem { return "{problem}" }
  "accepted"
}

test tree_refusal {
  sequence("main", [step("a"), step("a")]) => `more than one block is named "a"`
  sequence("main", [choice("pick", [])])   => `the choice "pick" has no arms`
  sequence("main", [exit("stop", "scan")]) => `the exit "stop" isn't inside a block named "scan"`
}

// The readings are of "retry", "skip" and "break".
fn readings_refusal(readings: [Int]) -> Text {
  item = choice("item", [arm(1.0, step("skip")), arm(1.0, exit("break", "retry"))])
  plan = Plan.from_expected(do_while("retry", item), name => if name == "item" { 1.0 } else { 0.0 })
  _ = plan.report(readings) catch problem { return "{problem}" }
  "accepted"
}

test readings_refusal {
  [1, 1]                  => "expected 3 readings, but got 2"
  [1, -4, 1]              => `the readings imply a count of -4 for "skip"`
  [1, Int.max_value(), 1] => `the readings imply a count for "item" that's too large for an Int`
  [1, 9, 2]               => `the readings imply that "retry" was left more often than entered`
  [3, 1, 1]               => `the readings imply that "retry" was entered more often than its body ran`
  [0, 5, 0]               => `the readings imply that "retry" was never entered, but its body ran`
}

test "a plan with one counter asks for one reading" {
  _ = Plan.new(step("main")).report([]) catch problem {
    expect "{problem}" == "expected 1 reading, but got 0"
    return
  }

  expect false
}

// A tree whose names and targets are drawn at random, so that it may have any number of faults.
fn careless_tree(depth: Int, name_count: Int, edit rng: Rng) -> Block {
  name = "{rng.below(name_count)}"
  if depth == 0 { return step(name) }

  var children = List<Block>()
  for _ in 0..rng.below(4) {
    children.push(careless_tree(depth - 1, name_count, edit rng))
  }

  match rng.below(5) {
    0 => exit(name, "{rng.below(name_count)}")
    1 => choice(name, children.map(child => arm(1.0, child)))
    2 if children.size > 0 => while_loop(name, children[0])
    else => sequence(name, children)
  }
}

// Each fault in a tree, in the order that its blocks are written.
fn faults_in(block: Block, enclosing: [Text], edit seen: List<Text>) -> List<BadTree> {
  var faults = List<BadTree>(), path = copy enclosing
  if seen.has(block.name) { faults.push(:duplicate_name(block.name)) }
  if block.kind is :choice(_) and block.children.is_empty() {
    faults.push(:choice_without_arms(block.name))
  }

  if block.kind is :exit(target) and not enclosing.has(target) {
    faults.push(:stray_exit(block.name, target))
  }

  seen.push(block.name)
  path.push(block.name)
  for child in block.children { faults.append(faults_in(child, path, edit seen)) }
  faults
}

test "a tree is refused just when it has a fault, and the first is named" (
  seed: u32,
  name_count: TreeSize,
) {
  var rng = random.new(seed)
  for _ in 0..50 {
    tree = careless_tree(3, name_count, edit rng)
    var seen = List<Text>()
    first = faults_in(tree, [], edit seen).first()
    expect tree_refusal(tree) == if first is some(fault) { "{fault}" } else { "accepted" }
  }
}
