// Trees that don't describe a program, and what a user is told about them.

import random { Rng }
import ../fewcounters { BadTree, Block, Plan, arm, choice, exit, sequence, step, while_loop }
import ./helpers/answers { verdict }
import ./helpers/trees { TreeSize }

test "each fault in a tree has a message that names its block" {
  (parts, message): (List<Block>, Str) = each(
    ([step("a"), step("a")], `more than one block is named "a"`),
    ([choice("pick", [])], `the choice "pick" has no arms`),
    ([exit("stop", "scan")], `the exit "stop" isn't inside a block named "scan"`),
  )

  expect verdict(() => Plan.new(sequence("main", parts))) == message
}

// A tree whose names and targets are drawn at random, so that it may have any number of faults.
fn careless_tree(depth: Int, name_count: Int, edit rng: Rng) -> Block {
  name = "{rng.below(name_count)}"
  if depth == 0 { return step(name) }

  var children = List<Block>()
  for _ in 0..rng.below(4) {
    children.push(careless_tree(depth - 1, name_count, edit rng))
  }

  match rng.below(5) {
    0 => exit(name, "{rng.below(name_count)}")
    1 => choice(name, children.map(child => arm(1.0, child)))
    2 if children.size > 0 => while_loop(name, children[0])
    else => sequence(name, children)
  }
}

// Each fault in a tree, in the order that its blocks are written.
fn faults_in(block: Block, enclosing: [Text], edit seen: List<Text>) -> List<BadTree> {
  var faults = List<BadTree>(), path = copy enclosing
  if seen.has(block.name) { faults.push(:duplicate_name(block.name)) }
  if block.kind is :choice(_) and block.children.is_empty() {
    faults.push(:choice_without_arms(block.name))
  }

  if block.kind is :exit(target) and not enclosing.has(target) {
    faults.push(:stray_exit(block.name, target))
  }

  seen.push(block.name)
  path.push(block.name)
  for child in block.children { faults.append(faults_in(child, path, edit seen)) }
  faults
}

test "a tree is refused just when it has a fault, and the first is named" (
  seed: u32,
  name_count: TreeSize,
) {
  var rng = random.new(seed)
  for _ in 0..50 {
    tree = careless_tree(3, name_count, edit rng)
    var seen = List<Text>()
    first = faults_in(tree, [], edit seen).first()
    expect verdict(() => Plan.new(tree))
      == if first is some(fault) { "{fault}" } else { "accepted" }
  }
}
