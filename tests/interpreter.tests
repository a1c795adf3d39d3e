// Runs a tree as a program would, with a counter on every block. It shares no logic with the
// package.

import random { Rng }
import ../fewcounters { Block }

// The names of the blocks that a run starts, in order, or none if it doesn't complete soon.
pub fn random_run(tree: Block, edit rng: Rng) -> List<Text>? {
  var started = List<Text>()
  _ = run(tree, edit started, edit rng) catch _ { return none }
  started
}

data TooLong {}

// Returns the name of the block that an exit is still leaving, if there is one.
fn run(block: Block, edit started: List<Text>, edit rng: Rng) -> Text? fails TooLong {
  if started.size == 300 { fail TooLong {} }
  started.push(block.name)

  var leaving: Text? = none
  match block.kind {
    :step => {}
    :exit(target) => leaving = target
    :sequence => for child in block.children {
      if leaving is none { leaving = run(child, edit started, edit rng) }
    }
    :choice(_) =>
      leaving = run(block.children[rng.below(block.children.size)], edit started, edit rng)
    :while_loop(_) => while leaving is none and rng.chance(0.6) {
      leaving = run(block.children[0], edit started, edit rng)
    }
    :do_while(_) => loop {
      leaving = run(block.children[0], edit started, edit rng)
      if leaving is not none or rng.chance(0.5) { break }
    }
    :forever => while leaving is none { leaving = run(block.children[0], edit started, edit rng) }
  }

  if leaving == block.name { none } else { leaving }
}
