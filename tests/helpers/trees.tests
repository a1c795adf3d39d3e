// Makes trees for the tests.

import random { Rng }
import ../../fewcounters { Block, arm, choice, do_while, exit, forever, sequence, step, while_loop }
import ../models/reach { loop_fault }

pub type TreeSize = Int where 1 <= it <= 30

// By how many powers of ten a guess may be scaled up or down.
pub type Spread = Int where 0 <= it <= 9

pub fn random_tree(size: Int, edit rng: Rng, spread: Spread = 0) -> Block {
  grow("b", size, spread, [], edit rng, (options, edit dice) => dice.below(options))
}

// A random tree that a plan should accept.
pub fn measurable_tree(
  size: Int,
  edit rng: Rng,
  spread: Spread = 0,
  allow_stops: Bool = false,
) -> Block {
  loop {
    tree = random_tree(size, edit rng, spread)
    if loop_fault(tree, allow_stops) is none { return tree }
  }
}

// Those of `all_trees` that a plan should accept.
pub fn measurable_trees(max_size: Int, allow_stops: Bool = false) -> List<Block> {
  all_trees(max_size).filter(tree => loop_fault(tree, allow_stops) is none)
}

// Every shape of tree that has at most this many blocks, with every target for each exit.
pub fn all_trees(max_size: Int) -> List<Block> {
  var trees = List<Block>(), rng = random.new(0)
  for size in 1..=max_size {
    // The picks that make a tree count up like an odometer, whose wheels appear as they're needed.
    var wheels = List<Wheel>()
    loop {
      var used = 0
      trees.push(grow("b", size, 0, [], edit rng, (options, edit _) => {
        if used == wheels.size { wheels.push(Wheel { options }) }
        used += 1
        wheels[used - 1].pick
      }))

      turning = wheels.find_last_where(wheel => wheel.pick + 1 < wheel.options) else break
      wheels.truncate(turning + 1)
      wheels[turning].pick += 1
    }
  }

  trees
}

data Wheel { options: Int, pick: Int = 0 }

// Makes a tree of `size` blocks. `pick` decides its shape, and its frequencies are random.
fn grow(
  name: Str,
  size: Int,
  spread: Spread,
  enclosing: [Text],
  edit rng: Rng,
  pick: fn(Int, edit Rng) -> Int,
) -> Block {
  if size == 1 {
    if enclosing.is_empty() or pick(2, edit rng) == 0 {
      return if pick(2, edit rng) == 0 { step(name) } else { sequence(name, []) }
    }

    return exit(name, enclosing[pick(enclosing.size, edit rng)])
  }

  shape = Shape.all[pick(Shape.all.size, edit rng)]
  var path = copy enclosing, children = List<Block>(), left = size - 1
  path.push(name)
  while left > 0 {
    child_size = if shape == :any_loop { left } else { 1 + pick(left, edit rng) }
    children.push(grow("{name}.{children.size}", child_size, spread, path, edit rng, pick))
    left -= child_size
  }

  match shape {
    :sequence => sequence(name, children)
    :choice => choice(name, children.map(child => arm(guess(spread, edit rng), child)))
    :any_loop => match pick(3, edit rng) {
      0 => while_loop(name, children[0], guess(spread, edit rng) / 2.0)
      1 => do_while(name, children[0], guess(spread, edit rng) / 2.0)
      else => forever(name, children[0])
    }
  }
}

fn guess(spread: Spread, edit rng: Rng) -> F64 {
  F64(rng.below(10)) * 10.0.powi(rng.below(2 * spread + 1) - spread)
}

type Shape = sequence | choice | any_loop

// The names of a tree's blocks, in the order that they're written.
pub fn names_in(tree: Block) -> List<Text> {
  var names: List<Text> = [tree.name]
  for child in tree.children { names.append(names_in(child)) }
  names
}

// A step or an empty sequence can stand alone. Five kinds of parent can hold one, or an exit.
expect all_trees(2).size == 2 + 5 * 3
