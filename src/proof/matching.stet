// What it means for two trees to be the same program, and the proof that their outlines show it.
// None of this is compiled.

import ../../fewcounters { Block, Kind }
import ../private/outline { Outline, encloses, parent_of, root }

// Whether two trees have the same names, kinds of block, exits' targets and shape.
pub spec fn is_same_program(first: Block, second: Block) -> Bool {
  first.name == second.name
    and is_same_kind(first.kind, second.kind)
    and first.children.size == second.children.size
    and every at, child in first.children { is_same_program(child, second.children[at]) }
}

spec fn is_same_kind(first: Kind, second: Kind) -> Bool {
  match first {
    :step => second is :step
    :sequence => second is :sequence
    :choice(_) => second is :choice(_)
    :while_loop(_) => second is :while_loop(_)
    :do_while(_) => second is :do_while(_)
    :forever => second is :forever
    :exit(target) => second is :exit(other) and other == target
  }
}

// Whether each number is for the same block in both outlines.
pub spec fn nodes_match(first: Outline, second: Outline) -> Bool {
  first.nodes.size == second.nodes.size and every block, node in first.nodes {
    node.name == second.nodes[block].name
      and is_same_kind(node.kind, second.nodes[block].kind)
      and node.children == second.nodes[block].children
  }
}

pub proof fn nodes_tell_programs_apart(first: Outline, second: Outline) {
  claim nodes_match(first, second) == is_same_program(first.blocks[root], second.blocks[root])

  if nodes_match(first, second) { matching_nodes_are_same(first, second, root) }
  if is_same_program(first.blocks[root], second.blocks[root]) {
    numbers_agree(first, second, max(first.nodes.size, second.nodes.size))
  }
}

proof fn matching_nodes_are_same(first: Outline, second: Outline, block: Int) {
  require nodes_match(first, second), 0 <= block < first.nodes.size
  decreases first.nodes.size - block
  claim is_same_program(first.blocks[block], second.blocks[block])

  prove every child in first.nodes[block].children {
    is_same_program(first.blocks[child], second.blocks[child])
  } by {
    matching_nodes_are_same(first, second, child)
  }
}

// Whether both outlines have the blocks below `limit`, and have put them in the same places.
spec fn agree_below(first: Outline, second: Outline, limit: Int) -> Bool {
  limit <= first.nodes.size and limit <= second.nodes.size and every block in 0..limit {
    first.nodes[block].children.size == second.nodes[block].children.size
      and every at, child in first.nodes[block].children {
        min(child, limit) == min(second.nodes[block].children[at], limit)
      }
  }
}

// There's only one way to number a tree's blocks in the order that they're written.
proof fn numbers_agree(first: Outline, second: Outline, limit: Int) {
  require is_same_program(first.blocks[root], second.blocks[root])
  require 1 <= limit <= max(first.nodes.size, second.nodes.size)
  decreases limit
  claim agree_below(first, second, limit)
  claim every block in 0..limit { is_same_program(first.blocks[block], second.blocks[block]) }

  if limit > 1 {
    block = limit - 1
    numbers_agree(first, second, block)
    prove agree_below(second, first, block)
    prove every parent in 0..block {
      every at, child in first.nodes[parent].children {
        (child == block) == (second.nodes[parent].children[at] == block)
      }
    } by {
      next_is_in_place(first, second, block, parent, at)
      next_is_in_place(second, first, block, parent, at)
    }

    // At least one of the outlines has this block, and so its parent has it as a child in both.
    longer = if block < first.nodes.size { first } else { second }
    above = parent_of(longer.nodes, block)
    prove 0 <= above < block and longer.nodes[above].children.has(block)
    if longer.nodes[above].children.find(block) is some(place) {
      prove is_same_program(first.blocks[block], second.blocks[block])
      prove every child in first.nodes[block].children { child > block }
      prove every child in second.nodes[block].children { child > block }
    }
  }
}

// The next number goes to the first child without one, of the innermost block that has such a
// child.
proof fn next_is_in_place(first: Outline, second: Outline, block: Int, parent: Int, at: Int) {
  require agree_below(first, second, block), 0 <= parent < block
  require 0 <= at < first.nodes[parent].children.size
  claim if first.nodes[parent].children[at] == block { second.nodes[parent].children[at] == block }

  if first.nodes[parent].children[at] == block {
    other = parent_of(second.nodes, block)
    prove parent <= other < block
    if second.nodes[other].children.find(block) is some(place) {
      prove encloses(first.nodes, other, first.nodes[other].children[place])

      // Each of the two parents encloses the block in the other's outline, so they're the same.
      prove other == parent
    }
  }
}
