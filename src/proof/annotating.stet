// The proof that going backward through an outline leaves each block's children on top of a stack,
// which is how the annotated trees are built. None of this is compiled.

import ../private/outline { Outline, encloses, is_rising, parent_of }

// Whether these are the blocks from `first` on whose parents come before it, in order.
pub spec fn are_waiting(outline: Outline, first: Int, blocks: [Int]) -> Bool {
  is_rising(blocks)
    and (every block in blocks {
      first <= block < outline.nodes.size and parent_of(outline.nodes, block) < first
    })
    and every block in max(first, 0)..outline.nodes.size {
      if parent_of(outline.nodes, block) < first { blocks.has(block) }
    }
}

pub proof fn children_come_first(outline: Outline, block: Int, waiting: [Int]) {
  require 0 <= block < outline.nodes.size, are_waiting(outline, block + 1, waiting)

  spec children = outline.nodes[block].children
  claim children.size <= waiting.size and every at, child in children { waiting[at] == child }
  claim are_waiting(outline, block, [block] + waiting[children.size..])

  prove every at, child in children { at < waiting.size and waiting[at] == child } by {
    child_is_in_place(outline, block, waiting, at)
  }
}

proof fn child_is_in_place(outline: Outline, block: Int, waiting: [Int], at: Int) {
  require 0 <= block < outline.nodes.size, are_waiting(outline, block + 1, waiting)

  spec children = outline.nodes[block].children

  require 0 <= at < children.size
  decreases at

  claim at < waiting.size and waiting[at] == children[at]

  if at > 0 { child_is_in_place(outline, block, waiting, at - 1) }

  // A block that's waiting ahead of this child is inside `block`, so it's a child too.
  prove encloses(outline.nodes, block, children[at])
}
