// The proof that a block's parent and children tell whether it's an outermost part that was never
// reached, and that those parts hold just the blocks that didn't run. None of this is compiled.

import ../private/consistency { parents_ran }
import ../private/outline { Outline }
import ../private/unreached { is_unreached_part, ran }

// Whether this block is one of the unreached parts, or is inside one.
pub spec fn is_in_unreached_part(outline: Outline, counts: [Int], block: Int) -> Bool {
  any listed in 0..outline.nodes.size {
    is_unreached_part(outline, counts, listed) and outline.is_within(block, listed)
  }
}

// The unreached parts hold every block that didn't run, and none that did.
pub proof fn parts_are_exact(outline: Outline, counts: [Int], block: Int) {
  require counts.size == outline.nodes.size, 0 <= block < counts.size
  decreases block
  claim is_in_unreached_part(outline, counts, block) == not ran(outline, counts, block)

  parent_decides(outline, counts, block)

  if outline.nodes[block].parent is some(parent) { parts_are_exact(outline, counts, parent) }
}

// If no block started inside one that didn't, as in a report, then a block's own count tells
// whether it ran.
pub proof fn own_count_decides(outline: Outline, counts: [Int], block: Int) {
  require counts.size == outline.nodes.size, 0 <= block < counts.size
  require parents_ran(outline.nodes, counts), every count in counts { count >= 0 }
  decreases counts.size - block
  claim ran(outline, counts, block) == (counts[block] > 0)

  children_decide(outline, counts, block)  // If it didn't start, it only ran if a child did.
  prove every child in outline.nodes[block].children {
    ran(outline, counts, child) == (counts[child] > 0)
  } by {
    own_count_decides(outline, counts, child)
  }
}

// To tell whether a block is outermost, it's enough to look at its parent.
pub proof fn parent_decides(outline: Outline, counts: [Int], block: Int) {
  require counts.size == outline.nodes.size, 0 <= block < counts.size
  claim is_unreached_part(outline, counts, block)
    == (not ran(outline, counts, block)
      and if outline.nodes[block].parent is some(parent) { ran(outline, counts, parent) })

  if outline.nodes[block].parent is some(parent) {
    prove every outer in 0..counts.size {
      if ran(outline, counts, parent) and outline.is_within(parent, outer) {
        ran(outline, counts, outer)
      }
    } by {
      outer_blocks_ran(outline, counts, parent, outer)
    }
  }
}

proof fn outer_blocks_ran(outline: Outline, counts: [Int], block: Int, outer: Int) {
  require counts.size == outline.nodes.size
  require outline.is_within(block, outer), ran(outline, counts, block)
  decreases max(block, 0)
  claim ran(outline, counts, outer)

  if block != outer and outline.nodes.get(block)?.parent is some(parent) {
    children_decide(outline, counts, parent)
    outer_blocks_ran(outline, counts, parent, outer)
  }
}

// To tell whether a block ran, it's enough to look at its own count and its children.
pub proof fn children_decide(outline: Outline, counts: [Int], block: Int) {
  require counts.size == outline.nodes.size, 0 <= block < counts.size

  spec children = outline.nodes[block].children
  claim ran(outline, counts, block)
    == (counts[block] > 0 or any child in children { ran(outline, counts, child) })

  prove every inner in 0..counts.size {
    outline.is_within(inner, block)
      == (inner == block or any child in children { outline.is_within(inner, child) })
  } by {
    is_within_a_child(outline, inner, block)
  }
}

proof fn is_within_a_child(outline: Outline, inner: Int, block: Int) {
  require 0 <= inner < outline.nodes.size, 0 <= block < outline.nodes.size
  decreases inner
  claim outline.is_within(inner, block)
    == (inner == block
      or any child in outline.nodes[block].children { outline.is_within(inner, child) })

  if outline.nodes[inner].parent is some(parent) { is_within_a_child(outline, parent, block) }
}
