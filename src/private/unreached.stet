// Finds the outermost parts of a tree that were never reached. A block ran if it started, or one
// inside it did. `blocks_that_ran` works that out for a period. A report can skip that pass, since
// none of its blocks started inside one that didn't, so each block's own count tells.

import ../proof/outermost { children_decide, parent_decides }
import ./outline { Outline }

// The names of those parts, in the order that they're written.
pub fn names(outline: Outline, has_run: fn(Size) -> Bool) -> List<Text> {
  claim every counts: List<Int> {
    if tells_what_ran(outline, counts, has_run) {
      result == outline.names(unreached_parts(outline, counts, outline.nodes.size))
    }
  }

  var listed = List<Text>()
  for block, node in outline.nodes {
    if is_listed(outline, block, has_run) { listed.push(node.name) }
  }

  listed
}

// Whether this block is one of those parts.
pub fn is_listed(outline: Outline, block: Size, has_run: fn(Size) -> Bool) -> Bool {
  claim every counts: List<Int> {
    if block < counts.size and tells_what_ran(outline, counts, has_run) {
      result == is_unreached_part(outline, counts, block)
    }
  } by {
    parent_decides(outline, counts, block)
  }

  if has_run(block) { return false }
  parent = outline.nodes[block].parent else return true
  has_run(parent)
}

// For each block, whether it or one inside it started.
pub fn blocks_that_ran(outline: Outline, counts: [Int]) -> List<Bool> {
  proved require counts.size == outline.nodes.size
  claim result.size == counts.size
  claim every block, has_run in result { has_run == ran(outline, counts, block) }

  var has_run = List.filled(counts.size, false)
  for block, node in reverse outline.nodes {
    invariant every later in block..counts.size { has_run[later] == ran(outline, counts, later) }

    proof children_decide(outline, counts, block)
    has_run[block] = counts[block] > 0 or node.children.any(child => has_run[child])
  }

  has_run
}

// The claims above are written in these terms, which are never compiled.

// Whether this block, or one inside it at any depth, started.
pub spec fn ran(outline: Outline, counts: [Int], block: Int) -> Bool {
  any inner in 0..counts.size { counts[inner] > 0 and outline.is_within(inner, block) }
}

spec fn tells_what_ran(outline: Outline, counts: [Int], has_run: fn(Size) -> Bool) -> Bool {
  counts.size == outline.nodes.size
    and every block, _ in outline.nodes { has_run(block) == ran(outline, counts, block) }
}

// Whether a block didn't run, though every block around it did.
pub spec fn is_unreached_part(outline: Outline, counts: [Int], block: Int) -> Bool {
  not ran(outline, counts, block) and every outer in 0..outline.nodes.size {
    if outer != block and outline.is_within(block, outer) { ran(outline, counts, outer) }
  }
}

// The unreached parts whose numbers are below `limit`.
pub spec fn unreached_parts(outline: Outline, counts: [Int], limit: Int) -> [Int] {
  range_list(0, limit).filter(block => is_unreached_part(outline, counts, block))
}
