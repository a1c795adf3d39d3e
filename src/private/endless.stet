// Refuses a tree with an endless loop that its plan couldn't measure. A loop is endless if a run
// can enter it, and neither a test nor an exit can take that run out. It can only be measured if
// stops are allowed, and a run can be stopped in it.

import ../../fewcounters { BadTree }
import ../proof/reachability { has_every_start, marks_every_start }
import ./flow { Flow }
import ./outline { Outline }

// The graph says whether to refuse, since it shows the harm itself, and that's what the claim
// needs: a block that can start and has no edge would pass for dead code. But it can't say which
// loop is to blame. Whatever only leads into that loop has no edge either, even a loop that can be
// left. So the name comes from a search of the tree, which only a refused tree pays for.
pub fn check(outline: Outline, flow: Flow) fails BadTree {
  proved require flow.block_count == outline.nodes.size and marks_every_start(flow, outline)
  claim if succeeds { has_every_start(flow, outline) }

  for block in 0..flow.block_count {
    if flow.reaches(block) and flow.edges[block] is none {
      blamed = first_unmeasurable(outline, flow)
        else panic("only an endless loop can keep a run from its end")
      name = outline.nodes[blamed].name
      fail if flow.allows_stops() { BadTree.nowhere_to_stop(name) } else { :endless_loop(name) }
    }
  }
}

// What a run can get to in a block, at any depth.
data Contents {
  outermost_target: Size? = none,  // Of its exits' targets, the one that's furthest out.
  has_stop: Bool = false,
}

// The first endless loop that's written and has no stop in it. An ordinary plan has no stops at
// all.
fn first_unmeasurable(outline: Outline, flow: Flow) -> Size? {
  var contents = List.filled(outline.nodes.size, Contents {}), first: Size? = none

  // Going backward meets all that's in a block before the block itself.
  for block, node in reverse outline.nodes {
    if not flow.reaches(block) { continue }
    var inside = copy contents[block]
    if node.kind is :exit(target) { inside.outermost_target = outline.number_of(target) }
    if flow.can_stop_at(outline, block) { inside.has_stop = true }

    // A target that's inside the loop has a higher number, so its exit stays in the loop.
    can_be_left = inside.outermost_target is some(outermost) and outermost <= block
    if node.kind is :forever and not can_be_left and not inside.has_stop { first = block }
    if node.parent is some(parent) { contents[parent].include(inside) }
  }

  first
}

fn Contents.include(edit self, inner: Contents) {
  if inner.has_stop { @has_stop = true }
  target = inner.outermost_target else return
  @outermost_target = min(target, @outermost_target else target)
}
