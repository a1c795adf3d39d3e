// The proof that the links lead to every block that a run can start, even one that never ends. None
// of this is compiled.

import ../private/flow { Flow }
import ../private/outline { Outline, number, root }
import ./balance { source_of }
import ./control { after, are_links_of, before, inside }
import ./routes { leads_on, leads_to, link_leads }
import ./run_trips { run_walks }
import ./runs { Run, can_carry_on, can_start, carries_on, is_run_of }

// Whether each block that a run can start has an edge.
pub spec fn has_every_start(flow: Flow, outline: Outline) -> Bool {
  every block, node in outline.nodes {
    if can_start(outline.blocks[root], node.name) { source_of(flow, block) >= 0 }
  }
}

// Whether each block that a run can start is marked as reachable.
pub spec fn marks_every_start(flow: Flow, outline: Outline) -> Bool {
  every block, node in outline.nodes {
    if can_start(outline.blocks[root], node.name) { flow.is_reachable.get(before(block)) == true }
  }
}

pub proof fn start_is_reached(outline: Outline, links: [(Int, Int)], block: Int, name: Text) {
  require are_links_of(outline, links), 0 <= block < outline.nodes.size
  require can_start(outline.blocks[block], name)
  decreases outline.nodes.size - block
  claim leads_to(links, before(block), before(number(outline, name)))

  node = outline.nodes[block]
  prove every place, child in node.children {
    if can_start(outline.blocks[child], name) and is_open(outline, block, place) {
      leads_to(links, before(block), before(number(outline, name)))
    }
  } by {
    child_is_reached(outline, links, block, place)
    start_is_reached(outline, links, child, name)
    leads_on(links, before(block), before(child), before(number(outline, name)))
  }
}

// Whether nothing in a block keeps a run from its child at this place.
spec fn is_open(outline: Outline, block: Int, place: Int) -> Bool {
  outer = outline.blocks.get(block) else return false
  outer.kind is not :sequence
    or every earlier, part in outer.children { earlier >= place or can_carry_on(part) }
}

proof fn child_is_reached(outline: Outline, links: [(Int, Int)], block: Int, place: Int) {
  require are_links_of(outline, links), 0 <= block < outline.nodes.size

  spec children = outline.nodes[block].children

  require 0 <= place < children.size, is_open(outline, block, place)
  decreases place

  claim leads_to(links, before(block), before(children[place]))

  is_later_part = outline.nodes[block].kind is :sequence and place > 0
  point = if is_later_part { after(children[place - 1]) } else { inside(block) }
  if is_later_part {
    child_is_reached(outline, links, block, place - 1)
    end_is_reached(outline, links, children[place - 1])
    leads_on(links, before(block), before(children[place - 1]), point)
  } else {
    link_leads(links, before(block), point)
  }

  // One of the block's own moves finishes the route.
  link_leads(links, point, before(children[place]))
}

proof fn end_is_reached(outline: Outline, links: [(Int, Int)], block: Int) {
  require are_links_of(outline, links), 0 <= block < outline.nodes.size
  require can_carry_on(outline.blocks[block])
  claim leads_to(links, before(block), after(block))

  prove every run: Run {
    if is_run_of(run, outline.blocks[block]) and carries_on(run) {
      leads_to(links, before(block), after(block))
    }
  } by {
    run_walks(outline, links, run)
  }
}
