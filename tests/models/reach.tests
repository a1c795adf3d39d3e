// Says what a run can get to, even one that never ends. It knows nothing of graphs.

import ../../fewcounters { BadTree, Block }

// What can happen once a block has started.
pub data Reach {
  started: List<Text>,
  left: List<Text> = [],  // The blocks further out that an exit can leave.
  carries_on: Bool = false,
  endless: List<Text> = [],  // The loops that it can enter and never leave, as they're written.
  can_stop: Bool = false,
  stopless: List<Text> = [],  // The loops that it can enter and never be stopped in.
}

pub fn reach_of(block: Block) -> Reach {
  var reach = Reach { started: [block.name] }
  reach.carries_on = block.kind is :step | :sequence | :while_loop(_)
  reach.can_stop = block.kind is :step | :exit(_) | :choice(_) | :while_loop(_)
  if block.kind is :exit(target) { reach.left.push(target) }
  for child in block.children {
    if block.kind is :sequence and not reach.carries_on { break }
    inner = reach_of(child)
    reach.started += inner.started
    reach.left += inner.left
    reach.endless += inner.endless
    reach.stopless += inner.stopless
    if inner.can_stop or (block.kind is :do_while(_) and inner.carries_on) { reach.can_stop = true }
    if block.kind is :sequence | :do_while(_) { reach.carries_on = inner.carries_on }
    if block.kind is :choice(_) and inner.carries_on { reach.carries_on = true }
  }

  if block.kind is :forever and reach.left.is_empty() { reach.endless.insert(0, block.name) }
  if block.kind is :forever and not reach.can_stop { reach.stopless.insert(0, block.name) }
  if reach.left.has(block.name) { reach.carries_on = true }
  reach.left.retain(target => target != block.name)
  reach
}

// Why a plan should refuse a tree that has no other fault.
pub fn loop_fault(tree: Block, allow_stops: Bool) -> BadTree? {
  if allow_stops { return :nowhere_to_stop(try reach_of(tree).stopless.first()) }
  :endless_loop(try reach_of(tree).endless.first())
}
