// Says what a run can get to, even one that never ends. It knows nothing of graphs.

import ../fewcounters { Block }

// What can happen once a block has started.
pub data Reach {
  started: List<Text>,
  left: List<Text> = [],  // The blocks further out that an exit can leave.
  carries_on: Bool = false,
}

pub fn reach_of(block: Block) -> Reach {
  var reach = Reach { started: [block.name] }
  reach.carries_on = block.kind is :step | :sequence | :while_loop(_)
  if block.kind is :exit(target) { reach.left.push(target) }
  for child in block.children {
    if block.kind is :sequence and not reach.carries_on { break }
    inner = reach_of(child)
    reach.started += inner.started
    reach.left += inner.left
    if block.kind is :sequence | :do_while(_) { reach.carries_on = inner.carries_on }
    if block.kind is :choice(_) and inner.carries_on { reach.carries_on = true }
  }

  if reach.left.has(block.name) { reach.carries_on = true }
  reach.left.retain(target => target != block.name)
  reach
}
