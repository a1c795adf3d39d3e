// Lists all the counts that runs can give, up to a limit, by trying every way to run.

import ../../fewcounters { Block }
import ../helpers/trees { names_in }

// Each list has a count for each block, in the order that they're written. If stops are allowed,
// those are followed by the runs that stopped at each.
pub fn possible_counts(tree: Block, limit: Int, allow_stops: Bool = false) -> List<List<Int>> {
  search = Search { names: names_in(tree), limit, allow_stops }
  no_runs = State { counts: List.filled(search.names.size * if allow_stops { 2 } else { 1 }, 0) }
  search.repeated(tree, [no_runs]).map(state => state.counts)
}

data Search { names: List<Text>, limit: Int, allow_stops: Bool }

// `leaving` names the block that an exit is still leaving.
data State { counts: List<Int>, leaving: Text? = none }

// The states that can follow from running a block once. One that's leaving skips it.
fn Search.once(self, block: Block, before: [State]) -> List<State> {
  at = @names.find(block.name) else panic("every block's name is listed")
  var states = before.filter(state => state.leaving is none and state.counts[at] < @limit)
  for edit state in states { state.counts[at] += 1 }

  var stopped = if block.kind is :step | :exit(_) | :choice(_) { @stopped(at, states) } else { [] }
  match block.kind {
    :step => {}
    :exit(target) => for edit state in states { state.leaving = target }
    :sequence => for child in block.children { states = @once(child, states) }
    :choice(_) => states = block.children.flat_map(child => @once(child, states))
    :while_loop(_) => states = @repeated(block.children[0], states)
    :do_while(_) => states = @repeated(block.children[0], @once(block.children[0], states))
    :forever => {
      states = @repeated(block.children[0], states)
      states.retain(state => state.leaving is not none)
    }
  }

  if block.kind is :while_loop(_) | :do_while(_) { stopped = @stopped(at, states) }
  states += stopped
  for edit state in states {
    if state.leaving == block.name { state.leaving = none }
  }

  states + before.filter(state => state.leaving is not none)
}

// The states that follow if a run stops at this block. It skips all the rest, as if it left the
// root.
fn Search.stopped(self, at: Int, before: [State]) -> List<State> {
  var states = before.filter(state => @allow_stops and state.leaving is none)
  for edit state in states {
    state.counts[@names.size + at] += 1
    state.leaving = @names[0]
  }

  states
}

// The states that can follow from running a block any number of times, including none.
fn Search.repeated(self, block: Block, before: [State]) -> List<State> {
  var seen = Set.of(before), waiting = seen.keys()
  while waiting.pop() is some(state) {
    for next in @once(block, [state]) {
      if not seen.has(next) { waiting.push(next) }
      seen.add(next)
    }
  }

  seen.keys()
}
