// Lists all the counts that completed runs can give, up to a limit, by trying every way to run.

import ../fewcounters { Block }
import ./trees { names_in }

// Each list has a count for each block, in the order that they're written.
pub fn possible_counts(tree: Block, limit: Int) -> List<List<Int>> {
  search = Search { names: names_in(tree), limit }
  no_runs = State { counts: List.filled(search.names.size, 0) }
  search.repeated(tree, [no_runs]).map(state => state.counts)
}

data Search { names: List<Text>, limit: Int }

// `leaving` names the block that an exit is still leaving.
data State { counts: List<Int>, leaving: Text? = none }

// The states that can follow from running a block once. One that's leaving skips it.
fn Search.once(self, block: Block, before: [State]) -> List<State> {
  at = @names.find(block.name) else panic("every block's name is listed")
  var states = before.filter(state => state.leaving is none and state.counts[at] < @limit)
  for edit state in states { state.counts[at] += 1 }

  match block.kind {
    :step => {}
    :exit(target) => for edit state in states { state.leaving = target }
    :sequence => for child in block.children { states = @once(child, states) }
    :choice(_) => states = block.children.flat_map(child => @once(child, states))
    :while_loop(_) => states = @repeated(block.children[0], states)
    :do_while(_) => states = @repeated(block.children[0], @once(block.children[0], states))
    :forever => {
      states = @repeated(block.children[0], states)
      states.retain(state => state.leaving is not none)
    }
  }

  for edit state in states {
    if state.leaving == block.name { state.leaving = none }
  }

  states + before.filter(state => state.leaving is not none)
}

// The states that can follow from running a block any number of times, including none.
fn Search.repeated(self, block: Block, before: [State]) -> List<State> {
  var seen = Set.of(before), waiting = seen.keys()
  while waiting.pop() is some(state) {
    for next in @once(block, [state]) {
      if not seen.has(next) { waiting.push(next) }
      seen.add(next)
    }
  }

  seen.keys()
}
