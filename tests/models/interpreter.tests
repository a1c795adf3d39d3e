// Runs a tree as a program would, with a counter on every block. It shares no logic with the
// package.

import random { Rng }
import ../../fewcounters { Block }
import ../helpers/trees { names_in }

// The names of the blocks that a run starts, in order, or none if it doesn't complete soon.
pub fn random_run(tree: Block, edit rng: Rng) -> List<Text>? {
  var trace = Trace {}
  _ = run(tree, edit trace, edit rng) catch _ { return none }
  trace.started
}

// `patience` is how many more places the run will pass at which it could stop.
pub data Trace { started: List<Text> = [], stopped_at: Text? = none, patience: Int? = none }

// A run that's stopped after a while, unless it completes first. This is none if it spins where it
// can't stop.
pub fn random_run_or_stop(tree: Block, edit rng: Rng) -> Trace? {
  patience = rng.below(1 + rng.below(40))
  run_for(tree, patience, edit rng)
}

// Tries this many runs, and leaves out those that take too long. Only with `allow_stops` may some
// be stopped.
pub fn random_runs(tree: Block, tries: Int, allow_stops: Bool, edit rng: Rng) -> List<Trace> {
  var traces = List<Trace>()
  for _ in 0..tries {
    if allow_stops {
      traces.push(random_run_or_stop(tree, edit rng) else continue)
    } else {
      traces.push(Trace { started: random_run(tree, edit rng) else continue })
    }
  }

  traces
}

// The same as `random_run_or_stop`, for this long. With the same dice and more patience, it's the
// same run at a later time.
pub fn run_for(tree: Block, patience: Int, edit rng: Rng) -> Trace? {
  var trace = Trace { patience }
  _ = run(tree, edit trace, edit rng) catch reason {
    if reason is :too_long { return none }
  }

  trace
}

type Unfinished = too_long | stopped

// Returns the name of the block that an exit is still leaving, if there is one.
fn run(block: Block, edit trace: Trace, edit rng: Rng) -> Text? fails Unfinished {
  if trace.started.size == 300 { fail :too_long }
  trace.started.push(block.name)
  if block.kind is :step | :exit(_) | :choice(_) { trace.may_stop_at(block) }

  var leaving: Text? = none
  match block.kind {
    :step => {}
    :exit(target) => leaving = target
    :sequence => for child in block.children {
      if leaving is none { leaving = run(child, edit trace, edit rng) }
    }
    :choice(_) =>
      leaving = run(block.children[rng.below(block.children.size)], edit trace, edit rng)
    :while_loop(_) => while leaving is none {
      trace.may_stop_at(block)
      if not rng.chance(0.6) { break }
      leaving = run(block.children[0], edit trace, edit rng)
    }
    :do_while(_) => loop {
      leaving = run(block.children[0], edit trace, edit rng)
      if leaving is not none { break }
      trace.may_stop_at(block)
      if rng.chance(0.5) { break }
    }
    :forever => while leaving is none { leaving = run(block.children[0], edit trace, edit rng) }
  }

  if leaving == block.name { none } else { leaving }
}

fn Trace.may_stop_at(edit self, block: Block) fails Unfinished {
  patience = @patience else return
  if patience == 0 {
    @stopped_at = block.name
    fail :stopped
  }

  @patience = patience - 1
}

// How often these blocks are in a list, such as that of the blocks which some runs started.
pub fn times_listed(names: [Text], listed: [Text]) -> Int {
  names.sum(name => listed.count(each_name => each_name == name))
}

// The outermost blocks that neither are nor hold one of those that started.
pub fn outermost_idle(block: Block, started: [Text]) -> List<Text> {
  if not names_in(block).any(name => started.has(name)) { return [block.name] }
  block.children.flat_map(child => outermost_idle(child, started))
}
