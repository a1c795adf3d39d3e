// What it means to run a tree. The claims about counts are written in these terms, which know
// nothing of graphs or counters. None of this is compiled.

import ../../fewcounters { Block }

// One start of a block, and all that happened before it ended or the run stopped.
pub spec data Run {
  name: Text,
  inner: List<Run>,  // The runs of its children, in the order that they happened.
  leaving: Text?,    // The block further out that an exit is on its way to the end of, if any.
  is_stopped: Bool,  // It hasn't ended, since it's stopped here or in its last inner run.
}

// Runs of a whole tree, one after another.
pub spec data History { runs: List<Run> }

// Whether the block can run in this way. Every choice and every loop's test may go either way.
pub spec fn is_run_of(run: Run, block: Block) -> Bool {
  run.name == block.name and has_right_end(run, block) and every at, inner in run.inner {
    (carries_on(inner) or at == run.inner.size - 1) and any place, child in block.children {
      (place == at or block.kind is not :sequence) and is_run_of(inner, child)
    }
  }
}

// Whether control goes on to what follows this run's block.
pub spec fn carries_on(run: Run) -> Bool { run.leaving is none and not run.is_stopped }

pub spec fn is_stopped_inside(run: Run) -> Bool {
  run.inner.last() is some(last) and last.is_stopped
}

// Whether this is the innermost block that the run has started and not ended.
pub spec fn stops_here(run: Run) -> Bool { run.is_stopped and not is_stopped_inside(run) }

// Whether the block may end or stop in this way, after these runs of its children.
pub spec fn has_right_end(run: Run, block: Block) -> Bool {
  if is_stopped_inside(run) {
    run.is_stopped and run.leaving is none and has_right_length(run, block)
  } else if run.is_stopped {
    run.leaving is none and can_stop(run, block)
  } else {
    run.leaving
        == (if exit_taken(run, block) == block.name { none } else { exit_taken(run, block) })
      and has_right_length(run, block)
  }
}

// A run stops inside a step, at an exit before it jumps, in a choice before any arm starts, or in a
// loop's test.
pub spec fn can_stop(run: Run, block: Block) -> Bool {
  match block.kind {
    :step | :exit(_) | :choice(_) => run.inner.size == 0
    :while_loop(_) => exit_taken(run, block) is none
    :do_while(_) => exit_taken(run, block) is none and run.inner.size >= 1
    :sequence | :forever => false
  }
}

// The target of the exit that cut the run short, if one did.
pub spec fn exit_taken(run: Run, block: Block) -> Text? {
  if block.kind is :exit(target) { return target }
  last = try run.inner.last()
  last.leaving
}

// Whether the block may end after this many runs of its children.
pub spec fn has_right_length(run: Run, block: Block) -> Bool {
  is_cut_short = exit_taken(run, block) is not none or is_stopped_inside(run)
  match block.kind {
    :step | :exit(_) => run.inner.size == 0
    :sequence => is_cut_short or run.inner.size == block.children.size
    :choice(_) => run.inner.size == 1
    :while_loop(_) => true
    :do_while(_) => run.inner.size >= 1
    :forever => is_cut_short
  }
}

// Whether a run that has started this block can go on to start the one with this name. It needn't
// ever end, or come to a place where it could stop.
pub spec fn can_start(block: Block, name: Text) -> Bool {
  block.name == name or any place, child in block.children {
    can_start(child, name)
      and (block.kind is not :sequence
        or every earlier in 0..place { can_carry_on(block.children[earlier]) })
  }
}

pub spec fn can_carry_on(block: Block) -> Bool {
  any run: Run { is_run_of(run, block) and carries_on(run) }
}

// Whether these are all runs of the tree, which completed unless stops are allowed.
pub spec fn History.is_of(self, tree: Block, allow_stops: Bool) -> Bool {
  every run in @runs {
    is_run_of(run, tree) and run.leaving is none and (allow_stops or not run.is_stopped)
  }
}

// What a counter on the block with this name would show.
pub spec fn History.count(self, name: Text) -> Int { @runs.sum(run => times_started(run, name)) }

pub spec fn times_started(run: Run, name: Text) -> Int {
  claim result >= 0

  Int(run.name == name) + run.inner.sum(inner => times_started(inner, name))
}

pub spec fn History.completed(self) -> Int { @runs.count(run => not run.is_stopped) }

// How many runs stopped at the block with this name.
pub spec fn History.stopped(self, name: Text) -> Int { @runs.sum(run => times_stopped(run, name)) }

pub spec fn History.has_stops_of(self, other: History) -> Bool {
  every name: Text { @stopped(name) == other.stopped(name) }
}

pub spec fn times_stopped(run: Run, name: Text) -> Int {
  claim 0 <= result <= times_started(run, name)

  Int(run.name == name and stops_here(run)) + run.inner.sum(inner => times_stopped(inner, name))
}

// Whether `later` has each of these runs in the same place, and perhaps more after them. That's so
// if the counters weren't reset in between.
pub spec fn History.leads_to(self, later: History) -> Bool {
  @runs.size <= later.runs.size and every at, run in @runs { grows_into(run, later.runs[at]) }
}

// Whether a run has lost nothing by the time that it's `later`. It may have gone further.
pub spec fn grows_into(run: Run, later: Run) -> Bool {
  later.name == run.name
    and (run.is_stopped or not later.is_stopped)
    and run.inner.size <= later.inner.size
    and every at, inner in run.inner { grows_into(inner, later.inner[at]) }
}

// Whether no sum, difference or other rule could give this block's count from those of the others
// and the stops. That's so if two histories agree on all of those, and differ on its own.
pub spec fn cannot_be_deduced(tree: Block, allow_stops: Bool, name: Text, others: [Text]) -> Bool {
  opaque

  any first: History {
    any second: History {
      first.is_of(tree, allow_stops)
        and second.is_of(tree, allow_stops)
        and first.count(name) != second.count(name)
        and first.has_stops_of(second)
        and every other in others { other == name or first.count(other) == second.count(other) }
    }
  }
}

pub proof fn fewer_tell_no_more(
  tree: Block,
  allow_stops: Bool,
  name: Text,
  more: [Text],
  fewer: [Text],
) {
  require cannot_be_deduced(tree, allow_stops, name, more), every other in fewer { more.has(other) }
  claim cannot_be_deduced(tree, allow_stops, name, fewer)
}
