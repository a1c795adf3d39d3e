// What it means to run a tree. The claims about counts are written in these terms, which know
// nothing of graphs or counters. None of this is compiled.

import ../fewcounters { Block }

// One start of a block, and all that happened before it ended.
pub spec data Run {
  name: Text,
  inner: List<Run>,  // The runs of its children, in the order that they happened.
  leaving: Text?,    // The block further out that an exit is on its way to the end of, if any.
}

// Runs of a whole tree, one after another.
pub spec data History { runs: List<Run> }

// Whether the block can run in this way. Every choice and every loop's test may go either way.
pub spec fn is_run_of(run: Run, block: Block) -> Bool {
  run.name == block.name
    and run.leaving
      == (if exit_taken(run, block) == block.name { none } else { exit_taken(run, block) })
    and has_right_length(run, block)
    and every at, inner in run.inner {
      (inner.leaving is none or at == run.inner.size - 1) and any place, child in block.children {
        (place == at or block.kind is not :sequence) and is_run_of(inner, child)
      }
    }
}

// The target of the exit that cut the run short, if one did.
pub spec fn exit_taken(run: Run, block: Block) -> Text? {
  if block.kind is :exit(target) { return target }
  last = try run.inner.last()
  last.leaving
}

// Whether the block may end after this many runs of its children.
pub spec fn has_right_length(run: Run, block: Block) -> Bool {
  is_cut_short = exit_taken(run, block) is not none
  match block.kind {
    :step | :exit(_) => run.inner.size == 0
    :sequence => is_cut_short or run.inner.size == block.children.size
    :choice(_) => run.inner.size == 1
    :while_loop(_) => true
    :do_while(_) => run.inner.size >= 1
    :forever => is_cut_short
  }
}

// Whether these are all completed runs of the tree.
pub spec fn History.is_of(self, tree: Block) -> Bool {
  every run in @runs { is_run_of(run, tree) and run.leaving is none }
}

// What a counter on the block with this name would show.
pub spec fn History.count(self, name: Text) -> Int { @runs.sum(run => times_started(run, name)) }

pub spec fn times_started(run: Run, name: Text) -> Int {
  claim result >= 0

  Int(run.name == name) + run.inner.sum(inner => times_started(inner, name))
}

// Whether no sum, difference or other rule could give this block's count from those of the others.
// That's so if two histories agree on all of theirs, and differ on its own.
pub spec fn cannot_be_deduced(tree: Block, name: Text, others: [Text]) -> Bool {
  opaque

  any first: History {
    any second: History {
      first.is_of(tree)
        and second.is_of(tree)
        and first.count(name) != second.count(name)
        and every other in others { other == name or first.count(other) == second.count(other) }
    }
  }
}

pub proof fn fewer_tell_no_more(tree: Block, name: Text, more: [Text], fewer: [Text]) {
  require cannot_be_deduced(tree, name, more), every other in fewer { more.has(other) }
  claim cannot_be_deduced(tree, name, fewer)
}
