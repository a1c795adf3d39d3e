// What ran between an earlier report and a later one.

part of fewcounters

// Why the second of two reports can't have followed the first.
pub type BadPair =
  | different_trees       // They differ in more than their guesses.
  | count_fell(Text)      // The first such block that's written.
  | completed_fell(Text)  // The root.

BadPair is Shown {
  fn text(self) -> Text {
    match self {
      :different_trees => "the reports are for different trees"
      :count_fell(name) => "the count of \"{name}\" is lower in the later report"
      :completed_fell(name) => "fewer runs of \"{name}\" have completed in the later report"
    }
  }
}

// How often each block started between two reports, and how many runs completed.
pub type Period { outline: Frozen<Outline>, counts: List<Int>, completed_runs: Int }
  // No period has a negative count. But a block may have started inside one that didn't.
  claim @counts.size == @outline.nodes.size and every count in @counts { count >= 0 }
  claim @completed_runs >= 0

// Takes the earlier report's counts from the later one's. Their plans may differ in their guesses,
// their counters and whether they allow stops. If the counters were reset in between and have since
// passed their old readings, the counts are wrong, in a way that can't always be noticed.
pub fn Period.between(earlier: Report, later: Report) -> Period fails BadPair {
  spec is_same = is_same_program(earlier.outline.blocks[root], later.outline.blocks[root])
  spec fallen = later.outline.nodes.find_where(
    node => later.count_named(node.name) < earlier.count_named(node.name)
  )

  // True reports with no reset between them give what a counter on each block would have gained.
  claim every before: History {
    every after: History {
      if is_same and earlier.is_on(before) and later.is_on(after) and before.leads_to(after) {
        succeeds and result.shows(before, after)
      }
    }
  } by {
    nothing_falls(before, after)
  }

  // Whatever the reports came from, the counts are the later ones less the earlier.
  claim if succeeds { identical(result.outline, later.outline) }
  claim if succeeds {
    every block, node in later.outline.nodes {
      result.counts[block] == later.count_named(node.name) - earlier.count_named(node.name)
    }
  }

  // The first fault is named, and a pair that has none is accepted.
  claim if not is_same {
    fails :different_trees
  } else if fallen is some(block) {
    fails :count_fell(name) and name == later.outline.nodes[block].name
  } else if later.completed() < earlier.completed() {
    fails :completed_fell(name) and name == later.outline.blocks[root].name
  } else {
    succeeds and result.completed() == later.completed() - earlier.completed()
  }

  if not earlier.outline.matches(later.outline) { fail :different_trees }

  var counts = List<Int>()
  for block, node in later.outline.nodes {
    if later.counts[block] < earlier.counts[block] { fail :count_fell(node.name) }
    counts.push(later.counts[block] - earlier.counts[block])
  }

  completed_runs = later.completed() - earlier.completed()
  if completed_runs < 0 { fail :completed_fell(later.outline.nodes[root].name) }
  Period { outline: later.outline, counts, completed_runs }
}

// Whether the tree has a block with this name.
pub fn Period.has(self, name: Str) -> Bool { @outline.has(name) }

// How many times this block started in the period.
pub fn Period.count(self, name: Str) -> Int {
  require @has(name)
  claim every block, node in @outline.nodes {
    if node.name == name { result == @counts[block] }
  }

  @counts[@outline.number_of(name)]
}

// How many runs got to the end in the period, whenever they began.
pub fn Period.completed(self) -> Int { @completed_runs }

// The outermost blocks in which nothing started during the period, in the order that they're
// written. A block whose count is 0 isn't listed if a run that was already in it started another
// block there.
pub fn Period.never_reached(self) -> List<Text> {
  claim result == @outline.names(unreached_parts(@outline, @counts, @counts.size))

  has_run = unreached.blocks_that_ran(@outline, @counts)
  unreached.names(@outline, block => has_run[block])
}

// The listed parts hold every block in which nothing started, and no other. So they never hold a
// block whose count rose.
pub proof fn period_parts_are_exact(period: Period, block: Int) {
  require 0 <= block < period.counts.size

  spec is_listed = is_in_unreached_part(period.outline, period.counts, block)
  claim is_listed == not ran(period.outline, period.counts, block)
  claim if period.counts[block] > 0 { not is_listed }

  parts_are_exact(period.outline, period.counts, block)
}

// The claims above are written in these terms, which are never compiled.

spec fn Report.count_named(self, name: Text) -> Int { @counts.get(number(@outline, name)) else 0 }

// Whether this is a true report on these runs of its tree.
spec fn Report.is_on(self, history: History) -> Bool {
  history.is_of(@outline.blocks[root], true) and @shows(history)
}

// Whether the counts and the completed runs are what the later history has gained on the earlier.
spec fn Period.shows(self, before: History, after: History) -> Bool {
  @completed_runs == after.completed() - before.completed()
    and every block, node in @outline.nodes {
      @counts[block] == after.count(node.name) - before.count(node.name)
    }
}
