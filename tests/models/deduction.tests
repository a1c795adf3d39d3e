// Says which counts can be deduced from which, by plain linear algebra on a tree's real runs. It
// knows nothing of graphs or spanning trees.

import ../../fewcounters { Block }
import ../helpers/trees { names_in }

// Runs, enough that the counts and stops of any other are a linear combination of theirs.
pub type RunSpace { names: List<Text>, runs: List<Run> }

// One way through a block, or into it. `leaving` names the block that an exit is still leaving.
data Run { started: List<Text>, leaving: Text? = none, stopped_at: Text? = none }

pub fn RunSpace.of(tree: Block, allow_stops: Bool = false) -> RunSpace {
  RunSpace { names: names_in(tree), runs: runs_through(tree, allow_stops) }
}

pub fn RunSpace.includes(self, block: Text) -> Bool { @runs.any(run => run.started.has(block)) }

// Whether none of these blocks' counts follows from the others and the stops.
pub fn RunSpace.are_independent(self, blocks: [Text]) -> Bool {
  @rank(blocks) == @rank([]) + blocks.size
}

// Whether every block's count follows from these and the stops.
pub fn RunSpace.are_enough(self, blocks: [Text]) -> Bool { @rank(blocks) == @rank(@names) }

// The rank of these blocks' counts, together with all the stops.
fn RunSpace.rank(self, blocks: [Text]) -> Int {
  stops = Set.of(@runs.filter_map(run => run.stopped_at)).keys()
  var basis = Basis {}
  for run in @runs {
    _ = basis.add(stops.map(name => Int(run.stopped_at == name)) + run.counts_of(blocks))
  }

  basis.rows.size
}

fn Run.counts_of(self, blocks: [Text]) -> List<Int> {
  blocks.map(block => @started.count(name => name == block))
}

fn Run.goes_on(self) -> Bool { @leaving is none and @stopped_at is none }

fn runs_through(block: Block, allow_stops: Bool) -> List<Run> {
  begun: List<Run> = [Run { started: [block.name] }]
  inner = block.children.map(child => runs_through(child, allow_stops))
  names = names_in(block)

  // A loop is tried for up to two passes, since more only add counts that those already show.
  var runs = copy begun
  match block.kind {
    :step => {}
    :exit(target) => runs[0].leaving = target
    :sequence => for next in inner { runs = without_redundant(continued(runs, next), names) }
    :choice(_) => runs = inner.flat_map(arm => continued(begun, arm))
    :while_loop(_) => runs += one_or_two_passes(begun, inner[0])
    :do_while(_) => runs = one_or_two_passes(begun, inner[0])
    :forever => runs = one_or_two_passes(begun, inner[0]).filter(run => not run.goes_on())
  }

  if allow_stops {
    stoppable: List<Run> = match block.kind {
      :step | :exit(_) | :choice(_) => begun
      :while_loop(_) | :do_while(_) => runs.filter(run => run.goes_on())
      :sequence | :forever => []
    }

    runs += stoppable.map(run => Run { ..run, stopped_at: block.name })
  }

  for edit run in runs {
    if run.leaving == block.name { run.leaving = none }
  }

  without_redundant(runs, names)
}

fn one_or_two_passes(begun: [Run], body: [Run]) -> List<Run> {
  once = continued(begun, body)
  once + continued(once, body)
}

// Follows each run by each of `next`, unless an exit or a stop has cut it short.
fn continued(runs: [Run], next: [Run]) -> List<Run> {
  var longer = runs.filter(run => not run.goes_on())
  for run in runs.filter(each_run => each_run.goes_on()) {
    for more in next {
      longer.push(Run { ..more, started: run.started + more.started })
    }
  }

  longer
}

// Drops each run that's an affine combination of earlier ones that end in the same way. It would
// stay one whatever came before or after, so it can't add to any rank.
fn without_redundant(runs: [Run], names: [Text]) -> List<Run> {
  var bases = Map<(Text?, Text?), Basis>(), kept = List<Run>()
  for run in runs {
    edit basis = bases.get_or_insert((run.leaving, run.stopped_at), Basis {})
    if basis.add(run.counts_of(names) + [1]) { kept.push(run) }
  }

  kept
}

data Basis { rows: List<List<Int>> = [] }

// Adds a row by Gaussian elimination, and returns false if it's a combination of the earlier ones.
fn Basis.add(edit self, take row: List<Int>) -> Bool {
  for earlier in @rows {
    pivot = earlier.find_where(entry => entry != 0) else panic("no row of zeros is kept")
    row = List.filled_by(row.size, at => row[at] * earlier[pivot] - earlier[at] * row[pivot])

    var divisor = 0
    for entry in row { divisor = divisor.gcd(entry) }
    if divisor > 1 { row = row.map(entry => entry / divisor) }
  }

  if row.all(entry => entry == 0) { return false }
  @rows.push(row)
  true
}
