// Where a user's unfinished runs stopped.

part of fewcounters

// Some runs that crashed or are still going, and the innermost block that they've started and not
// ended. That's a step, an exit that has yet to jump, a choice that has yet to start an arm, or a
// loop whose test they're in.
pub data Stop { name: Text, runs: Int }

pub fn stop(name: Str, runs: Int) -> Stop { Stop { name, runs } }

// Adds up the runs that stopped at each block. A total may be too large for an Int.
fn Plan.stop_totals(self, stops: [Stop]) -> List<i128> fails BadReadings {
  claim succeeds == @takes_all(stops)
  claim if fails problem { @is_first_fault(problem, stops) }
  claim if succeeds { @are_totals(result, stops) }

  var totals = List.filled(@outline.nodes.size, i128(0))
  for at, given in stops {
    invariant @takes_all(stops[..at]) and totals.size == @outline.nodes.size
    invariant every block, runs in totals {
      runs == runs_at(@outline.nodes[block].name, stops[..at]) and runs >= 0
    }

    if @fault_in(given) is some(fault) { fail fault }
    totals[@outline.number_of(given.name)] += given.runs
  }

  totals
}

// What's wrong with a stop, whatever the readings and the other stops are.
fn Plan.fault_in(self, given: Stop) -> BadReadings? {
  if not @solver.flow.allows_stops() { return :stops_not_allowed(given.name) }
  if not @has(given.name) { return :unknown_stop(given.name) }
  if given.runs < 0 { return :negative_stop(given.name, given.runs) }

  block = @outline.number_of(given.name)
  if stopping_point(block, @outline.nodes[block]) is none { return :cannot_stop(given.name) }
  none
}

// Turns the totals into Ints, or names the first that doesn't fit in one.
fn Plan.narrow_stops(self, totals: [i128]) -> List<Int> fails BadReadings {
  claim succeeds == totals.all(runs => Int.min_value() <= runs <= Int.max_value())
  claim if succeeds {
    result.size == totals.size and every block, runs in result { runs == totals[block] }
  } else {
    fails :stops_too_large(_)
  }

  var stopped = List<Int>()
  for block, runs in totals {
    stopped.push(Int.of(runs) else fail :stops_too_large(@outline.nodes[block].name))
  }

  stopped
}

// A stop that no run can take has no edge, so no count would show that it's wrong.
fn Plan.check_stops_are_reachable(self, stopped: [Int]) fails BadReadings {
  claim if fails { fails :unreachable_stop(_) and not @can_take(stopped) }

  for block, runs in stopped {
    if runs > 0 and not @solver.flow.can_stop_at(@outline, block) {
      fail :unreachable_stop(@outline.nodes[block].name)
    }
  }
}

// The claims on reports are written in these terms, which are never compiled.

// How many runs a list says stopped at the block with this name.
spec fn runs_at(name: Text, stops: [Stop]) -> Int {
  stops.sum(given => if given.name == name { given.runs } else { 0 })
}

// Whether these are the runs that the list says stopped at each block.
spec fn Plan.are_totals(self, totals: [Int], stops: [Stop]) -> Bool {
  totals.size == @outline.nodes.size and every block, runs in totals {
    runs == runs_at(@outline.nodes[block].name, stops) and runs >= 0
  }
}

// Whether the plan allows stops, and this one has a known name, a number that isn't negative and a
// block of a kind where runs stop.
spec fn Plan.takes(self, given: Stop) -> Bool {
  @solver.flow.allows_stops()
    and given.runs >= 0
    and @outline.nodes.get(number(@outline, given.name)) is some(node)
    and node.kind is not :sequence | :forever
}

spec fn Plan.takes_all(self, stops: [Stop]) -> Bool {
  every given in stops { @takes(given) }
}

// Whether this failure is for the first stop that the plan doesn't take.
spec fn Plan.is_first_fault(self, problem: BadReadings, stops: [Stop]) -> Bool {
  problem is :stops_not_allowed(name)
      | :unknown_stop(name)
      | :negative_stop(name, _)
      | :cannot_stop(name)
    and any at, given in stops {
      given.name == name and not @takes(given) and @takes_all(stops[..at])
    }
}

// Whether this list says just where these runs stopped.
spec fn Plan.are_true(self, stops: [Stop], history: History) -> Bool {
  @takes_all(stops)
    and every node in @outline.nodes { runs_at(node.name, stops) == history.stopped(node.name) }
}

// Whether runs only stopped at blocks whose stops have edges.
spec fn Plan.can_take(self, stopped: [Int]) -> Bool {
  every block, runs in stopped {
    runs <= 0 or source_of(@solver.flow, stop_of(@outline, block)) >= 0
  }
}
