// Where a user's unfinished runs stopped.

part of fewcounters

// Some runs that crashed or are still going, and the innermost block that they've started and not
// ended. That's a step, an exit that has yet to jump, a choice that has yet to start an arm, or a
// loop whose test they're in.
pub data Stop { name: Text, runs: Int }

pub fn stop(name: Str, runs: Int) -> Stop { Stop { name, runs } }

// Adds up the runs that stopped at each block. A total may be too large for an Int.
fn Plan.stop_totals(self, stops: [Stop]) -> List<i128> fails BadReadings {
  var totals = List.filled(@outline.nodes.size, i128(0))
  for given in stops {
    if @fault_in(given) is some(fault) { fail fault }
    totals[@outline.number_of(given.name)] += given.runs
  }

  totals
}

// What's wrong with a stop, whatever the readings and the other stops are.
fn Plan.fault_in(self, given: Stop) -> BadReadings? {
  if not @solver.flow.allows_stops() { return :stops_not_allowed(given.name) }
  if not @has(given.name) { return :unknown_stop(given.name) }
  if given.runs < 0 { return :negative_stop(given.name, given.runs) }

  block = @outline.number_of(given.name)
  if stopping_point(block, @outline.nodes[block]) is none { return :cannot_stop(given.name) }
  none
}

// Turns the totals into Ints, or names the first that doesn't fit in one.
fn Plan.narrow(self, totals: [i128]) -> List<Int> fails BadReadings {
  var stopped = List<Int>()
  for block, runs in totals {
    stopped.push(Int.of(runs) else fail :stops_too_large(@outline.nodes[block].name))
  }

  stopped
}

// A stop that no run can take has no edge, so no count would show that it's wrong.
fn Plan.check_stops_are_reachable(self, stopped: [Int]) fails BadReadings {
  for block, runs in stopped {
    if runs > 0 and @solver.flow.edges[stopped.size + block] is none {
      fail :unreachable_stop(@outline.nodes[block].name)
    }
  }
}
