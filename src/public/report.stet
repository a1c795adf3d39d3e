// Turns the counters' readings into a count for every block.

part of fewcounters

// Why no runs could have given these readings and stops. Each Text is the name of a block.
pub type BadReadings =
  | wrong_size(Size, Size)  // The number of counters, and the number of readings.
  | negative_count(Text, i128)
  | count_too_large(Text)    // It doesn't fit in an Int.
  | too_many_exits(Text)     // The loop's test would have ended it a negative number of times.
  | too_few_passes(Text)     // The do_while would have repeated a negative number of times.
  | never_entered(Text)      // The loop's body ran, but the loop didn't.
  | stops_not_allowed(Text)  // The plan was made without `allow_stops`.
  | unknown_stop(Text)
  | negative_stop(Text, Int)
  | cannot_stop(Text)       // It's a sequence, or a loop with no test.
  | stops_too_large(Text)   // Their sum doesn't fit in an Int.
  | unreachable_stop(Text)  // No run can get to the block, or to its test.
  | too_many_stops(Text)    // It didn't start often enough for the runs that stopped in it.
  | not_a_counter(Text)     // A reading has this name, but none of the plan's counters does.
  | repeated_reading(Text)
  | missing_reading(Text)

BadReadings is Shown {
  fn text(self) -> Text {
    match self {
      :wrong_size(counters, readings) =>
        "expected {counters.with_noun("reading", "readings")}, but got {readings}"
      :negative_count(name, count) => "the readings imply a count of {count} for \"{name}\""
      :count_too_large(name) =>
        "the readings imply a count for \"{name}\" that's too large for an Int"
      :too_many_exits(name) => "the readings imply that \"{name}\" was left more often than entered"
      :too_few_passes(name) =>
        "the readings imply that \"{name}\" was entered more often than its body ran"
      :never_entered(name) =>
        "the readings imply that \"{name}\" was never entered, but its body ran"
      :stops_not_allowed(name) => "there's a stop at \"{name}\", but the plan doesn't allow stops"
      :unknown_stop(name) => "there's a stop at \"{name}\", but no block has that name"
      :negative_stop(name, runs) => "{runs} runs can't have stopped at \"{name}\""
      :cannot_stop(name) =>
        "no run stops at \"{name}\", since it's a sequence or a loop with no test"
      :stops_too_large(name) => "the stops at \"{name}\" add up to more than an Int holds"
      :unreachable_stop(name) => "no run can get to the stop at \"{name}\""
      :too_many_stops(name) =>
        "the readings and stops imply that \"{name}\" was stopped or left more often than entered"
      :not_a_counter(name) => "there's a reading for \"{name}\", but the plan has no counter on it"
      :repeated_reading(name) => "there's more than one reading for \"{name}\""
      :missing_reading(name) => "there's no reading for the counter on \"{name}\""
    }
  }
}

// How often each block started, and how many runs stopped at it.
pub type Report { outline: Frozen<Outline>, counts: List<Int>, stops: List<Int> }
  // No report has a negative count, or a block that ran inside one that didn't.
  claim @counts.size == @outline.nodes.size and every count in @counts { count >= 0 }
  claim consistency.parents_ran(@outline.nodes, @counts)
  // A block where a run stopped was reached.
  claim consistency.stops_started(@counts, @stops) and every runs in @stops { runs >= 0 }

// Works out every block's count. `readings` has one number for each counter, in order, totaled over
// any number of runs. If the plan allows stops, `stops` says where the unfinished runs are, in any
// order. An unfinished run that's left out makes the counts wrong, in a way that can't always be
// noticed. Nor can readings that were taken under another plan, so save them for `report_named`.
pub fn Plan.report(self, readings: [Int], stops: [Stop] = []) -> Report fails BadReadings {
  claim if succeeds { identical(result.outline, @outline) }

  // True readings and stops are accepted, and give what a counter on each block would have shown.
  claim every history: History {
    if @covers(history) and @would_read(readings, history) and @are_true(stops, history) {
      succeeds and result.shows(history)
    }
  }

  // If a count doesn't fit in an Int, they still don't give a false one.
  claim every history: History {
    if succeeds
        and @allows(history)
        and @would_read(readings, history)
        and @are_true(stops, history) {
      result.shows(history)
    }
  }

  // Whatever the readings and stops came from, the counts are the ones that they and the formulas
  // imply.
  claim if succeeds { @implies(readings, stops, result.counts) }
  claim if succeeds {
    every block, node in @outline.nodes { result.stops[block] == runs_at(node.name, stops) }
  }

  // A bad stop is named before any other fault.
  claim if not @takes_all(stops) { fails problem and @is_first_fault(problem, stops) }
  claim (fails :wrong_size(_, _)) == (@takes_all(stops) and readings.size != @counted_names().size)

  // Readings and stops that imply a negative count are rejected, with such a count and its block's
  // name.
  claim every implied: Unbounded {
    if @takes_all(stops)
        and @implies(readings, stops, implied.counts)
        and implied.counts.any(count => count < 0) {
      fails :negative_count(_, _)
    }
  }

  claim if fails :negative_count(name, count) {
    count < 0 and every implied: Unbounded {
      if @implies(readings, stops, implied.counts) {
        implied.counts.get(number(@outline, name)) is some(implied_count) and implied_count == count
      }
    }
  }

  // A count is only called too large if it is.
  claim if fails :count_too_large(name) {
    every implied: Unbounded {
      if @implies(readings, stops, implied.counts) {
        implied.counts.get(number(@outline, name)) is some(count) and count > Int.max_value()
      }
    }
  }

  prove every history: History {
    if @allows(history) and @would_read(readings, history) and @are_true(stops, history) {
      @implies(readings, stops, counts_of(@outline, history))
        and are_possible(@outline, counts_of(@outline, history), stops_of(@outline, history))
        and @can_take(stops_of(@outline, history))
    }
  } by {
    truth_is_implied(self, readings, stops, history)
  }

  @checked_report(:bare(readings), stops)
}

// Readings in either of the forms that a user can give them.
type GivenReadings = bare([Int]) | named([Reading])

// Each step can fail, so this is the order in which faults are looked for: a bad stop, readings
// that don't suit the counters, a negative count, too large a stop and then too large a count, a
// stop that no run can get to, and anything else that no runs could have given.
fn Plan.checked_report(self, given: GivenReadings, stops: [Stop]) -> Report fails BadReadings {
  totals = @stop_totals(stops)
  readings: [Int] = match given {
    :bare(bare) => @one_per_counter(bare)
    :named(named) => @in_counter_order(named)
  }

  exact = @exact_counts(readings, totals, proof_only(stops))
  stopped = @narrow_stops(totals)
  counts = @narrow_counts(exact)
  @check_stops_are_reachable(stopped)
  consistency.check(@outline.nodes, counts, stopped)
  Report { outline: @outline, counts, stops: stopped }
}

fn Plan.one_per_counter(self, readings: [Int]) -> [Int] fails BadReadings {
  from readings

  if readings.size != @counted.size { fail :wrong_size(@counted.size, readings.size) }
  readings
}

// Works out every block's count however large it is, or names one that's negative.
fn Plan.exact_counts(
  self,
  readings: [Int],
  totals: [i128],
  stops: ProofOnly<List<Stop>>,
) -> List<Integer> fails BadReadings {
  proved require readings.size == @counted.size and @are_totals(totals, stops)
  claim if succeeds {
    result.size == @outline.nodes.size
      and @implies(readings, stops, values_of(result))
      and every count in result { count.value() >= 0 }
  }

  claim if succeeds {
    every implied: Unbounded {
      if @implies(readings, stops, implied.counts) { implied.counts == values_of(result) }
    }
  }

  claim if fails {
    fails :negative_count(name, count) and count < 0 and every implied: Unbounded {
      if @implies(readings, stops, implied.counts) {
        implied.counts.get(number(@outline, name)) is some(implied_count) and implied_count == count
      }
    }
  }

  prove every implied: Unbounded {
    @implies(readings, stops, implied.counts)
      == @solver.explains(@edge_counts(implied.counts, stops), @measurements(readings, stops))
  } by {
    sources_are_equations(self, readings, stops, implied.counts)
  }

  measurements = readings.map(reading => i128(reading))
    + @solver.flow.stops().map(edge => totals[block_of(@outline, edge)])
  prove measurements == @measurements(readings, stops)
  var counts = @solver.solve(measurements) catch negative {
    count =
      negative.count.to_i128() else panic("a count has each reading and each stop at most once")
    fail :negative_count(@outline.nodes[negative.edge].name, count)
  }

  proof answer_is_implied(self, readings, stops, values_of(counts))
  counts.truncate(@outline.nodes.size)  // The rest are the stops'.
  counts
}

// Turns the counts into Ints, or names the first that doesn't fit in one.
fn Plan.narrow_counts(self, exact: [Integer]) -> List<Int> fails BadReadings {
  proved require exact.size == @outline.nodes.size and every count in exact { count.value() >= 0 }
  claim if succeeds { result == values_of(exact) }
  claim if fails {
    fails :count_too_large(name)
      and values_of(exact).get(number(@outline, name)) is some(count)
      and count > Int.max_value()
  }

  var counts = List<Int>()
  counts.reserve(exact.size)
  for block, count in exact {
    counts.push(count.to_int() else fail :count_too_large(@outline.nodes[block].name))
  }

  counts
}

// Whether the tree has a block with this name.
pub fn Report.has(self, name: Str) -> Bool { @outline.has(name) }

// How many times this block started.
pub fn Report.count(self, name: Str) -> Int {
  require @has(name)
  claim every block, node in @outline.nodes {
    if node.name == name { result == @counts[block] }
  }

  @counts[@outline.number_of(name)]
}

// How many runs stopped at this block. That leaves out those that stopped at a block inside it.
pub fn Report.stopped(self, name: Str) -> Int {
  require @has(name)
  claim every block, node in @outline.nodes {
    if node.name == name { result == @stops[block] }
  }

  @stops[@outline.number_of(name)]
}

// How many runs got to the end.
pub fn Report.completed(self) -> Int {
  claim every history: History {
    if history.is_of(@outline.blocks[root], true) and @shows(history) {
      result == history.completed()
    }
  } by {
    others_completed(@outline, history)
  }

  @counts[root] - @stops.sum()
}

// The outermost blocks that never started, in the order that they're written. Code that ran can be
// among them if unfinished runs were left out.
pub fn Report.never_reached(self) -> List<Text> {
  claim result == @outline.names(unreached_parts(@outline, @counts, @counts.size))

  prove every block, count in @counts { ran(@outline, @counts, block) == (count > 0) } by {
    own_count_decides(@outline, @counts, block)
  }

  unreached.names(@outline, block => @counts[block] > 0)
}

// The listed parts hold every block that didn't start, and none that did.
pub proof fn unreached_parts_are_exact(report: Report, block: Int) {
  require 0 <= block < report.counts.size
  claim is_in_unreached_part(report.outline, report.counts, block) == (report.counts[block] == 0)

  parts_are_exact(report.outline, report.counts, block)
  own_count_decides(report.outline, report.counts, block)  // In a report, to run is to start.
}

// The claims above are written in these terms, which are never compiled.

// Whether the counters would show these readings after these runs.
spec fn Plan.would_read(self, readings: [Int], history: History) -> Bool {
  readings == @counted_names().map(name => history.count(name))
}

// Whether these counts are what each block's source gives, with these readings and stops.
spec fn Plan.implies(self, readings: [Int], stops: [Stop], counts: [Int]) -> Bool {
  opaque

  readings.size == @counted_names().size
    and counts.size == @sources.size
    and every block, source in @sources {
      counts[block] == match source {
        :counter(counter) => readings.get(counter) else 0
        :derived(formula) => @value_of(formula, stops, counts)
        :impossible => 0
      }
    }
}

spec fn Plan.value_of(self, formula: Formula, stops: [Stop], counts: [Int]) -> Int {
  @total_of(formula.plus, counts)
    + formula.plus_stopped.sum(name => runs_at(name, stops))
    - @total_of(formula.minus, counts)
    - formula.minus_stopped.sum(name => runs_at(name, stops))
}

spec fn Plan.total_of(self, names: [Text], counts: [Int]) -> Int {
  names.sum(name => counts.get(number(@outline, name)) else 0)
}

// Whether each block's count is the number of times that these runs started it, and its stops are
// the runs that stopped at it.
spec fn Report.shows(self, history: History) -> Bool {
  every block, node in @outline.nodes {
    @counts.get(block) == history.count(node.name)
      and @stops.get(block) == history.stopped(node.name)
  }
}
