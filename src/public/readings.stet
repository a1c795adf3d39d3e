// Readings that carry their counters' names, so that a plan can tell whether they suit it.

part of fewcounters

// What the counter on the block with this name showed.
pub data Reading { name: Text, count: Int }

pub fn reading(name: Str, count: Int) -> Reading { Reading { name, count } }

// The same as `report`, for readings in any order. Their names have to be just the plan's counters,
// each once, so those that were saved under a plan with other counters are rejected.
pub fn Plan.report_named(self, readings: [Reading], stops: [Stop] = []) -> Report
    fails BadReadings {
  // True readings and stops never give a false count, whichever plan they were taken under.
  claim every history: History {
    if succeeds
        and history.is_of(@outline.blocks[root], true)
        and (every given in readings { given.count == history.count(given.name) })
        and every node in @outline.nodes {
          runs_at(node.name, stops) == history.stopped(node.name)
        } {
      result.shows(history)
    }
  } by {
    true_stops_are_allowed(self, stops, history)
    truth_is_implied(self, @bare(readings), stops, history)
  }

  // If the names are right, the answer is the one that the bare readings give.
  claim if @are_counters(readings) and @report(@bare(readings), stops) returns report {
    succeeds and identical(result, report)
  }

  claim if @are_counters(readings) and @report(@bare(readings), stops) fails problem {
    fails same and same == problem
  }

  // If not, that's the first fault after a bad stop.
  claim if not @takes_all(stops) { fails problem and @is_first_fault(problem, stops) }
  claim if @takes_all(stops) and not @are_counters(readings) {
    fails problem and @is_first_misfit(problem, readings)
  }

  @checked_report(:named(readings), stops)
}

fn Plan.in_counter_order(self, readings: [Reading]) -> List<Int> fails BadReadings {
  claim succeeds == @are_counters(readings)
  claim if succeeds { result == @bare(readings) }
  claim if fails problem { @is_first_misfit(problem, readings) }

  var found: List<Int?> = List.filled(@counted.size, none)
  for at, given in readings {
    invariant found.size == @counted.size and @all_fit(readings, at)
    invariant every counter, name in @counted_names() {
      found[counter] == reading_for(name, readings[..at])
    }

    if not @has(given.name) { fail :not_a_counter(given.name) }
    counter = @counter_on(given.name) else fail :not_a_counter(given.name)
    if found[counter] is not none { fail :repeated_reading(given.name) }
    found[counter] = given.count
  }

  var counts = List<Int>()
  for counter, count in found {
    counts.push(count else fail :missing_reading(@outline.nodes[@counted[counter]].name))
  }

  counts
}

// The claims above are written in these terms, which are never compiled.

spec fn reading_for(name: Text, readings: [Reading]) -> Int? {
  at = try readings.find_where(given => given.name == name)
  readings[at].count
}

// The readings in the counters' order, without their names.
spec fn Plan.bare(self, readings: [Reading]) -> [Int] {
  @counted_names().map(name => reading_for(name, readings) else 0)
}

// Whether each reading before `limit` is for a counter that no earlier one is for.
spec fn Plan.all_fit(self, readings: [Reading], limit: Int) -> Bool {
  every at, given in readings {
    if at < limit {
      @counted_names().has(given.name) and reading_for(given.name, readings[..at]) is none
    }
  }
}

// Whether the names are just the plan's counters, each once.
spec fn Plan.are_counters(self, readings: [Reading]) -> Bool {
  @all_fit(readings, readings.size)
    and every name in @counted_names() { reading_for(name, readings) is not none }
}

// Whether this failure is for the first reading that doesn't fit, or if they all do, for the first
// counter that has none.
spec fn Plan.is_first_misfit(self, problem: BadReadings, readings: [Reading]) -> Bool {
  match problem {
    :not_a_counter(name) => any at, given in readings {
      @all_fit(readings, at) and given.name == name and not @counted_names().has(name)
    }
    :repeated_reading(name) => any at, given in readings {
      @all_fit(readings, at)
        and given.name == name
        and reading_for(name, readings[..at]) is not none
    }
    :missing_reading(name) => @all_fit(readings, readings.size)
      and @counted_names().first_where(counted => reading_for(counted, readings) is none) == name
    else => false
  }
}
