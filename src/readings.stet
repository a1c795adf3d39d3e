// Readings that carry their counters' names, so that a plan can tell whether they suit it.

part of fewcounters

// What the counter on the block with this name showed.
pub data Reading { name: Text, count: Int }

pub fn reading(name: Str, count: Int) -> Reading { Reading { name, count } }

// The same as `report`, for readings in any order. Their names have to be just the plan's counters,
// each once, so those that were saved under a plan with other counters are rejected.
pub fn Plan.report_named(self, readings: [Reading], stops: [Stop] = []) -> Report
    fails BadReadings {
  _ = @stop_totals(stops)  // A bad stop is named before any fault in the readings.
  @report(@in_counter_order(readings), stops)
}

fn Plan.in_counter_order(self, readings: [Reading]) -> List<Int> fails BadReadings {
  var found: List<Int?> = List.filled(@counted.size, none)
  for given in readings {
    if not @has(given.name) { fail :not_a_counter(given.name) }
    counter = @counter_on(given.name) else fail :not_a_counter(given.name)
    if found[counter] is not none { fail :repeated_reading(given.name) }
    found[counter] = given.count
  }

  var counts = List<Int>()
  for counter, count in found {
    counts.push(count else fail :missing_reading(@outline.nodes[@counted[counter]].name))
  }

  counts
}
