// Turns the counters' readings into a count for every block.

part of fewcounters

// Why no completed runs could have given these readings. Each Text is the name of a block.
pub type BadReadings =
  | wrong_size(Size, Size)  // The number of counters, and the number of readings.
  | negative_count(Text, i128)
  | count_too_large(Text)  // It doesn't fit in an Int.
  | too_many_exits(Text)   // The loop's test would have ended it a negative number of times.
  | too_few_passes(Text)   // The do_while would have repeated a negative number of times.
  | never_entered(Text)    // The loop's body ran, but the loop didn't.

BadReadings is Shown {
  fn text(self) -> Text {
    match self {
      :wrong_size(counters, readings) =>
        "expected {counters.with_noun("reading", "readings")}, but got {readings}"
      :negative_count(name, count) => "the readings imply a count of {count} for \"{name}\""
      :count_too_large(name) =>
        "the readings imply a count for \"{name}\" that's too large for an Int"
      :too_many_exits(name) => "the readings imply that \"{name}\" was left more often than entered"
      :too_few_passes(name) =>
        "the readings imply that \"{name}\" was entered more often than its body ran"
      :never_entered(name) =>
        "the readings imply that \"{name}\" was never entered, but its body ran"
    }
  }
}

// How often each block started.
pub type Report { outline: Frozen<Outline>, counts: List<Int> }

// Works out every block's count. `readings` has one number for each counter, in order, totaled over
// any number of completed runs. A run that's still going or was cut short makes the counts wrong,
// in a way that can't always be noticed.
pub fn Plan.report(self, readings: [Int]) -> Report fails BadReadings {
  if readings.size != @solver.counted.size { fail :wrong_size(@solver.counted.size, readings.size) }

  counts = @solver.solve(readings) catch bad {
    name = @outline.nodes[bad.block].name
    if bad.count < 0 { fail :negative_count(name, bad.count) }
    fail :count_too_large(name)
  }

  consistency.check(@outline.nodes, counts)
  Report { outline: @outline, counts }
}

// Whether the tree has a block with this name.
pub fn Report.has(self, name: Str) -> Bool { @outline.has(name) }

// How many times this block started.
pub fn Report.count(self, name: Str) -> Int {
  require @has(name)

  @counts[@outline.number_of(name)]
}

// The outermost blocks that never started, in the order that they're written.
pub fn Report.never_reached(self) -> List<Text> {
  var names = List<Text>()
  for block, node in @outline.nodes {
    if @is_outermost_unreached(block) { names.push(node.name) }
  }

  names
}

fn Report.is_outermost_unreached(self, block: Size) -> Bool {
  if @counts[block] != 0 { return false }
  parent = @outline.nodes[block].parent else return true
  @counts[parent] != 0
}
