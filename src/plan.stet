// Where the counters go, and how every other block's count follows from them.

part of fewcounters

// The counts of the blocks that are named in `plus`, less those of the blocks in `minus`.
pub data Formula { plus: List<Text>, minus: List<Text> }

Formula is Shown {
  fn text(self) -> Text { @plus.join(" + ") + @minus.map(name => " - {name}").join("") }
}

// Where a block's count comes from.
pub type Source =
  | counter(Size)     // The counter's position among the readings.
  | derived(Formula)  // Following formulas always ends at counters.
  | impossible        // No completed run includes the block, so its count is 0.

pub type Plan { outline: Frozen<Outline>, solver: Solver, sources: List<Source> }
  claim @solver.flow.edges.size == @outline.nodes.size and has_every_run(@solver.flow, @outline)

// Places the counters where the tree's weights and passes say that they'll be hit least often.
pub fn Plan.new(tree: Block) -> Plan fails BadTree {
  claim if succeeds { result.is_for(tree) }

  outline = Outline.of(tree)
  expected_counts = estimate.expected_counts(outline)
  Plan.place(outline, expected_counts)
}

// Places the counters by how often you expect the block with each name to start, as an earlier
// report might tell you. The frequencies in the tree are ignored.
pub fn Plan.from_expected(tree: Block, expected_count: fn(Str) -> Frequency) -> Plan fails BadTree {
  claim if succeeds { result.is_for(tree) }

  outline = Outline.of(tree)
  expected_counts: List<F64> = outline.nodes.map(node => expected_count(node.name))
  Plan.place(outline, expected_counts)
}

fn Plan.place(take outline: Outline, expected_counts: [F64]) -> Plan {
  flow = Flow.of(outline)
  counted = placement.coldest_blocks(flow, expected_counts)
  solver = Solver.new(flow, counted)

  var sources = List.filled(outline.nodes.size, Source.impossible)
  for counter, block in solver.counted { sources[block] = :counter(counter) }
  for equation in solver.equations {
    plus = outline.names_of(equation.plus)
    minus = outline.names_of(equation.minus)
    sources[equation.block] = :derived(Formula { plus, minus })
  }

  Plan { outline: Frozen.of(outline), solver, sources }
}

// The names of the blocks that have counters, in the order that they're written. Counter 0 is
// first.
pub fn Plan.counters(self) -> List<Text> { @outline.names_of(@solver.counted) }

// Whether the tree has a block with this name.
pub fn Plan.has(self, name: Str) -> Bool { @outline.has(name) }

// The counter to add 1 to whenever this block starts, if it has one.
pub fn Plan.counter_on(self, name: Str) -> Size? {
  // A misspelled name would spoil the counts if it passed for a block with no counter.
  require @has(name)

  if @source(name) is :counter(counter) { counter } else { none }
}

// Where this block's count comes from.
pub fn Plan.source(self, name: Str) -> read Source {
  from self
  require @has(name)

  @sources[@outline.number_of(name)]
}

// The claims above are written in these terms, which are never compiled.

// Whether this is the tree that the plan was made from.
spec fn Plan.is_for(self, tree: Block) -> Bool { identical(@outline.blocks[root], tree) }

// Whether these are completed runs of the plan's tree, and few enough that each count fits in an
// Int.
spec fn Plan.covers(self, history: History) -> Bool {
  history.is_of(@outline.blocks[root])
    and every node in @outline.nodes { history.count(node.name) <= Int.max_value() }
}
