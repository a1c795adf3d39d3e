// Where the counters go, and how every other block's count follows from them.

part of fewcounters

// The counts of the blocks that are named in `plus`, less those of the blocks in `minus`. A plan
// that allows stops may also add or subtract the number of runs that stopped at a block.
pub data Formula {
  plus: List<Text>,
  minus: List<Text>,
  plus_stopped: List<Text> = [],
  minus_stopped: List<Text> = [],
}

// Where a block's count comes from.
pub type Source =
  | counter(Size)     // The counter's position among the readings.
  | derived(Formula)  // Following formulas always ends at counters and stops.
  | impossible        // No run can start the block, so its count is 0.

pub type Plan {
  outline: Frozen<Outline>,
  counted: List<Size>,  // The blocks that have counters.
  solver: Solver,       // Its measured edges are theirs, and then the stops'.
  sources: List<Source>,
}
  claim @solver.flow.block_count == @outline.nodes.size and has_every_run(@solver.flow, @outline)
  claim has_every_start(@solver.flow, @outline)
  claim @solver.measured == and_stops(@solver.flow, @counted)
  claim every block in @counted { block < @outline.nodes.size }
  // The sources say just what the solver does.
  claim @sources.size == @outline.nodes.size
  claim every block, source in @sources { describes(@outline, @solver, block, source) }
  // No counter's reading can be deduced from the others and the stops.
  claim every name in @counted_names() {
    cannot_be_deduced(@outline.blocks[root], @solver.flow.allows_stops(), name, @counted_names())
  }

// Places the counters where the tree's weights and passes say that they'll be hit least often. With
// `allow_stops`, the plan also covers runs that crashed or are still going, so long as its report
// is told where they stopped. A tree is refused if a run can enter a loop that none can leave, or
// with `allow_stops`, one in which none can be stopped.
pub fn Plan.new(tree: Block, allow_stops: Bool = false) -> Plan fails BadTree {
  claim if succeeds { result.is_for(tree, allow_stops) }

  // The counters are the coldest by the estimates. That those follow from the guesses is only
  // tested.
  claim if succeeds
      and Flow.of(result.outline) returns completed
      and estimate.expected_counts(result.outline, completed) returns estimates {
    result.is_coldest(estimates)
  }

  outline = Outline.of(tree)

  // The estimates need the graph of completed runs, in which an endless loop has no edge. Stops
  // would give it one, so a plan that allows them gets a second graph.
  completed_runs = Flow.of(outline)
  expected_counts = estimate.expected_counts(outline, completed_runs)
  flow = if allow_stops { Flow.of(outline, allow_stops) } else { completed_runs }
  endless.check(outline, flow)
  Plan.place(outline, flow, expected_counts)
}

// Places the counters by how often you expect the block with each name to start, as an earlier
// report might tell you. The frequencies in the tree are ignored.
pub fn Plan.from_expected(
  tree: Block,
  expected_count: fn(Str) -> Frequency,
  allow_stops: Bool = false,
) -> Plan fails BadTree {
  claim if succeeds { result.is_for(tree, allow_stops) }
  claim if succeeds {
    result.is_coldest(result.outline.nodes.map(node => expected_count(node.name)))
  }

  outline = Outline.of(tree)
  expected_counts: List<F64> = outline.nodes.map(node => expected_count(node.name))
  flow = Flow.of(outline, allow_stops)
  endless.check(outline, flow)
  Plan.place(outline, flow, expected_counts)
}

// Puts the counters on the coldest blocks of a tree that has been accepted.
fn Plan.place(take outline: Outline, take flow: Flow, expected_counts: [F64]) -> Plan {
  proved require flow.block_count == outline.nodes.size
  proved require has_every_run(flow, outline) and has_no_other_rules(flow, outline)
  proved require has_every_start(flow, outline)
  claim identical(result.outline, Frozen.of(old outline))
    and identical(result.solver.flow, old flow)
  claim result.is_coldest(expected_counts)

  counted = placement.coldest_blocks(flow, expected_counts)
  prove every block in counted {
    is_irreplaceable(outline, flow.allows_stops(), counted, expected_counts, block)
      and cannot_be_deduced(
        outline.blocks[root],
        flow.allows_stops(),
        outline.nodes[block].name,
        outline.names(counted),
      )
  } by {
    counter_is_needed(flow, outline, counted, expected_counts, block)
  }

  solver = Solver.new(flow, counted + flow.stops())
  sources = sources_of(outline, solver, counted)
  Plan { outline: Frozen.of(outline), counted, solver, sources }
}

// Says for each block, by name, how the solver gets its count.
fn sources_of(outline: Outline, solver: Solver, counted: [Size]) -> List<Source> {
  proved require solver.flow.block_count == outline.nodes.size
  proved require solver.measured == and_stops(solver.flow, counted)
  claim result.size == outline.nodes.size
  claim every block, source in result { describes(outline, solver, block, source) }

  var sources = List.filled(outline.nodes.size, Source.impossible)
  for counter, block in counted {
    invariant sources.size == outline.nodes.size
    invariant every other, source in sources {
      if counted[..counter].has(other) {
        describes(outline, solver, other, source)
      } else {
        source is :impossible
      }
    }

    sources[block] = :counter(counter)
  }

  for at, equation in solver.equations {
    invariant sources.size == outline.nodes.size
    invariant every other, source in sources {
      if is_known(solver.measured, solver.equations, at, other) {
        describes(outline, solver, other, source)
      } else {
        source is :impossible
      }
    }

    (plus, plus_stopped) = terms_of(outline, equation.plus)
    (minus, minus_stopped) = terms_of(outline, equation.minus)
    sources[equation.edge] = :derived(Formula { plus, minus, plus_stopped, minus_stopped })
  }

  sources
}

// The names of the blocks that these edges start, and of those that they stop at.
fn terms_of(outline: Outline, edges: [Size]) -> (List<Text>, List<Text>) {
  claim result.0 == started_names(outline, edges) and result.1 == stopped_names(outline, edges)

  var started = List<Text>(), stopped = List<Text>()
  started.reserve(edges.size)
  for at, edge in edges {
    invariant started == started_names(outline, edges[..at])
      and stopped == stopped_names(outline, edges[..at])

    name = outline.nodes[block_of(outline, edge)].name
    if is_stop(outline, edge) { stopped.push(name) } else { started.push(name) }
  }

  (started, stopped)
}

// The names of the blocks that have counters, in the order that they're written. Counter 0 is
// first.
pub fn Plan.counters(self) -> List<Text> {
  claim result == @counted_names()

  @outline.names_of(@counted)
}

// Whether the tree has a block with this name.
pub fn Plan.has(self, name: Str) -> Bool { @outline.has(name) }

// The counter to add 1 to whenever this block starts, if it has one.
pub fn Plan.counter_on(self, name: Str) -> Size? {
  // A misspelled name would spoil the counts if it passed for a block with no counter.
  require @has(name)
  claim result == @counted_names().find(name)

  if @source(name) is :counter(counter) { counter } else { none }
}

// Where this block's count comes from.
pub fn Plan.source(self, name: Str) -> read Source {
  from self
  require @has(name)
  claim @sources.get(number(@outline, name)) == result
  claim (if result is :counter(counter) { some(counter) } else { none })
    == @counted_names().find(name)

  // A formula is true of any runs that the plan allows, and only uses counts that are worked out
  // earlier.
  claim if result is :derived(formula) {
    every history: History {
      if @covers(history) {
        history.count(name)
          == formula.plus.sum(term => history.count(term))
            + formula.plus_stopped.sum(term => history.stopped(term))
            - formula.minus.sum(term => history.count(term))
            - formula.minus_stopped.sum(term => history.stopped(term))
      }
    }
  }

  claim if result is :derived(formula) {
    every term in formula.plus + formula.minus { @has(term) and @turn_of(term) < @turn_of(name) }
  }

  claim if result is :derived(formula) {
    every term in formula.plus_stopped + formula.minus_stopped {
      @has(term) and @solver.flow.allows_stops()
    }
  }

  // No run that the plan allows includes a block that's called impossible.
  claim if result is :impossible {
    every history: History {
      if @allows(history) { history.count(name) == 0 }
    }
  }

  // Nor can any other run start it, even one that never ends.
  claim if result is :impossible { not can_start(@outline.blocks[root], name) }

  prove every history: History {
    if @allows(history) { @is_true_of(history) }
  } by {
    solver_is_true(self, history)
  }

  proof terms_come_first(self, number(@outline, name))
  @sources[@outline.number_of(name)]
}

// The claims above are written in these terms, which are never compiled.

// Whether this is what the plan was made from.
spec fn Plan.is_for(self, tree: Block, allow_stops: Bool) -> Bool {
  identical(@outline.blocks[root], tree) and @solver.flow.allows_stops() == allow_stops
}

// Whether these are runs of the plan's tree, which all completed unless it allows stops.
spec fn Plan.allows(self, history: History) -> Bool {
  history.is_of(@outline.blocks[root], @solver.flow.allows_stops())
}

// Whether the plan allows these runs, and they're few enough that each count fits in an Int.
spec fn Plan.covers(self, history: History) -> Bool {
  @allows(history) and every node in @outline.nodes { history.count(node.name) <= Int.max_value() }
}

// The names of the blocks that have counters, in the order of their readings.
spec fn Plan.counted_names(self) -> [Text] { @outline.names(@counted) }

// Whether no colder block could take the place of any counter.
spec fn Plan.is_coldest(self, expected_counts: [F64]) -> Bool {
  every block in @counted {
    is_irreplaceable(@outline, @solver.flow.allows_stops(), @counted, expected_counts, block)
  }
}

// When a block's count is worked out. This is 0 if it's known from the start.
spec fn Plan.turn_of(self, name: Text) -> Int {
  claim result >= 0

  at = @solver.equations.find_where(equation => equation.edge == number(@outline, name))
    else return 0
  at + 1
}

spec fn describes(outline: Outline, solver: Solver, block: Int, source: Source) -> Bool {
  match source {
    :counter(counter) => solver.measured.get(counter) is some(edge) and edge == block
    :derived(formula) => any equation in solver.equations {
      equation.edge == block and formula.is_for(outline, equation)
    }
    :impossible => source_of(solver.flow, block) < 0
      and not any edge in solver.measured { edge == block }
  }
}

spec fn Formula.is_for(self, outline: Outline, equation: Equation) -> Bool {
  @plus == started_names(outline, equation.plus)
    and @minus == started_names(outline, equation.minus)
    and @plus_stopped == stopped_names(outline, equation.plus)
    and @minus_stopped == stopped_names(outline, equation.minus)
}

spec fn started_names(outline: Outline, edges: [Int]) -> [Text] {
  outline.names(edges.filter(edge => edge < outline.nodes.size))
}

spec fn stopped_names(outline: Outline, edges: [Int]) -> [Text] {
  outline.names(
    edges.filter(edge => edge >= outline.nodes.size).map(edge => edge - outline.nodes.size)
  )
}
