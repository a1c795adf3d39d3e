// Lemmas that tie a plan's sources to its solver. None of this is compiled.

part of fewcounters

// Whether these runs miss every block that has no edge, and meet every equation.
spec fn Plan.is_true_of(self, history: History) -> Bool {
  (every block, node in @outline.nodes {
    source_of(@solver.flow, block) >= 0 or history.count(node.name) == 0
  })
    and every equation in @solver.equations {
      if @covers(history) {
        history.count(@outline.nodes[equation.edge].name)
          == times_taken(@outline, equation.plus, history)
            - times_taken(@outline, equation.minus, history)
      }
    }
}

spec fn times_taken(outline: Outline, edges: [Int], history: History) -> Int {
  started_names(outline, edges).sum(term => history.count(term))
    + stopped_names(outline, edges).sum(term => history.stopped(term))
}

proof fn solver_is_true(plan: Plan, history: History) {
  require plan.allows(history)
  claim plan.is_true_of(history)

  history_balances(plan.solver.flow, plan.outline, history)
  counts = edge_counts_of(plan.solver.flow, plan.outline, history)
  prove every equation in plan.solver.equations {
    if plan.covers(history) {
      history.count(plan.outline.nodes[equation.edge].name)
        == times_taken(plan.outline, equation.plus, history)
          - times_taken(plan.outline, equation.minus, history)
    }
  } by {
    totals_by_name(plan, history, equation.plus)
    totals_by_name(plan, history, equation.minus)  // The same goes for what's subtracted.
    prove equation.holds_for(counts)
  }
}

proof fn totals_by_name(plan: Plan, history: History, edges: [Int]) {
  require every edge in edges { 0 <= edge < plan.solver.flow.edges.size }
  claim total(edges, edge_counts_of(plan.solver.flow, plan.outline, history))
    == times_taken(plan.outline, edges, history)

  if edges.size > 0 { totals_by_name(plan, history, edges[..edges.size - 1]) }
}

proof fn terms_come_first(plan: Plan, block: Int) {
  require 0 <= block < plan.sources.size

  spec name = plan.outline.nodes[block].name
  claim if plan.sources[block] is :derived(formula) {
    (every term in formula.plus + formula.minus {
      plan.has(term) and plan.turn_of(term) < plan.turn_of(name)
    })
      and every term in formula.plus_stopped + formula.minus_stopped {
        plan.has(term) and plan.solver.flow.allows_stops()
      }
  }

  prove every at, equation in plan.solver.equations {
    if equation.edge == block {
      plan.turn_of(name) == at + 1
        and plan.names_known(equation.plus, at)
        and plan.names_known(equation.minus, at)
    }
  } by {
    known_edges_are_named(plan, equation.plus, at)
    known_edges_are_named(plan, equation.minus, at)  // The same goes for what's subtracted.
  }
}

// Whether these edges only name the plan's stops, and counts that are known by this turn.
spec fn Plan.names_known(self, edges: [Int], turn: Int) -> Bool {
  (every term in started_names(@outline, edges) { @has(term) and @turn_of(term) <= turn })
    and every term in stopped_names(@outline, edges) { @has(term) and @solver.flow.allows_stops() }
}

proof fn known_edges_are_named(plan: Plan, edges: [Int], turn: Int) {
  require 0 <= turn,
    every edge in edges {
      0 <= edge < plan.solver.flow.edges.size
        and is_known(plan.solver.measured, plan.solver.equations, turn, edge)
    }

  claim plan.names_known(edges, turn)

  if edges.size > 0 { known_edges_are_named(plan, edges[..edges.size - 1], turn) }
}

// These counts of blocks, and then the runs that the user says took each stop that has an edge.
spec fn Plan.edge_counts(self, counts: [Int], stops: [Stop]) -> [Int] {
  counts + range_list(@outline.nodes.size, @solver.flow.edges.size)
    .map(edge => @runs_taking(edge, stops))
}

spec fn Plan.runs_taking(self, edge: Int, stops: [Stop]) -> Int {
  node = @outline.nodes.get(edge - @outline.nodes.size) else return 0
  if source_of(@solver.flow, edge) >= 0 { runs_at(node.name, stops) } else { 0 }
}

// What the solver is given.
spec fn Plan.measurements(self, readings: [Int], stops: [Stop]) -> [Int] {
  readings
    + stop_edges(@solver.flow, @solver.flow.edges.size).map(edge => @runs_taking(edge, stops))
}

proof fn sources_are_equations(plan: Plan, readings: [Int], stops: [Stop], counts: [Int]) {
  spec edge_counts = plan.edge_counts(counts, stops)
  claim plan.implies(readings, stops, counts)
    == plan.solver.explains(edge_counts, plan.measurements(readings, stops))

  if counts.size == plan.outline.nodes.size {
    prove every equation in plan.solver.equations {
      equation.edge < counts.size
        and plan.sources[equation.edge] is :derived(formula)
        and formula.is_for(plan.outline, equation)
        and plan.value_of(formula, stops, counts)
          == total(equation.plus, edge_counts) - total(equation.minus, edge_counts)
    } by {
      prove every edge in equation.plus + equation.minus { source_of(plan.solver.flow, edge) >= 0 }
      names_find_counts(plan, equation.plus, stops, counts)
      names_find_counts(plan, equation.minus, stops, counts)
    }
  }
}

proof fn names_find_counts(plan: Plan, edges: [Int], stops: [Stop], counts: [Int]) {
  require counts.size == plan.outline.nodes.size,
    every edge in edges { source_of(plan.solver.flow, edge) >= 0 }
  claim total(edges, plan.edge_counts(counts, stops))
    == plan.total_of(started_names(plan.outline, edges), counts)
      + stopped_names(plan.outline, edges).sum(name => runs_at(name, stops))

  if edges.size > 0 {
    names_find_counts(plan, edges[..edges.size - 1], stops, counts)
  }
}

// The solver's answer ends with just the stops that it was given.
proof fn answer_is_implied(plan: Plan, readings: [Int], stops: [Stop], answer: [Int]) {
  require plan.solver.explains(answer, plan.measurements(readings, stops))

  spec counts = answer[..plan.outline.nodes.size]
  claim plan.implies(readings, stops, counts)

  prove answer == plan.edge_counts(counts, stops)
  sources_are_equations(plan, readings, stops, counts)
}

// True readings and stops imply the true counts, and pass every check.
proof fn truth_is_implied(plan: Plan, readings: [Int], stops: [Stop], history: History) {
  require plan.allows(history), plan.would_read(readings, history), plan.are_true(stops, history)

  spec counts = counts_of(plan.outline, history)
  spec stopped = stops_of(plan.outline, history)
  claim plan.implies(readings, stops, counts) and are_possible(plan.outline, counts, stopped)
  claim plan.can_take(stopped)

  history_balances(plan.solver.flow, plan.outline, history)
  history_is_possible(plan.outline, history)
  edge_counts = edge_counts_of(plan.solver.flow, plan.outline, history)
  prove edge_counts == plan.edge_counts(counts, stops)
  prove plan.solver.explains(edge_counts, plan.measurements(readings, stops))
  sources_are_equations(plan, readings, stops, counts)
}

// An ordinary plan takes no stops, so if that's true of some runs, they all completed.
proof fn true_stops_are_allowed(plan: Plan, stops: [Stop], history: History) {
  require history.is_of(plan.outline.blocks[root], true), plan.are_true(stops, history)
  claim plan.allows(history)

  if not plan.solver.flow.allows_stops() {
    others_completed(plan.outline, history)
    prove history.runs.count(run => run.is_stopped) == 0
  }
}
