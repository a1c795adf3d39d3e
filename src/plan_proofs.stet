// Lemmas that tie a plan's sources and the annotated trees to the solver and the outline. None of
// this is compiled.

part of fewcounters

// Whether these runs miss every block that has no edge, and meet every equation.
spec fn Plan.is_true_of(self, history: History) -> Bool {
  (every block, node in @outline.nodes {
    source_of(@solver.flow, block) >= 0 or history.count(node.name) == 0
  })
    and every equation in @solver.equations {
      if @covers(history) {
        history.count(@outline.nodes[equation.block].name)
          == @outline.names(equation.plus).sum(term => history.count(term))
            - @outline.names(equation.minus).sum(term => history.count(term))
      }
    }
}

proof fn solver_is_true(plan: Plan, history: History) {
  require history.is_of(plan.outline.blocks[root], false)
  claim plan.is_true_of(history)

  history_balances(plan.solver.flow, plan.outline, history)
  prove every equation in plan.solver.equations {
    if plan.covers(history) {
      history.count(plan.outline.nodes[equation.block].name)
        == plan.outline.names(equation.plus).sum(term => history.count(term))
          - plan.outline.names(equation.minus).sum(term => history.count(term))
    }
  } by {
    totals_by_name(plan.outline, history, equation.plus)
    totals_by_name(plan.outline, history, equation.minus)
    prove equation.holds_for(counts_of(plan.outline, history))
  }
}

proof fn sources_are_equations(plan: Plan, readings: [Int], counts: [Int]) {
  claim plan.implies(readings, counts) == plan.solver.explains(counts, readings)

  prove every equation in plan.solver.equations {
    plan.sources[equation.block] is :derived(formula)
      and formula.plus == plan.outline.names(equation.plus)
      and formula.minus == plan.outline.names(equation.minus)
      and plan.total_of(formula.plus, counts) == total(equation.plus, counts)
      and plan.total_of(formula.minus, counts) == total(equation.minus, counts)
  } by {
    names_find_counts(plan, equation.plus, counts)
    names_find_counts(plan, equation.minus, counts)
  }
}

proof fn names_find_counts(plan: Plan, blocks: [Int], counts: [Int]) {
  require every block in blocks { 0 <= block < plan.outline.nodes.size }
  claim plan.total_of(plan.outline.names(blocks), counts) == total(blocks, counts)

  if blocks.size > 0 { names_find_counts(plan, blocks[..blocks.size - 1], counts) }
}

// Whether these are the blocks from `first` on whose parents come before it, in order.
spec fn are_waiting(outline: Outline, first: Int, blocks: [Int]) -> Bool {
  is_rising(blocks)
    and (every block in blocks {
      first <= block < outline.nodes.size and parent_of(outline.nodes, block) < first
    })
    and every block in max(first, 0)..outline.nodes.size {
      if parent_of(outline.nodes, block) < first { blocks.has(block) }
    }
}

proof fn children_come_first(outline: Outline, block: Int, waiting: [Int]) {
  require 0 <= block < outline.nodes.size, are_waiting(outline, block + 1, waiting)

  spec children = outline.nodes[block].children
  claim children.size <= waiting.size and every at, child in children { waiting[at] == child }
  claim are_waiting(outline, block, [block] + waiting[children.size..])

  prove every at, child in children { at < waiting.size and waiting[at] == child } by {
    child_is_in_place(outline, block, waiting, at)
  }
}

proof fn child_is_in_place(outline: Outline, block: Int, waiting: [Int], at: Int) {
  require 0 <= block < outline.nodes.size, are_waiting(outline, block + 1, waiting)

  spec children = outline.nodes[block].children

  require 0 <= at < children.size
  decreases at

  claim at < waiting.size and waiting[at] == children[at]

  if at > 0 { child_is_in_place(outline, block, waiting, at - 1) }

  // A block that's waiting ahead of this child is inside `block`, so it's a child too.
  prove encloses(outline.nodes, block, children[at])
}
