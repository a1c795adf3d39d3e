// Plans that allow stopped runs.

import random { Rng }
import ../fewcounters { Block, Formula, Plan, arm, choice, forever, sequence, step }
import ./helpers/examples { job, leaving_at_once, request, retry, server, watcher }
import ./helpers/trees { Spread, TreeSize, measurable_tree, measurable_trees, names_in }
import ./models/deduction { RunSpace }
import ./models/expectation { expected_starts }
import ./plan { check_counters }
import ./models/reach { loop_fault }

fn counters(tree: Block) -> List<Text> { Plan.new(tree, allow_stops: true).counters() }

test "stops cost no counters" {
  expect counters(request()) == ["deny", "hit", "miss"]
  expect counters(job()) == ["job", "row"]
  expect counters(retry()) == ["retry", "send"]
}

test "an endless loop gets counters, but none that the stops would give" {
  expect counters(server()) == ["get", "put"]
  expect counters(watcher()) == ["once", "poll"]
}

test "the guesses inside an endless loop say what's coldest there" {
  (first, second, cold) = each((99.0, 1.0, "b"), (1.0, 99.0, "a"))
  toss = choice("toss", [arm(1.0, step("heads")), arm(1.0, step("tails"))])
  pick = choice("pick", [arm(first, step("a")), arm(second, step("b"))])
  expect counters(forever("serve", sequence("turn", [toss, pick]))) == ["heads", "tails", cold]
}

test "a formula keeps stops apart from counts" {
  plan = Plan.new(watcher(), allow_stops: true)
  expect plan.source("watch") == :derived(Formula { plus: [], minus: [], plus_stopped: ["poll"] })
}

test "a plan prints the stops in its formulas" {
  expect "{Plan.new(job(), allow_stops: true)}" == """
    job  [counter 0]
      scan = job
        row  [counter 1]
      save = job - stopped(scan) - stopped(row)
    """
}

test "a block that no run includes is printed as impossible" {
  plan = Plan.new(leaving_at_once(), allow_stops: true)
  expect plan.counters().size == 1 and plan.source("dead") == :impossible
  expect "{plan}".ends_with("dead = 0  [in no run]")
}

fn check_plans(tree: Block, edit rng: Rng) {
  space = RunSpace.of(tree, allow_stops: true)
  names = names_in(tree)

  // Only the order of the counts inside an endless loop matters, so any number of passes will do.
  guessed = Plan.new(tree, allow_stops: true)
  check_counters(space, guessed.counters(), expected_starts(tree, endless_passes: 3.0), 1.0e-9)

  costs = Map.of(names, name => (name, F64(rng.below(8))))
  told = Plan.from_expected(tree, name => costs[name], allow_stops: true)
  check_counters(space, told.counters(), costs, 0.0)

  for name in names {
    expect (guessed.source(name) is :impossible) == not space.includes(name)
  }

  if loop_fault(tree, false) is none {
    expect guessed.counters() == Plan.new(tree).counters()
    expect told.counters() == Plan.from_expected(tree, name => costs[name]).counters()
  }
}

test "in every small tree, the counters are the coldest that give every count with the stops" {
  var rng = random.new(1)
  for tree in measurable_trees(5, allow_stops: true) { check_plans(tree, edit rng) }
}

test "the same holds in larger trees, however lopsided the guesses are" (
  seed: u32,
  size: TreeSize,
  spread: Spread,
) {
  var rng = random.new(seed)
  check_plans(measurable_tree(size, edit rng, spread, allow_stops: true), edit rng)
}
