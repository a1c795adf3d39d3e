import random { Rng }
import sim
import tasks
import ../fewcounters {
  Block, Plan, arm, choice, do_while, exit, forever, sequence, step, while_loop,
}
import ./helpers/trees { Spread, TreeSize, measurable_tree, measurable_trees, names_in }
import ./models/deduction { RunSpace }
import ./models/expectation { expected_starts }

fn either(name: Str, take first: Block, take second: Block) -> Block {
  choice(name, [arm(1.0, first), arm(1.0, second)])
}

fn counters_needed(tree: Block) -> Int { Plan.from_expected(tree, _ => 1.0).counters().size }

test "cold blocks get the counters, and the others get formulas" {
  tree = sequence("main", [either("ab", step("a"), step("b")), either("cd", step("c"), step("d"))])
  plan = Plan.from_expected(tree, name => if name is "a" | "b" | "d" { 1.0 } else { 5.0 })
  expect plan.counters() == ["a", "b", "d"]
  expect plan.counter_on("d") == 2 and plan.counter_on("c") is none
  expect plan.source("c") is :derived(difference) and "{difference}" == "cd - d"
  expect plan.source("ab") is :derived(sum) and "{sum}" == "a + b"
}

test "a misspelled name doesn't pass for a block with no counter" {
  sim.allow_panics(1)
  plan = Plan.new(step("main"))
  expect plan.has("main") and not plan.has("misspelled")
  expect tasks.isolated(() => plan.counter_on("misspelled")) fails tasks.StopReport { .. }
}

test "a loop's counters avoid the arm that's expected to be hot" {
  (first, second, cold) = each((99.0, 1.0, "b"), (1.0, 99.0, "a"))
  pick = choice("pick", [arm(first, step("a")), arm(second, step("b"))])
  tree = while_loop("loop", sequence("body", [either("toss", step("heads"), step("tails")), pick]))
  expect Plan.new(tree).counters() == ["loop", "heads", "tails", cold]
}

test "they avoid it even in a part that's never expected to run" {
  pick = choice("pick", [arm(999.0, step("hot")), arm(1.0, step("cold"))])
  body = sequence("body", [either("toss", step("heads"), step("tails")), pick])
  tree = each(
    while_loop("main", body, passes: 0.0),
    choice("main", [arm(1.0, step("ok")), arm(0.0, while_loop("recover", body))]),
  )

  expect Plan.new(tree).counters().last_items(3) == ["heads", "tails", "cold"]
}

// One run in ten skips `usual`, and goes on to toss a coin.
fn rarely_skipping(take usual: Block) -> Block {
  mode = choice("mode", [arm(9.0, usual), arm(1.0, step("skip"))])
  sequence("main", [mode, either("toss", step("heads"), step("tails"))])
}

test "a loop whose only exit has a weight of 0 is still left by that exit" {
  poll = choice("poll", [arm(1.0, step("wait")), arm(0.0, exit("return", "main"))])
  plan = Plan.new(rarely_skipping(forever("serve", poll)))
  expect plan.counters().size == 4 and plan.counters().last_items(2) == ["heads", "tails"]
}

test "a run that enters a loop with no way out doesn't warm what comes after it" {
  plan = Plan.new(rarely_skipping(forever("spin", step("wait"))), allow_stops: true)
  expect plan.counters() == ["wait", "heads", "tails"]
}

test "a loop with no test needs one counter less than a while loop" {
  body = either("poll", step("wait"), exit("stop", "loop"))
  expect counters_needed(while_loop("loop", body)) == 3
  expect counters_needed(forever("loop", body)) == 2
}

test "a loop that can never repeat needs no counter of its own" {
  expect counters_needed(do_while("once", exit("stop", "once"))) == 1
}

test "a block that no run includes has no counter" {
  tree = sequence("main", [exit("return", "main"), either("late", step("a"), step("b"))])
  plan = Plan.from_expected(tree, _ => 1.0)
  expect plan.counters() == ["main"] and plan.source("late") == :impossible

  spinning = forever("spin", sequence("turn", [exit("again", "turn"), step("late")]))
  stoppable = Plan.from_expected(spinning, _ => 1.0, allow_stops: true)
  expect stoppable.counters() == ["turn"] and stoppable.source("late") == :impossible
}

fn check_impossible_blocks(tree: Block) {
  plan = Plan.new(tree)
  space = RunSpace.of(tree)
  for name in names_in(tree) {
    // A lone count is independent unless it's always 0.
    expect (plan.source(name) is :impossible) == not space.are_independent([name])
  }
}

test "in every small tree, a block is called impossible just when no completed run includes it" {
  for tree in measurable_trees(5) { check_impossible_blocks(tree) }
}

test "the same blocks are called impossible in larger trees" (seed: u32, size: TreeSize) {
  var rng = random.new(seed)
  check_impossible_blocks(measurable_tree(size, edit rng))
}

// Costs that are within `rounding` of each other, as a fraction, count as equal.
pub fn check_counters(space: RunSpace, counters: [Text], costs: Map<Text, F64>, rounding: F64) {
  expect space.are_enough(counters)
  expect space.are_independent(counters)

  // Among the bases of a vector space, one that no single swap makes cheaper is the cheapest of
  // all.
  for at, counter in counters {
    for colder in costs.keys().filter(name => costs[name] < (1.0 - rounding) * costs[counter]) {
      var swapped = copy counters
      swapped[at] = colder
      expect not space.are_independent(swapped)
    }
  }
}

fn check_placement(tree: Block, edit rng: Rng) {
  var costs = Map<Text, F64>()
  for name in names_in(tree) { costs[name] = F64(rng.below(8)) }
  check_counters(
    RunSpace.of(tree),
    Plan.from_expected(tree, name => costs[name]).counters(),
    costs,
    0.0,
  )
}

test "in every small tree, the counters are enough, none is spare, and no others are colder" {
  var rng = random.new(1)
  for tree in measurable_trees(5) { check_placement(tree, edit rng) }
}

test "the same holds in larger trees" (seed: u32, size: TreeSize) {
  var rng = random.new(seed)
  check_placement(measurable_tree(size, edit rng), edit rng)
}

fn check_guessed_placement(tree: Block) {
  check_counters(RunSpace.of(tree), Plan.new(tree).counters(), expected_starts(tree), 1.0e-9)
}

test "in every small tree, no others are colder by the guesses in the tree" {
  for tree in measurable_trees(5) { check_guessed_placement(tree) }
}

test "nor in larger trees, however lopsided the guesses are" (
  seed: u32,
  size: TreeSize,
  spread: Spread,
) {
  var rng = random.new(seed)
  check_guessed_placement(measurable_tree(size, edit rng, spread))
}

test "of blocks that tie exactly, the earlier gets the counter" {
  tree = sequence("main", [step("first"), either("pick", step("a"), step("b")), step("last")])
  expect Plan.from_expected(tree, _ => 1.0).counters() == ["main", "a"]
  expect Plan.new(sequence("main", [step("first"), step("last")])).counters() == ["main"]
}

test "rounding may break a tie between estimates, but the counter goes on one of the two" {
  poll = choice("poll", [arm(99.0, exit("again", "poll")), arm(1.0, exit("stop", "loop"))])
  counters = Plan.new(forever("loop", sequence("body", [step("work"), poll]))).counters()
  expect counters == ["loop", "again"] or counters == ["again", "stop"]
}
