// Which blocks get the counters.

import random { Rng }
import ../fewcounters {
  Block, Plan, arm, choice, do_while, exit, forever, sequence, step, while_loop,
}
import ./helpers/examples { either, job, request, retry, server, watcher }
import ./helpers/trees { Spread, TreeSize, measurable_tree, measurable_trees, names_in }
import ./models/deduction { RunSpace }
import ./models/expectation { expected_starts }
import ./models/reach { loop_fault }

test "a loop's counters avoid the arm that's expected to be hot" {
  (first, second, cold) = each((99.0, 1.0, "b"), (1.0, 99.0, "a"))
  pick = choice("pick", [arm(first, step("a")), arm(second, step("b"))])
  tree = while_loop("loop", sequence("body", [either("toss", step("heads"), step("tails")), pick]))
  expect Plan.new(tree).counters() == ["loop", "heads", "tails", cold]
}

test "the counters avoid a hot arm even in a part that's never expected to run" {
  pick = choice("pick", [arm(999.0, step("hot")), arm(1.0, step("cold"))])
  body = sequence("body", [either("toss", step("heads"), step("tails")), pick])
  tree = each(
    while_loop("main", body, passes: 0.0),
    choice("main", [arm(1.0, step("ok")), arm(0.0, while_loop("recover", body))]),
  )

  expect Plan.new(tree).counters().last_items(3) == ["heads", "tails", "cold"]
}

// One run in ten skips `usual`, and goes on to toss a coin.
fn rarely_skipping(take usual: Block) -> Block {
  mode = choice("mode", [arm(9.0, usual), arm(1.0, step("skip"))])
  sequence("main", [mode, either("toss", step("heads"), step("tails"))])
}

test "a loop whose only exit has a weight of 0 is still left by that exit" {
  poll = choice("poll", [arm(1.0, step("wait")), arm(0.0, exit("return", "main"))])
  plan = Plan.new(rarely_skipping(forever("serve", poll)))
  expect plan.counters().size == 4 and plan.counters().last_items(2) == ["heads", "tails"]
}

test "a run that enters an endless loop doesn't warm what comes after it" {
  plan = Plan.new(rarely_skipping(forever("spin", step("wait"))), allow_stops: true)
  expect plan.counters() == ["wait", "heads", "tails"]
}

fn counters_needed(tree: Block) -> Int { Plan.from_expected(tree, _ => 1.0).counters().size }

test "a loop with no test needs one counter less than a while loop" {
  body = either("poll", step("wait"), exit("stop", "loop"))
  expect counters_needed(while_loop("loop", body)) == 3
  expect counters_needed(forever("loop", body)) == 2
}

test "a loop that can never repeat needs no counter of its own" {
  expect counters_needed(do_while("once", exit("stop", "once"))) == 1
}

test "of blocks that tie exactly, the earlier gets the counter" {
  tree = sequence("main", [step("first"), either("pick", step("a"), step("b")), step("last")])
  expect Plan.from_expected(tree, _ => 1.0).counters() == ["main", "a"]
  expect Plan.new(sequence("main", [step("first"), step("last")])).counters() == ["main"]
}

test "rounding may break a tie between estimates, but the counter goes on one of the two" {
  poll = choice("poll", [arm(99.0, exit("again", "poll")), arm(1.0, exit("stop", "loop"))])
  counters = Plan.new(forever("loop", sequence("body", [step("work"), poll]))).counters()
  expect counters == ["loop", "again"] or counters == ["again", "stop"]
}

fn counters_with_stops(tree: Block) -> List<Text> { Plan.new(tree, allow_stops: true).counters() }

test "stops cost no counters" {
  expect counters_with_stops(request()) == ["deny", "hit", "miss"]
  expect counters_with_stops(job()) == ["job", "row"]
  expect counters_with_stops(retry()) == ["retry", "send"]
}

test "an endless loop gets counters, but none that the stops would give" {
  expect counters_with_stops(server()) == ["get", "put"]
  expect counters_with_stops(watcher()) == ["once", "poll"]
}

test "the guesses inside an endless loop say what's coldest there" {
  (first, second, cold) = each((99.0, 1.0, "b"), (1.0, 99.0, "a"))
  toss = either("toss", step("heads"), step("tails"))
  pick = choice("pick", [arm(first, step("a")), arm(second, step("b"))])
  expect counters_with_stops(forever("serve", sequence("turn", [toss, pick])))
    == ["heads", "tails", cold]
}

// Costs that are within `rounding` of each other, as a fraction, count as equal.
fn check_counters(space: RunSpace, counters: [Text], costs: Map<Text, F64>, rounding: F64) {
  expect space.are_enough(counters)
  expect space.are_independent(counters)

  // Among the bases of a vector space, one that no single swap makes cheaper is the cheapest of
  // all.
  for at, counter in counters {
    for colder in costs.keys().filter(name => costs[name] < (1.0 - rounding) * costs[counter]) {
      var swapped = copy counters
      swapped[at] = colder
      expect not space.are_independent(swapped)
    }
  }
}

// If an ordinary plan accepts the tree too, allowing stops mustn't move its counters.
fn suits_both_plans(tree: Block, allow_stops: Bool) -> Bool {
  allow_stops and loop_fault(tree, false) is none
}

// Tells a plan random counts to expect.
fn check_told_placement(tree: Block, allow_stops: Bool, edit rng: Rng) {
  costs = Map.of(names_in(tree), name => (name, F64(rng.below(8))))
  counters = Plan.from_expected(tree, name => costs[name], allow_stops).counters()
  check_counters(RunSpace.of(tree, allow_stops), counters, costs, 0.0)
  if suits_both_plans(tree, allow_stops) {
    expect counters == Plan.from_expected(tree, name => costs[name]).counters()
  }
}

fn check_guessed_placement(tree: Block, allow_stops: Bool) {
  // Only the order of the counts inside an endless loop matters, so any number of passes will do.
  costs = expected_starts(tree, endless_passes: 3.0)
  counters = Plan.new(tree, allow_stops).counters()
  check_counters(RunSpace.of(tree, allow_stops), counters, costs, 1.0e-9)
  if suits_both_plans(tree, allow_stops) { expect counters == Plan.new(tree).counters() }
}

test "in every small tree, the counters are enough, none is spare, and no others are colder" {
  var rng = random.new(1)
  allow_stops = each(false, true)
  for tree in measurable_trees(5, allow_stops) {
    check_told_placement(tree, allow_stops, edit rng)
    check_guessed_placement(tree, allow_stops)
  }
}

// Larger trees get a test for each of those four ways, since one slow test would be given far
// fewer trees.

test "in larger trees, an ordinary plan has the coldest counters by the counts that it's told" (
  seed: u32,
  size: TreeSize,
) {
  var rng = random.new(seed)
  check_told_placement(measurable_tree(size, edit rng), false, edit rng)
}

test "in larger trees, an ordinary plan has the coldest counters by even lopsided guesses" (
  seed: u32,
  size: TreeSize,
  spread: Spread,
) {
  var rng = random.new(seed)
  check_guessed_placement(measurable_tree(size, edit rng, spread), false)
}

test "in larger trees, a plan with stops has the coldest counters by the counts that it's told" (
  seed: u32,
  size: TreeSize,
) {
  var rng = random.new(seed)
  check_told_placement(measurable_tree(size, edit rng, allow_stops: true), true, edit rng)
}

test "in larger trees, a plan with stops has the coldest counters by even lopsided guesses" (
  seed: u32,
  size: TreeSize,
  spread: Spread,
) {
  var rng = random.new(seed)
  check_guessed_placement(measurable_tree(size, edit rng, spread, allow_stops: true), true)
}
