// Estimates how often each block starts in one run, from the frequencies in the tree. It treats
// each choice and each loop's test as a fresh roll of the dice.

import ../../fewcounters { Frequency }
import ./exits { Exits }
import ./flow { Flow }
import ./outline { Node, Outline, root }

// What's guessed never to happen still may, and the guesses inside it still say where its counters
// should go. So no arm or pass is taken to be rarer than this, which is too rare for an Int to
// count.
const rarest = 1.0 / 2.0.powi(64)

// `flow` has to be the graph of completed runs, which tells the loops that end from the endless.
pub fn expected_counts(outline: Outline, flow: Flow) -> List<F64> {
  rates = rates_of(outline, flow)
  var counts = List.filled(outline.nodes.size, 1.0)
  for block, node in outline.nodes {
    parent = node.parent else continue

    // A few hundred nested loops would reach infinity, and that times a rate of 0 isn't a number.
    counts[block] = min(counts[parent] * rates[block], F64.max_value())
  }

  counts
}

// The ways that one start of a block can end. Their chances add up to 1, but each is kept, since 1
// less a near certainty is mostly rounding error.
data Ending { exits: Exits = Exits.empty(), carries_on: F64 = 1.0 }

// How often each block starts for each start of its parent.
fn rates_of(outline: Outline, flow: Flow) -> List<F64> {
  var rates = List.filled(outline.nodes.size, 1.0), endings = List<Ending>()

  // Going backward leaves each block's children on top of the stack, with the first one uppermost.
  for block, node in reverse outline.nodes {
    var inner = endings.split_off(endings.size - node.children.size)
    inner.reverse()
    inner_rates = child_rates(node, inner)

    var ending = Ending { carries_on: chance_of_finishing(node, inner, inner_rates) }
    if node.kind is :exit(target) { ending.exits = Exits.to(outline.number_of(target)) }

    // An endless loop keeps a run from all that follows, as a return does. If a completed run can
    // include it, then it does end, and its chance was only too small for a float.
    if node.kind is :forever and inner[0].exits.chance() == 0.0 and flow.edges[block] is none {
      ending.exits = Exits.to(root)
    }

    for at, child in node.children {
      rates[child] = inner_rates[at]
      inner[at].exits.scale(inner_rates[at])
      ending.exits.join(replace(edit inner[at].exits, Exits.empty()))
    }

    ending.carries_on += ending.exits.arrive_at(block)

    // This keeps a certainty at exactly 1, so that the blocks of a plain sequence tie.
    if ending.exits.chance() <= 0.5 { ending.carries_on = 1.0 - ending.exits.chance() }
    endings.push(ending)
  }

  rates
}

// How often each child starts for one start of its parent, given how each one ends.
fn child_rates(node: Node, inner: [Ending]) -> List<F64> {
  match node.kind {
    :step | :exit(_) => []
    :sequence => chances_of_reaching(inner)
    :choice(weights) => shares(weights)
    :while_loop(passes) => [max(passes, rarest) / arrivals_per_stop(passes, inner[0])]
    :do_while(repeats) => [(1.0 + repeats) / arrivals_per_stop(repeats, inner[0])]
    :forever => {
      // An endless loop is very hot, but still has a finite rate.
      leaves = inner[0].exits.chance()
      [min(1.0 / if leaves == 0.0 { F64.epsilon() } else { leaves }, F64.max_value())]
    }
  }
}

// The chance that a block gets to its end without taking an exit.
fn chance_of_finishing(node: Node, inner: [Ending], rates: [F64]) -> F64 {
  match node.kind {
    :step | :sequence => (rates.last() else 1.0) * (inner.last()?.carries_on else 1.0)
    :choice(_) => List.filled_by(inner.size, at => rates[at] * inner[at].carries_on).sum()
    :while_loop(passes) => 1.0 / arrivals_per_stop(passes, inner[0])
    :do_while(repeats) => inner[0].carries_on / arrivals_per_stop(repeats, inner[0])
    :forever | :exit(_) => 0.0
  }
}

// How often a loop comes to its first test, for each time that a test ends it.
fn arrivals_per_stop(passes: Frequency, body: Ending) -> F64 { 1.0 + passes * body.exits.chance() }

fn chances_of_reaching(parts: [Ending]) -> List<F64> {
  var chances = List<F64>(), chance = 1.0
  for part in parts {
    chances.push(chance)
    chance *= part.carries_on
  }

  chances
}

// Scales weights to add up to 1. If they're all 0, they get equal shares.
fn shares(weights: [Frequency]) -> List<F64> {
  var largest = 0.0
  for weight in weights { largest = max(largest, weight) }

  // They're divided by the largest first, since their plain sum could overflow.
  scaled = weights.map(weight => if largest == 0.0 { 1.0 } else { max(weight / largest, rarest) })
  total = scaled.sum()
  scaled.map(weight => weight / total)
}
