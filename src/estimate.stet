// Estimates how often each block starts in one run, from the frequencies in the tree. It treats
// each choice and each loop's test as a fresh roll of the dice.

import ../fewcounters { Frequency }
import ./outline { Node, Outline }

pub fn expected_counts(outline: Outline) -> List<F64> {
  var odds = Odds.new(outline.nodes.size)
  for block, node in reverse outline.nodes { odds.add(block, node) }

  var counts = List.filled(outline.nodes.size, 1.0)
  for block, node in outline.nodes {
    parent = node.parent else continue
    counts[block] = finite_product(counts[parent], odds.rates[block])
  }

  counts
}

// What's expected of each block for one start. It's filled in from the leaves up.
type Odds {
  rates: List<F64>,    // How often it starts for each start of its parent.
  escapes: List<F64>,  // The chance that an exit leaves it for a block further out.
  shortcuts: List<Shortcut?>,
}

// How often a block starts for each start of one of its ancestors.
data Shortcut { ancestor: Size, rate: F64 }

fn Odds.new(size: Size) -> Odds {
  Odds {
    rates: List.filled(size, 1.0),
    escapes: List.filled(size, 0.0),
    shortcuts: List.filled(size, none),
  }
}

// Adds a block whose children have all been added.
fn Odds.add(edit self, block: Size, node: Node) {
  rates = child_rates(node, node.children.map(child => @escapes[child]))
  var escape = if node.kind is :exit(_) { 1.0 } else { 0.0 }
  for at, child in node.children {
    @rates[child] = rates[at]
    @shortcuts[child] = Shortcut { ancestor: block, rate: rates[at] }
    escape += rates[at] * @escapes[child]
  }

  for exit in node.exits { escape -= @rate_from_top(exit) }
  @escapes[block] = escape.clamp(0.0, 1.0)  // Rounding can take it just outside.
}

// How often a block starts for each start of its outermost ancestor so far. It halves the path as
// it climbs, so that many deep exits don't take quadratic time.
fn Odds.rate_from_top(edit self, block: Size) -> F64 {
  var rate = 1.0, at = block
  while @shortcuts[at] is some(near) {
    var hop = near
    if @shortcuts[near.ancestor] is some(far) {
      hop = Shortcut { ancestor: far.ancestor, rate: finite_product(near.rate, far.rate) }
    }

    @shortcuts[at] = hop
    rate = finite_product(rate, hop.rate)
    at = hop.ancestor
  }

  rate
}

// How often each child starts for one start of its parent, given each one's chance of an escape.
fn child_rates(node: Node, escapes: [F64]) -> List<F64> {
  match node.kind {
    :step | :exit(_) => []
    :sequence => chances_of_reaching(escapes)
    :choice(weights) => shares(weights)
    :while_loop(passes) => [passes / (1.0 + passes * escapes[0])]
    :do_while(repeats) => [(1.0 + repeats) / (1.0 + repeats * escapes[0])]
    // A loop that's never expected to end is very hot, but still has a finite rate.
    :forever => [1.0 / max(escapes[0], F64.epsilon())]
  }
}

fn chances_of_reaching(escapes: [F64]) -> List<F64> {
  var chances = List<F64>(), chance = 1.0
  for escape in escapes {
    chances.push(chance)
    chance *= 1.0 - escape
  }

  chances
}

// Scales weights to add up to 1. If they're all 0, they get equal shares.
fn shares(weights: [Frequency]) -> List<F64> {
  var largest = 0.0
  for weight in weights { largest = max(largest, weight) }

  // They're divided by the largest first, since their plain sum could overflow.
  scaled = weights.map(weight => if largest == 0.0 { 1.0 } else { weight / largest })
  total = scaled.sum()
  scaled.map(weight => weight / total)
}

// A few hundred nested loops would reach infinity, and that times a weight of 0 isn't a number.
fn finite_product(a: F64, b: F64) -> F64 { min(a * b, F64.max_value()) }
