// Finds what's impossible in counts that balance, and of which none is negative. That's always at a
// loop or a stop, since a loop's test, its repeats and the end of a block have no counts of their
// own.

import ../../fewcounters { BadReadings }
import ../proof/balance { total }
import ./outline { Node }

pub fn check(nodes: [Node], counts: [Int], stopped: [Int]) fails BadReadings {
  require counts.size == nodes.size and stopped.size == nodes.size
  claim if succeeds {
    parents_ran(nodes, counts) and stops_started(counts, stopped)
  }

  claim if parents_ran(nodes, counts)
      and stops_started(counts, stopped)
      and passes_loop_tests(nodes, counts, stopped) {
    succeeds
  }

  claim if fails problem {
    problem is :too_many_exits(_) | :too_few_passes(_) | :never_entered(_) | :too_many_stops(_)
  }

  check_stops_started(nodes, counts, stopped)
  check_loop_tests(nodes, counts, stopped)
  check_parents_ran(nodes, counts)
}

fn check_stops_started(nodes: [Node], counts: [Int], stopped: [Int]) fails BadReadings {
  for block, node in nodes {
    if stopped[block] > counts[block] { fail :too_many_stops(node.name) }
  }
}

// Rejects a loop whose test would have gone one way a negative number of times.
fn check_loop_tests(nodes: [Node], counts: [Int], stopped: [Int]) fails BadReadings {
  claim every tally: Escapes {
    if explains_loops(nodes, counts, stopped, tally.escapes) { succeeds }
  }

  // How often a run didn't get to the end of each block, since it stopped or an exit took it
  // further out.
  var escapes = List.filled(nodes.size, i128(0))
  for block, node in reverse nodes {
    invariant every tally: Escapes {
      if explains_loops(nodes, counts, stopped, tally.escapes) {
        every later in block..nodes.size { escapes[later] == tally.escapes[later] }
      }
    }

    count = counts[block]
    var escaped: i128 = if node.kind is :exit(_) { count } else { stopped[block] }
    for done, child in node.children {
      invariant every tally: Escapes {
        if explains_loops(nodes, counts, stopped, tally.escapes) {
          escaped
            == (if node.kind is :exit(_) { count } else { stopped[block] })
              + total(node.children[..done], tally.escapes)
        }
      }

      escaped += escapes[child]
    }

    if node.kind is :while_loop(_) | :do_while(_) and escaped > count {
      if has_stops_within(nodes, stopped, block) { fail :too_many_stops(node.name) }
      fail :too_many_exits(node.name)
    }

    if node.kind is :do_while(_) and counts[node.children[0]] < count {
      fail :too_few_passes(node.name)
    }

    spec cut_short = escaped
    for done, exit in node.exits {
      invariant escaped
        == cut_short - total(node.exits[..done], counts) + total(node.exits[..done], stopped)

      escaped -= counts[exit] - stopped[exit]
    }

    escapes[block] = escaped
  }
}

// Whether a run stopped at this block, or at one inside it.
fn has_stops_within(nodes: [Node], stopped: [Int], block: Size) -> Bool {
  var last = block
  while nodes[last].children.last() is some(child) { last = child }
  stopped[block..=last].any(runs => runs > 0)
}

// A loop's passes balance among themselves, even if nothing entered the loop.
fn check_parents_ran(nodes: [Node], counts: [Int]) fails BadReadings {
  for block, node in nodes {
    if node.parent is some(parent) and counts[parent] == 0 and counts[block] != 0 {
      fail :never_entered(nodes[parent].name)
    }
  }
}

// The claims above are written in these terms, which are never compiled.

// Whether the parent of each block that ran has run too.
pub spec fn parents_ran(nodes: [Node], counts: [Int]) -> Bool {
  every block, node in nodes {
    if node.parent is some(parent) and counts.get(parent) == 0 { counts.get(block) == 0 }
  }
}

// Whether each block started at least once for each run that stopped at it.
pub spec fn stops_started(counts: [Int], stopped: [Int]) -> Bool {
  stopped.size == counts.size and every block, runs in stopped { runs <= counts[block] }
}

// For each block, how often a run didn't get to its end.
pub spec data Escapes { escapes: List<Int> }

// Whether no loop's test would have gone one way a negative number of times.
pub spec fn passes_loop_tests(nodes: [Node], counts: [Int], stopped: [Int]) -> Bool {
  any tally: Escapes { explains_loops(nodes, counts, stopped, tally.escapes) }
}

pub spec fn explains_loops(nodes: [Node], counts: [Int], stopped: [Int], escapes: [Int]) -> Bool {
  counts.size == nodes.size
    and escapes.size == nodes.size
    and every block, node in nodes { explains_block(block, node, counts, stopped, escapes) }
}

pub spec fn explains_block(
  block: Int,
  node: Node,
  counts: [Int],
  stopped: [Int],
  escapes: [Int],
) -> Bool {
  count = counts.get(block) else return false
  stops = stopped.get(block) else return false
  cut_short = (if node.kind is :exit(_) { count } else { stops }) + total(node.children, escapes)
  node.children.all(child => block < child < escapes.size)
    and escapes.get(block) == cut_short - total(node.exits, counts) + total(node.exits, stopped)
    and cut_short <= count
    and if node.kind is :do_while(_) {
      node.children.size == 1 and total(node.children, counts) >= count
    }
}
