// Finds what's impossible in counts that balance, and of which none is negative. That's always at a
// loop, since its test and its repeats aren't blocks and so have no counts of their own.

import ../fewcounters { BadReadings }
import ./outline { Node }

pub fn check(nodes: [Node], counts: [Int]) fails BadReadings {
  require counts.size == nodes.size
  claim if succeeds { parents_ran(nodes, counts) }
  claim if fails problem {
    problem is :too_many_exits(_) | :too_few_passes(_) | :never_entered(_)
  }

  check_loop_tests(nodes, counts)
  check_parents_ran(nodes, counts)
}

// Rejects a loop whose test would have gone one way a negative number of times.
fn check_loop_tests(nodes: [Node], counts: [Int]) fails BadReadings {
  // How often an exit left each block for one further out.
  var escapes = List.filled(nodes.size, i128(0))
  for block, node in reverse nodes {
    count = counts[block]
    var escaped: i128 = if node.kind is :exit(_) { count } else { 0 }
    for child in node.children { escaped += escapes[child] }

    if node.kind is :while_loop(_) | :do_while(_) and escaped > count {
      fail :too_many_exits(node.name)
    }

    if node.kind is :do_while(_) and counts[node.children[0]] < count {
      fail :too_few_passes(node.name)
    }

    for exit in node.exits { escaped -= counts[exit] }
    escapes[block] = escaped
  }
}

// A loop's passes balance among themselves, even if nothing entered the loop.
fn check_parents_ran(nodes: [Node], counts: [Int]) fails BadReadings {
  for block, node in nodes {
    if node.parent is some(parent) and counts[parent] == 0 and counts[block] != 0 {
      fail :never_entered(nodes[parent].name)
    }
  }
}

// Whether the parent of each block that ran has run too.
pub spec fn parents_ran(nodes: [Node], counts: [Int]) -> Bool {
  every block, node in nodes {
    if node.parent is some(parent) and counts.get(parent) == 0 { counts.get(block) == 0 }
  }
}
