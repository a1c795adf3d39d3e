import random
import ../fewcounters { Block, arm, choice, do_while, exit, forever, sequence, step, while_loop }
import ../tests/trees { TreeSize, random_tree }
import ./flow { Flow }

fn estimates(tree: Block) -> List<F64> { expected_counts(Outline.of(tree)) }

// Leaves `target` one time in four.
fn sometimes_leave(target: Str) -> Block {
  choice("test", [arm(1.0, exit("leave", target)), arm(3.0, step("stay"))])
}

test "an exit makes what follows it colder, as far as the end of its target" {
  tree =
    sequence("main", [sequence("inner", [sometimes_leave("inner"), step("rest")]), step("last")])
  expect estimates(tree) == [1.0, 1.0, 1.0, 0.25, 0.75, 0.75, 1.0]
}

test "a loop makes its expected passes, or fewer if an exit can end it" {
  expect estimates(while_loop("loop", step("body"), 4.0))[1] == 4.0
  expect estimates(do_while("loop", step("body"), 4.0))[1] == 5.0
  expect estimates(while_loop("loop", sometimes_leave("loop"), 4.0))[1] == 2.0
  expect estimates(do_while("loop", sometimes_leave("loop"), 4.0))[1] == 2.5
  expect estimates(forever("loop", sometimes_leave("loop")))[1] == 4.0
}

test "a continue doesn't end a loop" {
  expect estimates(while_loop("loop", sometimes_leave("test"), 4.0))[1] == 4.0
}

test "equal weights share evenly, however large or small" {
  weight = each(0.0, 5.0e-324, F64.max_value())
  expect estimates(choice("pick", [arm(weight, step("a")), arm(weight, step("b"))]))
    == [1.0, 0.5, 0.5]
}

test "estimates stay finite inside huge loops, even for an exit that's never expected" {
  var tree = choice("test", [arm(0.0, exit("leave", "main")), arm(1.0, step("stay"))])
  for level in 0..20 {
    skip = choice("skip {level}", [arm(0.0, exit("return {level}", "main")), arm(1.0, tree)])
    tree = while_loop("loop {level}", skip, F64.max_value())
  }

  counts = estimates(sequence("root", [sequence("main", [tree]), step("last")]))
  expect counts.all(count => count.is_finite()) and counts.last() == 1.0
}

test "as much is expected to leave each junction as to arrive" (seed: u32, size: TreeSize) {
  var rng = random.new(seed)
  outline = Outline.of(random_tree(size, edit rng))
  counts = expected_counts(outline)

  // A run that's expected to spin forever arrives without leaving.
  if outline.nodes.any(node => node.kind == :forever and counts[node.children[0]] > 1.0e9) {
    return
  }

  flow = Flow.of(outline)
  var surpluses = List.filled(flow.junction_count, 0.0)
  for block, count in counts {
    edge = flow.edges[block] else continue
    surpluses[edge.source] -= count
    surpluses[edge.target] += count
  }

  expect surpluses.all(surplus => surplus.abs() < 1.0e-6)
}
