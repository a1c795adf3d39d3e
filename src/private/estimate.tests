import random
import ../../fewcounters { Block, arm, choice, do_while, exit, forever, sequence, step, while_loop }
import ../../tests/helpers/trees { Spread, TreeSize, all_trees, random_tree }
import ../../tests/models/expectation { expected_starts }

fn estimates(tree: Block) -> List<F64> { estimates_in(Outline.of(tree)) }
fn estimates_in(outline: Outline) -> List<F64> { expected_counts(outline, Flow.of(outline)) }

// Leaves `target` one time in four.
fn sometimes_leave(target: Str) -> Block {
  choice("test", [arm(1.0, exit("leave", target)), arm(3.0, step("stay"))])
}

test "an exit makes what follows it colder, as far as the end of its target" {
  tree =
    sequence("main", [sequence("inner", [sometimes_leave("inner"), step("rest")]), step("last")])
  expect estimates(tree) == [1.0, 1.0, 1.0, 0.25, 0.75, 0.75, 1.0]
}

test "a loop makes its expected passes, or fewer if an exit can end it" {
  expect estimates(while_loop("loop", step("body"), 4.0))[1] == 4.0
  expect estimates(do_while("loop", step("body"), 4.0))[1] == 5.0
  expect estimates(while_loop("loop", sometimes_leave("loop"), 4.0))[1] == 2.0
  expect estimates(do_while("loop", sometimes_leave("loop"), 4.0))[1] == 2.5
  expect estimates(forever("loop", sometimes_leave("loop")))[1] == 4.0
}

test "a continue doesn't end a loop" {
  expect estimates(while_loop("loop", sometimes_leave("test"), 4.0))[1] == 4.0
}

test "equal weights share evenly, however large or small" {
  weight = each(0.0, 5.0e-324, F64.max_value())
  expect estimates(choice("pick", [arm(weight, step("a")), arm(weight, step("b"))]))
    == [1.0, 0.5, 0.5]
}

test "estimates stay finite inside huge loops, even for an exit that's never expected" {
  var tree = choice("test", [arm(0.0, exit("leave", "main")), arm(1.0, step("stay"))])
  for level in 0..20 {
    skip = choice("skip {level}", [arm(0.0, exit("return {level}", "main")), arm(1.0, tree)])
    tree = while_loop("loop {level}", skip, F64.max_value())
  }

  counts = estimates(sequence("root", [sequence("main", [tree]), step("last")]))
  expect counts.all(count => count.is_finite()) and counts.last() == 1.0
}

test "whatever a completed run can include has an estimate above 0" (seed: u32, size: TreeSize) {
  var rng = random.new(seed)
  outline = Outline.of(random_tree(size, edit rng))
  counts = estimates_in(outline)
  for block, edge in Flow.of(outline).edges { expect edge is none or counts[block] > 0.0 }
}

test "as much is expected to leave each junction as to arrive" (seed: u32, size: TreeSize) {
  var rng = random.new(seed)
  outline = Outline.of(random_tree(size, edit rng))
  counts = estimates_in(outline)
  flow = Flow.of(outline)

  // A run that spins forever arrives without leaving.
  for block, node in outline.nodes {
    if node.kind == :forever and flow.edges[block] is none and counts[block] > 0.0 { return }
  }

  var arriving = List.filled(flow.junction_count, 0.0), leaving = copy arriving
  for block, count in counts {
    edge = flow.edges[block] else continue
    leaving[edge.source] += count
    arriving[edge.target] += count
  }

  for junction, arrived in arriving {
    expect (arrived - leaving[junction]).abs() <= 1.0e-12 * arrived
  }
}

fn check_against_model(tree: Block) {
  outline = Outline.of(tree)
  counts = estimates_in(outline)
  for name, expected in expected_starts(tree) {
    expect (counts[outline.number_of(name)] - expected).abs() <= 1.0e-9 * expected
  }
}

test "in every small tree, the estimates match a model's" {
  for tree in all_trees(5) { check_against_model(tree) }
}

test "in larger trees, the estimates match a model's, however lopsided the guesses are" (
  seed: u32,
  size: TreeSize,
  spread: Spread,
) {
  var rng = random.new(seed)
  for _ in 0..20 { check_against_model(random_tree(size, edit rng, spread)) }
}

fn rarely(name: Str, take rare: Block, take usual: Block) -> Block {
  choice(name, [arm(1.0, rare), arm(1.0e6, usual)])
}

test "a loop's only way out is certain to be taken, however rare it is in one pass" {
  var body = exit("return", "main")
  for level in 0..3 {
    body = rarely("test {level}", body, exit("continue {level}", "body"))
  }

  tree = sequence("main", [forever("loop", sequence("body", [body])), step("late")])

  outline = Outline.of(tree)
  counts = estimates_in(outline)
  expect (counts[outline.number_of("return")] - 1.0).abs() < 1.0e-9
  expect counts[outline.number_of("late")] == 0.0
}

test "a loop whose way out is too rare for a float isn't taken to be endless" {
  var body = exit("break", "loop")
  for level in 0..100 { body = rarely("test {level}", body, step("work {level}")) }
  expect estimates(sequence("main", [forever("loop", body), step("last")])).last() == 1.0
}

test "estimates are finite and not negative for the most extreme guesses" {
  inner = each(0.0, 5.0e-324, 1.0e-200, 1.0, F64.max_value())
  outer = each(0.0, 5.0e-324, 1.0e200, F64.max_value())
  poll = choice("test", [arm(inner, exit("leave", "main")), arm(outer, step("stay"))])
  body = choice("skip", [arm(0.0, exit("never", "main")), arm(1.0, forever("spin", poll))])
  tree = sequence("main", [do_while("outer", while_loop("inner", body, inner), outer), step("end")])
  expect estimates(tree).all(count => count.is_finite() and count >= 0.0)
}
