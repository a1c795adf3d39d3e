import random
import ../fewcounters { Block, arm, choice, exit, forever, sequence, step }
import ../tests/interpreter { random_run }
import ../tests/trees { TreeSize, random_tree }

test "a completed run is a round trip" (seed: u32, size: TreeSize) {
  var rng = random.new(seed)
  tree = random_tree(size, edit rng)
  outline = Outline.of(tree)
  flow = Flow.of(outline)
  for _ in 0..10 {
    started = random_run(tree, edit rng) else continue
    for at, name in started {
      edge = try flow.edges[outline.number_of(name)]
      next = try flow.edges[outline.number_of(started[(at + 1) % started.size])]
      expect edge.target == next.source
    }
  }
}

fn without_edges(tree: Block) -> List<Text> {
  outline = Outline.of(tree)
  var names = List<Text>()
  for block, edge in Flow.of(outline).edges {
    if edge is none { names.push(outline.nodes[block].name) }
  }

  names
}

test "a block that follows an exit has no edge" {
  tree = sequence("main", [step("work"), exit("return", "main"), step("late")])
  expect without_edges(tree) == ["late"]
}

test "a block that only leads into an endless loop has no edge" {
  hang = sequence("hang", [step("warn"), forever("spin", step("wait"))])
  tree = choice("main", [arm(1.0, step("work")), arm(1.0, hang)])
  expect without_edges(tree) == ["hang", "warn", "spin", "wait"]
  expect without_edges(hang) == ["hang", "warn", "spin", "wait"]
}
