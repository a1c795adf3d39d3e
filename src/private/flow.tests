import random
import ../../fewcounters { Block, arm, choice, exit, forever, sequence, step }
import ../../tests/helpers/trees { TreeSize, random_tree }
import ../../tests/models/interpreter { random_run, random_run_or_stop }

test "a completed run is a round trip" (seed: u32, size: TreeSize) {
  var rng = random.new(seed)
  tree = random_tree(size, edit rng)
  outline = Outline.of(tree)
  flow = Flow.of(outline)
  for _ in 0..10 {
    started = random_run(tree, edit rng) else continue
    for at, name in started {
      edge = try flow.edges[outline.number_of(name)]
      next = try flow.edges[outline.number_of(started[(at + 1) % started.size])]
      expect edge.target == next.source
    }
  }
}

test "a stopped run is a round trip that ends with its stop" (seed: u32, size: TreeSize) {
  var rng = random.new(seed)
  tree = random_tree(size, edit rng)
  outline = Outline.of(tree)
  flow = Flow.of(outline, allow_stops: true)
  for _ in 0..10 {
    trace = random_run_or_stop(tree, edit rng) else continue
    var trip: List<Int> = trace.started.map(name => outline.number_of(name))
    if trace.stopped_at is some(name) { trip.push(stop_edge(outline, outline.number_of(name))) }
    for at, taken in trip {
      expect flow.edges[taken] is some(edge)
        and flow.edges[trip[(at + 1) % trip.size]]?.source == edge.target
    }
  }
}

fn without_edges(tree: Block, allow_stops: Bool = false) -> List<Text> {
  outline = Outline.of(tree)
  var names = List<Text>()
  for block, edge in Flow.of(outline, allow_stops).edges[..outline.nodes.size] {
    if edge is none { names.push(outline.nodes[block].name) }
  }

  names
}

test "a block that follows an exit has no edge" {
  tree = sequence("main", [step("work"), exit("return", "main"), step("late")])
  expect without_edges(tree) == ["late"]
}

test "a block that only leads into an endless loop has no edge" {
  hang = sequence("hang", [step("warn"), forever("spin", step("wait"))])
  tree = choice("main", [arm(1.0, step("work")), arm(1.0, hang)])
  expect without_edges(tree) == ["hang", "warn", "spin", "wait"]
  expect without_edges(hang) == ["hang", "warn", "spin", "wait"]
}

test "if runs may stop, an endless loop has edges, so long as they can stop in it" {
  serve = sequence("main", [step("boot"), forever("serve", step("wait")), step("late")])
  expect without_edges(serve, allow_stops: true) == ["late"]

  spin = sequence("main", [step("boot"), forever("spin", sequence("nothing", []))])
  expect without_edges(spin, allow_stops: true) == ["spin", "nothing"]
}
