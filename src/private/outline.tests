import ../../fewcounters { arm, choice, exit, sequence, step, while_loop }

test "blocks are numbered as they're written, and each exit is tied to its target" {
  outline = Outline.of(sequence("main", [
    while_loop("scan", choice("item", [arm(9.0, step("keep")), arm(1.0, exit("stop", "scan"))])),
    exit("return", "main"),
  ]))

  expect outline.nodes.map(node => node.name) == ["main", "scan", "item", "keep", "stop", "return"]
  expect outline.nodes.map(node => node.parent) == [none, 0, 1, 2, 2, 0]
  expect outline.nodes[root].children == [1, 5]
  expect outline.nodes[root].exits == [5] and outline.nodes[1].exits == [4]
  expect outline.number_of("keep") == 3 and outline.names_of([3, 0]) == ["keep", "main"]
}

test "two blocks can't share a name" {
  expect Outline.of(sequence("main", [step("a"), step("a")])) fails :duplicate_name("a")
  expect Outline.of(sequence("main", [step("main")])) fails :duplicate_name("main")
}

test "a choice needs an arm, but a sequence may be empty" {
  expect Outline.of(choice("pick", [])) fails :choice_without_arms("pick")
  expect Outline.of(sequence("main", [])).nodes.size == 1
}

test "an exit can only leave a block that encloses it" {
  target = each("earlier", "later", "jump", "missing")
  tree = sequence("main", [step("earlier"), exit("jump", target), step("later")])
  expect Outline.of(tree) fails :stray_exit("jump", _)
}

expect Outline.of(exit("alone", "alone")) fails :stray_exit("alone", "alone")
