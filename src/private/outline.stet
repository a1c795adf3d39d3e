// A checked tree, laid out as a list. Blocks are numbered in the order that they're written, so a
// loop over the list meets each one before its children, and nothing has to recurse.

import ../../fewcounters { BadTree, Block, Kind }
import ../proof/matching { is_same_program, nodes_match, nodes_tell_programs_apart }

pub const root: Size = 0

pub data Node {
  name: Text,
  kind: Kind,
  parent: Size?,
  children: List<Size> = [],
  exits: List<Size> = [],  // The exits whose target is this block.
}

pub type Outline {
  pub readonly nodes: List<Node>,
  pub readonly numbers: Map<Text, Size>,
  // The part of the user's tree that each node is for.
  pub readonly blocks: ProofOnly<List<Block>>,
}
  // A block comes after its parent, and its name finds it.
  claim every block, node in @nodes {
    if node.parent is some(parent) { parent < block }
  }
  claim every block, node in @nodes { @numbers.get(node.name) == block }
  claim @nodes.size > 0 and is_indexed(@nodes, @numbers)
  claim is_tree(@nodes) and has_exits_tied(@nodes, @numbers)
  // The nodes are the user's blocks, with none left out.
  claim mirrors(@nodes, @blocks)
  claim every block, node in @nodes { node.children.size == @blocks[block].children.size }

// An outline of the blocks that have been met so far.
data Draft {
  nodes: List<Node> = [],
  numbers: Map<Text, Size> = Map(),
  blocks: ProofOnly<List<Block>> = proof_only([]),
}

// A block whose children are still being added.
type Open { block: read Block, number: Size }

pub fn Outline.of(tree: Block) -> Outline fails BadTree {
  claim if succeeds { identical(result.blocks[root], tree) }

  var draft = Draft {}
  var path: List<Open> = [Open { block: tree, number: draft.add(tree, []) }]
  while path.last() is some(open) {
    invariant draft.is_sound() and draft.nodes.size > 0 and identical(draft.blocks[root], tree)
    invariant draft.has_open(path)
    invariant every block, node in draft.nodes {
      node.children.size == draft.blocks[block].children.size
        or any at in 0..path.size { path[at].number == block }
    }

    if open.block.children.get(draft.nodes[open.number].children.size) is some(child) {
      path.push(Open { block: child, number: draft.add(child, path) })
    } else {
      _ = path.pop()
    }
  }

  Outline { nodes: draft.nodes, numbers: draft.numbers, blocks: draft.blocks }
}

pub fn Outline.has(self, name: Str) -> Bool { @numbers.has(name) }

pub fn Outline.number_of(self, name: Str) -> Size {
  require @has(name)
  claim every block, node in @nodes {
    if node.name == name { result == block }
  }

  @numbers[name]
}

pub fn Outline.names_of(self, blocks: [Size]) -> List<Text> {
  claim result == @names(blocks)

  blocks.map(block => @nodes[block].name)
}

// Whether the two trees differ in nothing but their guesses.
pub fn Outline.matches(self, other: Outline) -> Bool {
  claim result == nodes_match(self, other)
  claim result == is_same_program(@blocks[root], other.blocks[root]) by {
    nodes_tell_programs_apart(self, other)
  }

  if @nodes.size != other.nodes.size { return false }
  for block, node in @nodes {
    if not node.matches(other.nodes[block]) { return false }
  }

  true
}

fn Node.matches(self, other: Node) -> Bool {
  @name == other.name and @children == other.children and match @kind {
    :step | :sequence | :forever | :exit(_) => other.kind == @kind
    :choice(_) => other.kind is :choice(_)
    :while_loop(_) => other.kind is :while_loop(_)
    :do_while(_) => other.kind is :do_while(_)
  }
}

// Adds a block without its children, and returns its number. `path` has the blocks that enclose it.
fn Draft.add(edit self, block: Block, path: [Open]) -> Size fails BadTree {
  proved require @is_sound() and @has_open(path)
  proved require if path.last() is some(open) {
    @nodes[open.number].children.size < open.block.children.size
      and identical(open.block.children[@nodes[open.number].children.size], block)
  } else {
    @nodes.size == 0
  }

  claim if succeeds {
    result == old @nodes.size and identical(@blocks, old @blocks + [block])
  }

  claim if succeeds {
    @nodes.size == result + 1 and @nodes[result].parent == path.last()?.number
  }

  claim if succeeds {
    every other, was in old @nodes {
      @nodes[other].parent == was.parent
        and (other == path.last()?.number or @nodes[other].children == was.children)
    }
  }

  claim if succeeds { is_indexed(@nodes, @numbers) }
  claim if succeeds { is_tree(@nodes) }
  claim if succeeds { has_exits_tied(@nodes, @numbers) }
  claim if succeeds { mirrors(@nodes, @blocks) }

  number = @nodes.size
  if @numbers.has(block.name) { fail :duplicate_name(block.name) }
  if block.kind is :choice([]) { fail :choice_without_arms(block.name) }
  if block.kind is :exit(target) {
    left = @find_enclosing(target, path) else fail :stray_exit(block.name, target)
    @nodes[left].exits.push(number)
  }

  parent = path.last()?.number
  if parent is some(above) { @nodes[above].children.push(number) }
  @nodes.push(Node { name: block.name, kind: block.kind, parent })
  @numbers[block.name] = number
  @blocks = proof_only(@blocks + [block])
  number
}

fn Draft.find_enclosing(self, name: Str, path: [Open]) -> Size? {
  claim if result is some(number) {
    @numbers.get(name) == number and path.any(open => open.number == number)
  }

  number = try @numbers.get(name)

  // Numbers rise along a path, so a deep one can be searched by halves.
  found = try path.get(path.partition_point(open => open.number < number))
  if found.number == number { number } else { none }
}

// The claims above are written in these terms, which are never compiled.

// This is -1 for a name that isn't in the tree.
pub spec fn number(outline: Outline, name: Text) -> Int { outline.numbers.get(name) else -1 }

pub spec fn Outline.names(self, blocks: [Int]) -> [Text] {
  blocks.map(block => @nodes.get(block)?.name else "")
}

// Whether `block` is `outer`, or is inside it at any depth.
pub spec fn Outline.is_within(self, block: Int, outer: Int) -> Bool {
  decreases max(block, 0)

  if block == outer { return true }
  parent = @nodes.get(block)?.parent else return false
  @is_within(parent, outer)
}

// Whether `block` is strictly inside `outer`. All that's written between them is then inside too.
pub spec fn encloses(nodes: [Node], outer: Int, block: Int) -> Bool {
  0 <= outer < block < nodes.size
    and every between in outer + 1..=block { parent_of(nodes, between) >= outer }
}

// This is -1 for the root.
pub spec fn parent_of(nodes: [Node], block: Int) -> Int {
  if 0 <= block < nodes.size and nodes[block].parent is some(parent) { parent } else { -1 }
}

pub spec fn is_rising(blocks: [Int]) -> Bool {
  every later in 0..blocks.size {
    every earlier in 0..later { blocks[earlier] < blocks[later] }
  }
}

spec fn is_indexed(nodes: [Node], numbers: Map<Text, Size>) -> Bool {
  (every block, node in nodes { numbers.get(node.name) == block })
    and every name, block in numbers { block < nodes.size and nodes[block].name == name }
}

spec fn is_tree(nodes: [Node]) -> Bool {
  (every block, node in nodes {
    if node.parent is some(parent) {
      encloses(nodes, parent, block) and nodes[parent].children.has(block)
    } else {
      block == root
    }
  })
    and (every block, node in nodes {
      every child in node.children { parent_of(nodes, child) == block }
    })
    and every node in nodes { is_rising(node.children) }
}

spec fn has_exits_tied(nodes: [Node], numbers: Map<Text, Size>) -> Bool {
  (every block, node in nodes {
    if node.kind is :exit(name) {
      numbers.get(name) is some(target)
        and encloses(nodes, target, block)
        and nodes[target].exits.has(block)
    }
  })
    and (every node in nodes {
      every exit in node.exits {
        exit < nodes.size and nodes[exit].kind is :exit(name) and name == node.name
      }
    })
    and every node in nodes { is_rising(node.exits) }
}

spec fn mirrors(nodes: [Node], blocks: [Block]) -> Bool {
  blocks.size == nodes.size
    and (every block, node in nodes {
      node.name == blocks[block].name
        and identical(node.kind, blocks[block].kind)
        and node.children.size <= blocks[block].children.size
    })
    and every block, node in nodes {
      every at, child in node.children {
        child < blocks.size and identical(blocks[child], blocks[block].children[at])
      }
    }
}

spec fn Draft.is_sound(self) -> Bool {
  is_indexed(@nodes, @numbers)
    and is_tree(@nodes)
    and has_exits_tied(@nodes, @numbers)
    and mirrors(@nodes, @blocks)
}

// Whether each block on the path encloses all that has been added since.
spec fn Draft.has_open(self, path: [Open]) -> Bool {
  (every open in path {
    open.number < @blocks.size
      and identical(@blocks[open.number], open.block)
      and every later in open.number + 1..@nodes.size { parent_of(@nodes, later) >= open.number }
  })
    and every inner in 0..path.size {
      every outer in 0..inner { path[outer].number < path[inner].number }
    }
}
