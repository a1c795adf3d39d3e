// A checked tree, laid out as a list. Blocks are numbered in the order that they're written, so a
// loop over the list meets each one before its children, and nothing has to recurse.

import ../fewcounters { BadTree, Block, Kind }

pub const root: Size = 0

pub data Node {
  name: Text,
  kind: Kind,
  parent: Size?,
  children: List<Size> = [],
  exits: List<Size> = [],  // The exits whose target is this block.
}

pub type Outline { pub readonly nodes: List<Node> = [], numbers: Map<Text, Size> = Map() }
  // A block comes after its parent, and its name finds it.
  claim every block, node in @nodes {
    if node.parent is some(parent) { parent < block }
  }
  claim every block, node in @nodes { @numbers.get(node.name) == block }

// A block whose children are still being added.
type Open { block: read Block, number: Size }

pub fn Outline.of(tree: Block) -> Outline fails BadTree {
  var outline = Outline {}
  var path: List<Open> = [Open { block: tree, number: outline.add(tree, []) }]
  while path.last() is some(open) {
    if open.block.children.get(outline.nodes[open.number].children.size) is some(child) {
      path.push(Open { block: child, number: outline.add(child, path) })
    } else {
      _ = path.pop()
    }
  }

  outline
}

pub fn Outline.has(self, name: Str) -> Bool { @numbers.has(name) }

pub fn Outline.number_of(self, name: Str) -> Size {
  require @has(name)
  claim every block, node in @nodes {
    if node.name == name { result == block }
  }

  @numbers[name]
}

pub fn Outline.names_of(self, blocks: [Size]) -> List<Text> {
  blocks.map(block => @nodes[block].name)
}

// Adds a block without its children, and returns its number. `path` has the blocks that enclose it.
fn Outline.add(edit self, block: Block, path: [Open]) -> Size fails BadTree {
  number = @nodes.size
  if @numbers.has(block.name) { fail :duplicate_name(block.name) }
  if block.kind is :choice([]) { fail :choice_without_arms(block.name) }
  if block.kind is :exit(target) {
    left = @find_enclosing(target, path) else fail :stray_exit(block.name, target)
    @nodes[left].exits.push(number)
  }

  parent = path.last()?.number
  if parent is some(above) { @nodes[above].children.push(number) }
  @nodes.push(Node { name: block.name, kind: block.kind, parent })
  @numbers[block.name] = number
  number
}

fn Outline.find_enclosing(self, name: Str, path: [Open]) -> Size? {
  number = try @numbers.get(name)

  // Numbers rise along a path, so a deep one can be searched by halves.
  found = try path.get(path.partition_point(open => open.number < number))
  if found.number == number { number } else { none }
}

// Whether `block` is `outer`, or is inside it at any depth.
pub spec fn Outline.is_within(self, block: Int, outer: Int) -> Bool {
  decreases max(block, 0)

  if block == outer { return true }
  parent = @nodes.get(block)?.parent else return false
  @is_within(parent, outer)
}
