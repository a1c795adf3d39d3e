// A plan, a report or a period as a tree, for programs to walk.

part of fewcounters

// A block with a note on it. That's a Source in a plan's tree, and a count in a report's or a
// period's.
pub data Annotated<Note: Owned> {
  name: Text,
  kind: Kind,
  note: Note,
  children: List<Annotated<Note>>,
}

// The tree with its counters in place. An interpreter or a code generator can walk this without
// looking up any names.
pub fn Plan.tree(self) -> Annotated<Source> {
  claim annotates(result, @outline.blocks[root], @outline, @sources)

  annotate(@outline, @sources)
}

// The tree with each block's count.
pub fn Report.tree(self) -> Annotated<Int> {
  claim annotates(result, @outline.blocks[root], @outline, @counts)

  annotate(@outline, @counts)
}

// The later report's tree, with each block's count in the period.
pub fn Period.tree(self) -> Annotated<Int> {
  claim annotates(result, @outline.blocks[root], @outline, @counts)

  annotate(@outline, @counts)
}

fn annotate<Note: Owned + Copy>(outline: Outline, notes: [Note]) -> Annotated<Note> {
  claim annotates(result, outline.blocks[root], outline, notes)

  // Going backward leaves each block's children on top of the stack, with the first one uppermost.
  var built = List<Annotated<Note>>()
  spec var waiting: [Int] = []
  for block, node in reverse outline.nodes {
    invariant are_waiting(outline, block, waiting) and built.size == waiting.size
    invariant every at, annotated in built {
      annotates(annotated, outline.blocks[waiting[waiting.size - 1 - at]], outline, notes)
    }

    proof children_come_first(outline, block, waiting)
    spec waiting = [block] + waiting[node.children.size..]
    var children = built.split_off(built.size - node.children.size)
    children.reverse()
    built.push(Annotated { name: node.name, kind: node.kind, note: notes[block], children })
  }

  built.pop() else panic("a tree has a root")
}

// The claims above are written in these terms, which are never compiled.

// Whether this is the user's block and all that's in it, with the note for each one's name.
spec fn annotates<Note: Owned + Copy>(
  annotated: Annotated<Note>,
  block: Block,
  outline: Outline,
  notes: [Note],
) -> Bool {
  annotated.name == block.name
    and identical(annotated.kind, block.kind)
    and notes.get(number(outline, block.name)) is some(note)
    and identical(annotated.note, note)
    and annotated.children.size == block.children.size
    and every at, child in block.children {
      annotates(annotated.children[at], child, outline, notes)
    }
}
