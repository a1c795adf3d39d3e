// A plan or a report as a tree, for programs to walk and for people to read.

part of fewcounters

// A block with a note on it. That's a Source in a plan's tree, and a count in a report's.
pub data Annotated<Note: Owned> {
  name: Text,
  kind: Kind,
  note: Note,
  children: List<Annotated<Note>>,
}

// The tree with its counters in place. An interpreter or a code generator can walk this without
// looking up any names.
pub fn Plan.tree(self) -> Annotated<Source> { annotate(@outline, @sources) }

// The tree with each block's count.
pub fn Report.tree(self) -> Annotated<Int> { annotate(@outline, @counts) }

fn annotate<Note: Owned + Copy>(outline: Outline, notes: [Note]) -> Annotated<Note> {
  // Going backward leaves each block's children on top of the stack, with the first one uppermost.
  var built = List<Annotated<Note>>()
  for block, node in reverse outline.nodes {
    var children = built.split_off(built.size - node.children.size)
    children.reverse()
    built.push(Annotated { name: node.name, kind: node.kind, note: notes[block], children })
  }

  built.pop() else panic("a tree has a root")
}

// A line for each block, with its counter or its formula.
Plan is Shown {
  fn text(self) -> Text {
    var lines = indented_names(@outline)
    for block, source in @sources {
      lines[block] += match source {
        :counter(counter) => "  [counter {counter}]"
        :derived(formula) => " = {formula}"
        :impossible => " = 0  [in no completed run]"
      }
    }

    lines.join("\n")
  }
}

// A line for each block, with its count in the margin.
Report is Shown {
  fn text(self) -> Text {
    width = "{@counts.max() else panic("a tree has a root")}".size
    var lines = List<Text>()
    for block, name in indented_names(@outline) {
      margin = "{@counts[block]}".pad_start(width)
      mark = if @is_outermost_unreached(block) { "  [never reached]" } else { "" }
      lines.push("{margin}  {name}{mark}")
    }

    lines.join("\n")
  }
}

fn indented_names(outline: Outline) -> List<Text> {
  var depths = List<Int>(), lines = List<Text>()
  for node in outline.nodes {
    depth = if node.parent is some(parent) { depths[parent] + 1 } else { 0 }
    depths.push(depth)
    lines.push("  ".repeat(depth) + node.name)
  }

  lines
}
