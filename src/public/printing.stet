// How a plan, a report and a period print.

part of fewcounters

Formula is Shown {
  fn text(self) -> Text {
    added = @plus + @plus_stopped.map(name => "stopped({name})")
    subtracted = @minus + @minus_stopped.map(name => "stopped({name})")
    added.join(" + ") + subtracted.map(term => " - {term}").join("")
  }
}

// A line for each block, with its counter or its formula.
Plan is Shown {
  fn text(self) -> Text {
    var lines = indented_names(@outline)
    for block, source in @sources {
      lines[block] += match source {
        :counter(counter) => "  [counter {counter}]"
        :derived(formula) => " = {formula}"
        :impossible if @solver.flow.allows_stops() => " = 0  [in no run]"
        :impossible => " = 0  [in no completed run]"
      }
    }

    lines.join("\n")
  }
}

// A line for each block, with its count in the margin.
Report is Shown {
  fn text(self) -> Text {
    var lines = lines_with_counts(@outline, @counts, block => @counts[block] > 0)
    for block, runs in @stops {
      if runs > 0 { lines[block] += "  [{runs} stopped]" }
    }

    lines.join("\n")
  }
}

// The same lines as a report's, with no stops.
Period is Shown {
  fn text(self) -> Text {
    has_run = unreached.blocks_that_ran(@outline, @counts)
    lines_with_counts(@outline, @counts, block => has_run[block]).join("\n")
  }
}

fn lines_with_counts(outline: Outline, counts: [Int], has_run: fn(Size) -> Bool) -> List<Text> {
  width = "{counts.max() else panic("a tree has a root")}".size
  var lines = List<Text>()
  for block, name in indented_names(outline) {
    margin = "{counts[block]}".pad_start(width)
    mark = if unreached.is_listed(outline, block, has_run) { "  [never reached]" } else { "" }
    lines.push("{margin}  {name}{mark}")
  }

  lines
}

fn indented_names(outline: Outline) -> List<Text> {
  var depths = List<Int>(), lines = List<Text>()
  for node in outline.nodes {
    depth = if node.parent is some(parent) { depths[parent] + 1 } else { 0 }
    depths.push(depth)
    lines.push("  ".repeat(depth) + node.name)
  }

  lines
}
