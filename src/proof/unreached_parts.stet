// Proofs about the parts that a report or a period lists as never reached. None of this is
// compiled.

part of fewcounters

// The listed parts hold every block that didn't run, and none that did.
pub proof fn unreached_parts_are_exact(report: Report, block: Int) {
  require 0 <= block < report.counts.size
  decreases block
  claim (report.counts[block] == 0) == any listed in 0..report.counts.size {
    report.is_unreached_part(listed) and report.outline.is_within(block, listed)
  }

  parent_decides(report, block)

  if report.outline.nodes[block].parent is some(parent) {
    unreached_parts_are_exact(report, parent)
  }
}

// To tell whether a block is outermost, it's enough to look at its parent.
proof fn parent_decides(report: Report, block: Int) {
  require 0 <= block < report.counts.size
  claim report.is_unreached_part(block)
    == (report.counts[block] == 0
      and if report.outline.nodes[block].parent is some(parent) { report.counts[parent] > 0 })

  if report.outline.nodes[block].parent is some(parent) {
    prove every outer in 0..report.counts.size {
      if report.counts[outer] == 0 and report.outline.is_within(parent, outer) {
        report.counts[parent] == 0
      }
    } by {
      nothing_ran_inside(report, parent, outer)
    }
  }
}

proof fn nothing_ran_inside(report: Report, block: Int, outer: Int) {
  require report.outline.is_within(block, outer), report.counts.get(outer) == 0
  decreases max(block, 0)
  claim report.counts.get(block) == 0

  if block != outer and report.outline.nodes.get(block)?.parent is some(parent) {
    nothing_ran_inside(report, parent, outer)
  }
}

// A period's listed parts hold every block in which nothing started, and no other. So they never
// hold a block whose count rose.
pub proof fn period_parts_are_exact(period: Period, block: Int) {
  require 0 <= block < period.counts.size
  decreases block

  spec is_listed = any listed in 0..period.counts.size {
    period.is_unreached_part(listed) and period.outline.is_within(block, listed)
  }

  claim is_listed == not period.ran(block)
  claim if period.counts[block] > 0 { not is_listed }

  parent_decides_in_period(period, block)

  if period.outline.nodes[block].parent is some(parent) { period_parts_are_exact(period, parent) }
}

proof fn parent_decides_in_period(period: Period, block: Int) {
  require 0 <= block < period.counts.size
  claim period.is_unreached_part(block)
    == (not period.ran(block)
      and if period.outline.nodes[block].parent is some(parent) { period.ran(parent) })

  if period.outline.nodes[block].parent is some(parent) {
    prove every outer in 0..period.counts.size {
      if period.ran(parent) and period.outline.is_within(parent, outer) { period.ran(outer) }
    } by {
      outer_blocks_ran(period, parent, outer)
    }
  }
}

proof fn outer_blocks_ran(period: Period, block: Int, outer: Int) {
  require period.outline.is_within(block, outer), period.ran(block)
  decreases max(block, 0)
  claim period.ran(outer)

  if block != outer and period.outline.nodes.get(block)?.parent is some(parent) {
    children_decide(period, parent)
    outer_blocks_ran(period, parent, outer)
  }
}

// To tell whether a block ran, it's enough to look at its own count and its children.
proof fn children_decide(period: Period, block: Int) {
  require 0 <= block < period.counts.size

  spec children = period.outline.nodes[block].children
  claim period.ran(block)
    == (period.counts[block] > 0 or any child in children { period.ran(child) })

  prove every inner in 0..period.counts.size {
    period.outline.is_within(inner, block)
      == (inner == block or any child in children { period.outline.is_within(inner, child) })
  } by {
    is_within_a_child(period.outline, inner, block)
  }
}

proof fn is_within_a_child(outline: Outline, inner: Int, block: Int) {
  require 0 <= inner < outline.nodes.size, 0 <= block < outline.nodes.size
  decreases inner
  claim outline.is_within(inner, block)
    == (inner == block
      or any child in outline.nodes[block].children { outline.is_within(inner, child) })

  if outline.nodes[inner].parent is some(parent) { is_within_a_child(outline, parent, block) }
}
