// Proofs about the parts that a report lists as never reached. None of this is compiled.

part of fewcounters

// The listed parts hold every block that didn't run, and none that did.
pub proof fn unreached_parts_are_exact(report: Report, block: Int) {
  require 0 <= block < report.counts.size
  decreases block
  claim (report.counts[block] == 0) == any listed in 0..report.counts.size {
    report.is_unreached_part(listed) and report.outline.is_within(block, listed)
  }

  parent_decides(report, block)

  if report.outline.nodes[block].parent is some(parent) {
    unreached_parts_are_exact(report, parent)
  }
}

// To tell whether a block is outermost, it's enough to look at its parent.
proof fn parent_decides(report: Report, block: Int) {
  require 0 <= block < report.counts.size
  claim report.is_unreached_part(block)
    == (report.counts[block] == 0
      and if report.outline.nodes[block].parent is some(parent) { report.counts[parent] > 0 })

  if report.outline.nodes[block].parent is some(parent) {
    prove every outer in 0..report.counts.size {
      if report.counts[outer] == 0 and report.outline.is_within(parent, outer) {
        report.counts[parent] == 0
      }
    } by {
      nothing_ran_inside(report, parent, outer)
    }
  }
}

proof fn nothing_ran_inside(report: Report, block: Int, outer: Int) {
  require report.outline.is_within(block, outer), report.counts.get(outer) == 0
  decreases max(block, 0)
  claim report.counts.get(block) == 0

  if block != outer and report.outline.nodes.get(block)?.parent is some(parent) {
    nothing_ran_inside(report, parent, outer)
  }
}
