// The parts that a report lists as never reached.

import ../fewcounters { Plan, arm, choice, sequence, step, stop }
import ./helpers/answers { counts_in }
import ./helpers/examples { request, search }
import ./helpers/plans { counting, report_on }

test "only the outermost parts are listed as never reached" {
  plan = counting(search(), ["search", "skip", "found"])
  expect plan.report([0, 0, 0]).never_reached() == ["search"]
  expect plan.report([2, 0, 0]).never_reached() == ["item"]
  expect plan.report([2, 0, 2]).never_reached() == ["skip", "give up"]
}

test "a block where a run stopped was reached, and what follows it wasn't" {
  report = report_on(request(), [0, 0, 0], [stop("allow", 1)])
  expect counts_in(report, request()) == [1, 1, 1, 0, 0, 0, 0, 0]
  expect report.never_reached() == ["deny", "cache", "reply"] and report.completed() == 0
}

test "a step that crashes every run is only seen if the crashes are given as stops" {
  valid = choice("valid", [arm(9.0, step("save")), arm(1.0, step("skip"))])
  tree = sequence("job", [step("load"), valid])
  expect Plan.new(tree, each(false, true)).report([0, 0]).never_reached() == ["job"]
  expect report_on(tree, [0, 0], [stop("load", 5)]).never_reached() == ["valid"]
}
