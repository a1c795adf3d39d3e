// The period between two reports.

import ../fewcounters { Block, Period, Plan, Report, stop }
import ./stop_plans { request }
import ./stop_reports { report_on }
import ./trees { names_in }

// An ordinary plan's report on `request`. The readings are of "deny", "hit" and "miss".
pub fn requests(readings: [Int]) -> Report { Plan.new(request()).report(readings) }

// The count of each block, in the order that they're written.
pub fn gains_in(period: Period, tree: Block) -> List<Int> {
  names_in(tree).map(name => period.count(name))
}

test "a period's counts are the later ones less the earlier" {
  period = Period.between(requests([10, 880, 110]), requests([10, 1330, 160]))
  expect gains_in(period, request()) == [500, 500, 500, 0, 500, 450, 50, 500]
  expect period.completed() == 500
  expect period.has("deny") and not period.has("delay")
}

test "a period in which every run took an exit" {
  period = Period.between(requests([10, 880, 110]), requests([13, 880, 110]))
  expect gains_in(period, request()) == [3, 3, 0, 3, 0, 0, 0, 0] and period.completed() == 3
}

test "nothing ran between a report and itself" {
  period = Period.between(requests([10, 880, 110]), requests([10, 880, 110]))
  expect gains_in(period, request()) == [0, 0, 0, 0, 0, 0, 0, 0] and period.completed() == 0
}

test "runs that had stopped can complete in a period" {
  earlier = report_on(request(), [10, 880, 107], [stop("allow", 3), stop("miss", 2)])
  period = Period.between(earlier, report_on(request(), [12, 970, 117], [stop("allow", 1)]))
  expect gains_in(period, request()) == [100, 100, 98, 2, 100, 90, 10, 102]
  expect period.completed() == 104
}

test "a period can hold the largest count" {
  period = Period.between(requests([0, 0, 0]), requests([0, Int.max_value(), 0]))
  expect period.count("hit") == Int.max_value() and period.completed() == Int.max_value()
}
