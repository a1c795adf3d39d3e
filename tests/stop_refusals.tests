// What a user is told when their stops are refused.

import ../fewcounters { Block, Plan, Stop, stop }
import ./stop_plans { job, request, retry, server }
import ./stop_reports { report_on }

// The readings are of "deny", "hit" and "miss".
fn stops_refusal(stops: [Stop]) -> Text {
  _ = report_on(request(), [0, 5, 1], stops) catch problem { return "{problem}" }
  "accepted"
}

const most = Int.max_value()

test stops_refusal {
  [stop("hit", 5)]                        => "accepted"
  [stop("alow", 1)]                       => `there's a stop at "alow", but no block has that name`
  [stop("request", 0)]                    => `no run stops at "request", since it's a sequence or a loop with no test`
  [stop("hit", 2), stop("hit", -1)]       => `-1 runs can't have stopped at "hit"`
  [stop("allow", most), stop("allow", 1)] => `the stops at "allow" add up to more than an Int holds`
  [stop("allow", most)]                   => `the readings imply a count for "request" that's too large for an Int`
}

test "no run stops at a loop with no test" {
  expect report_on(server(), [0, 0], [stop("serve", 1)]) fails :cannot_stop("serve")
}

test "the first bad stop is named, before any fault in the readings" {
  readings: List<Int> = each([0, 5, 1], [0, -5, 1], [])
  expect report_on(request(), readings, [
    stop("miss", 9),
    stop("hit", -1),
    stop("alow", 1),
  ]) fails :negative_stop("hit", -1)
  expect report_on(request(), readings, [stop("alow", 1), stop("hit", -1)]) fails :unknown_stop(
    "alow"
  )
}

test "an ordinary plan takes no stops" {
  runs = each(0, 1)
  expect Plan.new(request()).report([0, 5, 1], [stop("hit", runs)]) fails problem
    and "{problem}" == `there's a stop at "hit", but the plan doesn't allow stops`
}

test "a negative count is named and exact, however large the stops add up to be" {
  expect report_on(job(), [1, 3], [stop("row", 2)]) fails :negative_count("save", -1)
  expect report_on(
    job(),
    [1, 3],
    [stop("row", most), stop("row", most), stop("scan", most)],
  ) fails :negative_count("save", count) and count == 1 - 3 * i128(most)
}

test "a do-while's body starts before a run can stop in its test" {
  expect report_on(retry(), [2, 1], [stop("retry", 1)]) fails :too_few_passes("retry")
}
