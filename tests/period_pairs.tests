// Which pairs of reports give a period, and what a user is told about the others.

import random
import ../fewcounters {
  Block, Period, Plan, Report, do_while, reading, sequence, step, stop, while_loop,
}
import ./helpers/answers { counts_in, verdict }
import ./helpers/examples { flow, request, retuned }
import ./helpers/plans { report_on, requests }
import ./helpers/trees { TreeSize, measurable_tree, measurable_trees, names_in }
import ./models/reach { loop_fault }

// The report from before anything has run.
fn blank_report(tree: Block) -> Report {
  plan = Plan.new(tree, allow_stops: loop_fault(tree, false) is not none)
  plan.report(plan.counters().map(_ => 0))
}

test "the first block whose count fell is named" {
  expect Period.between(requests([10, 1330, 160]), requests([10, 880, 110])) fails :count_fell(
    "request"
  )
  expect Period.between(requests([10, 880, 110]), requests([10, 1000, 100])) fails :count_fell(
    "miss"
  )
}

test "the root is named if fewer runs have completed" {
  earlier = report_on(request(), [0, 5, 0], [])
  later = report_on(request(), [0, 5, 0], [stop("reply", 1)])
  expect Period.between(earlier, later) fails :completed_fell("request")
}

test "a period's two plans may differ in their guesses, and in allowing stops" {
  later = report_on(request(hit_weight: 1.0), [10, 1330, 160], [])
  period = Period.between(requests([10, 880, 110]), later)
  expect counts_in(period, request()) == [500, 500, 500, 0, 500, 450, 50, 500]
  expect period.completed() == 500 and period.never_reached() == ["deny"]
  expect "{period}" == "{Period.between(requests([10, 880, 110]), requests([10, 1330, 160]))}"
  expect period.tree().children[1].kind == :choice([1.0, 1.0])
}

test "a period's two plans may have different counters" {
  plan = Plan.from_expected(request(), name => if name == "hit" { 9.0 } else { 1.0 })
  expect plan.counters() == ["request", "allow", "miss"]

  period = Period.between(requests([10, 880, 110]), plan.report([1500, 1490, 160]))
  expect counts_in(period, request()) == [500, 500, 500, 0, 500, 450, 50, 500]
}

test "named readings that were taken under different counters give a period" {
  earlier = Plan.new(flow()).report_named([reading("b", 10), reading("c", 70), reading("d", 30)])
  later = Plan.new(retuned()).report_named([reading("a", 130), reading("b", 20), reading("d", 30)])
  period = Period.between(earlier, later)
  expect ["a", "b", "c", "d"].map(name => period.count(name)) == [40, 10, 50, 0]
  expect period.completed() == 50 and period.never_reached() == ["d"]
}

test "a pair that only a reset could explain still gives a period, if no count fell" {
  plan = Plan.new(while_loop("loop", step("body")))
  period = Period.between(plan.report([1, 5]), plan.report([1, 9]))
  expect period.count("loop") == 0 and period.count("body") == 4
  expect period.completed() == 0 and period.never_reached().is_empty()
}

test "trees that differ in a name or an exit's target are rejected" {
  renamed = Plan.new(request(last: "answer")).report([10, 1330, 160])
  expect Period.between(requests([10, 880, 110]), renamed) fails :different_trees
  expect Period.between(
    blank_report(request()),
    blank_report(request(target: "auth")),
  ) fails :different_trees
}

test "trees that differ only in their shape are rejected" {
  flat = sequence("main", [sequence("inner", [step("a")]), step("b")])
  other = each(
    sequence("main", [sequence("inner", [step("a"), step("b")])]),
    sequence("main", [step("b"), sequence("inner", [step("a")])]),
    sequence("main", [sequence("inner", [step("a")])]),
  )

  expect Period.between(blank_report(flat), blank_report(other)) fails :different_trees
  expect Period.between(blank_report(other), blank_report(flat)) fails :different_trees
}

test "different trees are named first, then a count that fell, then the completed runs" {
  // Fewer runs have completed in each of the later reports, and in two there are fewer hits.
  (later, message) = each(
    (
      report_on(request(last: "answer"), [0, 4, 1], [stop("miss", 1)]),
      "the reports are for different trees",
    ),
    (
      report_on(request(), [0, 4, 1], [stop("miss", 1)]),
      `the count of "hit" is lower in the later report`,
    ),
    (
      report_on(request(), [0, 5, 0], [stop("reply", 1)]),
      `fewer runs of "request" have completed in the later report`,
    ),
  )

  expect verdict(() => Period.between(requests([0, 5, 0]), later)) == message
}

test "two reports give a period even if a loop's guess differs" {
  (earlier, later) = each(
    (while_loop("loop", step("body"), 1.0), while_loop("loop", step("body"), 2.0)),
    (do_while("loop", step("body"), 1.0), do_while("loop", step("body"), 2.0)),
  )

  expect Period.between(blank_report(earlier), blank_report(later)) succeeds
}

test "reports on two different small trees never give a period" {
  reports = measurable_trees(3, allow_stops: true).map(blank_report)
  for first, earlier in reports {
    for second, later in reports {
      expect verdict(() => Period.between(earlier, later))
        == if first == second { "accepted" } else { "the reports are for different trees" }
    }
  }
}

test "any two reports on a tree give a period or the first fault, however large they are" (
  seed: u32,
  size: TreeSize,
) {
  var rng = random.new(seed), reports = List<Report>()
  tree = measurable_tree(size, edit rng, allow_stops: true)
  names = names_in(tree)
  plan = Plan.new(tree, allow_stops: true)
  numbers = [0, 0, 1, 2, Int.max_value()]
  for _ in 0..30 {
    readings = plan.counters().map(_ => numbers[rng.below(5)])
    stops =
      List.filled_by(rng.below(2), _ => stop(names[rng.below(names.size)], numbers[rng.below(5)]))
    reports.push(plan.report(readings, stops) catch _ { continue })
  }

  for earlier in reports {
    for later in reports {
      if names.first_where(name => later.count(name) < earlier.count(name)) is some(fallen) {
        expect Period.between(earlier, later) fails :count_fell(name) and name == fallen
      } else if later.completed() < earlier.completed() {
        expect Period.between(earlier, later) fails :completed_fell(name) and name == tree.name
      } else {
        period = Period.between(earlier, later)
        expect counts_in(period, tree) == names.map(name => later.count(name) - earlier.count(name))
        expect period.completed() == later.completed() - earlier.completed()
      }
    }
  }
}
