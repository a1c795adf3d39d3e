// Readings that no runs could have given, and what a user is told about them.

import random
import ../fewcounters { Plan, arm, choice, do_while, exit, sequence, step, while_loop }
import ./helpers/answers { counts_in, verdict }
import ./helpers/examples { either, flow, search }
import ./helpers/plans { counting }
import ./helpers/trees { TreeSize, measurable_tree, names_in }

test "a negative count is rejected, and its block is named" {
  plan = counting(search(), ["search", "skip", "found"])
  expect plan.report([10, 50, 12]) fails :negative_count("give up", -2)
  expect plan.report([10, -1, 0]) fails :negative_count("skip", -1)
  expect plan.report([10, Int.min_value(), 0]) fails :negative_count("skip", _)
}

test "there has to be one reading for each counter, and every count has to fit" {
  plan = counting(search(), ["search", "skip", "found"])
  expect plan.report([]) fails :wrong_size(3, 0)
  expect plan.report([1, 1, 1, 1]) fails :wrong_size(3, 4)
  expect plan.report([1, Int.max_value(), 1]) fails :count_too_large("item")
  expect plan.report([1, Int.max_value() - 1, 1]).count("item") == Int.max_value()
}

test "a count can be as large as an Int, and no larger" {
  most = Int.max_value()
  plan = counting(flow(), ["a", "b", "c"])
  report = plan.report([most - 1, 1, most])
  expect counts_in(report, flow()) == [most, most, most - 1, 1, most, most, 0]
  expect plan.report([most, 1, 1]) fails :count_too_large("flow")
}

test "a negative count is named even if another count is too large" {
  most = Int.max_value()

  // These make "item" too large, and "give up" negative.
  searching = counting(search(), ["search", "skip", "found"])
  expect searching.report([0, most, 1]) fails :negative_count("give up", -1)

  // Here "item" comes straight from the readings, and "d" has to wait for another derived count.
  item = choice("item", [arm(1.0, step("a")), arm(1.0, step("b"))])
  pick = choice("pick", [arm(1.0, step("c")), arm(1.0, step("d"))])
  tree = sequence("main", [while_loop("scan", item), pick, step("last")])
  plan = counting(tree, ["main", "a", "b", "c"])
  expect plan.report([1, 1, 1, 2]) fails :negative_count("d", -1)
  expect plan.report([1, most, 1, 2]) fails :negative_count("d", -1)
}

test "a negative count is exact, even if it comes from counts that are too large" {
  most = Int.max_value()
  cause = choice("cause", [arm(1.0, step("a")), arm(1.0, step("b")), arm(1.0, step("c"))])
  failed = sequence("failed", [cause, step("log")])
  plan = counting(choice("main", [arm(1.0, failed), arm(1.0, step("ok"))]), ["main", "a", "b", "c"])
  expect plan.report([0, most, most, most]) fails :negative_count("ok", count)
    and count == -3 * i128(most)
}

// What following the plan's formulas gives for a block, if no run stopped.
fn implied_count(plan: Plan, readings: [Int], name: Str) -> i128 {
  match plan.source(name) {
    :counter(counter) => readings[counter]
    :derived(formula) => formula.plus.sum(term => implied_count(plan, readings, term))
      - formula.minus.sum(term => implied_count(plan, readings, term))
    :impossible => 0
  }
}

test "huge readings are rejected for a count that's out of range" (seed: u32, size: TreeSize) {
  var rng = random.new(seed)
  allow_stops = each(false, true)
  tree = measurable_tree(size, edit rng, allow_stops: allow_stops)
  plan = Plan.new(tree, allow_stops)
  readings = plan.counters().map(_ => [0, 1, Int.max_value()][rng.below(3)])
  implied = Map.of(names_in(tree), name => (name, implied_count(plan, readings, name)))
  if implied.any((_, count) => count < 0) {
    expect plan.report(readings) fails :negative_count(name, count)
      and count < 0
      and count == implied[name]
  } else if implied.any((_, count) => count > Int.max_value()) {
    expect plan.report(readings) fails :count_too_large(name)
      and name == names_in(tree).first_where(block => implied[block] > Int.max_value())
  }
}

test "a loop whose test would have a negative count is named" {
  item = choice("item", [arm(9.0, step("skip")), arm(1.0, exit("break", "loop"))])
  tree = each(while_loop("loop", item), do_while("loop", item))
  expect counting(tree, ["loop", "skip", "break"]).report([1, 9, 2]) fails :too_many_exits("loop")

  retry = counting(do_while("retry", step("send")), ["retry", "send"])
  expect retry.report([3, 2]) fails :too_few_passes("retry")
}

test "a loop can't make passes without being entered" {
  plan = counting(search(), ["search", "skip", "found"])
  expect plan.report([0, 5, 0]) fails :never_entered("scan")
}

test "each fault in the readings has a message that says what they imply" {
  item = either("item", step("skip"), exit("break", "retry"))
  plan = counting(do_while("retry", item), ["retry", "skip", "break"])
  (readings, message): (List<Int>, Str) = each(
    ([1, 1], "expected 3 readings, but got 2"),
    ([1, -4, 1], `the readings imply a count of -4 for "skip"`),
    ([1, Int.max_value(), 1], `the readings imply a count for "item" that's too large for an Int`),
    ([1, 9, 2], `the readings imply that "retry" was left more often than entered`),
    ([3, 1, 1], `the readings imply that "retry" was entered more often than its body ran`),
    ([0, 5, 0], `the readings imply that "retry" was never entered, but its body ran`),
  )

  expect verdict(() => plan.report(readings)) == message
}

test "a plan with one counter asks for one reading" {
  expect verdict(() => Plan.new(step("main")).report([])) == "expected 1 reading, but got 0"
}
