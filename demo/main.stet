// Profiles a shop's checkout: describes its shape, runs it with a few counters, and prints the
// count of every block.

import fewcounters { Block, Plan, arm, choice, exit, sequence, step, while_loop }

type Stock = on_shelf | sold_out | recalled
data Order { is_fraud: Bool, items: List<Stock> }

// The shape of `check_out`, with guesses at how often each way is taken.
fn checkout_tree() -> Block {
  item = choice("item", [
    arm(95.0, step("pack")),
    arm(4.0, step("back_order")),
    arm(1.0, sequence("recall", [step("apologize"), exit("cancel", "checkout")])),
  ])

  sequence("checkout", [
    choice("screen", [arm(99.0, step("trust")), arm(1.0, exit("refuse", "checkout"))]),
    while_loop("items", item, passes: 4.0),
    step("charge"),
  ])
}

// `start` is called as each block starts. A code generator would emit only the calls that have
// counters.
fn check_out(order: Order, start: fn(Str)) {
  start("checkout")
  start("screen")
  if order.is_fraud { return start("refuse") }
  start("trust")

  start("items")
  for stock in order.items {
    start("item")
    match stock {
      :on_shelf => start("pack")
      :sold_out => start("back_order")
      :recalled => {
        start("recall")
        start("apologize")
        return start("cancel")
      }
    }
  }

  start("charge")
}

fn sample_order(number: Int) -> Order {
  items = List.filled_by(1 + number % 7, at => if (number + at) % 30 == 0 {
    Stock.sold_out
  } else {
    Stock.on_shelf
  })

  Order { is_fraud: number % 125 == 0, items }
}

fn main() {
  plan = Plan.new(checkout_tree())
  Console.print("The plan:\n{plan}\n")

  var readings = List.filled(plan.counters().size, 0), starts = 0
  for number in 0..1000 {
    check_out(sample_order(number), block => {
      if plan.counter_on(block) is some(counter) { readings[counter] += 1 }
      starts += 1
    })
  }

  report = plan.report(readings)
  Console.print("After 1,000 orders, the counters read {readings}:\n{report}\n")
  Console.print("Never reached: {report.never_reached().join(", ")}")
  Console.print("That took {readings.sum()} increments. Counting every block would take {starts}.")

  // Suppose that the last counter had been reset by mistake.
  readings[readings.size - 1] = 0
  _ = plan.report(readings) catch problem { Console.print("{readings} is rejected: {problem}") }
}
