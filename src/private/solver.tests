import ../../fewcounters { arm, choice, sequence, step }
import ./outline { Outline }

// Two choices in a row. Each block is named by its number, and 2, 3 and 5 are measured.
fn two_choices() -> Solver {
  tree = sequence("0", [
    choice("1", [arm(1.0, step("2")), arm(1.0, step("3"))]),
    choice("4", [arm(1.0, step("5")), arm(1.0, step("6"))]),
  ])

  Solver.new(Flow.of(Outline.of(tree)), [2, 3, 5])
}

fn solved(measurements: [i128]) -> List<i128> {
  two_choices().solve(measurements).map(count => count.to_i128() else panic("it's not that large"))
}

test "three readings give all seven counts" { expect solved([3, 7, 4]) == [10, 10, 3, 7, 10, 4, 6] }

test "a negative count is refused, whether it's read or derived" {
  expect two_choices().solve([3, -1, 0]) fails NegativeCount { edge: 3, count }
    and count.to_int() == -1
  expect two_choices().solve([3, 7, 12]) fails NegativeCount { edge: 6, count }
    and count.to_int() == -2
}

test "a count is exact, even if it's too large for an Int" {
  most = i128(Int.max_value())
  expect solved([most - 1, 1, most]) == [most, most, most - 1, 1, most, most, 0]
  expect solved([most, 1, 1]) == [most + 1, most + 1, most, 1, most + 1, 1, most]
}
