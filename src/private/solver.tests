import ../../fewcounters { arm, choice, sequence, step }
import ./outline { Outline }

// Two choices in a row. Each block is named by its number, and 2, 3 and 5 are measured.
fn two_choices() -> Solver {
  tree = sequence("0", [
    choice("1", [arm(1.0, step("2")), arm(1.0, step("3"))]),
    choice("4", [arm(1.0, step("5")), arm(1.0, step("6"))]),
  ])

  Solver.new(Flow.of(Outline.of(tree)), [2, 3, 5])
}

test "three readings give all seven counts" {
  expect two_choices().solve([3, 7, 4]) == [10, 10, 3, 7, 10, 4, 6]
}

test "a negative count is refused, whether it's read or derived" {
  expect two_choices().solve([3, -1, 0]) fails OutOfRange { edge: 3, count }
    and count.to_int() == -1
  expect two_choices().solve([3, 7, 12]) fails OutOfRange { edge: 6, count }
    and count.to_int() == -2
}

test "a count can be as large as an Int, and no larger" {
  most = Int.max_value()
  expect two_choices().solve([most - 1, 1, most]) == [most, most, most - 1, 1, most, most, 0]
  expect two_choices().solve([most, 1, 1]) fails OutOfRange { count, .. }
    and count.to_i128() == 0x8000_0000_0000_0000
}
