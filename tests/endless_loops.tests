// Trees with a loop that a run can enter and never leave.

import ../fewcounters { Block, Plan, arm, choice, step }
import ./stop_plans { server }

fn mode() -> Block {
  choice("mode", [arm(1.0, step("help")), arm(99.0, server())])
}

fn never_reached(tree: Block, readings: [Int]) -> List<Text> {
  Plan.new(tree).report(readings).never_reached()
}

test "a server that may be running isn't listed as never reached" {
  expect never_reached(mode(), [2]) fails _
}
