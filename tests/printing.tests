// How plans and reports print.

import ../fewcounters { Block, Plan, arm, choice, exit, sequence, step }
import ./helpers/examples { job, leaving_at_once, server }

fn sign_in() -> Block {
  refuse = sequence("refuse", [exit("return", "sign_in"), step("log")])
  sequence("sign_in", [
    choice("check", [arm(9.0, step("accept")), arm(1.0, refuse)]),
    step("greet"),
  ])
}

test "a plan prints each block's counter or formula" {
  expect "{Plan.new(sign_in())}" == """
    sign_in = check
      check = accept + refuse
        accept  [counter 0]
        refuse  [counter 1]
          return = refuse
          log = 0  [in no completed run]
      greet = accept
    """
}

test "a plan prints the stops in its formulas" {
  expect "{Plan.new(job(), allow_stops: true)}" == """
    job  [counter 0]
      scan = job
        row  [counter 1]
      save = job - stopped(scan) - stopped(row)
    """
}

test "a server's plan prints the stops as the count of its root" {
  expect "{Plan.new(server(), allow_stops: true)}" == """
    main = stopped(boot) + stopped(wait) + stopped(kind) + stopped(get) + stopped(put)
      boot = main
      serve = boot - stopped(boot)
        turn = wait
          wait = kind + stopped(wait)
          kind = get + put + stopped(kind)
            get  [counter 0]
            put  [counter 1]
    """
}

test "a block that no run includes is printed as impossible" {
  plan = Plan.new(leaving_at_once(), allow_stops: true)
  expect plan.counters().size == 1 and plan.source("dead") == :impossible
  expect "{plan}".ends_with("dead = 0  [in no run]")
}

test "a report prints each block's count, and marks the outermost that weren't reached" {
  expect "{Plan.new(sign_in()).report([120, 0])}" == """
    120  sign_in
    120    check
    120      accept
      0      refuse  [never reached]
      0        return
      0        log
    120    greet
    """
}
