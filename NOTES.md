# Notes

## Rules that must always hold
1. If all my runs completed, or my plan allows stops and I say truly where the others stopped, my readings are accepted, and every block's count is what a counter on that block would have shown. If I took them under another of that tree's plans and give them with their names, they may be rejected, but they never give a false count.
2. I never pay for a counter whose reading could be worked out from the other counters and my stops.
3. The counters are on the paths that I expect to be coldest: no other set that gives every count is expected to be hit less often.
4. No report or period has a negative count. Readings and stops that imply one are rejected, and I'm told which block it is.
5. Unless I leave out an unfinished run, the parts that are listed as never reached hold every block that didn't run and none that did, and none of them is inside another. In a period, a block ran if its count rose, or that of a block inside it did.
6. If two reports are true and the counters weren't reset, I get the period between them, and every block's count is what a counter on it would have gained.
7. If my tree is accepted, the plan only calls a block impossible if no run can ever start it, even one that never ends.

## Other rules on plans
- The same tree and guesses always give the same plan.
- Counters are numbered in the order that their blocks are written. Of blocks whose expected counts are exactly equal, the earlier gets the counter. But the estimates that are made from guesses are rounded, so either of two blocks that should tie may get it.
- If all of a choice's weights are 0, they count as equal.
- The guesses inside an endless loop, or inside a part whose guess is 0, still place its counters. No arm's weight counts as less than 2^-64 of the largest in its choice, and no `while_loop` as making fewer than 2^-64 passes.
- A loop's expected passes are what it would make if no exit cut it short, so its exits lower the estimate.
- An arm that leads into an endless loop takes its share from the others. A run that's expected to enter that loop adds to the estimates of the blocks before it, and not to those after it.
- Estimates below about 1e-308 or above 1e308 lose their order, so rule 3 can fail there. Just 17 nested arms of weight 0 are enough to pass that limit. So are about 7,000 choices in a row that each exit one time in ten, or 300 nested loops of ten passes. The counts are still exact, and `Plan.from_expected` avoids it.
- When a tree is checked for endless loops, an exit or a place to stop counts at any depth in the loop, but only if a run can get to it. A loop that can be left isn't named just because an endless one follows it.
- A formula may name every block where a run can stop, since each stopped run is one that didn't get to the end.

## Other rules on reports
- Faults are looked for in this order:
  1. The first stop in the list that has an unknown name, a negative number, or a block of a kind where no run stops. An ordinary plan rejects the first stop, whatever it is, even one of 0 runs.
  2. The wrong number of bare readings, or a fault in the names of named ones.
  3. A negative count, however large the other counts and the stops are. A negative reading is named first, and otherwise the first that's derived.
  4. Stops at one block that add up to more than an Int holds, and then the first count that's written and doesn't fit in one.
  5. Runs that stopped at a place that no run can reach. A stop of 0 runs there is fine.
  6. More stops at a block than it had starts. The first such block that's written is named.
  7. Anything else that no runs could have given, even though no count is negative. The loop is named if it had more exits and stops in it than starts, if a `do_while` was entered more often than its body ran, or if its body ran though it was never entered.
- Printing doesn't quote names, so one with a line break or " - " in it can mislead. It also indents every level, so a chain 20,000 deep prints 400 MB. `tree()` has neither problem.

## Other rules on periods
- A run that was still going at the earlier report can give a block more starts than the one around it, or the period more completed runs than its root has starts.
- A block that such a run only stayed in or finished is never reached, if no count in it rose.
- The order of a tree's parts and arms is part of its shape, so two trees that differ in it give no period.
- A pair of reports that has none of README.md's three faults is accepted, even if only a reset could explain it.
- A period's `tree()` has the later report's guesses.
