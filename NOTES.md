# Notes

## Open questions about the spec
None.

## Rules that must always hold
1. If all my runs completed, or my plan allows stops and I say truly where the others stopped, my readings are accepted, and every block's count is what a counter on that block would have shown.
2. I never pay for a counter whose reading could be worked out from the other counters and my stops.
3. The counters are on the paths that I expect to be coldest: no other set that gives every count is expected to be hit less often.
4. No report has a negative count. Readings and stops that imply one are rejected, and I'm told which block it is.
5. Unless I leave out an unfinished run, the parts that are listed as never reached hold every block that didn't run and none that did, and none of them is inside another. In a period, a block ran if its count rose, or that of a block inside it did.
6. If two reports are true and the counters weren't reset, I get the period between them, and every block's count is what a counter on it would have gained.
7. No period has a negative count.
8. True readings that I give with their names are rejected or give the true counts, whichever of that tree's plans they were taken under.
9. If my tree is accepted, the plan only calls a block impossible if no run can ever start it, even one that never ends.

## Other rules
- The user says what's cold by a weight on each arm and the expected passes of each loop, or by an expected count for every block.
- An ordinary plan only covers completed runs, so it refuses a tree if a run can enter a loop with no test that no run can leave. The first such loop that's written is named, after any other fault in the tree. An exit that no run gets to is no way out, and a loop that can be left isn't named just because an endless one follows it.
- Readings that are impossible are rejected even if they imply no negative count. The loop is named if exits left it more often than it was entered, if a `do_while` was entered more often than its body ran, or if its body ran though it was never entered.
- Readings are rejected if there isn't exactly one for each counter, or if a count wouldn't fit in an Int.
- Named readings give the bare readings' answer if their names are just the plan's counters, each once. Otherwise the first in the list that repeats a name or isn't a counter's is named, and failing that, the first counter with no reading.
- If several counts are negative, a negative reading is named first, and otherwise the first that's derived. A count that's too large is only named if none is negative, and then it's the first that's written.
- Counters are numbered in the order that their blocks are written. Of blocks whose expected counts are exactly equal, the earlier gets the counter. But the estimates that are made from guesses are rounded, so either of two blocks that should tie may get it.
- The same tree and guesses always give the same plan. Changing a guess can move the counters, so readings only suit a plan with the counters that they were taken under.
- Weights, passes and repeats have to be finite and not negative. If all of a choice's weights are 0, they count as equal.
- A guess of 0 means very rare, and not never, so the guesses inside such a part still place its counters. No arm's weight counts as less than 2^-64 of the largest in its choice, and no `while_loop` as making fewer than 2^-64 passes.
- A loop's expected passes are what it would make if no exit cut it short, so its exits lower the estimate.
- A run that's expected to enter a loop with no way out adds to the estimates of the blocks before it, and not to those after it.
- Estimates take the guesses as they stand, so an arm that leads into an endless loop takes its share from the others.
- Estimates below about 1e-308 or above 1e308 lose their order, so rule 3 can fail there. It takes about 7,000 choices in a row that each exit one time in ten, or 300 nested loops of ten passes. The counts are still exact, and `Plan.from_expected` avoids it.
- Printing indents every level, however deep, and doesn't quote names. So a chain 20,000 deep prints 400 MB, and a name with a line break or " - " in it can mislead. `tree()` has neither problem.

## Other rules on stopped runs
- A run is stopped at the innermost block that it has started and not ended: inside a step, at an exit before it jumps, in a choice before any arm starts, or in the test of a `while_loop` or a `do_while`.
- A plan that allows stops refuses a tree if a run can enter a loop with no test in which no run can be stopped, at any depth. The first such loop that's written is named, after any other fault in the tree. A place to stop only counts if a run can get to it.
- Stops cost no counters, and the guesses inside an endless loop say what's coldest there. If an ordinary plan accepts the tree too, it has the same counters.
- The order of the stops doesn't change the counts, and a repeated name adds up.
- A formula may name every block where a run can stop, since each stopped run is one that didn't get to the end.
- Faults are looked for in this order:
  1. The first stop in the list that has an unknown name, a negative number, or a block of a kind where no run stops. An ordinary plan rejects the first stop, whatever it is, even one of 0 runs.
  2. The wrong number of bare readings, or a fault in the names of named ones.
  3. A negative count, however large the stops add up to be.
  4. Stops at one block that add up to more than an Int holds, and then a count that's too large.
  5. Runs that stopped at a place that no run can reach. A stop of 0 runs there is fine.
  6. More stops at a block than it had starts. The first such block that's written is named.
  7. Anything else that no runs could have given, such as more stops and exits in a loop than it had starts. The loop is named.

## Other rules on periods
- A period counts the starts and the completions that happened in it. So a run that was still going at the earlier report can give a block more starts than the one around it, or the period more completed runs than its root has starts.
- A block that such a run only stayed in or finished is never reached, if no count in it rose.
- A block whose count didn't rise isn't listed as never reached if a count inside it did, as with `main` in a server's week. The outermost parts inside it in which no count rose are. The owner has settled this.
- Faults in a pair of reports are looked for in this order, and no other pair is rejected, even if only a reset could explain it:
  1. The trees differ in a name, a kind of block, an exit's target or their shape, which includes the order of parts and arms.
  2. A count fell. The first such block that's written is named.
  3. The number of completed runs fell. The root is named.
- A period's `tree()` has the later report's guesses.
