# Notes

## Open questions about the spec
- **How does the user say what's cold?** The spec doesn't say. Here each arm of a choice has a weight, and each loop an expected number of passes. A user may instead give an expected count for every block, such as last week's.
- **What about a block that only leads into a loop with no way out?** The spec only covers completed runs, and no completed run has such a block. So it gets no counter, and its count is 0, as for code after an exit. It's listed as never reached, so a program that's one endless loop can't be measured at all.
- **Should the estimates leave out runs that never complete?** Here the guesses are taken as they stand, so an arm that leads into an endless loop takes its share from the others. Leaving those runs out would suit a user whose runs all complete, but would overrule their weights.
- **Do the guesses have to work beyond the range of a float?** Estimates below about 1e-308 or above 1e308 lose their order, so rule 3 can fail there. It takes about 7,000 choices in a row that each exit one time in ten, or 300 nested loops of ten passes. The counts are still exact, and `Plan.from_expected` avoids it. Wider numbers would mend it, but would make every plan slower.
- **Does printing have to suit any tree?** Each level is indented, so a chain 20,000 deep prints 400 MB. Names are printed as they are, so one with a line break or " - " in it can mislead. The alternatives are to stop indenting at some depth, and to quote names. `tree()` has neither problem.
- **Should readings be rejected if they're impossible, but imply no negative count?** They can say that a loop's body ran though the loop was never entered. Here they're rejected, since a part would otherwise be listed as never reached while something in it had run.

## Rules that must always hold
1. If all my runs completed, my readings are accepted, and every block's count is what a counter on that block would have shown.
2. I never pay for a counter whose reading could be worked out from the others.
3. The counters are on the paths that I expect to be coldest: no other set that gives every count is expected to be hit less often.
4. Readings that imply a negative count are rejected, and I'm told which block it is.
5. The parts that are listed as never reached hold every block that didn't run and none that did, and none of them is inside another.

## Other rules
- Readings are also rejected, with the loop named, if exits left it more often than it was entered, if a `do_while` was entered more often than its body ran, or if its body ran though it was never entered.
- Readings are rejected if there isn't exactly one for each counter, or if a count wouldn't fit in an Int.
- If several counts are negative, a negative reading is named first, and otherwise the first that's derived. A count that's too large is only named if none is negative, and then it's the first that's written.
- Counters are numbered in the order that their blocks are written. Of blocks whose expected counts are exactly equal, the earlier gets the counter. But the estimates that are made from guesses are rounded, so either of two blocks that should tie may get it.
- The same tree and guesses always give the same plan. Changing a guess can move the counters, so readings only suit the plan that they were taken under.
- Weights, passes and repeats have to be finite and not negative. If all of a choice's weights are 0, they count as equal.
- A guess of 0 means very rare, and not never, so the guesses inside such a part still place its counters. No arm's weight counts as less than 2^-64 of the largest in its choice, and no `while_loop` as making fewer than 2^-64 passes.
- A loop's expected passes are what it would make if no exit cut it short, so its exits lower the estimate.
- A run that's expected to enter a loop with no way out adds to the estimates of the blocks before it, and not to those after it.
