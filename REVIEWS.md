# Reviews

## 2027-01-09, at 7b6d45e
**No bug was found.**

### What was tried
All of it was through callers in another project, which aren't committed.
- 120,000 random trees of up to 70 blocks, against a separate interpreter, with runs that were under way at either report, and with different guesses in the two plans. Counts, completed runs, never-reached lists and printed reports and periods all matched, and swapped pairs named the right fault.
- 1.4 million altered readings and stops, up to the largest Int. Each was accepted just when a separate model found it possible, and none panicked.
- The counters of 21,000 trees, against the coldest set by exact fractions, with ties, guesses of 0 and lopsided guesses.
- Thirteen shapes of 400,000 blocks, wide and deep, with and without stops. A plan, two reports and a period took 0.4 to 1.3 s. Copying, comparing and walking a tree 400,000 deep worked too.
- The ticket's cases 1, 2 and 4 to 6, a report paired with itself, a server's week, and odd names.

### Gaps for the owner to decide
README.md or NOTES.md names each of these, so none is counted as a bug. The likeliest to hurt is first. `request` is README.md's first tree.

1. **Saved readings give wrong counts, with no warning, once a guess has changed.** Take a sequence of two choices, (9: a, 1: b) and (2: c, 1: d). Its counters are b, c and d, and the readings 10, 70, 30 mean 100 runs, with 90 of a. Change the 9 to 2 and the 2 to 9, and the counters are a, b and d. The same readings are accepted, as 80 runs with 10 of a. Periods invite this, since a user will rebuild last week's report from its readings, and is told that the guesses may differ. Should readings be able to carry their counters' names?
2. **A crash that's left out of the later report's stops shows up as work in the period.** With `request` and stops allowed, take 0, 5, 0 with the stop hit 1, and then the same readings with no stops, as when only this week's crash log is used. Nothing ran, but the period has 1 start of reply and 1 completed run. The ticket allows the pair, since it can't be told from a run that carried on.
3. **A run that's stuck in an empty endless loop can't be reported.** Take the choice (9: step "work", 1: `forever("halt", sequence("spin", []))`), with stops allowed, 9 runs of work and one stuck in halt. Stops at halt and at spin are both rejected, and without one the report has 9 runs and lists halt as never reached. Putting a step in the loop avoids it. Should such a tree be refused, or a stop be allowed there?
4. **Some pairs that only a reset could explain are accepted.** With an ordinary plan for `while_loop("loop", step("body"))`, the readings 1, 5 and then 1, 9 give a period with 4 passes of a loop that never started. No run was under way, so this one could be noticed, but the ticket doesn't list it as a fault.
5. **A period's never-reached list isn't quite the ticket's,** which is the open question in NOTES.md. For README.md's server, 90, 10 and then 180, 10, each with the stop wait 1, list boot and put, where the ticket's words give main. The list that's given seems the more useful. But a run that only finishes isn't seen: with `request`, 0, 5, 0 with the stop reply 1 and then with none gives 1 completed run, and lists request as never reached.

The limits on printing and on a float's range are as NOTES.md says, and the owner has accepted them. The second comes sooner with guesses of 0 than its examples suggest: inside 17 nested arms of weight 0, a counter goes on an arm of weight 999 and not on its sibling of weight 1. Only the placement suffers.
