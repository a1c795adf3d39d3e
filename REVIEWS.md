# Reviews

## 2027-01-09, at 7b6d45e
**No bug was found.**

### What was tried
All of it was through callers in another project, which aren't committed.
- 120,000 random trees of up to 70 blocks, against a separate interpreter, with runs that were under way at either report, and with different guesses in the two plans. Counts, completed runs, never-reached lists and printed reports and periods all matched, and swapped pairs named the right fault.
- 1.4 million altered readings and stops, up to the largest Int. Each was accepted just when a separate model found it possible, and none panicked.
- The counters of 21,000 trees, against the coldest set by exact fractions, with ties, guesses of 0 and lopsided guesses.
- Thirteen shapes of 400,000 blocks, wide and deep, with and without stops. A plan, two reports and a period took 0.4 to 1.3 s. Copying, comparing and walking a tree 400,000 deep worked too.
- The ticket's cases 1, 2 and 4 to 6, a report paired with itself, a server's week, and odd names.

### Gaps for the owner to decide
README.md or NOTES.md names each of these, so none is counted as a bug. The likeliest to hurt is first. `request` is README.md's first tree.

1. **Saved readings give wrong counts, with no warning, once a guess has changed.** Take a sequence of two choices, (9: a, 1: b) and (2: c, 1: d). Its counters are b, c and d, and the readings 10, 70, 30 mean 100 runs, with 90 of a. Change the 9 to 2 and the 2 to 9, and the counters are a, b and d. The same readings are accepted, as 80 runs with 10 of a. Periods invite this, since a user will rebuild last week's report from its readings, and is told that the guesses may differ. Should readings be able to carry their counters' names?
2. **A crash that's left out of the later report's stops shows up as work in the period.** With `request` and stops allowed, take 0, 5, 0 with the stop hit 1, and then the same readings with no stops, as when only this week's crash log is used. Nothing ran, but the period has 1 start of reply and 1 completed run. The ticket allows the pair, since it can't be told from a run that carried on.
3. **A run that's stuck in an empty endless loop can't be reported.** Take the choice (9: step "work", 1: `forever("halt", sequence("spin", []))`), with stops allowed, 9 runs of work and one stuck in halt. Stops at halt and at spin are both rejected, and without one the report has 9 runs and lists halt as never reached. Putting a step in the loop avoids it. Should such a tree be refused, or a stop be allowed there?
4. **Some pairs that only a reset could explain are accepted.** With an ordinary plan for `while_loop("loop", step("body"))`, the readings 1, 5 and then 1, 9 give a period with 4 passes of a loop that never started. No run was under way, so this one could be noticed, but the ticket doesn't list it as a fault.
5. **A period's never-reached list isn't quite the ticket's,** which is the open question in NOTES.md. For README.md's server, 90, 10 and then 180, 10, each with the stop wait 1, list boot and put, where the ticket's words give main. The list that's given seems the more useful. But a run that only finishes isn't seen: with `request`, 0, 5, 0 with the stop reply 1 and then with none gives 1 completed run, and lists request as never reached.

The limits on printing and on a float's range are as NOTES.md says, and the owner has accepted them. The second comes sooner with guesses of 0 than its examples suggest: inside 17 nested arms of weight 0, a counter goes on an arm of weight 999 and not on its sibling of weight 1. Only the placement suffers.

## 2027-01-09, at 981a7fb
**No bug was found.** This review looked where the one above didn't.

### What was tried
All of it was through callers in other projects, which aren't committed.
- `Plan.from_expected` on 30,000 random trees, with many ties, -0.0, and the smallest and largest floats. Its counters were just the coldest set by linear algebra on the trees' runs, and the earlier block won each tie.
- `Plan.new` on 20,000 trees with such floats as guesses. None panicked, and the counters were enough, with none spare. In all 50,000 plans, each printed formula was true of the runs, and just the right blocks were impossible.
- 9,700 faulty trees, each of which was refused for its first fault. A caller can't forge or alter a `Block` to get past the checks.
- The messages for a million random readings and stops, which met every kind of fault. Each named a fault of the kind that NOTES.md puts first, and a block that has it.
- Eight shapes of 400,000 blocks, with rising, falling, equal and random expected counts, which took 0.4 to 1.5 s each. Such trees also worked in a development build, in tasks, from Python on a 256 KB stack (560 MB at the peak) and as WebAssembly. As plain JavaScript they took 7 to 10 s.
- A million periods in a row, which added up to the last report, and one plan used by eight tasks on several cores at once.
- Adding the package to a new project, running README.md's four examples there, and releasing it.

### Gaps for the owner to decide
README.md names both, so neither is counted as a bug. The five above still stand.

1. **An ordinary plan calls a running server dead, with no warning.** Take the choice "mode" (1: step "help", 99: README.md's `server`), and leave out `allow_stops`, as the first example does. The only counter is help. However many requests the server has handled, the reading 2 gives a report that prints `0    main  [never reached]`. With `server` alone there are no counters, and the root is listed. The plan prints such a block as `[in no completed run]`, but the report shows it just as it does code that was measured and never ran, which a user might delete. Should the report mark it differently, or an ordinary plan refuse an endless loop?
2. **A step that crashes every run is listed as never reached, if the crashes aren't given as stops.** Take the sequence "job" of the step "load" and the choice "valid" (9: step "save", 1: step "skip"), and let every run crash in load. The counters are save and skip, and the readings 0, 0 give 0 runs and list job, with or without `allow_stops`. No counter sees those runs, so only the documentation can help. It says that counts can be wrong, but not that code which ran can be listed as never reached.
