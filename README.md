# fewcounters

A Stet package that counts how often every block of a script or decision flow runs, with counters on only a few of them. Describe the program as a tree, and it puts counters on the paths that you expect to be coldest. It then works out the other counts by adding and subtracting, and lists the parts that were never reached. Code that ran can be on that list if you leave out runs that crashed or are still going, so [give those as stops](#runs-that-stopped-part-way).

Add it to your project with `stet add PATH_TO_THIS_FOLDER local/fewcounters`.

```stet
import local/fewcounters { Plan, arm, choice, exit, sequence, step }

fn main() {
  plan = Plan.new(sequence("request", [
    choice("auth", [arm(99.0, step("allow")), arm(1.0, exit("deny", "request"))]),
    choice("cache", [arm(9.0, step("hit")), arm(1.0, step("miss"))]),
    step("reply"),
  ]))

  Console.print("Count these: {plan.counters().join(", ")}")

  // Run your program, adding 1 to a block's counter each time that it starts. Then:
  report = plan.report([0, 880, 120])
  Console.print("{report}")
}
```
```text
Count these: deny, hit, miss
1000  request
1000    auth
1000      allow
   0      deny  [never reached]
1000    cache
 880      hit
 120      miss
1000    reply
```
demo/main.stet is a longer example, which runs a program with a loop and counts as it goes.

## Describing a program
Every block has a name of its own, and its count is the number of times that it starts.

| Block | What it does |
|-|-|
| `step(name)` | Work with no branches. |
| `sequence(name, parts)` | Runs its parts in order. |
| `choice(name, [arm(weight, block), …])` | Runs exactly one arm. An `if` with no `else` needs a `step` as its second arm. |
| `while_loop(name, body, passes: 10.0)` | Tests before each pass. |
| `do_while(name, body, repeats: 10.0)` | Tests after each pass. `repeats` doesn't include the first. |
| `forever(name, body)` | Loops until an exit leaves it. |
| `exit(name, target)` | Jumps to the end of the enclosing block named `target`: the root for `return`, a loop for `break`, or a loop's body for `continue`. |

Weights, passes and repeats are your guesses. They only decide where the counters go, so a bad one never makes a count wrong. A guess of 0 means very rare, and one that's negative or isn't finite panics.

## Plans and reports
| Call | What it gives |
|-|-|
| `Plan.new(tree)` | A plan, or the failure `BadTree` for a repeated name, a choice with no arms, an exit that isn't inside its target, or an [endless loop](#a-servers-loop) that it couldn't measure. |
| `Plan.from_expected(tree, name => …)` | The same, placed by your own expected count for each block, such as `F64(last_report.count(name))`. |
| `Plan.new(tree, allow_stops: true)` | A plan that also covers [stopped runs](#runs-that-stopped-part-way). `from_expected` takes this too. |
| `plan.counters()` | The names of the blocks that have counters, in the order of their readings. |
| `plan.counter_on(name)` | The number of that block's counter, if it has one. |
| `plan.source(name)` | Its counter, its formula (such as `cache - miss`), or `:impossible` if no run can ever start it. |
| `plan.report(readings)` | A report, or the failure `BadReadings`, which names the block whose count is impossible. |
| `plan.report(readings, stops)` | The same, for a plan that allows stops. A bad stop gives a `BadReadings` too. |
| `plan.report_named(readings)` | The same, from a `reading(name, count)` for each counter, in any order. It takes stops too. Use it for [saved readings](#saving-readings). |
| `report.count(name)` | How many times that block started. |
| `report.stopped(name)` | How many runs stopped at that block itself. |
| `report.completed()` | How many runs got to the end. |
| `report.never_reached()` | The names of the outermost blocks that never started. **Code that ran can be on this list if unfinished runs are left out.** |
| `plan.tree()`, `report.tree()` | The tree, with each block's source or count as its `note`. A plan or a report also prints as an indented tree. |

Asking about a name that isn't in the tree panics, so test one from outside with `has(name)` first.

**With an ordinary plan, only read the counters between completed runs.** A run that crashed or is still going makes the derived counts wrong, and that can't always be noticed. If every run crashes in a first step, before it gets to a counter, the readings are all 0 and the whole program is listed as never reached. If you may have such runs, allow stops and give them all.

A tree of 400,000 blocks takes about a second to plan and report on, with or without stops, even when it's 100,000 deep. But its printed text grows with its size times its depth, so walk `tree()` instead of printing one that's thousands deep.

## Saving readings
Changing a guess can move the counters, so save each reading with the name of its counter's block. To get their report later, bring those counters back, by expecting 0 for the saved names and 1 for every other block.
```stet
import json { Json }
import local/fewcounters { Block, Plan, Reading, arm, choice, reading, sequence, step }

fn flow(a_weight: F64, c_weight: F64) -> Block {
  sequence("flow", [
    choice("first", [arm(a_weight, step("a")), arm(1.0, step("b"))]),
    choice("second", [arm(c_weight, step("c")), arm(1.0, step("d"))]),
  ])
}

data Saved { readings: List<Reading> }

Saved is Json

fn main() {
  names = Plan.new(flow(9.0, 2.0)).counters()  // They're b, c and d.
  counts = [10, 70, 30]
  readings = List.filled_by(names.size, counter => reading(names[counter], counts[counter]))
  text = json.encode(Saved { readings })

  // Later, the guesses have changed, and `Plan.new` would count a, b and d.
  retuned = flow(2.0, 9.0)
  saved = json.decode<Saved>(text)
  saved_names = Set.of(saved.readings.map(given => given.name))
  plan = Plan.from_expected(retuned, name => if saved_names.has(name) { 0.0 } else { 1.0 })
  Console.print("{plan.report_named(saved.readings)}")
}
```
```text
100  flow
100    first
 90      a
 10      b
100    second
 70      c
 30      d
```
If the readings were taken with [stops](#runs-that-stopped-part-way), save those too, pass `allow_stops: true`, and give them to `report_named`.

The names have to be just the plan's counters, each once, so `Plan.new(retuned)` would reject these for c. The `BadReadings` names the first reading that repeats a name (`:repeated_reading`) or isn't a counter's (`:not_a_counter`), and failing that, the first counter with no reading (`:missing_reading`).

There are two limits:
- **Bare readings aren't checked.** `Plan.new(retuned).report([10, 70, 30])` is accepted, and says 80 runs.
- **Names don't show that the program was edited.** If its blocks have changed and the counters have the same names, old readings are accepted and can give wrong counts. Keep the tree that they were taken on.

## Runs that stopped part-way
Make the plan with `allow_stops: true`, and give the report a `stop(name, runs)` for the runs that crashed or are still going. Each is stopped at the innermost block that it has started and not ended:

| Block | Where a run is stopped in it |
|-|-|
| `step` | Inside it. |
| `exit` | Before it jumps. |
| `choice` | Before any arm starts. |
| `while_loop`, `do_while` | In its test. |
| `sequence`, `forever` | Nowhere. Name the block inside it. |

The stops can be in any order, a repeated name adds up, and an empty list means that every run completed. **List every unfinished run, as it was when the counters were read.** Stops that no runs could have given are rejected, with the block named, but one that's missing or misplaced can't always be noticed.

### A crashed run
Say that `request` is the first example's tree, and the stack traces show three crashes in `allow` and two in `miss`.
```stet
plan = Plan.new(request, allow_stops: true)
report = plan.report([10, 880, 107], [stop("allow", 3), stop("miss", 2)])
Console.print("{report}\n{report.completed()} completed")
```
```text
1000  request
1000    auth
 990      allow  [3 stopped]
  10      deny
 987    cache
 880      hit
 107      miss  [2 stopped]
 985    reply
995 completed
```
A count is still how often the block started, so a block where a run stopped was reached. Stops cost no counters. If an ordinary plan accepts the tree, as here, the counters are that plan's, so you can use readings that you've already taken.

### A server's loop
No run of a server completes, so an ordinary plan can't measure it. If a run can enter a `forever` that no run can leave, the tree is refused with `:endless_loop`. Allow stops, and say where the server is now.
```stet
kind = choice("kind", [arm(9.0, step("get")), arm(1.0, step("put"))])
server = sequence("main", [step("boot"), forever("serve", sequence("turn", [step("wait"), kind]))])
plan = Plan.new(server, allow_stops: true)  // The counters are on get and put.

// It has served 100 requests, and is waiting for the next.
Console.print("{plan.report([90, 10], [stop("wait", 1)])}")
```
```text
  1  main
  1    boot
  1    serve
101      turn
101        wait  [1 stopped]
100        kind
 90          get
 10          put
```
Such a plan's formulas may add or subtract the runs that stopped at a block, as in `kind = get + put + stopped(kind)`. A `Formula` has those names in `plus_stopped` and `minus_stopped`, apart from the counts in `plus` and `minus`.

With stops allowed, a tree is refused with `:nowhere_to_stop` if a run can enter a `forever` in which no run can be stopped, such as one of an empty sequence. Put a `step` in it. Both refusals name the first such loop that's written, and come after any other fault in the tree. A loop that no run can enter is no reason to refuse.

## The period between two reports
A report covers everything since counting began, so a branch that ran once in spring still looks alive in autumn. To see what ran this week, take the period between last week's report and this week's. Say that `plan` is the first example's.
```stet
last_week = plan.report([10, 880, 110])
this_week = plan.report([10, 1330, 160])
week = Period.between(last_week, this_week)
Console.print("{week}\n{week.completed()} completed")
```
```text
500  request
500    auth
500      allow
  0      deny  [never reached]
500    cache
450      hit
 50      miss
500    reply
500 completed
```

| Call | What it gives |
|-|-|
| `Period.between(earlier, later)` | A period, or the failure `BadPair`. |
| `period.count(name)` | The block's later count less its earlier one. Test a name from outside with `has(name)` first. |
| `period.completed()` | How many more runs have got to the end. |
| `period.never_reached()` | The names of the outermost blocks in which no count rose, in the order that they're written. |
| `period.tree()` | The tree, with each block's count as its `note`. A period also prints as a report does, but shows no stops. |

The reports' plans may differ in their guesses, their counters and whether they allow stops, so long as both count from the same beginning. A pair that doesn't fit fails with the first of these:
1. `:different_trees`, if the trees differ in a name, a kind of block, an exit's target or their shape.
2. `:count_fell(name)`, for the first block whose count fell, as when the reports are swapped.
3. `:completed_fell(name)`, with the root's name, if fewer runs have completed.

**Don't reset the counters between the two reports.** If they were reset and have since passed their old readings, the period's counts are too low, and that can't always be noticed. A run that crashed before the earlier report still has to be among the later one's stops.

A run that's still going at the earlier report adds only what it starts afterward. So a week of [the server above](#a-servers-loop) has a count of 0 for `main` and `serve`. They aren't listed as never reached, since blocks inside them ran, but `boot` is.

A period of a tree of 400,000 blocks takes about a tenth of a second.

## What's proved, and what isn't
The proofs are about your own tree and its runs. src/proof/runs.stet says in a page what a run is, and lets every choice and every loop's test go either way. Below, runs are completed ones for an ordinary plan, and completed or stopped ones for a plan that allows stops.

The proofs have these limits:
- **They can't tell whether your readings are true.** Your program has to behave as its tree says, and add 1 to a counter each time that its block starts. Bare readings have to go to the plan that they were taken under, and named ones to a plan of the same program. The stops have to list every unfinished run since counting began.
- **They only cover calls that return.** That `Plan.new`, `plan.report`, `Period.between` and the rest finish without a panic is only tested.
- They rely on the claims of Stet's `graph` and `big` packages.

**Proved of plans,** for any tree that's accepted:
- The counters are enough. With the stops, they give every block's count.
- No counter is spare. Its reading can't be worked out from the other counters and the stops.
- No counter could be moved to a colder block. Its reading couldn't be worked out even if every colder block had a counter too. For `Plan.new`, colder means by the package's estimates, which are only tested.
- `counters`, `counter_on` and `source` agree on which blocks have counters, and on their numbers.
- Every formula is true of any runs whose counts fit in an Int, and following formulas never leads in a circle. An ordinary plan's formulas have no stops.
- No run can start a block that's called `:impossible`, even one that never ends. This is checked as each plan is made, and a tree that would break it is refused. That the right trees are refused is only tested.

**Proved of reports:**
- True readings and stops are accepted, as long as each count fits in an Int. Every block's count is what a counter on it would have shown, and the numbers of stopped and completed runs are exact.
- True named readings and stops are rejected or give the true counts, whichever of the tree's plans they were taken under.
- If the names are just the plan's counters, each once, the report or the failure is the one that the bare readings give. If not, and no stop is bad, the first fault in the names is given.
- Even if the readings or stops are false, a report's counts are the ones that the formulas give. No block has a negative count or more stops than starts, or ran inside one that didn't.
- The first stop with an unknown name, a negative number or a block of a kind where no run stops is rejected by name, before any other fault. An ordinary plan rejects every stop.
- If there's no such stop, readings that imply a negative count are rejected, with the name and count of such a block, however large the other counts are. A count is only called too large if it doesn't fit in an Int.
- The parts that are listed as never reached hold every block whose count is 0 and no other, and none is inside another.

**Proved of periods:**
- Two true reports on the same tree, with no reset between them, give a period, even if runs were under way at either. Every block's count is what a counter on it would have gained, and the number of completed runs is exact.
- Even if the reports are false, a period's counts and completed runs are the later report's less the earlier one's, and none is negative.
- A pair is rejected only if the trees differ, a count fell or fewer runs have completed. It's always rejected then, for the first of those, and with the right name. Guesses never make two trees differ.
- A block is listed as never reached, or is inside one that is, just when neither its count nor any inside it rose. No listed block is inside another, and they're in the order that they're written.

It's also proved that the `tree()` of a plan, a report or a period has just your tree's blocks, in its shape, each with the note that `source` or `count` gives.

**Only tested:**
- That a tree is refused just when it has a fault, and that the first fault is named, on random trees. Endless loops are also tried in every tree of up to five blocks.
- That the estimates follow from your guesses. They're compared with a separate model, on random trees with very lopsided guesses. They lose their order beyond the range of a float, as NOTES.md says.
- That a block is always called `:impossible` if no run can start it, for every tree of up to five blocks and random larger ones.
- That allowing stops leaves the counters where they were, if an ordinary plan accepts the tree, on the same trees.
- That expecting 0 for the names of a plan's counters and 1 for the rest brings just those counters back, on random trees.
- That readings which no completed runs could have given are always rejected, for every tree of up to five blocks and counts of up to three, and for random trees of up to twelve and counts of up to two.
- That the same goes for readings with stops, for every tree of up to five blocks and random trees of up to eight, with counts of up to two and up to three stopped runs. Huge readings and stops are tested not to panic, on random trees.
- Which block is named when readings are rejected for a loop, for too many stops or for a stop that no run can reach, or when several counts are out of range.
- That no pair of reports makes `Period.between` panic, on random trees with huge readings and stops, and on every pair of trees of up to three blocks.
- The printed plans, reports and periods, and the message of each failure.
- That planning, refusing, reporting and taking a period finish, and don't run out of stack, on trees of 400,000 blocks.

The tests also check the proofs' idea of a run from outside. Counts and formulas are compared with an interpreter that counts each block and can stop a run, on random trees of up to 30 blocks. So are periods, with runs that carry on from one report to the next. Linear algebra on real runs shows that the counters are enough, that none is spare, and that no other set has a smaller total of expected hits, with and without stops, for every tree of up to five blocks and random larger ones.
