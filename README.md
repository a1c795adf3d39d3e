# fewcounters

This Stet package counts how often every part of a script or decision flow runs, with counters on only a few of those parts. You describe your program as a tree of blocks, and it puts counters on the paths that you expect to be coldest. From their readings it works out every other count, and lists the parts that were never reached. Code that ran can be on that list if you leave out runs that crashed or are still going, so [give those as stops](#runs-that-stopped-part-way).

## Counting a program
Add the package to your project with `stet add PATH_TO_THIS_FOLDER local/fewcounters`. Then save this as src/main.stet, and run it with `stet run`.

```stet
import local/fewcounters { Plan, arm, choice, exit, sequence, step }

fn main() {
  request = sequence("request", [
    choice("auth", [arm(99.0, step("allow")), arm(1.0, exit("deny", "request"))]),
    choice("cache", [arm(9.0, step("hit")), arm(1.0, step("miss"))]),
    step("reply"),
  ])

  plan = Plan.new(request)
  Console.print("Count these: {plan.counters().join(", ")}")

  // Run your program, adding 1 to a block's counter each time that it starts. Then:
  report = plan.report([0, 880, 120])
  Console.print("{report}")
}
```
```text
Count these: deny, hit, miss
1000  request
1000    auth
1000      allow
   0      deny  [never reached]
1000    cache
 880      hit
 120      miss
1000    reply
```
The plan says which blocks need counters, and the report takes their readings in that order. If no runs could have given those readings, it fails with a `BadReadings` that names the block. For a longer example, which counts a real loop as it runs, try `stet run demo/main.stet` in this folder.

**With an ordinary plan like this one, only read the counters between completed runs.** A run that crashed or is still going makes the counts wrong, and that can't always be noticed. If every run crashes before it gets to a counter, the whole program is listed as never reached.

### Describing your program
Every block has a name of its own, and its count is the number of times that it starts.

| Block | What it does |
|-|-|
| `step(name)` | Does work that has no branches. |
| `sequence(name, parts)` | Runs its parts in order. |
| `choice(name, [arm(weight, block), …])` | Runs exactly one arm. An `if` with no `else` needs a `step` as its second arm. |
| `while_loop(name, body, passes: 10.0)` | Tests before each pass. |
| `do_while(name, body, repeats: 10.0)` | Tests after each pass. `repeats` doesn't include the first. |
| `forever(name, body)` | Loops until an exit leaves it. |
| `exit(name, target)` | Jumps to the end of the enclosing block named `target`: the root for `return`, a loop for `break`, or a loop's body for `continue`. |

Weights, passes and repeats are your guesses. They only decide where the counters go, so a bad one never makes a count wrong. A guess of 0 means very rare, and one that's negative or isn't finite panics. To give an expected count for each block instead, use `Plan.from_expected(tree, name => …)`.

Making a plan fails with a `BadTree` if a name is repeated, a choice has no arms, an exit isn't inside its target, or the tree has an [endless loop](#endless-loops) that the plan couldn't measure.

### Using the answers
| Call | What it gives |
|-|-|
| `plan.counter_on(name)` | The number of that block's counter, if it has one. |
| `plan.source(name)` | Its counter, its formula (such as `cache - miss`), or `:impossible` if no run can ever start it. |
| `report.count(name)` | How many times that block started. |
| `report.stopped(name)` | How many runs stopped at that block itself. |
| `report.completed()` | How many runs got to the end. |
| `report.never_reached()` | The names of the outermost blocks that never started. |
| `plan.tree()`, `report.tree()` | The tree, with each block's source or count as its `note`. |

Asking about a name that isn't in the tree panics, so test one from outside with `has(name)` first. `stet doc fewcounters.stet` in this folder lists every call.

A tree of 400,000 blocks takes about a second to plan and report on, and a period a tenth of that. Its printed text grows with its size times its depth, so walk `tree()` instead of printing one that's thousands deep.

## Runs that stopped part-way
To cover runs that crashed or are still going, make the plan with `allow_stops: true`, and give the report a `stop(name, runs)` for them. Say that three runs of `request` crashed in `allow`, and two in `miss`.
```stet
plan = Plan.new(request, allow_stops: true)
report = plan.report([10, 880, 107], [stop("allow", 3), stop("miss", 2)])
Console.print("{report.count("request")} began, and {report.completed()} completed")
```
```text
1000 began, and 995 completed
```
A run is stopped at the innermost block that it has started and not ended. So it's inside a step, at an exit before it jumps, in a choice before any arm starts, or in the test of a `while_loop` or a `do_while`. It's never at a `sequence` or a `forever`. The stops can be in any order, and a repeated name adds up.

**List every unfinished run, as it was when the counters were read.** Stops that no runs could have given are rejected, but one that's missing or misplaced can't always be noticed.

Stops cost no counters. If an ordinary plan accepts the tree, the counters are that plan's, so you can use readings that you've already taken. A formula may then include stops, as in `kind = get + put + stopped(kind)`.

### Endless loops
A `forever` is endless if a run can enter it and none can leave, as in a server. An ordinary plan refuses such a tree with `:endless_loop`, so allow stops, and give a stop for where the server is now. If no run can be stopped in the loop either, as when its body is an empty sequence, the tree is refused with `:nowhere_to_stop`, so put a `step` in it. Both refusals name the first such loop that's written, and come after any other fault in the tree.

## Saving readings
Changing a guess can move the counters, so save each reading with its block's name, as a `Reading`. To get their report later, bring those counters back, by expecting 0 for the saved names and 1 for every other block.
```stet
saved = [reading("miss", 120), reading("hit", 880), reading("deny", 0)]
names = Set.of(saved.map(given => given.name))
plan = Plan.from_expected(request, name => if names.has(name) { 0.0 } else { 1.0 })
Console.print("{plan.report_named(saved).completed()} completed")
```
```text
1000 completed
```
`report_named` gives the same answer as `report`, if the names are just the plan's counters, each once. Otherwise it names the first reading that repeats a name or isn't a counter's, and failing that, the first counter with no reading. If the readings were taken with stops, save those too, give `from_expected` `allow_stops: true`, and pass the stops after the readings.

- **Bare readings aren't checked.** If `report` is given those of a plan with other counters, it may accept them and give wrong counts.
- **Names don't show that the program was edited.** If its blocks have changed and the counters have the same names, old readings are accepted and can give wrong counts. Keep the tree that they were taken on.

## The period between two reports
A report covers everything since counting began, so a branch that ran once in spring still looks alive in autumn. To see what ran this week, take the period between last week's report and this week's.
```stet
plan = Plan.new(request)
week = Period.between(plan.report([10, 880, 110]), plan.report([10, 1330, 160]))
Console.print("{week.count("hit")} hits, and never reached: {week.never_reached().join(", ")}")
```
```text
450 hits, and never reached: deny
```
A period is used and printed as a report is, but has no stops. It counts the starts and completions that happened between the reports, so a server's loop that began earlier has a count of 0. A block is only listed as never reached if no count in it rose.

The two plans may differ in their guesses, their counters and whether they allow stops. A pair of reports that doesn't fit fails with the first of these:
1. `:different_trees`, if the trees differ in a name, a kind of block, an exit's target or their shape.
2. `:count_fell`, with the first block whose count fell, as when the reports are swapped.
3. `:completed_fell`, with the root, if fewer runs have completed.

**Don't reset the counters between the two reports.** If they were reset and have since passed their old readings, the period's counts are too low, and that can't always be noticed. A run that crashed before the earlier report still has to be among the later one's stops.

## What's proved, and what's only tested
**It's proved that true readings give true counts.** If your readings and stops are true, and each count fits in an Int, they're accepted, and every block's count is what a counter on it would have shown. A plan's formulas are true of those runs too. Named readings that were taken under another plan of the same tree are rejected or give the true counts. Two true reports on a tree, with no reset between them, give the true period, and any pair is rejected for just the three faults above.

**It's proved that the counters are few and cold.** No counter's reading can be worked out from the others and the stops, and no counter could be moved to a block whose expected count is lower. For `Plan.new`, those counts are estimated from your guesses, and the estimates are only tested. They lose their order beyond the range of a float, as NOTES.md says.

**It's proved that no count is negative,** even if the readings are false. Readings that imply a negative count are rejected, and such a block is named, unless a bad stop is named first.

**It's proved that the never-reached list is exact.** Its parts hold every block in which nothing was counted and no other, and none is inside another. No run can start a block that a plan calls `:impossible`. That rule is checked as each plan is made, and a tree that would break it is refused.

The proofs have three limits. They can't tell whether your readings are true, so your program has to behave as its tree says, and count every start of a block that has a counter. They only cover calls that return. And they rely on the claims of Stet's `graph` and `big` packages, and on what src/proof/runs.stet says that a run is.

**These are only tested,** mostly against slow, separate models, on every tree of up to five blocks and on random larger ones:
- Just the faulty trees are refused, and the right block is named.
- Every block that no run can start is called `:impossible`.
- Readings and stops that no runs could have given are rejected even if they imply no negative count. This is only tried with counts of up to three.
- The right block is named for those, and when several counts are out of range.
- Allowing stops doesn't move the counters, and saved names bring their counters back.
- Plans, reports, periods and failures print as they should.
- Planning, reporting and taking a period finish without a panic, even with huge readings and stops, or on trees of 400,000 blocks that are 100,000 deep.

The tests also compare the counts with an interpreter that counts every block, and check by linear algebra that no other set of counters has a smaller total of expected hits.
