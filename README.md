# fewcounters

A Stet package that counts how often every block of a script or decision flow runs, with counters on only a few of them. Describe the program as a tree, and it puts counters on the paths that you expect to be coldest. It then works out the other counts by adding and subtracting, and lists the parts that were never reached.

Add it to your project with `stet add PATH_TO_THIS_FOLDER local/fewcounters`.

```stet
import local/fewcounters { Plan, arm, choice, exit, sequence, step }

fn main() {
  plan = Plan.new(sequence("request", [
    choice("auth", [arm(99.0, step("allow")), arm(1.0, exit("deny", "request"))]),
    choice("cache", [arm(9.0, step("hit")), arm(1.0, step("miss"))]),
    step("reply"),
  ]))

  Console.print("Count these: {plan.counters().join(", ")}")

  // Run your program, adding 1 to a block's counter each time that it starts. Then:
  report = plan.report([0, 880, 120])
  Console.print("{report}")
}
```
```text
Count these: deny, hit, miss
1000  request
1000    auth
1000      allow
   0      deny  [never reached]
1000    cache
 880      hit
 120      miss
1000    reply
```
demo/main.stet is a longer example, which runs a program with a loop and counts as it goes.

## Describing a program
Every block has a name of its own, and its count is the number of times that it starts.

| Block | What it does |
|-|-|
| `step(name)` | Work with no branches. |
| `sequence(name, parts)` | Runs its parts in order. |
| `choice(name, [arm(weight, block), …])` | Runs exactly one arm. An `if` with no `else` needs a `step` as its second arm. |
| `while_loop(name, body, passes: 10.0)` | Tests before each pass. |
| `do_while(name, body, repeats: 10.0)` | Tests after each pass. `repeats` doesn't include the first. |
| `forever(name, body)` | Loops until an exit leaves it. |
| `exit(name, target)` | Jumps to the end of the enclosing block named `target`: the root for `return`, a loop for `break`, or a loop's body for `continue`. |

Weights, passes and repeats are your guesses. They only decide where the counters go, so a bad one never makes a count wrong.

## Plans and reports
| Call | What it gives |
|-|-|
| `Plan.new(tree)` | A plan, or the failure `BadTree` for a repeated name, a choice with no arms, or an exit that isn't inside its target. |
| `Plan.from_expected(tree, name => …)` | The same, placed by your own expected count for each block, such as `F64(last_report.count(name))`. |
| `plan.counters()` | The names of the blocks that have counters, in the order of their readings. |
| `plan.counter_on(name)` | The number of that block's counter, if it has one. |
| `plan.source(name)` | Its counter, its formula (such as `cache - miss`), or `:impossible` if no completed run includes it. |
| `plan.report(readings)` | A report, or the failure `BadReadings`, which names the block whose count is impossible. |
| `report.count(name)` | How many times that block started. |
| `report.never_reached()` | The names of the outermost blocks that never started. |
| `plan.tree()`, `report.tree()` | The tree, with each block's source or count as its `note`. A plan or a report also prints as an indented tree. |

Asking about a name that isn't in the tree panics, so test one from outside with `has(name)` first.

**Only read the counters between completed runs.** A run that crashed or is still going makes the derived counts wrong, and that can't always be noticed. If a step can throw, describe that as a choice with an exit.

A tree of 400,000 blocks takes well under a second to plan and report on, even when it's 100,000 deep.

## What's proved, and what isn't
The package turns the tree into a graph with an edge for each block, in which completed runs are round trips. That translation is only tested, and the first two proofs start from the graph.

**Proved,** for calls that return:
- If the readings came from a round trip and are accepted, every count is what a counter on that block would have shown. They're never rejected as negative or too large.
- If the readings imply a negative count for a block, they're rejected, with the name and count of such a block.
- No report has a negative count, or a block that ran inside one that didn't.
- The parts that are listed as never reached hold every block whose count is 0 and no other, and none is inside another.

**Checked on every report:** each block gets a count, and no formula uses a count that isn't known yet.

**Only tested:**
- Real completed runs are accepted, and every count and formula matches an interpreter that counts each block, on random trees of up to 30 blocks.
- No counter can be deduced from the others, and no other set that gives every count has a smaller total of expected hits. That's compared with linear algebra on real runs, for every tree of up to five blocks and random larger ones.
- Readings are accepted just when some completed runs could have given them, for every tree of up to five blocks and counts of up to three.
- The estimates that are made from your guesses, the refusal of bad trees, the annotated trees and the printed text.
