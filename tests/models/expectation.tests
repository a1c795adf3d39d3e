// Works out how often each block is expected to start, from the chance of each way that it can end.
// It's slow, but it never subtracts, so even a tiny chance keeps its precision.

import ../../fewcounters { Block }

// How often each block starts in one run. What's inside a loop that can't end is left out, unless
// you say how many passes to count.
pub fn expected_starts(tree: Block, endless_passes: F64? = none) -> Map<Text, F64> {
  outlook_of(tree, endless_passes).starts
}

// A guess of 0 stands for something this rare.
const almost_never = 0.5.powi(64)

// What's expected of one start of a block.
data Outlook {
  starts: Map<Text, F64> = Map(),
  leaves: Map<Text, F64> = Map(),  // The chance of ending with an exit for each block further out.
  carries_on: F64 = 0.0,           // The chance of ending in any other way.
  hangs: F64 = 0.0,                // The chance of never ending.
}

fn outlook_of(block: Block, endless_passes: F64?) -> Outlook {
  inner = block.children.map(child => outlook_of(child, endless_passes))
  var outlook = Outlook { starts: Map.of_pairs([(block.name, 1.0)]) }
  match block.kind {
    :step => outlook.carries_on = 1.0
    :exit(target) => outlook.leaves[target] = 1.0
    :sequence => {
      outlook.carries_on = 1.0
      for part in inner {
        outlook.include(part, outlook.carries_on)
        outlook.carries_on *= part.carries_on
      }
    }
    :choice(guesses) => for at, taken in inner {
      largest = guesses.max_by(guess => guess) else panic("a choice has an arm")
      weights = guesses.map(guess => if guess == 0.0 { almost_never * largest } else { guess })
      chance = if largest == 0.0 { 1.0 / F64(weights.size) } else { weights[at] / weights.sum() }
      outlook.include(taken, chance)
      outlook.carries_on += chance * taken.carries_on
    }
    :while_loop(guess) => {
      passes = if guess == 0.0 { almost_never } else { guess }
      stops = 1.0 / (1.0 + passes)
      outlook.repeat(inner[0], 1.0, passes * stops, stops)
    }
    :do_while(repeats) => {
      body = inner[0]
      stops = 1.0 / (1.0 + repeats)
      outlook.include(body, 1.0)
      outlook.repeat(body, body.carries_on, repeats * stops, stops)
    }
    :forever => {
      outlook.repeat(inner[0], 1.0, 1.0, 0.0)
      is_endless = not outlook.starts.has(block.children[0].name)
      if is_endless and endless_passes is some(passes) { outlook.include(inner[0], passes) }
    }
  }

  outlook.carries_on += outlook.leaves.swap_remove(block.name) else 0.0
  outlook
}

// Adds a part that starts this many times.
fn Outlook.include(edit self, part: Outlook, times: F64) {
  for name, starts in part.starts { @starts.get_or_insert(name, 0.0) += times * starts }
  for name, chance in part.leaves { @leaves.get_or_insert(name, 0.0) += times * chance }
  @hangs += times * part.hangs
}

// Adds the passes that follow a loop's test. The first three numbers are chances: of coming to the
// test at all, and of each way that it can go.
fn Outlook.repeat(edit self, body: Outlook, arrives: F64, goes_on: F64, stops: F64) {
  is_last_test = stops + goes_on * (body.leaves.values().sum() + body.hangs)
  if is_last_test == 0.0 {
    @hangs += arrives
    return
  }

  tests = arrives / is_last_test
  @include(body, tests * goes_on)
  @carries_on = tests * stops
}
