// The proof that no count falls as runs carry on and others begin. None of this is compiled.

import ./runs { History, Run, grows_into, times_started }

pub proof fn nothing_falls(before: History, after: History) {
  require before.leads_to(after)
  claim before.completed() <= after.completed()
  claim every name: Text { before.count(name) <= after.count(name) } by {
    prove every at, run in before.runs {
      times_started(run, name) <= times_started(after.runs[at], name)
    } by {
      run_keeps_its_starts(run, after.runs[at], name)
    }

    starts_add_up(before.runs, after.runs, name)
  }

  completions_add_up(before.runs, after.runs)
}

proof fn run_keeps_its_starts(run: Run, later: Run, name: Text) {
  require grows_into(run, later)
  claim times_started(run, name) <= times_started(later, name)

  prove every at, inner in run.inner {
    times_started(inner, name) <= times_started(later.inner[at], name)
  } by {
    run_keeps_its_starts(inner, later.inner[at], name)
  }

  starts_add_up(run.inner, later.inner, name)
}

proof fn starts_add_up(runs: [Run], later: [Run], name: Text) {
  require runs.size <= later.size
  require every at, run in runs { times_started(run, name) <= times_started(later[at], name) }
  claim runs.sum(run => times_started(run, name)) <= later.sum(run => times_started(run, name))

  if later.size > 0 {
    starts_add_up(runs[..min(runs.size, later.size - 1)], later[..later.size - 1], name)
  }
}

proof fn completions_add_up(runs: [Run], later: [Run]) {
  require runs.size <= later.size, every at, run in runs { grows_into(run, later[at]) }
  claim runs.count(run => not run.is_stopped) <= later.count(run => not run.is_stopped)

  if later.size > 0 {
    completions_add_up(runs[..min(runs.size, later.size - 1)], later[..later.size - 1])
  }
}
