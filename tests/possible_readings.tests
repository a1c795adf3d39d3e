// Readings and stops are accepted just when some runs could have given them.

import random
import ../fewcounters { Block, Plan, Stop, stop }
import ./helpers/trees { measurable_tree, measurable_trees, names_in }
import ./models/possible { possible_counts }

// Every list of this size whose items are from 0 to `limit`.
fn all_readings(size: Int, limit: Int) -> List<List<Int>> {
  if size == 0 { return [[]] }
  all_readings(size - 1, limit)
    .flat_map(shorter => List.filled_by(limit + 1, last => shorter + [last]))
}

// Every list that puts at most `limit` runs at these blocks, with a stop for each run.
fn all_stops(names: [Text], limit: Int) -> List<List<Stop>> {
  if names.is_empty() or limit == 0 { return [[]] }
  all_stops(names[1..], limit) + all_stops(names, limit - 1).map(rest => rest + [stop(names[0], 1)])
}

// Tries all readings that give no count above `limit`. If stops are allowed, it tries them with up
// to one stop too many for those.
fn check_accepted(tree: Block, limit: Int, allow_stops: Bool) {
  plan = Plan.new(tree, allow_stops)
  names = names_in(tree)
  stop_lists = all_stops(names, if allow_stops { limit + 1 } else { 0 })
  var accepted = Set<List<Int>>()
  for readings in all_readings(plan.counters().size, limit) {
    for stops in stop_lists {
      report = plan.report(readings, stops) catch _ { continue }
      var counts = names.map(name => report.count(name))
      if counts.any(count => count > limit) { continue }
      if allow_stops {
        counts += names.map(name => stops.count(given => given.name == name))
      }

      accepted.add(counts)
    }
  }

  expect accepted == Set.of(possible_counts(tree, limit, allow_stops))
}

// Stops multiply the cases, so they're tried with lower limits.

test "in every small tree, readings are accepted just when completed runs could give them" {
  for tree in measurable_trees(5) { check_accepted(tree, 3, false) }
}

test "in larger trees, readings are accepted just when completed runs could give them" (seed: u32) {
  var rng = random.new(seed)
  check_accepted(measurable_tree(6 + rng.below(7), edit rng), 2, false)
}

test "in every small tree, readings and stops are accepted just when runs could give them" {
  set_time_limit(120s)
  for tree in measurable_trees(5, allow_stops: true) { check_accepted(tree, 2, true) }
}

test "in larger trees, readings and stops are accepted just when runs could give them" (seed: u32) {
  set_time_limit(120s)
  var rng = random.new(seed)
  check_accepted(measurable_tree(6 + rng.below(3), edit rng, allow_stops: true), 2, true)
}
