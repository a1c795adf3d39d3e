// Works out every edge's count from the counts of a few, which are the measured edges. Runs leave
// each junction as often as they arrive at it, so when only one of its edges is unknown, the others
// give that edge's count. An edge may be a block's or a stop's, and this treats them alike.

import big { Integer }
import ../proof/balance {
  Unbounded, arriving, is_balanced, is_listed_once, leaving, one_if, source_of, total,
}
import ../proof/leaf_stripping {
  count_unknowns, has_its_junctions, is_solved, meeting, nothing_is_left, one_less_unknown,
  strips_leaves, totals_agree, unknown_count,
}
import ./flow { Flow }
import ./outline { is_rising }
import ./placement { leaves_no_cycle }

// The count of `edge` is the total of those in `plus`, less the total of those in `minus`.
pub data Equation { edge: Size, plus: List<Size>, minus: List<Size> }

pub type Solver {
  pub readonly flow: Flow,
  pub readonly measured: List<Size>,
  // Each one only uses measured edges, and those of earlier equations.
  pub readonly equations: List<Equation>,
}
  claim is_rising(@measured) and every edge in @measured { source_of(@flow, edge) >= 0 }
  // Each equation holds for any counts that balance.
  claim every equation in @equations { equation.follows_from(@flow) }
  // Each one gives a new count from known ones, and together they give all that aren't always 0.
  claim every at, equation in @equations {
    source_of(@flow, equation.edge) >= 0
      and not is_known(@measured, @equations, at, equation.edge)
      and every edge in equation.plus + equation.minus {
        edge < @flow.edges.size and is_known(@measured, @equations, at, edge)
      }
  }
  claim every edge, ends in @flow.edges {
    ends is none or is_known(@measured, @equations, @equations.size, edge)
  }

// The measurements give an edge a count that's negative.
pub data NegativeCount { edge: Size, count: Integer }

pub fn Solver.new(take flow: Flow, take measured: List<Size>) -> Solver {
  proved require is_rising(measured) and every edge in measured { source_of(flow, edge) >= 0 }
  proved require leaves_no_cycle(flow, measured)
  claim identical(result.flow, old flow) and result.measured == old measured

  junctions = junctions_of(flow)
  order = solving_order(flow, junctions, measured)
  var equations = List<Equation>()
  for done, (junction, edge) in order {
    invariant every equation in equations { equation.follows_from(flow) }
    invariant equations.size == done
      and every at, equation in equations { equation.edge == order[at].1 }
    invariant every at, equation in equations {
      every other in equation.plus + equation.minus {
        other < flow.edges.size and is_solved(measured, order, at, other)
      }
    }

    proof is_listed_once(flow, junction, flow.edges.size, edge)
    equation = junctions[junction].solved_for(edge)
    prove every other in equation.plus + equation.minus {
      other < flow.edges.size and is_solved(measured, order, done, other)
    } by {
      is_listed_once(flow, junction, flow.edges.size, other)
      prove (equation.plus + equation.minus).count_of(other) > 0
      prove meeting(flow, junction).count_of(other) > 0
      prove meeting(flow, junction).has(other)
      prove other != edge
    }

    equations.push(equation)
  }

  Solver { flow, measured, equations }
}

// Returns every edge's count, given one for each of the measured edges, in their order. The counts
// are exact however large they get, so that a large one can't hide a negative one.
pub fn Solver.solve(self, measurements: [i128]) -> List<Integer> fails NegativeCount {
  require measurements.size == @measured.size

  // The measured edges are enough: there's always an answer, or a count that's negative.
  claim never panics
  claim if succeeds {
    @explains(values_of(result), measurements) and every count in result { count.value() >= 0 }
  }

  // If some counts meet the equations and match the measurements, they're the answer, unless one of
  // them is negative.
  claim if succeeds {
    every implied: Unbounded {
      if @explains(implied.counts, measurements) { values_of(result) == implied.counts }
    }
  }

  claim if fails NegativeCount { edge, count } {
    count.negative and every implied: Unbounded {
      if @explains(implied.counts, measurements) { implied.counts.get(edge) == count.value() }
    }
  }

  var known: List<Integer?> =
    @flow.edges.map(ends => if ends is none { some(Integer.from_int(0)) } else { none })
  for place, edge in @measured {
    invariant known.size == @flow.edges.size and every count in or_zero(known) { count >= 0 }
    invariant every implied: Unbounded {
      if @explains(implied.counts, measurements) { agrees(known, implied.counts) }
    }

    invariant every other, ends in @flow.edges {
      if ends is none or @measured[..place].has(other) { known[other] is not none }
    }

    invariant every other, ends in @flow.edges {
      if ends is none { or_zero(known)[other] == 0 }
    }

    invariant every done in 0..place { or_zero(known)[@measured[done]] == measurements[done] }

    known[edge] = not_negative(edge, Integer.from_i128(measurements[place]))
  }

  for at, equation in @equations {
    invariant known.size == @flow.edges.size and every count in or_zero(known) { count >= 0 }
    invariant every implied: Unbounded {
      if @explains(implied.counts, measurements) { agrees(known, implied.counts) }
    }

    invariant every other, ends in @flow.edges {
      if ends is none or is_known(@measured, @equations, at, other) { known[other] is not none }
    }

    invariant every other, ends in @flow.edges {
      if ends is none { or_zero(known)[other] == 0 }
    }

    invariant every place, edge in @measured { or_zero(known)[edge] == measurements[place] }
    invariant every done in 0..at { @equations[done].is_met_by(known) }

    spec known_before = known
    count = known_total(equation.plus, known).sub(known_total(equation.minus, known))
    known[equation.edge] = not_negative(equation.edge, count)
    prove every done in 0..=at { @equations[done].is_met_by(known) } by {
      totals_agree(@equations[done].plus, or_zero(known_before), or_zero(known))
      totals_agree(@equations[done].minus, or_zero(known_before), or_zero(known))
    }
  }

  // A `map` would copy each count.
  spec values = or_zero(known)
  var counts = List<Integer>()
  counts.reserve(known.size)
  for edge, count in take known {
    invariant values_of(counts) == values[..edge]

    counts.push(count else panic("every edge is measured or has an equation"))
  }

  counts
}

fn not_negative(edge: Size, take count: Integer) -> Integer fails NegativeCount {
  if count.negative { fail NegativeCount { edge, count } }
  count
}

fn known_total(edges: [Size], known: [Integer?]) -> Integer {
  proved require every edge in edges { edge < known.size and known[edge] is not none }
  claim never panics
  claim result.value() == total(edges, or_zero(known))
  claim every implied: Unbounded {
    if agrees(known, implied.counts) { result.value() == total(edges, implied.counts) }
  }

  var sum = Integer.from_int(0)
  for edge in edges {
    sum = sum.add(known[edge] else panic("an equation only uses known counts"))
  }

  sum
}

// The edges that join a junction to another. One that returns to where it began adds the same to
// both sides of the balance, so it's in neither list.
data Junction { arriving: List<Size> = [], leaving: List<Size> = [] }

fn junctions_of(flow: Flow) -> List<Junction> {
  claim result.size == flow.junction_count and lists_edges(result, flow, flow.edges.size)
  claim has_its_junctions(flow)

  var junctions = List.filled(flow.junction_count, Junction {})
  for edge in 0..flow.edges.size {
    invariant lists_edges(junctions, flow, edge)

    if flow.edges[edge] is some(ends) and ends.source != ends.target {
      junctions[ends.source].leaving.push(edge)
      junctions[ends.target].arriving.push(edge)
    }
  }

  junctions
}

fn Junction.solved_for(self, edge: Size) -> Equation {
  claim @arriving.has(edge) or @leaving.has(edge)
  claim result.edge == edge
  claim every other: Size {
    (result.plus + result.minus).count_of(other) + one_if(other == edge)
      == @arriving.count_of(other) + @leaving.count_of(other)
  }

  claim every counts: List<Int> {
    if total(@arriving, counts) == total(@leaving, counts) and edge < counts.size {
      result.holds_for(counts)
    }
  }

  if @arriving.has(edge) {
    isolate(edge, @arriving, @leaving)
  } else {
    isolate(edge, @leaving, @arriving)
  }
}

// Rearranges "the total of `side` equals the total of `other_side`" to give one edge of `side`.
fn isolate(edge: Size, take side: List<Size>, take other_side: List<Size>) -> Equation {
  _ = side.remove(side.find(edge) else panic("an edge is solved at one of its own junctions"))
  Equation { edge, plus: other_side, minus: side }
}

// Pairs each edge that isn't measured with a junction at which it's the last unknown one. Those
// edges form a forest, so this strips its leaves until nothing is left. Taking the oldest leaf
// first keeps the chains of equations short.
fn solving_order(flow: Flow, junctions: [Junction], measured: [Size]) -> List<(Size, Size)> {
  proved require leaves_no_cycle(flow, measured) and has_its_junctions(flow)
  proved require junctions.size == flow.junction_count
    and lists_edges(junctions, flow, flow.edges.size)
  claim every edge in measured { edge < flow.edges.size }
  claim strips_leaves(flow, measured, result)
  claim every edge, ends in flow.edges {
    ends is none or is_solved(measured, result, result.size, edge)
  }

  var is_unknown = List.filled(flow.edges.size, true)
  for at, edge in measured {
    invariant is_unknown.size == flow.edges.size
      and every other, flag in is_unknown { flag == not measured[..at].has(other) }

    is_unknown[edge] = false
  }

  edges_at = junctions.map(junction => junction.arriving + junction.leaving)
  prove every junction, edges in edges_at { edges == meeting(flow, junction) }

  var unknowns_at = edges_at.map(edges => edges.count(edge => is_unknown[edge]))
  prove every junction, unknowns in unknowns_at {
    unknowns == unknown_count(meeting(flow, junction), is_unknown)
  }

  var leaves = Deque<Size>(), order = List<(Size, Size)>()
  for junction, unknowns in unknowns_at {
    invariant every leaf in leaves.items() { leaf < unknowns_at.size and unknowns_at[leaf] <= 1 }
    invariant every other in 0..junction {
      if unknowns_at[other] == 1 { leaves.items().has(other) }
    }

    if unknowns == 1 { leaves.push_back(junction) }
  }

  while leaves.pop_front() is some(leaf) {
    invariant is_unknown.size == flow.edges.size and unknowns_at.size == flow.junction_count
    invariant every edge, flag in is_unknown {
      flag == not is_solved(measured, order, order.size, edge)
    }

    invariant every junction, unknowns in unknowns_at {
      unknowns == unknown_count(meeting(flow, junction), is_unknown)
    }

    invariant every waiting in leaves.items() {
      waiting < unknowns_at.size and unknowns_at[waiting] <= 1
    }

    invariant every junction, unknowns in unknowns_at {
      if unknowns == 1 { leaves.items().has(junction) }
    }

    invariant strips_leaves(flow, measured, order)

    // A tree's last edge has a leaf at each end, so it may have been taken already.
    edge = edges_at[leaf].first_where(candidate => is_unknown[candidate]) else continue
    ends = flow.edges[edge] else panic("a junction's edges have ends")
    prove every other in meeting(flow, leaf) {
      other == edge or is_solved(measured, order, order.size, other)
    } by {
      count_unknowns(meeting(flow, leaf), is_unknown, edge)
    }

    prove every junction in 0..flow.junction_count {
      unknown_count(meeting(flow, junction), is_unknown.with_item_at(edge, false))
        == unknown_count(meeting(flow, junction), is_unknown)
          - one_if(junction == ends.source or junction == ends.target)
    } by {
      is_listed_once(flow, junction, flow.edges.size, edge)
      one_less_unknown(meeting(flow, junction), is_unknown, edge)
    }

    prove ends.source != ends.target
    spec unknowns_before = unknowns_at
    order.push((leaf, edge))
    is_unknown[edge] = false
    prove every junction, unknowns in unknowns_at {
      unknown_count(meeting(flow, junction), is_unknown)
        == unknowns - one_if(junction == ends.source or junction == ends.target)
    }

    for done, end in [ends.source, ends.target] {
      invariant unknowns_at.size == flow.junction_count
      invariant every junction, unknowns in unknowns_at {
        unknowns
          == unknowns_before[junction] - one_if(
            (done > 0 and junction == ends.source) or (done > 1 and junction == ends.target)
          )
      }

      invariant every waiting in leaves.items() {
        waiting < unknowns_at.size and unknowns_at[waiting] <= 1
      }

      invariant every junction, unknowns in unknowns_at {
        if unknowns == 1 and junction != leaf { leaves.items().has(junction) }
      }

      unknowns_at[end] -= 1
      if unknowns_at[end] == 1 { leaves.push_back(end) }
    }
  }

  proof nothing_is_left(flow, measured, is_unknown)
  order
}

// The claims above are written in these terms, which are never compiled.

// Whether these counts meet every equation, and give these measurements.
pub spec fn Solver.explains(self, counts: [Int], measurements: [Int]) -> Bool {
  counts.size == @flow.edges.size
    and (every edge, ends in @flow.edges {
      if ends is none { counts[edge] == 0 }
    })
    and (every equation in @equations { equation.holds_for(counts) })
    and measurements.size == @measured.size
    and every place, edge in @measured {
      edge < counts.size and counts[edge] == measurements[place]
    }
}

spec fn Equation.follows_from(self, flow: Flow) -> Bool {
  every given: Unbounded {
    if is_balanced(flow, given.counts) { @holds_for(given.counts) }
  }
}

pub spec fn Equation.holds_for(self, counts: [Int]) -> Bool {
  @edge < counts.size and counts[@edge] == total(@plus, counts) - total(@minus, counts)
}

spec fn Equation.is_met_by(self, known: [Integer?]) -> Bool { @holds_for(or_zero(known)) }

pub spec fn values_of(counts: [Integer]) -> [Int] { counts.map(count => count.value()) }

spec fn or_zero(known: [Integer?]) -> [Int] {
  known.map(slot => if slot is some(count) { count.value() } else { 0 })
}

spec fn agrees(known: [Integer?], counts: [Int]) -> Bool {
  known.size == counts.size and every edge in 0..known.size {
    if known[edge] is some(count) { count.value() == counts[edge] }
  }
}

spec fn lists_edges(junctions: [Junction], flow: Flow, limit: Int) -> Bool {
  every at, junction in junctions {
    junction.arriving == arriving(flow, at, limit) and junction.leaving == leaving(flow, at, limit)
  }
}

// Whether an edge is measured, or is given by one of the first `limit` equations.
pub spec fn is_known(measured: [Int], equations: [Equation], limit: Int, edge: Int) -> Bool {
  measured.has(edge) or any at, equation in equations { at < limit and equation.edge == edge }
}
