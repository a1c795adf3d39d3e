// Works out every block's count from the counts of a few. Runs leave each junction as often as they
// arrive at it, so when only one of its edges is unknown, the others give that edge's count. A stop
// is solved as if it were a block with a counter.

import big { Integer }
import ../proof/balance {
  Unbounded, arriving, is_balanced, is_listed_once, leaving, one_if, source_of, target_of, total,
}
import ../proof/leaf_stripping {
  count_unknowns, has_its_junctions, is_solved, meeting, nothing_is_left, one_less_unknown,
  strips_leaves, totals_agree, unknown_count,
}
import ./flow { Flow }
import ./outline { is_rising }
import ./placement { is_leaf, leaves_no_cycle }

// The count of `block` is the total of those in `plus`, less the total of those in `minus`.
pub data Equation { block: Size, plus: List<Size>, minus: List<Size> }

pub type Solver {
  pub readonly flow: Flow,
  pub readonly counted: List<Size>,
  // Each one only uses counted blocks, and those of earlier equations.
  pub readonly equations: List<Equation>,
}
  claim is_rising(@counted) and every block in @counted { source_of(@flow, block) >= 0 }
  // Each equation holds for any counts that balance.
  claim every equation in @equations { equation.follows_from(@flow) }
  // Each one gives a new count from known ones, and together they give all that aren't always 0.
  claim every at, equation in @equations {
    source_of(@flow, equation.block) >= 0
      and not is_known(@counted, @equations, at, equation.block)
      and every block in equation.plus + equation.minus {
        block < @flow.edges.size and is_known(@counted, @equations, at, block)
      }
  }
  claim every block, edge in @flow.edges {
    edge is none or is_known(@counted, @equations, @equations.size, block)
  }

// The readings give a block a count that's negative, or too large for an Int.
pub data OutOfRange { block: Size, count: Integer }

pub fn Solver.new(take flow: Flow, take counted: List<Size>) -> Solver {
  proved require is_rising(counted) and every block in counted { source_of(flow, block) >= 0 }
  proved require leaves_no_cycle(flow, counted)
  claim identical(result.flow, old flow) and result.counted == old counted

  junctions = junctions_of(flow)
  order = solving_order(flow, junctions, counted)
  var equations = List<Equation>()
  for done, (junction, block) in order {
    invariant every equation in equations { equation.follows_from(flow) }
    invariant equations.size == done
      and every at, equation in equations { equation.block == order[at].1 }
    invariant every at, equation in equations {
      every other in equation.plus + equation.minus {
        other < flow.edges.size and is_solved(counted, order, at, other)
      }
    }

    proof is_listed_once(flow, junction, flow.edges.size, block)
    equation = junctions[junction].solved_for(block)
    prove every other in equation.plus + equation.minus {
      other < flow.edges.size and is_solved(counted, order, done, other)
    } by {
      is_listed_once(flow, junction, flow.edges.size, other)
      prove (equation.plus + equation.minus).count_of(other) > 0
      prove meeting(flow, junction).count_of(other) > 0
      prove meeting(flow, junction).has(other)
      prove other != block
    }

    equations.push(equation)
  }

  Solver { flow, counted, equations }
}

// Returns every block's count, given those of the counted blocks.
pub fn Solver.solve(self, readings: [i128]) -> List<Int> fails OutOfRange {
  require readings.size == @counted.size

  // The counters are enough: there's always an answer, or a count that's out of range.
  claim never panics
  claim if succeeds {
    @explains(result, readings) and every count in result { count >= 0 }
  }

  // If some counts meet the equations and match the readings, they're the answer, unless one of
  // them is out of range. One that's too large is only named if none is negative.
  claim if succeeds {
    every implied: Unbounded {
      if @explains(implied.counts, readings) { result == implied.counts }
    }
  }

  claim if fails OutOfRange { block, count } {
    every implied: Unbounded {
      if @explains(implied.counts, readings) {
        implied.counts.get(block) == count.value()
          and (count.negative
            or (count.value() > Int.max_value() and implied.counts.all(other => other >= 0)))
      }
    }
  }

  exact = @exact_counts(readings)
  var counts = List<Int>()
  for block, count in exact {
    invariant counts == values_of(exact)[..block]

    counts.push(count.to_int() else fail OutOfRange { block, count })
  }

  counts
}

// Works the counts out however large they get, so that a large one can't hide a negative one.
fn Solver.exact_counts(self, readings: [i128]) -> List<Integer> fails OutOfRange {
  proved require readings.size == @counted.size
  claim never panics
  claim if succeeds {
    @explains(values_of(result), readings) and every count in result { count.value() >= 0 }
  }

  claim if succeeds {
    every implied: Unbounded {
      if @explains(implied.counts, readings) { values_of(result) == implied.counts }
    }
  }

  claim if fails OutOfRange { block, count } {
    count.negative and every implied: Unbounded {
      if @explains(implied.counts, readings) { implied.counts.get(block) == count.value() }
    }
  }

  var known: List<Integer?> =
    @flow.edges.map(edge => if edge is none { some(Integer.from_int(0)) } else { none })
  for counter, block in @counted {
    invariant known.size == @flow.edges.size and every count in or_zero(known) { count >= 0 }
    invariant every implied: Unbounded {
      if @explains(implied.counts, readings) { agrees(known, implied.counts) }
    }

    invariant every other, edge in @flow.edges {
      if edge is none or @counted[..counter].has(other) { known[other] is not none }
    }

    invariant every other, edge in @flow.edges {
      if edge is none { or_zero(known)[other] == 0 }
    }

    invariant every done in 0..counter { or_zero(known)[@counted[done]] == readings[done] }

    known[block] = not_negative(block, Integer.from_i128(readings[counter]))
  }

  for at, equation in @equations {
    invariant known.size == @flow.edges.size and every count in or_zero(known) { count >= 0 }
    invariant every implied: Unbounded {
      if @explains(implied.counts, readings) { agrees(known, implied.counts) }
    }

    invariant every other, edge in @flow.edges {
      if edge is none or is_known(@counted, @equations, at, other) { known[other] is not none }
    }

    invariant every other, edge in @flow.edges {
      if edge is none { or_zero(known)[other] == 0 }
    }

    invariant every counter, block in @counted { or_zero(known)[block] == readings[counter] }
    invariant every done in 0..at { @equations[done].is_met_by(known) }

    spec known_before = known
    count = known_total(equation.plus, known).sub(known_total(equation.minus, known))
    known[equation.block] = not_negative(equation.block, count)
    prove every done in 0..=at { @equations[done].is_met_by(known) } by {
      totals_agree(@equations[done].plus, or_zero(known_before), or_zero(known))
      totals_agree(@equations[done].minus, or_zero(known_before), or_zero(known))
    }
  }

  // A `map` would copy each count.
  spec values = or_zero(known)
  var counts = List<Integer>()
  counts.reserve(known.size)
  for block, count in take known {
    invariant values_of(counts) == values[..block]

    counts.push(count else panic("every block is counted or has an equation"))
  }

  counts
}

fn not_negative(block: Size, take count: Integer) -> Integer fails OutOfRange {
  if count.negative { fail OutOfRange { block, count } }
  count
}

fn known_total(blocks: [Size], known: [Integer?]) -> Integer {
  proved require every block in blocks { block < known.size and known[block] is not none }
  claim never panics
  claim result.value() == total(blocks, or_zero(known))
  claim every implied: Unbounded {
    if agrees(known, implied.counts) { result.value() == total(blocks, implied.counts) }
  }

  var sum = Integer.from_int(0)
  for block in blocks {
    sum = sum.add(known[block] else panic("an equation only uses known counts"))
  }

  sum
}

// The blocks whose edges join a junction to another. An edge that returns to where it began adds
// the same to both sides of the balance, so it's in neither list.
data Junction { arriving: List<Size> = [], leaving: List<Size> = [] }

fn junctions_of(flow: Flow) -> List<Junction> {
  claim result.size == flow.junction_count and lists_blocks(result, flow, flow.edges.size)
  claim has_its_junctions(flow)

  var junctions = List.filled(flow.junction_count, Junction {})
  for block in 0..flow.edges.size {
    invariant lists_blocks(junctions, flow, block)

    if flow.edges[block] is some(edge) and edge.source != edge.target {
      junctions[edge.source].leaving.push(block)
      junctions[edge.target].arriving.push(block)
    }
  }

  junctions
}

fn Junction.solved_for(self, block: Size) -> Equation {
  claim @arriving.has(block) or @leaving.has(block)
  claim result.block == block
  claim every other: Size {
    (result.plus + result.minus).count_of(other) + one_if(other == block)
      == @arriving.count_of(other) + @leaving.count_of(other)
  }

  claim every counts: List<Int> {
    if total(@arriving, counts) == total(@leaving, counts) and block < counts.size {
      result.holds_for(counts)
    }
  }

  if @arriving.has(block) {
    isolate(block, @arriving, @leaving)
  } else {
    isolate(block, @leaving, @arriving)
  }
}

// Rearranges "the total of `side` equals the total of `other_side`" to give one block of `side`.
fn isolate(block: Size, take side: List<Size>, take other_side: List<Size>) -> Equation {
  _ = side.remove(side.find(block) else panic("a block is solved at one of its own junctions"))
  Equation { block, plus: other_side, minus: side }
}

// Pairs each block that isn't counted with a junction at which it's the last unknown edge. Those
// edges form a forest, so this strips its leaves until nothing is left. Taking the oldest leaf
// first keeps the chains of equations short.
fn solving_order(flow: Flow, junctions: [Junction], counted: [Size]) -> List<(Size, Size)> {
  proved require leaves_no_cycle(flow, counted) and has_its_junctions(flow)
  proved require junctions.size == flow.junction_count
    and lists_blocks(junctions, flow, flow.edges.size)
  claim every block in counted { block < flow.edges.size }
  claim strips_leaves(flow, counted, result)
  claim every block, edge in flow.edges {
    edge is none or is_solved(counted, result, result.size, block)
  }

  var is_unknown = List.filled(flow.edges.size, true)
  for at, block in counted {
    invariant is_unknown.size == flow.edges.size
      and every other, flag in is_unknown { flag == not counted[..at].has(other) }

    is_unknown[block] = false
  }

  blocks_at = junctions.map(junction => junction.arriving + junction.leaving)
  prove every junction, blocks in blocks_at { blocks == meeting(flow, junction) }

  var unknowns_at = blocks_at.map(blocks => blocks.count(block => is_unknown[block]))
  prove every junction, unknowns in unknowns_at {
    unknowns == unknown_count(meeting(flow, junction), is_unknown)
  }

  var leaves = Deque<Size>(), order = List<(Size, Size)>()
  for junction, unknowns in unknowns_at {
    invariant every leaf in leaves.items() { leaf < unknowns_at.size and unknowns_at[leaf] <= 1 }
    invariant every other in 0..junction {
      if unknowns_at[other] == 1 { leaves.items().has(other) }
    }

    if unknowns == 1 { leaves.push_back(junction) }
  }

  while leaves.pop_front() is some(leaf) {
    invariant is_unknown.size == flow.edges.size and unknowns_at.size == flow.junction_count
    invariant every block, flag in is_unknown {
      flag == not is_solved(counted, order, order.size, block)
    }

    invariant every junction, unknowns in unknowns_at {
      unknowns == unknown_count(meeting(flow, junction), is_unknown)
    }

    invariant every waiting in leaves.items() {
      waiting < unknowns_at.size and unknowns_at[waiting] <= 1
    }

    invariant every junction, unknowns in unknowns_at {
      if unknowns == 1 { leaves.items().has(junction) }
    }

    invariant strips_leaves(flow, counted, order)

    // A tree's last edge has a leaf at each end, so it may have been taken already.
    block = blocks_at[leaf].first_where(candidate => is_unknown[candidate]) else continue
    edge = flow.edges[block] else panic("a junction's blocks have edges")
    prove every other in meeting(flow, leaf) {
      other == block or is_solved(counted, order, order.size, other)
    } by {
      count_unknowns(meeting(flow, leaf), is_unknown, block)
    }

    prove every junction in 0..flow.junction_count {
      unknown_count(meeting(flow, junction), is_unknown.with_item_at(block, false))
        == unknown_count(meeting(flow, junction), is_unknown)
          - one_if(junction == edge.source or junction == edge.target)
    } by {
      is_listed_once(flow, junction, flow.edges.size, block)
      one_less_unknown(meeting(flow, junction), is_unknown, block)
    }

    prove edge.source != edge.target
    spec unknowns_before = unknowns_at
    order.push((leaf, block))
    is_unknown[block] = false
    prove every junction, unknowns in unknowns_at {
      unknown_count(meeting(flow, junction), is_unknown)
        == unknowns - one_if(junction == edge.source or junction == edge.target)
    }

    for done, end in [edge.source, edge.target] {
      invariant unknowns_at.size == flow.junction_count
      invariant every junction, unknowns in unknowns_at {
        unknowns
          == unknowns_before[junction] - one_if(
            (done > 0 and junction == edge.source) or (done > 1 and junction == edge.target)
          )
      }

      invariant every waiting in leaves.items() {
        waiting < unknowns_at.size and unknowns_at[waiting] <= 1
      }

      invariant every junction, unknowns in unknowns_at {
        if unknowns == 1 and junction != leaf { leaves.items().has(junction) }
      }

      unknowns_at[end] -= 1
      if unknowns_at[end] == 1 { leaves.push_back(end) }
    }
  }

  proof nothing_is_left(flow, counted, is_unknown)
  order
}

// The claims above are written in these terms, which are never compiled.

// Whether these counts meet every equation, and give these readings.
pub spec fn Solver.explains(self, counts: [Int], readings: [Int]) -> Bool {
  counts.size == @flow.edges.size
    and (every block, edge in @flow.edges {
      if edge is none { counts[block] == 0 }
    })
    and (every equation in @equations { equation.holds_for(counts) })
    and readings.size == @counted.size
    and every counter, block in @counted {
      block < counts.size and counts[block] == readings[counter]
    }
}

spec fn Equation.follows_from(self, flow: Flow) -> Bool {
  every given: Unbounded {
    if is_balanced(flow, given.counts) { @holds_for(given.counts) }
  }
}

pub spec fn Equation.holds_for(self, counts: [Int]) -> Bool {
  @block < counts.size and counts[@block] == total(@plus, counts) - total(@minus, counts)
}

spec fn Equation.is_met_by(self, known: [Integer?]) -> Bool { @holds_for(or_zero(known)) }

spec fn values_of(counts: [Integer]) -> [Int] { counts.map(count => count.value()) }

spec fn or_zero(known: [Integer?]) -> [Int] {
  known.map(slot => if slot is some(count) { count.value() } else { 0 })
}

spec fn agrees(known: [Integer?], counts: [Int]) -> Bool {
  known.size == counts.size and every block in 0..known.size {
    if known[block] is some(count) { count.value() == counts[block] }
  }
}

spec fn lists_blocks(junctions: [Junction], flow: Flow, limit: Int) -> Bool {
  every at, junction in junctions {
    junction.arriving == arriving(flow, at, limit) and junction.leaving == leaving(flow, at, limit)
  }
}

// Whether a block is counted, or is given by one of the first `limit` equations.
pub spec fn is_known(counted: [Int], equations: [Equation], limit: Int, block: Int) -> Bool {
  counted.has(block) or any at, equation in equations { at < limit and equation.block == block }
}
