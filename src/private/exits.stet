// The exits that can leave a block for one further out, and the chance that each is taken. Their
// total is only ever added up. If an exit were subtracted from it, the rounding error could swamp a
// rare one, and the loops around it would multiply that error.

// A leftist heap, with the innermost target on top. So joining two takes logarithmic time and
// stack, however many exits they have.
pub type Exits { top: Box<Exit>? = none }

type Exit {
  target: Size,
  chance: F64,
  total: F64,        // Its own chance, and all those below it.
  scale: F64 = 1.0,  // What the chances below it have yet to be multiplied by.
  size: Size = 1,
  larger: Exits = Exits {},
  smaller: Exits = Exits {},
}

pub fn Exits.empty() -> Exits { Exits {} }

// One exit, which is always taken.
pub fn Exits.to(target: Size) -> Exits {
  Exits { top: Box.of(Exit { target, chance: 1.0, total: 1.0 }) }
}

// The chance that any of them is taken. Rounding can take their total just past 1.
pub fn Exits.chance(self) -> F64 { min(@top?.total else 0.0, 1.0) }

// Multiplies every chance by `rate`.
pub fn Exits.scale(edit self, rate: F64) {
  edit top = @top else return

  // These stay finite, since infinity times a rate of 0 isn't a number.
  top.chance = min(top.chance * rate, 1.0)
  top.total = min(top.total * rate, 1.0)
  top.scale = min(top.scale * rate, F64.max_value())
}

// allow(may-not-terminate): it goes down the smaller side, which is at most half the heap.
pub fn Exits.join(edit self, take other: Exits) {
  if @innermost_target() < other.innermost_target() { swap(edit self, edit other) }
  if other.top is none { return }
  edit top = @top else panic("the one that isn't empty was put first")
  top.apply_scale()
  top.smaller.join(other)
  if top.smaller.size() > top.larger.size() { swap(edit top.smaller, edit top.larger) }
  top.size = 1 + top.larger.size() + top.smaller.size()
  top.total = top.chance + top.larger.chance() + top.smaller.chance()
}

// Removes those whose target is `block`, and returns the chance that one of them is taken. No
// target may be inside that block.
pub fn Exits.arrive_at(edit self, block: Size) -> F64 {
  var chance = 0.0
  while @innermost_target() == block {
    var top = @top.take() else panic("it has a target")
    top.apply_scale()
    chance += top.chance
    @join(replace(edit top.larger, Exits {}))
    @join(replace(edit top.smaller, Exits {}))
  }

  chance
}

// This is -1 if there are none.
fn Exits.innermost_target(self) -> Int { @top?.target else -1 }

fn Exits.size(self) -> Size { @top?.size else 0 }

fn Exit.apply_scale(edit self) {
  @larger.scale(@scale)
  @smaller.scale(@scale)
  @scale = 1.0
}
