// The program tree that a user describes, and the functions that build one.

part of fewcounters

// How often something is expected to happen. It only decides where the counters go, so a bad guess
// costs some counter hits and never makes a count wrong.
pub type Frequency = F64 where it >= 0.0 and it.is_finite()

pub type Kind =
  | step
  | sequence
  | choice(List<Frequency>)  // The weight of each arm.
  | while_loop(Frequency)    // The expected passes.
  | do_while(Frequency)      // The expected passes after the first.
  | forever
  | exit(Text)  // The name of the block that it leaves.

// A part of a program. Its count is the number of times that it starts. No two blocks in a tree may
// have the same name.
pub type Block {
  pub readonly name: Text,
  pub readonly kind: Kind,
  pub readonly children: List<Block> = [],
}
  claim match @kind {
    :step | :exit(_) => @children.size == 0
    :sequence => true
    :choice(weights) => @children.size == weights.size
    :while_loop(_) | :do_while(_) | :forever => @children.size == 1
  }

// Work that has no branches, and always carries on to whatever is next.
pub fn step(name: Str) -> Block { Block { name, kind: :step } }

// Runs its parts in order.
pub fn sequence(name: Str, take parts: List<Block>) -> Block {
  Block { name, kind: :sequence, children: parts }
}

pub type Arm { weight: Frequency, block: Block }

// One arm of a choice. An arm with twice the weight is expected to be taken twice as often.
pub fn arm(weight: Frequency, take block: Block) -> Arm { Arm { weight, block } }

// Runs exactly one of its arms. So an `if` with no `else` needs a `step` as its second arm.
pub fn choice(name: Str, take arms: List<Arm>) -> Block {
  claim result.name == name and identical(result.children, (old arms).map(given => given.block))
  claim result.kind is :choice(kept) and identical(kept, (old arms).map(given => given.weight))

  var weights = List<Frequency>(), children = List<Block>()
  for each_arm in take arms {
    weights.push(each_arm.weight)
    children.push(each_arm.block)
  }

  Block { name, kind: :choice(weights), children }
}

// A loop that tests before each pass, so its body may not run at all. `passes` is how many it's
// expected to make on average, if no exit cuts it short.
pub fn while_loop(name: Str, take body: Block, passes: Frequency = 10.0) -> Block {
  Block { name, kind: :while_loop(passes), children: [body] }
}

// A loop that tests after each pass, so its body runs at least once. `repeats` is how many more
// passes it's expected to make on average, if no exit cuts it short.
pub fn do_while(name: Str, take body: Block, repeats: Frequency = 10.0) -> Block {
  Block { name, kind: :do_while(repeats), children: [body] }
}

// A loop with no test, which only an exit can end.
pub fn forever(name: Str, take body: Block) -> Block {
  Block { name, kind: :forever, children: [body] }
}

// Jumps to the end of the enclosing block that's named `target`. That's the root for a `return`, a
// loop for a `break`, and a loop's body for a `continue`.
pub fn exit(name: Str, target: Str) -> Block { Block { name, kind: :exit(target) } }

// Why a tree doesn't describe a program, or describes one that the plan couldn't measure.
pub type BadTree =
  | duplicate_name(Text)
  | choice_without_arms(Text)
  | stray_exit(Text, Text)  // The exit, and a target that doesn't enclose it.
  | endless_loop(Text)      // A run can enter it and none can leave, and stops aren't allowed.
  | nowhere_to_stop(Text)   // The loop is endless, and no run can be stopped in it.

BadTree is Shown {
  fn text(self) -> Text {
    match self {
      :duplicate_name(name) => "more than one block is named \"{name}\""
      :choice_without_arms(name) => "the choice \"{name}\" has no arms"
      :stray_exit(name, target) => "the exit \"{name}\" isn't inside a block named \"{target}\""
      :endless_loop(name) => "no run can leave the loop \"{name}\", so allow stops"
      :nowhere_to_stop(name) => "no run can be stopped in the loop \"{name}\", so put a step in it"
    }
  }
}
