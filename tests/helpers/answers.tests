// Reads the package's answers, in the forms that the tests compare.

import ../../fewcounters { Annotated, Block, Period, Report }
import ./trees { names_in }

pub trait Counts { count_of(self, name: Str) -> Int }

pub Report is Counts {
  fn count_of(self, name: Str) -> Int { @count(name) }
}

pub Period is Counts {
  fn count_of(self, name: Str) -> Int { @count(name) }
}

// The count of each block in a report or a period, in the order that they're written.
pub fn counts_in(counts: any Counts, tree: Block) -> List<Int> {
  names_in(tree).map(name => counts.count_of(name))
}

pub fn check_same_shape<Note: Owned + Equal>(
  annotated: Annotated<Note>,
  block: Block,
  note_on: fn(Str) -> Note,
) {
  expect annotated.name == block.name and annotated.kind == block.kind
  expect annotated.note == note_on(block.name)
  expect annotated.children.size == block.children.size
  for at, child in block.children { check_same_shape(annotated.children[at], child, note_on) }
}

// What a user is told if this call fails, and otherwise "accepted".
pub fn verdict<Answer, Problem: Shown>(call: fn() -> Answer fails Problem) -> Text {
  _ = call() catch problem { return "{problem}" }
  "accepted"
}
