// Which lines a patch's operations take in its script. The writer and `Script.of` both go by this.
import ./grammar { Meaning }
import ./patch { Operation, Patch }

pub const bytes_per_line = 16

// A script's heading is what comes before the operations: the `old` line, if the patch is tied.
pub fn heading_line_count(patch: Patch) -> Size {
  if patch.tie is none { 0 } else { 1 }
}

// An empty insert still takes a line.
pub fn line_count(operation: Operation) -> Size {
  claim result == own_lines(operation).size

  match operation {
    :copy(_, _) => 1
    :insert(bytes) => max(bytes.size.ceil_div(bytes_per_line), 1)
  }
}

// Whether there's a comment line above this operation, to keep it apart from the insert before it.
pub fn is_set_apart(operations: [Operation], index: Size) -> Bool {
  require index < operations.size
  claim result == (gap_above(operations, index).size > 0)

  index > 0 and operations[index - 1] is :insert(_) and operations[index] is :insert(_)
}

// What each line of the operations' script means. A comment line is blank.
pub spec fn lines_for(operations: [Operation]) -> [Meaning] {
  last = operations.last() else return []
  index = operations.size - 1
  lines_for(operations[..index]) + gap_above(operations, index) + own_lines(last)
}

pub spec fn lines_above(operations: [Operation], index: Int) -> [Meaning] {
  require 0 <= index < operations.size

  lines_for(operations[..index]) + gap_above(operations, index)
}

// A gap is a line that keeps two inserts apart.
pub spec fn gap_above(operations: [Operation], index: Int) -> [Meaning] {
  if operations.get(index - 1) is some(:insert(_)) and operations.get(index) is some(:insert(_)) {
    [Meaning.blank]
  } else {
    []
  }
}

// This spells out README.md's 16, so that a slip in `bytes_per_line` can't change the claims too.
pub spec fn own_lines(operation: Operation) -> [Meaning] {
  match operation {
    :copy(start, length) => [Meaning.copy(start, length)]
    :insert(bytes) => range_list(0, max((bytes.size + 15) / 16, 1)).map(
      line => Meaning.insert(bytes[min(16 * line, bytes.size)..min(16 * line + 16, bytes.size)])
    )
  }
}

// The number of the `old` line, if there is one, and then of each operation's first line.
pub spec fn first_lines(patch: Patch) -> [Int] {
  heading = heading_line_count(patch)
  range_list(0, heading + patch.operations.size).map(i => if i < heading {
    1
  } else {
    heading + lines_above(patch.operations, i - heading).size + 1
  })
}
