// Which lines a patch's operations take in its script. The writer and `Script.of` both go by this.
import ./patch { Operation }

pub const bytes_per_line = 16

// An empty insert still takes a line.
pub fn line_count(operation: Operation) -> Size {
  match operation {
    :copy(_, _) => 1
    :insert(bytes) => max(bytes.size.ceil_div(bytes_per_line), 1)
  }
}

// Whether there's a comment line above this operation, to keep it apart from the insert before it.
pub fn is_set_apart(operations: [Operation], index: Size) -> Bool {
  require index < operations.size

  index > 0 and operations[index - 1] is :insert(_) and operations[index] is :insert(_)
}
