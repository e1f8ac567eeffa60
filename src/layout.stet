// Which lines a patch's operations take in its script. The writer and `Script.of` both go by this.
import ./patch { Operation }

// Whether there's a comment line above this operation, to keep it apart from the insert before it.
pub fn is_set_apart(operations: [Operation], index: Size) -> Bool {
  require index < operations.size

  index > 0 and operations[index - 1] is :insert(_) and operations[index] is :insert(_)
}
