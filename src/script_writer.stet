// Writes a patch as a script. Operation N is on line N, so there's no heading.
import codec
import ./patch { Operation, Patch }

part proofs/script_writer

// Comments line up after this many characters, unless the operation is longer.
const statement_width = 31

// This goes below the operations, so that their line numbers are the ones that `show` gives.
pub const help = """

  # copy START LENGTH   copies bytes from the old file. Write 16 or 0x10.
  # insert 0a ff ...    inserts bytes, given in hex.
  #
  # Text after a # is ignored, and the offsets are worked out again when you save.
  # To cancel, delete everything, including these comments.

  """

// An empty patch gets a comment, since a blank script is refused.
pub const empty_note = "# no operations\n"

// The script that the user's editor opens.
pub fn for_editor(patch: Patch) -> Text {
  claim result == script_text(patch) + help.bytes

  write(patch) + help
}

// The script that goes to standard output.
pub fn for_printing(patch: Patch) -> Text {
  claim result == printed_text(patch)

  if patch.operations.is_empty() { empty_note } else { write(patch) }
}

pub fn write(patch: Patch) -> Text {
  claim result == script_text(patch)

  write_operations(patch.operations)
}

fn write_operations(operations: [Operation]) -> Text {
  claim result == operations_text(operations)

  // An i128 holds the total of any list of lengths, so no patch is too large to show.
  var script = "", offset: i128 = 0
  for i, operation in operations {
    invariant script == operations_text(operations[..i]) and offset == total_length(operations[..i])

    text = statement(operation)
    padding = " ".repeat(statement_width - text.size)
    script.add("{text}{padding} # offset {offset}\n")
    offset += operation.length()
  }

  script
}

fn statement(operation: Operation) -> Text {
  claim result == statement_text(operation)

  match operation {
    :copy(start, length) => "copy {start} {length}"
    :insert(bytes) => {
      var text = "insert"
      for byte in bytes {
        text.push(' ')
        codec.add_hex(edit text, [byte])
      }

      text
    }
  }
}

// Line i is operation i, and its comment is the sum of the lengths of the operations before it.
pub proof fn offsets_add_up(operations: [Operation]) {
  claim write_operations(operations).bytes.parts('\n').size == operations.size + 1
  claim every i in 0..operations.size {
    write_operations(operations).bytes.parts('\n')[i].cut('#').1
      == some(" offset ".bytes + signed_decimal(total_length(operations[..i])))
  }

  script_has_lines(operations)
  prove every i in 0..operations.size {
    line_text(operations[i], total_length(operations[..i])).cut('#').1
      == some(" offset ".bytes + signed_decimal(total_length(operations[..i])))
  } by {
    line_has_comment(operations[i], total_length(operations[..i]))
  }
}

// An offset is where the operation's bytes really land in the new file.
pub proof fn offsets_are_positions(patch: Patch, old_file: [u8], i: Int) {
  require 0 <= i < patch.operations.size
  claim if patch.build(old_file) returns pieces {
    pieces[..i].sum(piece => piece.size) == total_length(patch.operations[..i])
  }
}

pub spec fn total_length(operations: [Operation]) -> Int { operations.sum(length_of) }

// This doesn't call `Operation.length`, so that a slip there can't change the claims too.
spec fn length_of(operation: Operation) -> Int {
  match operation {
    :copy(_, length) => length
    :insert(bytes) => bytes.size
  }
}

pub spec fn printed_text(patch: Patch) -> [u8] {
  if patch.operations.size == 0 { empty_note.bytes } else { script_text(patch) }
}

pub spec fn script_text(patch: Patch) -> [u8] { operations_text(patch.operations) }

pub spec fn operations_text(operations: [Operation]) -> [u8] {
  last = operations.last() else return []
  before = operations[..operations.size - 1]
  operations_text(before) + line_text(last, total_length(before)) + ['\n']
}

pub spec fn line_text(operation: Operation, offset: Int) -> [u8] {
  statement_text(operation) + gap(operation) + "# offset " + signed_decimal(offset)
}

pub spec fn gap(operation: Operation) -> [u8] {
  repeated_byte(' ', max(statement_width - statement_text(operation).size, 0) + 1)
}

pub spec fn statement_text(operation: Operation) -> [u8] {
  match operation {
    :copy(start, length) => "copy ".bytes + signed_decimal(start) + [' '] + signed_decimal(length)
    :insert(bytes) => "insert".bytes + bytes.flat_map(spaced_hex)
  }
}

pub spec fn spaced_hex(byte: u8) -> [u8] { [' '] + codec.hex_of([byte]).bytes }
