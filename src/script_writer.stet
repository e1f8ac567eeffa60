// Writes a patch as a script. Its `old` line is first, if it's tied, and the operations follow on
// the lines that layout.stet gives them.
import codec
import ./layout
import ./patch { Fingerprint, Operation, Patch }

part proofs/script_writer

// Comments line up after this many characters, unless the operation is longer.
const statement_width = 31

// This goes below the operations, so that their line numbers are the ones that `show` gives.
pub const help = """

  # copy START LENGTH   copies bytes from the old file. Write 16 or 0x10.
  # insert 0a ff ...    inserts bytes, given in hex. They're shown 16 to a line, but a line can
  #                     hold any number. Insert lines with no line between them are saved as one
  #                     insert, and a blank line or a comment line keeps two inserts apart.
  # old SIZE SHA256     ties the patch to the old file that has this size and hash, so that any
  #                     other is refused. It goes before the operations. Delete it to untie.
  #
  # Text after a # is ignored, and the offsets are worked out again when you save.
  # To cancel, delete everything, including these comments.

  """

// An empty patch gets a comment, since a blank script is refused.
pub const empty_note = "# no operations\n"

// This goes between two inserts. An empty line could be lost, as CR and then LF make one ending.
pub const separator = "# a separate insert"

// The script that the user's editor opens.
pub fn for_editor(patch: Patch) -> Text {
  claim result == script_text(patch) + help.bytes

  write(patch) + help
}

// The script that goes to standard output.
pub fn for_printing(patch: Patch) -> Text {
  claim result == printed_text(patch)

  if patch.operations.is_empty() { write(patch) + empty_note } else { write(patch) }
}

pub fn write(patch: Patch) -> Text {
  claim result == script_text(patch)

  operations = patch.operations

  // An i128 holds the total of any list of lengths, so no patch is too large to show.
  var script = heading(patch.tie), offset: i128 = 0
  for i, operation in operations {
    invariant script == heading_text(patch.tie) + operations_text(operations[..i])
    invariant offset == total_length(operations[..i])

    if layout.is_set_apart(operations, i) { script.add("{separator}\n") }
    for line in 0..layout.line_count(operation) {
      skipped = line * layout.bytes_per_line
      text = statement(operation, skipped)
      padding = " ".repeat(statement_width - text.size)
      script.add("{text}{padding} # offset {offset + skipped}\n")
    }

    offset += operation.length()
  }

  script
}

fn heading(tie: Fingerprint?) -> Text {
  claim result == heading_text(tie)

  recorded = tie else return ""
  "old {recorded.size} {codec.hex(recorded.digest)}\n"
}

// `skipped` is how many of an insert's bytes are on the lines above this one.
fn statement(operation: Operation, skipped: Size) -> Text {
  require skipped <= operation.length()
  claim result == statement_text(operation)

  match operation {
    :copy(start, length) => "copy {start} {length}"
    :insert(bytes) => {
      var text = "insert"
      for byte in bytes[skipped..].first_items(layout.bytes_per_line) {
        text.push(' ')
        codec.add_hex(edit text, [byte])
      }

      text
    }
  }
}

// Each operation's comment is the sum of the lengths of the operations before it.
pub proof fn offsets_add_up(patch: Patch) {
  claim write(patch).bytes.parts('\n').size == patch.heading_size() + patch.operations.size + 1
  claim every i in 0..patch.operations.size {
    write(patch).bytes.parts('\n')[patch.heading_size() + i].cut('#').1
      == some(" offset ".bytes + signed_decimal(total_length(patch.operations[..i])))
  }

  spec operations = patch.operations
  script_has_lines(operations)
  heading_then_rest(patch.tie, operations_text(operations))
  prove every i in 0..operations.size {
    line_text(operations[i], total_length(operations[..i])).cut('#').1
      == some(" offset ".bytes + signed_decimal(total_length(operations[..i])))
  } by {
    line_has_comment(operations[i], total_length(operations[..i]))
  }
}

// An offset is where the operation's bytes really land in the new file.
pub proof fn offsets_are_positions(patch: Patch, old_file: [u8], i: Int) {
  require 0 <= i < patch.operations.size
  claim if patch.build(old_file) returns pieces {
    pieces[..i].sum(piece => piece.size) == total_length(patch.operations[..i])
  }
}

pub spec fn total_length(operations: [Operation]) -> Int { operations.sum(length_of) }

// This doesn't call `Operation.length`, so that a slip there can't change the claims too.
spec fn length_of(operation: Operation) -> Int {
  match operation {
    :copy(_, length) => length
    :insert(bytes) => bytes.size
  }
}

pub spec fn printed_text(patch: Patch) -> [u8] {
  if patch.operations.size == 0 {
    script_text(patch) + empty_note.bytes
  } else {
    script_text(patch)
  }
}

pub spec fn script_text(patch: Patch) -> [u8] {
  heading_text(patch.tie) + operations_text(patch.operations)
}

pub spec fn heading_text(tie: Fingerprint?) -> [u8] {
  if tie is some(recorded) { tie_text(recorded) + ['\n'] } else { [] }
}

pub spec fn tie_text(tie: Fingerprint) -> [u8] {
  "old ".bytes + signed_decimal(tie.size) + [' '] + codec.hex_of(tie.digest).bytes
}

pub spec fn operations_text(operations: [Operation]) -> [u8] {
  last = operations.last() else return []
  before = operations[..operations.size - 1]
  operations_text(before) + line_text(last, total_length(before)) + ['\n']
}

pub spec fn line_text(operation: Operation, offset: Int) -> [u8] {
  statement_text(operation) + gap(operation) + "# offset " + signed_decimal(offset)
}

pub spec fn gap(operation: Operation) -> [u8] {
  repeated_byte(' ', max(statement_width - statement_text(operation).size, 0) + 1)
}

pub spec fn statement_text(operation: Operation) -> [u8] {
  match operation {
    :copy(start, length) => "copy ".bytes + signed_decimal(start) + [' '] + signed_decimal(length)
    :insert(bytes) => "insert".bytes + bytes.flat_map(spaced_hex)
  }
}

pub spec fn spaced_hex(byte: u8) -> [u8] { [' '] + codec.hex_of([byte]).bytes }
