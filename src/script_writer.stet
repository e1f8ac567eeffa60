// Writes a patch as a script. Its `old` line is first, if it's tied, and the operations follow on
// the lines that layout.stet gives them.
import codec
import ./grammar { Meaning }
import ./layout { heading_line_count, lines_above, lines_for, own_lines }
import ./patch { Fingerprint, Operation, Patch }

part proofs/script_writer

// Comments line up after this many characters, unless the operation is longer.
const statement_width = 31

// This goes below the operations, so that their line numbers are the ones that `show` gives.
pub const help = """

  # copy START LENGTH   copies bytes from the old file. Write 16 or 0x10.
  # insert 0a ff ...    inserts bytes, given in hex. They're shown 16 to a line, but a line can
  #                     hold any number. Insert lines with no line between them are saved as one
  #                     insert, and a blank line or a comment line keeps two inserts apart.
  # old SIZE SHA256     ties the patch to the old file that has this size and hash, so that any
  #                     other is refused. It goes before the operations. Delete it to untie.
  #
  # Text after a # is ignored, and the offsets are worked out again when you save.
  # To cancel, delete every copy and insert line. If there were none, delete everything.

  """

// An empty patch gets a comment, since a blank script is refused.
pub const empty_note = "# no operations\n"

// This goes between two inserts. An empty line could be lost, as CR and then LF make one ending.
pub const separator = "# a separate insert"

// The script that the user's editor opens.
pub fn for_editor(patch: Patch) -> Text {
  claim result == script_text(patch) + help.bytes

  write(patch) + help
}

// The script that goes to standard output.
pub fn for_printing(patch: Patch) -> Text {
  claim result == printed_text(patch)

  if patch.operations.is_empty() { write(patch) + empty_note } else { write(patch) }
}

pub fn write(patch: Patch) -> Text {
  claim result == script_text(patch)

  operations = patch.operations

  // An i128 holds the total of any list of lengths, so no patch is too large to show.
  var script = heading(patch.tie), offset: i128 = 0
  for i, operation in operations {
    invariant script == heading_text(patch.tie) + lines_text(lines_for(operations[..i]))
    invariant offset == total_length(lines_for(operations[..i]))
    invariant 0 <= offset <= i * (1 << 56)

    if layout.is_set_apart(operations, i) { script.add("{separator}\n") }
    for line in 0..layout.line_count(operation) {
      invariant script
        == heading_text(patch.tie)
          + lines_text(lines_above(operations, i) + own_lines(operation)[..line])

      proof line_is_added(lines_above(operations, i), operation, line)
      text = statement(operation, line)
      spaces = " ".repeat(statement_width - text.size)
      script.add("{text}{spaces} # offset {offset + line * layout.bytes_per_line}\n")
    }

    proof lines_have_length(operation, own_lines(operation).size)
    offset += operation.length()
  }

  script
}

fn heading(tie: Fingerprint?) -> Text {
  claim result == heading_text(tie)

  recorded = tie else return ""
  "old {recorded.size} {codec.hex(recorded.digest)}\n"
}

// `line` counts from the operation's first line, which is 0.
fn statement(operation: Operation, line: Size) -> Text {
  require line < layout.line_count(operation)
  claim result == statement_text(own_lines(operation)[line])

  match operation {
    :copy(start, length) => "copy {start} {length}"
    :insert(bytes) => {
      var text = "insert"
      for byte in bytes[line * layout.bytes_per_line..].first_items(layout.bytes_per_line) {
        text.push(' ')
        codec.add_hex(edit text, [byte])
      }

      text
    }
  }
}

// Each copy or insert line's comment is the sum of the lengths on the lines before it.
pub proof fn offsets_add_up(patch: Patch) {
  spec lines = lines_for(patch.operations)
  claim write(patch).bytes.parts('\n').size == heading_line_count(patch) + lines.size + 1
  claim every i, line in lines {
    line is :blank
      or write(patch).bytes.parts('\n')[heading_line_count(patch) + i].cut('#').1
        == some(" offset ".bytes + signed_decimal(total_length(lines[..i])))
  }

  lines_then_rest(lines, [])
  heading_then_rest(patch.tie, lines_text(lines))
  prove every i in 0..lines.size {
    lines[i] is :blank
      or line_text(lines[i], total_length(lines[..i])).cut('#').1
        == some(" offset ".bytes + signed_decimal(total_length(lines[..i])))
  } by {
    line_has_comment(lines[i], total_length(lines[..i]))
  }
}

pub spec fn total_length(lines: [Meaning]) -> Int { lines.sum(length_of) }

// This doesn't call `Operation.length`, so that a slip there can't change the claims too.
pub spec fn length_of(line: Meaning) -> Int {
  match line {
    :copy(_, length) => length
    :insert(bytes) => bytes.size
    else => 0
  }
}

pub spec fn printed_text(patch: Patch) -> [u8] {
  if patch.operations.size == 0 {
    script_text(patch) + empty_note.bytes
  } else {
    script_text(patch)
  }
}

pub spec fn script_text(patch: Patch) -> [u8] {
  heading_text(patch.tie) + lines_text(lines_for(patch.operations))
}

pub spec fn heading_text(tie: Fingerprint?) -> [u8] {
  if tie is some(recorded) { tie_text(recorded) + ['\n'] } else { [] }
}

pub spec fn tie_text(tie: Fingerprint) -> [u8] {
  "old ".bytes + signed_decimal(tie.size) + [' '] + codec.hex_of(tie.digest).bytes
}

pub spec fn lines_text(lines: [Meaning]) -> [u8] {
  last = lines.last() else return []
  before = lines[..lines.size - 1]
  lines_text(before) + line_text(last, total_length(before)) + ['\n']
}

pub spec fn line_text(line: Meaning, offset: Int) -> [u8] {
  if line is :blank { return separator.bytes }
  statement_text(line) + padding(line) + "# offset " + signed_decimal(offset)
}

// The spaces between a statement and its comment.
pub spec fn padding(line: Meaning) -> [u8] {
  repeated_byte(' ', max(statement_width - statement_text(line).size, 0) + 1)
}

pub spec fn statement_text(line: Meaning) -> [u8] {
  match line {
    :copy(start, length) => "copy ".bytes + signed_decimal(start) + [' '] + signed_decimal(length)
    :insert(bytes) => "insert".bytes + bytes.flat_map(spaced_hex)
    else => []
  }
}

pub spec fn spaced_hex(byte: u8) -> [u8] { [' '] + codec.hex_of([byte]).bytes }
