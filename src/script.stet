// A script is a patch whose tie and operations are on numbered lines, so that a refusal can name
// one.
import codec
import ./layout { heading_line_count }
import ./patch {
  Fingerprint, PastEnd, Patch, WrongOldFile, describes, is_tied_to_another, reads_past,
  reads_past_recorded_size,
}

// An i128 holds the total of any operations' line counts, so no patch has too many lines to number.
pub type LineNumber = i128

// If the patch is tied, the first number is that of its `old` line. An insert that takes several
// lines has the number of its first.
pub data Script { patch: Patch, line_numbers: List<LineNumber> }
  where line_numbers.size == heading_line_count(patch) + patch.operations.size

pub data Refusal { line_number: LineNumber, problem: Problem }

pub type Problem =
  | unknown_operation
  | not_start_and_length
  | bad_number
  | bad_hex
  | not_size_and_hash
  | misplaced_tie
  | wrong_old_file(Fingerprint)
  | past_end(old_size: Size)

pub fn Refusal.message(self) -> Text {
  claim result.bytes.starts_with("line ".bytes + signed_decimal(@line_number) + ": ".bytes)

  "line {@line_number}: {@problem.message()}"
}

fn Problem.message(self) -> Text {
  match self {
    :unknown_operation => "expected copy or insert"
    :not_start_and_length => "a copy takes a start and a length, as in: copy 16 4"
    :bad_number => "a start or a length is a number from 0 to 2^56, such as 16 or 0x10"
    :bad_hex => "an insert takes two hex digits for each byte, as in: insert 0a ff"
    :not_size_and_hash =>
      "an old line takes a size from 0 to 2^56, and then a SHA-256 of 64 hex digits"
    :misplaced_tie => "there can be just one old line, and it comes before the operations"
    // The size has no commas, so that it can be typed into the `old` line.
    :wrong_old_file(given) =>
      "wrong old file: its size is {given.size}, and its SHA-256 is {codec.hex(given.digest)}"
    :past_end(old_size) =>
      "the copy reads past the end of the old file, which has {old_size.with_noun("byte", "bytes")}"
  }
}

// Numbers the lines as script_writer lays them out.
pub fn Script.of(take patch: Patch) -> Script {
  claim result.patch == old patch
  claim result.line_numbers == layout.first_lines(old patch)

  var line_numbers = List<LineNumber>.filled(heading_line_count(patch), 1)
  var lines_before: LineNumber = heading_line_count(patch)
  for i, operation in patch.operations {
    invariant lines_before
      == heading_line_count(patch) + layout.lines_for(patch.operations[..i]).size

    if layout.is_set_apart(patch.operations, i) { lines_before += 1 }
    line_numbers.push(lines_before + 1)
    lines_before += layout.line_count(operation)
  }

  Script { patch, line_numbers }
}

// Returns the pieces of the new file, as `Patch.build` does.
pub fn Script.build(self, old_file: [u8]) -> List<[u8]> {
  claim if succeeds { result == @patch.build(old_file) }
  claim fails
    == (is_tied_to_another(@patch, old_file)
      or any operation in @patch.operations { reads_past(operation, old_file.size) })

  // It names the `old` line, and describes the wrong file. Or else it names the first such copy.
  claim if fails Refusal(refusal) {
    if is_tied_to_another(@patch, old_file) {
      refusal.line_number == @line_numbers[0]
        and refusal.problem is :wrong_old_file(given)
        and describes(given, old_file)
    } else {
      names_first_copy_past(self, old_file.size, refusal)
    }
  }

  @patch.build(old_file) catch e {
    fail match e {
      WrongOldFile { given } => Refusal {
        line_number: @line_numbers[0],
        problem: :wrong_old_file(given),
      }
      PastEnd { index } => @past_end(index, old_file.size)
    }
  }
}

// This stands in for `build` when there's no old file. An untied patch can't be checked.
pub fn Script.check_recorded_size(self) {
  claim fails == reads_past_recorded_size(@patch)
  claim if fails Refusal(refusal) {
    @patch.tie is some(tie) and names_first_copy_past(self, tie.size, refusal)
  }

  tie = @patch.tie else return
  index = @patch.operations.find_where(operation => not operation.fits(tie.size)) else return
  fail @past_end(index, tie.size)
}

fn Script.past_end(self, index: Size, old_size: Size) -> Refusal {
  require index < @patch.operations.size

  Refusal {
    line_number: @line_numbers[heading_line_count(@patch) + index],
    problem: :past_end(old_size),
  }
}

spec fn names_first_copy_past(script: Script, old_size: Size, refusal: Refusal) -> Bool {
  script.patch.operations.find_where(operation => reads_past(operation, old_size)) is some(first)
    and refusal.line_number == script.line_numbers[heading_line_count(script.patch) + first]
    and refusal.problem == :past_end(old_size)
}
