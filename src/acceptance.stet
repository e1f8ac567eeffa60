// Decides whether a script that a person supplied may become a patch, for `edit` and `compile`.
import ./grammar {
  Meaning, ends_beyond, is_blank, lines_of, meanings, numbered_meanings, refused_line,
}
import ./layout { heading_line_count }
import ./patch
import ./script { Refusal, Script }
import ./script_reader

part proofs/acceptance

// A blank script would read as an empty patch. But it's what a pipe gives when the command before
// it fails, and what's left when an editor crashes or the user gives up.
pub data Blank {}

// Reads a script, and checks it against the old file if there is one, or else its recorded size.
pub fn accept(text: [u8], old_file: List<u8>?) -> Script {
  claim succeeds == (not is_blank(text) and refused_line(text, old_file) is none)
  claim (fails Blank) == is_blank(text)
  claim if fails Refusal { line_number, problem } {
    refused_line(text, old_file) == some(line_number)
      and (meanings(text).has(:invalid) or problem is :wrong_old_file(_) | :past_end(_))
  }

  claim if succeeds { result == script_reader.read(text) }
  claim if succeeds and old_file is some(bytes) {
    not patch.is_tied_to_another(result.patch, bytes)
      and every operation in result.patch.operations { not patch.reads_past(operation, bytes.size) }
  }

  claim if succeeds { not patch.reads_past_recorded_size(result.patch) }

  // A refusal from either check is passed on as it is, for the command to report.
  claim after Script.build failed refusal { fails Refusal(passed) and passed == refusal }
  claim after Script.check_recorded_size failed refusal {
    fails Refusal(passed) and passed == refusal
  }

  // Nobody empties a patch by accident: that takes a script with a comment or an `old` line.
  claim if succeeds {
    result.patch.operations.size > 0 or result.patch.tie is not none or text.has('#')
  }

  if text.utf8() is some(decoded) and decoded.is_blank() { fail Blank {} }
  accepted = script_reader.read(text)
  proof if accepted.line_numbers.is_empty() and not text.has('#') { no_words_is_blank(text) }
  proof tie_has_only_old_line(accepted, meanings(text))
  if old_file is some(bytes) {
    proof first_copy_has_first_line(accepted, meanings(text), bytes.size)
    _ = accepted.build(bytes)
  } else {
    proof if accepted.patch.tie is some(tie) {
      first_copy_has_first_line(accepted, meanings(text), tie.size)
    }

    accepted.check_recorded_size()
  }

  accepted
}
