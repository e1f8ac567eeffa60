// Decides whether a script that a person supplied may become a patch, for `edit` and `compile`.
import ./grammar
import ./patch
import ./script { Script }
import ./script_reader

// A blank script would read as an empty patch. But it's what a pipe gives when the command before
// it fails, and what's left when an editor crashes or the user gives up.
pub data Blank {}

// Reads a script, and checks it against the old file if there is one.
pub fn accept(text: [u8], old_file: List<u8>?) -> Script {
  claim (fails Blank) == grammar.is_blank(text)
  claim if succeeds { result == script_reader.read(text) }
  claim if succeeds and old_file is some(bytes) {
    every operation in result.operations { not patch.reads_past(operation, bytes.size) }
  }

  if text.utf8() is some(decoded) and decoded.is_blank() { fail Blank {} }
  accepted = script_reader.read(text)
  if old_file is some(bytes) { _ = accepted.build(bytes) }
  accepted
}
