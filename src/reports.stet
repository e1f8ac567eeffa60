// What the commands tell the user: messages, scripts, and what a patch builds.
import codec
import io
import sha256
import ./script { Script }
import ./script_writer

// Messages go to standard error, so that standard output has only a script.
pub fn say(message: Str) {
  claim io.print_error("handpatch: {message}") called

  io.print_error("handpatch: {message}")
}

pub fn print_script(shown: Script) {
  claim if succeeds { io.printed() == script_writer.printed_text(shown.patch) }

  text = script_writer.for_printing(shown.patch)
  io.with_stdout(add => add(text))
}

// Describes the new file, or says how far the patch could be checked without an old one.
pub fn outcome(accepted: Script, old_file: List<u8>?) -> Text {
  if old_file is some(bytes) { return summary(accepted.build(bytes)) }
  if accepted.patch.tie is none {
    return "the copies weren't checked, as there's no --old file"
  }

  "the copies were checked against the recorded size, as there's no --old file"
}

// Describes the new file, so that the user can compare it with the one that they expect.
pub fn summary(pieces: [[u8]]) -> Text {
  var hash = sha256.Sha256.new()
  for piece in pieces { hash.add(piece) }
  "the new file has {hash.size().with_noun("byte", "bytes")}, SHA-256 {codec.hex(hash.digest())}"
}
