import io

// Messages go to standard error, so that standard output has only a script.
pub fn say(message: Str) {
  claim io.print_error("handpatch: {message}") called

  io.print_error("handpatch: {message}")
}
