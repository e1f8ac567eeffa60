// Refuses files that a command can't safely use together, before it reads or writes any of them.
import io

pub type OutputIsInput {}
pub type SamePipe {}

pub fn refuse_to_overwrite(out: Path, input: Path, old_path: Path?) {
  if io.is_same_file(input, out) { fail OutputIsInput {} }
  if old_path is some(path) and io.is_same_file(path, out) { fail OutputIsInput {} }
}

// This opens neither, since opening a named pipe waits for a writer.
pub fn refuse_same_pipe(input: Path, old_path: Path?) {
  path = old_path else return
  if io.stat(input)?.kind == some(:pipe) and io.is_same_file(input, path) { fail SamePipe {} }
}

// These lead to the files that the standard streams are redirected from and to.
pub fn stdin_path() -> Path { "/dev/stdin" }
pub fn stdout_path() -> Path { "/dev/stdout" }

// Whether `out` was found not to be this input, under any name.
pub spec fn is_apart(input: Path?, out: Path) -> Bool {
  if input is some(path) { io.is_same_file(path, out) returned false }
}

// Whether the two were found to be different files, or not to be a pipe.
pub spec fn can_read_both(input: Path, old_path: Path?) -> Bool {
  if old_path is some(path) {
    io.is_same_file(input, path) returned false
      or any io.stat(named) returned found { named == input and found?.kind != some(:pipe) }
  }
}
