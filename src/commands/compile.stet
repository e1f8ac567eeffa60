// `compile` turns a script into a patch.
part of main

// Reads standard input if there's no source.
fn compile(source: Path?, old_path: Path?, out: Path) {
  spec source_path = source else stdin_path()

  // Nothing is read until the inputs have been found not to be one pipe.
  claim before io.read(_) { can_read_both(source_path, old_path) }
  claim before io.reader_or_stdin(_) { can_read_both(source_path, old_path) }

  // What's judged is all of the source, against the file that --old names.
  claim before accept(text, old_file) {
    io.reader_or_stdin(source) returned _
      and last io.Reader.read_all returned typed
      and text == typed
      and is_read_from(old_path, old_file)
  }

  claim io.reader_or_stdin.calls.size <= 1
  claim never uses Stdin except [io.reader_or_stdin, io.Reader.read_all]

  // Only an accepted script's patch is saved, and never over an input.
  claim before io.save(path, bytes, is_durable) {
    path == out
      and is_durable
      and last accept returned accepted
      and bytes == patch_file.file_bytes(accepted.patch)
      and is_apart(source_path, out)
      and is_apart(old_path, out)
  }

  claim after accept returned _ { io.save called }
  claim if succeeds { io.save returned _ }
  claim never uses files except [
    io.stat,
    io.is_same_file,
    io.read,
    io.reader_or_stdin,
    io.Reader.read_all,
    io.save,
  ]

  // The script that's printed is that of the patch that was saved.
  claim before print_script(shown) {
    last io.save(_, bytes, _) returned _ and bytes == patch_file.file_bytes(shown.patch)
  }

  // It's printed just when that can't add it to the patch.
  claim before print_script(_) { is_apart(stdout_path(), out) }
  claim if succeeds {
    (print_script.calls.size == 1 and print_script never failed)
      or io.is_same_file(stdout_path(), out) returned true
  }

  claim never uses Stdout except [print_script]

  input = source else stdin_path()
  refuse_same_pipe(input, old_path)
  refuse_to_overwrite(input, out)
  refuse_to_overwrite(old_path, out)
  is_out_stdout = io.is_same_file(stdout_path(), out)
  old_file = read_old_file(old_path)
  text = io.reader_or_stdin(source).read_all()
  accepted = accept(text, old_file)
  io.save(out, patch_file.encode(accepted.patch))
  if not is_out_stdout { print_script(accepted) }
  say(outcome(accepted, old_file))
}
