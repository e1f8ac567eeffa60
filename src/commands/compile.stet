// `compile` turns a script into a patch.
part of main

// Reads standard input if there's no source.
fn compile(source: Path?, old_path: Path?, out: Path) {
  spec source_path = source else stdin_path()

  // Nothing is read until the inputs have been found not to be one pipe.
  claim before io.read(_) { can_read_both(source_path, old_path) }
  claim before io.reader_or_stdin(_) { can_read_both(source_path, old_path) }

  // What's judged is all of the source, against the file that --old names.
  claim before accept(text, old_file) {
    io.reader_or_stdin(source) returned _
      and last io.Reader.read_all returned typed
      and text == typed
      and is_read_from(old_path, old_file)
  }

  claim io.reader_or_stdin.calls.size <= 1
  claim never uses Stdin except [io.reader_or_stdin, io.Reader.read_all]

  // Only an accepted script's patch is saved, and never over an input.
  claim before PatchOutput.save_and_print(output, saved) {
    is_checked_output(output, out, source_path, old_path)
      and last accept returned accepted
      and saved == accepted
  }

  // It's saved once, and nothing else is written or printed.
  claim after accept returned _ { PatchOutput.save_and_print called }
  claim PatchOutput.save_and_print.calls.size <= 1
  claim if succeeds { PatchOutput.save_and_print returned _ }
  claim never uses Stdout except [PatchOutput.save_and_print]
  claim never uses files except [
    io.stat,
    io.is_same_file,
    io.read,
    io.reader_or_stdin,
    io.Reader.read_all,
    PatchOutput.save_and_print,
  ]

  input = source else stdin_path()
  refuse_same_pipe(input, old_path)
  output = PatchOutput(out, input, old_path)
  old_file = read_old_file(old_path)
  text = io.reader_or_stdin(source).read_all()
  accepted = accept(text, old_file)
  output.save_and_print(accepted)
  say(outcome(accepted, old_file))
}
