// `diff` makes a patch from the old file and the new one.
part of main

fn diff(new_path: Path, old_path: Path, out: Path) {
  // Nothing is read until the inputs have been found not to be one pipe.
  claim before io.read(_) { can_read_both(new_path, old_path) }

  // What's saved is the patch that was made from those two files, and it never replaces either.
  claim before patch_maker.make(old_file, new_file) {
    is_read_from(old_path, copy old_file) and is_read_from(new_path, copy new_file)
  }

  claim before PatchOutput.save_and_print(output, saved) {
    is_checked_output(output, out, new_path, old_path)
      and last patch_maker.make returned made
      and saved.patch == made
  }

  // It's saved once, and nothing else is written or printed.
  claim after patch_maker.make returned _ { PatchOutput.save_and_print called }
  claim PatchOutput.save_and_print.calls.size <= 1
  claim if succeeds { PatchOutput.save_and_print returned _ }
  claim never uses Stdout except [PatchOutput.save_and_print]
  claim never uses files except [io.stat, io.is_same_file, io.read, PatchOutput.save_and_print]

  refuse_same_pipe(new_path, old_path)
  output = PatchOutput(out, new_path, old_path)
  old_file = io.read(old_path)
  made = Script.of(patch_maker.make(old_file, io.read(new_path)))
  output.save_and_print(made)
  say(summary(made.build(old_file)))
}
