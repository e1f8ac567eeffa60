// `diff` makes a patch from the old file and the new one.
part of main

fn diff(new_path: Path, old_path: Path, out: Path) {
  // Nothing is read until the inputs have been found not to be one pipe.
  claim before io.read(_) { can_read_both(new_path, old_path) }

  // What's saved is the patch that was made from those two files, and it never replaces either.
  claim before patch_maker.make(old_file, new_file) {
    is_read_from(old_path, copy old_file) and is_read_from(new_path, copy new_file)
  }

  claim before io.save(path, bytes, is_durable) {
    path == out
      and is_durable
      and last patch_maker.make returned made
      and bytes == patch_file.file_bytes(made)
      and is_apart(new_path, out)
      and is_apart(old_path, out)
  }

  claim after patch_maker.make returned _ { io.save called }
  claim if succeeds { io.save returned _ }
  claim never uses files except [io.stat, io.is_same_file, io.read, io.save]

  // The saved patch's script is printed, just when that can't add it to the patch.
  claim before print_script(shown) {
    last io.save(_, bytes, _) returned _
      and bytes == patch_file.file_bytes(shown.patch)
      and is_apart(stdout_path(), out)
  }

  claim if succeeds {
    (print_script.calls.size == 1 and print_script never failed)
      or io.is_same_file(stdout_path(), out) returned true
  }

  claim never uses Stdout except [print_script]

  refuse_same_pipe(new_path, old_path)
  refuse_to_overwrite(new_path, out)
  refuse_to_overwrite(old_path, out)
  is_out_stdout = io.is_same_file(stdout_path(), out)
  old_file = io.read(old_path)
  made = Script.of(patch_maker.make(old_file, io.read(new_path)))
  io.save(out, patch_file.encode(made.patch))
  if not is_out_stdout { print_script(made) }
  say(summary(made.build(old_file)))
}
