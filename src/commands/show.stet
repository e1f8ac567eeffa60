// `show` prints a patch as a script.
part of main

// The script is printed even if the check fails, so that the line that it names can be looked up.
fn show(patch_path: Path, old_path: Path?) {
  // Nothing is read until the inputs have been found not to be one pipe.
  claim before io.read(_) { can_read_both(patch_path, old_path) }

  // What's printed and checked is that patch's script.
  claim before print_script(shown) { is_script_of(patch_path, shown) }
  claim before Script.build(shown, old_file) {
    is_script_of(patch_path, shown) and is_read_from(old_path, copy old_file)
  }

  claim before Script.check_recorded_size(shown) { is_script_of(patch_path, shown) }
  claim if succeeds { print_script.calls.size == 1 and print_script never failed }
  claim if succeeds and old_path is not none { Script.build returned _ }
  claim if succeeds and old_path is none { Script.check_recorded_size returned _ }
  claim never uses Stdout except [print_script]
  claim never uses files except [io.stat, io.is_same_file, io.read]

  refuse_same_pipe(patch_path, old_path)
  shown = Script.of(patch_file.decode(io.read(patch_path)))
  print_script(shown)
  match old_path {
    some(path) => say(summary(shown.build(io.read(path))))
    none => shown.check_recorded_size()
  }
}
