// The file that --out names for `diff` and `compile`, which save a patch and then print its script.
import io
import ./file_guards { is_apart, refuse_to_overwrite, stdout_path }
import ./patch_file
import ./reports { print_script }
import ./script { Script }

// `is_stdout` is found out before the save, since that puts another file under the same name.
pub type PatchOutput { pub readonly path: Path, pub readonly is_stdout: Bool }

// Fails if `out` is one of the command's inputs.
pub fn PatchOutput.new(out: Path, input: Path, old_path: Path?) -> PatchOutput {
  refuse_to_overwrite(out, input, old_path)
  PatchOutput { path: out, is_stdout: io.is_same_file(stdout_path(), out) }
}

pub fn PatchOutput.save_and_print(self, script: Script) {
  claim before io.save(path, bytes, is_durable) {
    path == @path and is_durable and bytes == patch_file.file_bytes(script.patch)
  }

  claim io.save called
  claim if succeeds { io.save returned _ }
  claim never uses files except [io.save]

  // The saved patch's script is printed, just when that can't add it to the patch.
  claim before print_script(shown) {
    last io.save returned _ and shown == script and not @is_stdout
  }

  claim if succeeds {
    @is_stdout or (print_script.calls.size == 1 and print_script never failed)
  }

  claim never uses Stdout except [print_script]

  io.save(@path, patch_file.encode(script.patch))
  if not @is_stdout { print_script(script) }
}

// Whether the output is `out`, which was found to be neither input, and was compared with standard
// output.
pub spec fn is_checked_output(
  output: PatchOutput,
  out: Path,
  input: Path,
  old_path: Path?,
) -> Bool {
  output.path == out
    and is_apart(input, out)
    and is_apart(old_path, out)
    and io.is_same_file(stdout_path(), out) returned output.is_stdout
}
