// The handpatch command: its arguments, files and messages.
import cli
import codec
import io
import sha256
import ./patch_file
import ./script { Refusal, Script }
import ./script_writer

// Edits a binary patch as a script of copy and insert operations.
type Command =
  | show(patch: cli.File, Check)   // print a patch as a script
  | build(patch: cli.File, Build)  // build the new file from a patch and the old file

data Check {
  old_file: cli.File?,  // check the patch by building the new file from this one
}

data Build {
  old_file: cli.File,  // the file that the patch copies from
  out: cli.File,       // where to save the new file
}

Command is cli.Cli
Check is cli.Cli { old_file as "--old FILE" }
Build is cli.Cli { old_file as "--old FILE", out as "--out FILE" }

type OutputIsInput {}

fn main() -> u8 {
  command = cli.read<Command>("handpatch") catch e { return cli.report(e) }
  run(command) catch e {
    return match e {
      Refusal(refusal) => report(1, refusal.message())
      patch_file.Unreadable(reason) => report(1, reason.message)
      OutputIsInput(_) => report(2, "--out would overwrite an input")
      io.Error(error) => report(2, "{error}")
    }
  }

  0
}

fn run(command: Command) {
  match command {
    :show(patch, options) => show(patch.path(), options.old_file?.path())
    :build(patch, options) => build(patch.path(), options.old_file.path(), options.out.path())
  }
}

// The script is printed even if the check fails, so that the line that it names can be looked up.
fn show(patch: Path, old_path: Path?) {
  shown = Script.of(patch_file.decode(io.read(patch)))
  io.with_stdout(add => add(script_writer.write(shown.operations)))
  if old_path is some(path) { say(summary(shown.build(io.read(path)))) }
}

fn build(patch: Path, old_path: Path, out: Path) {
  if io.is_same_file(out, patch) or io.is_same_file(out, old_path) { fail OutputIsInput {} }

  shown = Script.of(patch_file.decode(io.read(patch)))
  old_file = io.read(old_path)
  pieces = shown.build(old_file)
  io.save_or_print(out, add => for piece in pieces { add(piece) })
  say(summary(pieces))
}

// Describes the new file, so that the user can compare it with the one that they expect.
fn summary(pieces: [[u8]]) -> Text {
  var hash = sha256.Sha256.new()
  for piece in pieces { hash.add(piece) }
  "the new file has {hash.size().with_noun("byte", "bytes")}, SHA-256 {codec.hex(hash.digest())}"
}

// Messages go to standard error, so that standard output has only a script.
fn say(message: Str) { io.print_error("handpatch: {message}") }

fn report(exit_code: u8, message: Str) -> u8 {
  say(message)
  exit_code
}
