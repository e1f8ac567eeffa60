// The handpatch command: its arguments and its exit codes. Each subcommand is in commands/.
must only panic explicitly

import cli
import file_changes
import io
import system
import user
import ./acceptance { Blank, accept }
import ./editor { Draft }
import ./file_guards {
  OutputIsInput, SamePipe, can_read_both, is_apart, refuse_same_pipe, refuse_to_overwrite,
  stdin_path,
}
import ./grammar
import ./layout
import ./patch { Patch }
import ./patch_file
import ./patch_maker
import ./patch_output { PatchOutput, is_checked_output }
import ./reports { outcome, print_script, say, summary }
import ./script { Refusal, Script }
import ./script_writer

part commands/diff, commands/show, commands/edit, commands/compile, commands/build

// Makes a binary patch, and edits it as a script of copy and insert operations.
type Command =
  | diff(new: cli.File, Diff)  // make a patch from the old file and the new one
  | show(patch: cli.File, Check)  // print a patch as a script
  | edit(patch: cli.File, Check)  // edit a patch in the editor that VISUAL or EDITOR names
  | compile(script: cli.FileOrDash, Compile)  // turn a script into a patch
  | build(patch: cli.File, Build)  // build the new file from a patch and the old file

data Diff {
  old_file: cli.File,  // the file that the patch copies from, and is tied to
  out: cli.File,       // where to save the patch
}

data Check {
  old_file: cli.File?,  // check the patch by building the new file from this one
}

data Compile {
  old_file: cli.File?,  // check the patch by building the new file from this one
  out: cli.File,        // where to save the patch
}

data Build {
  old_file: cli.File,  // the file that the patch copies from
  out: cli.File,       // where to save the new file
}

Command is cli.Cli
Diff is cli.Cli { old_file as "--old FILE", out as "--out FILE" }
Check is cli.Cli { old_file as "--old FILE" }
Compile is cli.Cli { old_file as "--old FILE", out as "--out FILE" }
Build is cli.Cli { old_file as "--old FILE", out as "--out FILE" }

// A new command has to say here that it uses files or runs the editor, and needs its own claims.
claim never uses files except [diff, show, edit_patch, compile, build]
claim never uses programs except [edit_patch]

fn main() -> u8 {
  claim before run(command) { last cli.read<Command> returned parsed and command == parsed }
  claim run called or cli.read<Command> failed _

  // A command exits with 0 just when it worked, and every refusal is told with its line's number.
  claim if run called { (result == 0) == (run returned _) }
  claim after accept failed Refusal(refusal) { say(refusal.message()) called }
  claim after Script.build failed refusal { say(refusal.message()) called }
  claim after Script.check_recorded_size failed refusal { say(refusal.message()) called }

  command = cli.read<Command>("handpatch") catch e { return cli.report(e) }
  run(command) catch e {
    return match e {
      Refusal(refusal) => report(1, refusal.message())
      patch_file.Unreadable(reason) => report(1, reason.message)
      editor.NoEdit(reason) => report(if reason is :no_editor { 2 } else { 1 }, reason.message())
      Blank(_) => report(1, "the script is blank. For an empty patch, write just a comment")
      OutputIsInput(_) => report(2, "--out would overwrite an input")
      SamePipe(_) => report(2, "both inputs are the same pipe, which can be read only once")
      io.Error(error) => report(2, "{error}")
    }
  }

  0
}

fn report(exit_code: u8, message: Str) -> u8 {
  say(message)
  exit_code
}

fn run(command: Command) {
  // Each command gets the files that its operand, --old and --out name.
  claim before diff(new_path, old_path, out) {
    command is :diff(file, options)
      and new_path == file.path()
      and old_path == options.old_file.path()
      and out == options.out.path()
  }

  claim before show(patch_path, old_path) {
    command is :show(file, options)
      and patch_path == file.path()
      and old_path == options.old_file?.path()
  }

  claim before edit_patch(patch_path, old_path) {
    command is :edit(file, options)
      and patch_path == file.path()
      and old_path == options.old_file?.path()
  }

  claim before compile(source, old_path, out) {
    command is :compile(file, options)
      and source == file.path()
      and old_path == options.old_file?.path()
      and out == options.out.path()
  }

  claim before build(patch_path, old_path, out) {
    command is :build(file, options)
      and patch_path == file.path()
      and old_path == options.old_file.path()
      and out == options.out.path()
  }

  claim if succeeds {
    diff returned _
      or show returned _
      or edit_patch returned _
      or compile returned _
      or build returned _
  }

  match command {
    :diff(file, options) => diff(file.path(), options.old_file.path(), options.out.path())
    :show(file, options) => show(file.path(), options.old_file?.path())
    :edit(file, options) => edit_patch(file.path(), options.old_file?.path())
    :compile(source, options) =>
      compile(source.path(), options.old_file?.path(), options.out.path())
    :build(file, options) => build(file.path(), options.old_file.path(), options.out.path())
  }
}

fn read_old_file(old_path: Path?) -> List<u8>? { io.read(try old_path) }

// Whether `contents` is what a read of that file returned, and is none just when no file is named.
spec fn is_read_from(path: Path?, contents: List<u8>?) -> Bool {
  if path is some(named) {
    any io.read(from, _) returned bytes { from == named and contents == some(bytes) }
  } else {
    contents is none
  }
}

// Whether the script has what was read from that patch, on the lines that `show` prints.
spec fn is_script_of(patch_path: Path, shown: Script) -> Bool {
  (any io.read(from, _) returned file {
    from == patch_path and file == patch_file.file_bytes(shown.patch)
  }) and shown.line_numbers == layout.first_lines(shown.patch)
}
