// The handpatch command: its arguments, files and messages.
must only panic explicitly

import cli
import file_changes
import io
import system
import user
import ./acceptance { Blank, accept }
import ./editor { Draft }
import ./file_guards {
  OutputIsInput, SamePipe, can_read_both, is_apart, refuse_same_pipe, refuse_to_overwrite,
  stdin_path, stdout_path,
}
import ./grammar
import ./layout
import ./patch
import ./patch_file
import ./patch_maker
import ./reports { outcome, print_script, say, summary }
import ./script { Refusal, Script }
import ./script_writer

// Makes a binary patch, and edits it as a script of copy and insert operations.
type Command =
  | diff(new: cli.File, Diff)  // make a patch from the old file and the new one
  | show(patch: cli.File, Check)  // print a patch as a script
  | edit(patch: cli.File, Check)  // edit a patch in the editor that VISUAL or EDITOR names
  | compile(script: cli.FileOrDash, Compile)  // turn a script into a patch
  | build(patch: cli.File, Build)  // build the new file from a patch and the old file

data Diff {
  old_file: cli.File,  // the file that the patch copies from, and is tied to
  out: cli.File,       // where to save the patch
}

data Check {
  old_file: cli.File?,  // check the patch by building the new file from this one
}

data Compile {
  old_file: cli.File?,  // check the patch by building the new file from this one
  out: cli.File,        // where to save the patch
}

data Build {
  old_file: cli.File,  // the file that the patch copies from
  out: cli.File,       // where to save the new file
}

Command is cli.Cli
Diff is cli.Cli { old_file as "--old FILE", out as "--out FILE" }
Check is cli.Cli { old_file as "--old FILE" }
Compile is cli.Cli { old_file as "--old FILE", out as "--out FILE" }
Build is cli.Cli { old_file as "--old FILE", out as "--out FILE" }

// An editor that returns at once looks just like one that was closed with no change.
const no_change_warning =
  "nothing was changed. An editor that's still open has to be told to wait, as with `code --wait`"

// A new command has to say here that it writes files or runs the editor, and needs its own claims.
claim never uses files except [files.read, diff, edit_patch, compile, build]
claim never uses programs except [edit_patch]

fn main() -> u8 {
  claim before run(command) { last cli.read<Command> returned parsed and command == parsed }
  claim run called or cli.read<Command> failed _

  // A command exits with 0 just when it worked, and every refusal is told with its line's number.
  claim if run called { (result == 0) == (run returned _) }
  claim after accept failed Refusal(refusal) { say(refusal.message()) called }
  claim after Script.build failed refusal { say(refusal.message()) called }
  claim after Script.check_recorded_size failed refusal { say(refusal.message()) called }

  command = cli.read<Command>("handpatch") catch e { return cli.report(e) }
  run(command) catch e {
    return match e {
      Refusal(refusal) => report(1, refusal.message())
      patch_file.Unreadable(reason) => report(1, reason.message)
      editor.NoEdit(reason) => report(if reason is :no_editor { 2 } else { 1 }, reason.message())
      Blank(_) => report(1, "the script is blank. For an empty patch, write just a comment")
      OutputIsInput(_) => report(2, "--out would overwrite an input")
      SamePipe(_) => report(2, "both inputs are the same pipe, which can be read only once")
      io.Error(error) => report(2, "{error}")
    }
  }

  0
}

fn run(command: Command) {
  // Each command gets the files that its operand, --old and --out name.
  claim before diff(new_path, old_path, out) {
    command is :diff(file, options)
      and new_path == file.path()
      and old_path == options.old_file.path()
      and out == options.out.path()
  }

  claim before show(patch_path, old_path) {
    command is :show(file, options)
      and patch_path == file.path()
      and old_path == options.old_file?.path()
  }

  claim before edit_patch(patch_path, old_path) {
    command is :edit(file, options)
      and patch_path == file.path()
      and old_path == options.old_file?.path()
  }

  claim before compile(source, old_path, out) {
    command is :compile(file, options)
      and source == file.path()
      and old_path == options.old_file?.path()
      and out == options.out.path()
  }

  claim before build(patch_path, old_path, out) {
    command is :build(file, options)
      and patch_path == file.path()
      and old_path == options.old_file.path()
      and out == options.out.path()
  }

  // No command starts with two inputs of which reading one would use up the other.
  claim before diff(new_path, old_path, _) { can_read_both(new_path, old_path) }
  claim before show(patch_path, old_path) { can_read_both(patch_path, old_path) }
  claim before edit_patch(patch_path, old_path) { can_read_both(patch_path, old_path) }
  claim before compile(source, old_path, _) { can_read_both(source else stdin_path(), old_path) }
  claim before build(patch_path, old_path, _) { can_read_both(patch_path, old_path) }

  claim if succeeds {
    diff returned _
      or show returned _
      or edit_patch returned _
      or compile returned _
      or build returned _
  }

  (input, old_path) = command.inputs()
  refuse_same_pipe(input, old_path)
  match command {
    :diff(file, options) => diff(file.path(), options.old_file.path(), options.out.path())
    :show(file, options) => show(file.path(), options.old_file?.path())
    :edit(file, options) => edit_patch(file.path(), options.old_file?.path())
    :compile(source, options) =>
      compile(source.path(), options.old_file?.path(), options.out.path())
    :build(file, options) => build(file.path(), options.old_file.path(), options.out.path())
  }
}

// Returns the files that the operand and --old name.
fn Command.inputs(self) -> (Path, Path?) {
  match self {
    :diff(file, options) => (file.path(), options.old_file.path())
    :show(file, options) | :edit(file, options) => (file.path(), options.old_file?.path())
    :compile(source, options) => (source.path() else stdin_path(), options.old_file?.path())
    :build(file, options) => (file.path(), options.old_file.path())
  }
}

fn diff(new_path: Path, old_path: Path, out: Path) {
  // What's saved is the patch that was made from those two files, and it never replaces either.
  claim before patch_maker.make(old_file, new_file) {
    is_read_from(old_path, copy old_file) and is_read_from(new_path, copy new_file)
  }

  claim before io.save(path, bytes, is_durable) {
    path == out
      and is_durable
      and last patch_maker.make returned made
      and bytes == patch_file.file_bytes(made)
      and is_apart(new_path, out)
      and is_apart(old_path, out)
  }

  claim after patch_maker.make returned _ { io.save called }
  claim if succeeds { io.save returned _ }
  claim never uses files except [files.read, io.save]

  // The saved patch's script is printed, just when that can't add it to the patch.
  claim before print_script(shown) {
    last io.save(_, bytes, _) returned _
      and bytes == patch_file.file_bytes(shown.patch)
      and is_apart(stdout_path(), out)
  }

  claim if succeeds {
    (print_script.calls.size == 1 and print_script never failed)
      or io.is_same_file(stdout_path(), out) returned true
  }

  claim never uses Stdout except [print_script]

  refuse_to_overwrite(new_path, out)
  refuse_to_overwrite(old_path, out)
  is_out_stdout = io.is_same_file(stdout_path(), out)
  old_file = io.read(old_path)
  made = Script.of(patch_maker.make(old_file, io.read(new_path)))
  io.save(out, patch_file.encode(made.patch))
  if not is_out_stdout { print_script(made) }
  say(summary(made.build(old_file)))
}

// The script is printed even if the check fails, so that the line that it names can be looked up.
fn show(patch_path: Path, old_path: Path?) {
  claim before print_script(shown) { is_script_of(patch_path, shown) }
  claim before Script.build(shown, old_file) {
    is_script_of(patch_path, shown) and is_read_from(old_path, copy old_file)
  }

  claim before Script.check_recorded_size(shown) { is_script_of(patch_path, shown) }
  claim if succeeds { print_script.calls.size == 1 and print_script never failed }
  claim if succeeds and old_path is not none { Script.build returned _ }
  claim if succeeds and old_path is none { Script.check_recorded_size returned _ }
  claim never uses Stdout except [print_script]
  claim never uses files except [files.read]

  shown = Script.of(patch_file.decode(io.read(patch_path)))
  print_script(shown)
  match old_path {
    some(path) => say(summary(shown.build(io.read(path))))
    none => shown.check_recorded_size()
  }
}

fn edit_patch(patch_path: Path, old_path: Path?) {
  // The editor is first given this patch's script, and after that only what it saved last.
  claim before user.any_editor(text, _, _) {
    if user.any_editor called {
      last user.any_editor returned :saved(typed) and text == typed
    } else {
      last file_changes.snapshot(patch_path) returned snapshot
        and last patch_file.decode(file) returned opened
        and snapshot.bytes == some(file)
        and text.bytes == script_writer.script_text(opened) + script_writer.help.bytes
    }
  }

  // What's judged is the text that the editor saved, against the file that --old names.
  claim before accept(text, old_file) {
    last user.any_editor returned :saved(typed)
      and text == typed.bytes
      and is_read_from(old_path, old_file)
  }

  // The patch is only ever replaced by what that text says, once it has been accepted, and only
  // if it's still as it was read.
  claim before file_changes.Snapshot.replace_if_unchanged(snapshot, path, bytes) {
    path == patch_path
      and last file_changes.snapshot(patch_path) returned read_before
      and snapshot == read_before
      and last user.any_editor returned :saved(typed)
      and last accept(text, _) returned accepted
      and text == typed.bytes
      and bytes == patch_file.file_bytes(accepted.patch)
  }

  // Whatever was typed, a patch that had operations is never replaced by one with none.
  claim before file_changes.Snapshot.replace_if_unchanged(snapshot, _, bytes) {
    last patch_file.decode(file) returned opened
      and snapshot.bytes == some(file)
      and last accept returned accepted
      and bytes == patch_file.file_bytes(accepted.patch)
      and (opened.operations.size == 0 or accepted.patch.operations.size > 0)
  }

  // Any other script that's accepted is saved.
  claim after accept returned accepted {
    file_changes.Snapshot.replace_if_unchanged called
      or (accepted.patch.operations.size == 0
        and fails editor.NoEdit(reason)
        and reason is :emptied)
  }

  claim not (accept returned _)
    or file_changes.Snapshot.replace_if_unchanged called
    or (last patch_file.decode returned opened and opened.operations.size > 0)

  claim file_changes.snapshot.calls.size <= 1
  claim if succeeds { file_changes.Snapshot.replace_if_unchanged returned _ }

  // Each refusal is reported here, or else passed on for main to report.
  claim after Script.build failed refusal {
    say(refusal.message()) called or fails Refusal(passed) and passed == refusal
  }

  claim after Script.check_recorded_size failed refusal { say(refusal.message()) called }

  // A refused or canceled edit doesn't touch the patch.
  claim if fails editor.NoEdit(_) { file_changes.Snapshot.replace_if_unchanged never called }

  // Whatever the editor saves is kept, unless it's blank or the patch is then saved. It's kept
  // before the question, where the user may press Ctrl-C, and stays until there's something newer.
  claim after user.any_editor returned :saved(typed) {
    grammar.is_blank(typed)
      or Draft.keep(_, typed) called
      or file_changes.Snapshot.replace_if_unchanged returned _
  }

  claim before wants_to_edit_again() {
    last user.any_editor returned :saved(typed)
      and last Draft.keep(_, kept) returned _
      and kept == typed
  }

  claim before Draft.discard(_) {
    file_changes.Snapshot.replace_if_unchanged returned _
      or last user.any_editor returned :saved(typed)
        and last editor.save_in_temp_folder(kept) returned _
        and kept == typed
  }

  // A change to the patch is always reported. That comes before the script is printed and the new
  // file is summed up, since a closed pipe or Ctrl-C may end the tool there.
  claim has_reported_any_change()
  claim before print_script(_) { has_reported_any_change() }
  claim before outcome(_, _) { has_reported_any_change() }

  // An edit that seems to have worked has either changed the patch, or warned that the editor may
  // not have waited.
  claim after file_changes.Snapshot.replace_if_unchanged(snapshot, _, bytes) returned _ {
    snapshot.bytes != some(bytes) or say(no_change_warning) called
  }

  // The script that's printed is that of the patch that was saved.
  claim before print_script(shown) {
    last file_changes.Snapshot.replace_if_unchanged(_, _, bytes) returned _
      and bytes == patch_file.file_bytes(shown.patch)
  }

  claim if succeeds { print_script.calls.size == 1 and print_script never failed }
  claim never uses Stdout except [print_script, Draft.keep, user.any_editor]
  claim never uses files except [
    files.read,
    file_changes.Snapshot.replace_if_unchanged,
    user.any_editor,
    Draft.keep,
    Draft.discard,
  ]

  old_file = read_old_file(old_path)
  snapshot = file_changes.snapshot(patch_path)
  original = snapshot.bytes else fail io.error(patch_path, :missing)
  opened = patch_file.decode(original)
  var text = script_writer.for_editor(opened), draft = Draft.new()
  loop {
    // A refused script is opened again just as it was typed, so that the line's number still holds.
    text = editor.open(text)
    accepted = accept(text, old_file) catch e {
      Refusal(refusal) = e else fail editor.NoEdit.emptied
      say(refusal.message())
      draft.keep(text)
      if wants_to_edit_again() { continue }
      fail editor.NoEdit.refused
    }

    if accepted.patch.operations.is_empty() and not opened.operations.is_empty() {
      // This gets a file of its own, so that it doesn't replace the work of a refused try.
      var emptied = Draft.new()
      emptied.keep(text)
      fail editor.NoEdit.emptied
    }

    edited = patch_file.encode(accepted.patch)

    // This fails if someone else has changed the patch since the editor opened. It's done even for
    // the same bytes, since an earlier run may have been stopped before they reached the disk.
    snapshot.replace_if_unchanged(patch_path, edited) catch e {
      draft.keep(text)
      fail e
    }

    say(if edited == original { no_change_warning } else { "the patch is saved" })
    draft.discard()
    print_script(accepted)
    say(outcome(accepted, old_file))
    return
  }
}

// The end of the input means no, so that a run with nobody at the keyboard stops.
fn wants_to_edit_again() -> Bool {
  loop {
    say("edit it again? [Y/n]")
    answer = io.read_stdin_line(system.no_limit) else return false
    match answer.trim().utf8_lossy().lower_ascii() {
      "" | "y" | "yes" => return true
      "n" | "no" => return false
      else => {}
    }
  }
}

// Reads standard input if there's no source.
fn compile(source: Path?, old_path: Path?, out: Path) {
  // What's judged is all of the source, against the file that --old names.
  claim before accept(text, old_file) {
    io.reader_or_stdin(source) returned _
      and last io.Reader.read_all returned typed
      and text == typed
      and is_read_from(old_path, old_file)
  }

  claim io.reader_or_stdin.calls.size <= 1
  claim never uses Stdin except [io.reader_or_stdin, io.Reader.read_all]

  // Only an accepted script's patch is saved, and never over an input.
  claim before io.save(path, bytes, is_durable) {
    path == out
      and is_durable
      and last accept returned accepted
      and bytes == patch_file.file_bytes(accepted.patch)
      and is_apart(source else stdin_path(), out)
      and is_apart(old_path, out)
  }

  claim after accept returned _ { io.save called }
  claim if succeeds { io.save returned _ }
  claim never uses files except [
    io.is_same_file,
    io.read,
    io.reader_or_stdin,
    io.Reader.read_all,
    io.save,
  ]

  // The script that's printed is that of the patch that was saved.
  claim before print_script(shown) {
    last io.save(_, bytes, _) returned _ and bytes == patch_file.file_bytes(shown.patch)
  }

  // It's printed just when that can't add it to the patch.
  claim before print_script(_) { is_apart(stdout_path(), out) }
  claim if succeeds {
    (print_script.calls.size == 1 and print_script never failed)
      or io.is_same_file(stdout_path(), out) returned true
  }

  claim never uses Stdout except [print_script]

  refuse_to_overwrite(source else stdin_path(), out)
  refuse_to_overwrite(old_path, out)
  is_out_stdout = io.is_same_file(stdout_path(), out)
  old_file = read_old_file(old_path)
  text = io.reader_or_stdin(source).read_all()
  accepted = accept(text, old_file)
  io.save(out, patch_file.encode(accepted.patch))
  if not is_out_stdout { print_script(accepted) }
  say(outcome(accepted, old_file))
}

fn build(patch_path: Path, old_path: Path, out: Path) {
  // What's saved is what that patch gives for that old file, and it never replaces either of them.
  claim before save_pieces(path, pieces) {
    path == out
      and is_apart(patch_path, out)
      and is_apart(old_path, out)
      and last Script.build(shown, old_file) returned _
      and is_script_of(patch_path, shown)
      and is_read_from(old_path, copy old_file)
      and pieces == shown.patch.build(old_file)
  }

  // Nothing is saved from an old file with another size or SHA-256 than the patch records.
  claim before save_pieces(_, _) {
    last Script.build(shown, old_file) returned _
      and not patch.is_tied_to_another(shown.patch, old_file)
  }

  claim after Script.build returned _ { save_pieces called }
  claim if succeeds { save_pieces returned _ }
  claim never uses files except [files.read, save_pieces]

  refuse_to_overwrite(patch_path, out)
  refuse_to_overwrite(old_path, out)
  shown = Script.of(patch_file.decode(io.read(patch_path)))
  old_file = io.read(old_path)
  pieces = shown.build(old_file)
  save_pieces(out, pieces)
  say(summary(pieces))
}

fn save_pieces(out: Path, pieces: [[u8]]) {
  claim before io.save_or_print(path, _) { path == some(out) }
  claim before add_pieces(added, _) { added == pieces }
  claim if succeeds { add_pieces.calls.size == 1 and add_pieces never failed }
  claim if succeeds { io.save_or_print returned _ }
  claim io.save_or_print.calls.size <= 1
  claim never uses files except [io.save_or_print]

  io.save_or_print(out, add => add_pieces(pieces, add))
}

fn add_pieces(pieces: [[u8]], add: fn([u8]) fails io.Error) {
  // Each piece is added once, and in order.
  claim before add_piece(piece, _) { pieces.get(add_piece.calls.size) == some(piece) } except [add]
  claim if succeeds {
    add_piece.calls.size == pieces.size and add_piece never failed
  } except [add]

  for piece in pieces { add_piece(piece, add) }
}

// A claim can name this function's calls, but not those of `add` itself.
fn add_piece(piece: [u8], add: fn([u8]) fails io.Error) { add(piece) }

fn read_old_file(old_path: Path?) -> List<u8>? { io.read(try old_path) }

// Whether `contents` is what a read of that file returned, and is none just when no file is named.
spec fn is_read_from(path: Path?, contents: List<u8>?) -> Bool {
  if path is some(named) {
    any io.read(from, _) returned bytes { from == named and contents == some(bytes) }
  } else {
    contents is none
  }
}

// Whether the script has what was read from that patch, on the lines that `show` prints.
spec fn is_script_of(patch_path: Path, shown: Script) -> Bool {
  (any io.read(from, _) returned file {
    from == patch_path and file == patch_file.file_bytes(shown.patch)
  }) and shown.line_numbers == layout.first_lines(shown.patch)
}

spec fn has_reported_any_change() -> Bool {
  after file_changes.Snapshot.replace_if_unchanged(snapshot, _, bytes) returned _ {
    snapshot.bytes == some(bytes) or say("the patch is saved") called
  }
}

fn report(exit_code: u8, message: Str) -> u8 {
  say(message)
  exit_code
}
