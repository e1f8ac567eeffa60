// `edit` opens a patch's script in the editor, and saves what comes back.
part of main

// An editor that returns at once looks just like one that was closed with no change.
const no_change_warning =
  "nothing was changed. An editor that's still open has to be told to wait, as with `code --wait`"

// A script that may be saved, with the text that it was read from, in case that has to be kept.
data Edit { text: Text, script: Script }

// What becomes of a script that the editor has saved.
type Verdict =
  | accepted(Script)
  | refused(Refusal)
  | emptied(is_blank: Bool)  // it's blank, or would take all of the patch's operations away

fn edit_patch(patch_path: Path, old_path: Path?) {
  // Nothing is read until the inputs have been found not to be one pipe.
  claim before io.read(_) { can_read_both(patch_path, old_path) }
  claim before file_changes.snapshot(_) { can_read_both(patch_path, old_path) }

  // The user edits that patch, against the file that --old names.
  claim file_changes.snapshot.calls.size <= 1 and edit_until_accepted.calls.size <= 1
  claim before edit_until_accepted(opened, old_file, _) {
    was_opened(patch_path, opened) and is_read_from(old_path, old_file)
  }

  // Their edit is saved over the patch as it was read, and then its script is printed.
  claim after edit_until_accepted returned _ { save_edit called }
  claim before save_edit(edited, path, snapshot, _) {
    path == patch_path
      and last file_changes.snapshot(patch_path) returned read_before
      and snapshot == read_before
      and last edit_until_accepted returned accepted
      and edited == accepted
  }

  // A closed pipe or Ctrl-C may end the tool at either report, so both come after the save's own.
  claim before print_script(shown) {
    last save_edit(edited, _, _, _) returned _ and shown == edited.script
  }

  claim before outcome(_, _) { save_edit returned _ }
  claim if succeeds { print_script.calls.size == 1 and print_script never failed }

  // A refused or canceled edit doesn't touch the patch, and no edit takes all its operations away.
  claim if fails editor.NoEdit(_) { file_changes.Snapshot.replace_if_unchanged never called }
  claim before file_changes.Snapshot.replace_if_unchanged(snapshot, _, bytes) {
    last patch_file.decode(file) returned opened
      and snapshot.bytes == some(file)
      and last accept returned accepted
      and bytes == patch_file.file_bytes(accepted.patch)
      and (opened.operations.size == 0 or accepted.patch.operations.size > 0)
  }

  claim never uses Stdout except [edit_until_accepted, save_edit, print_script]
  claim never uses files except [
    io.stat,
    io.is_same_file,
    io.read,
    file_changes.snapshot,
    edit_until_accepted,
    save_edit,
  ]

  refuse_same_pipe(patch_path, old_path)
  old_file = read_old_file(old_path)
  snapshot = file_changes.snapshot(patch_path)
  opened = patch_file.decode(snapshot.bytes else fail io.error(patch_path, :missing))
  var draft = Draft.new()
  edited = edit_until_accepted(opened, old_file, edit draft)
  save_edit(edited, patch_path, snapshot, edit draft)
  print_script(edited.script)
  say(outcome(edited.script, old_file))
}

// Fails with `NoEdit` if the user cancels, or gives up after a refusal.
fn edit_until_accepted(opened: Patch, old_file: List<u8>?, edit draft: Draft) -> Edit {
  // The editor is first given this patch's script, and after that only what it saved last.
  claim before user.any_editor(text, _, _) {
    if user.any_editor called {
      was_typed(text)
    } else {
      text.bytes == script_writer.script_text(opened) + script_writer.help.bytes
    }
  }

  // What's judged is the text that the editor saved, and the result is what that text says.
  claim before accept(text, against) {
    last user.any_editor returned :saved(typed) and text == typed.bytes and against == old_file
  }

  claim if succeeds {
    was_typed(result.text)
      and last accept(text, _) returned accepted
      and text == result.text.bytes
      and result.script == accepted
  }

  // An accepted script is returned to be saved, but one that would empty the patch cancels.
  claim after accept returned accepted {
    if opened.operations.size > 0 and accepted.patch.operations.size == 0 {
      fails editor.NoEdit(reason) and reason is :emptied
    } else {
      succeeds and result.script == accepted
    }
  }

  // Whatever else the editor saves is kept, unless it's blank. It's kept before the question, where
  // the user may press Ctrl-C, and stays until there's something newer.
  claim before wants_to_edit_again() { is_latest_kept() }
  claim before user.any_editor(_, _, _) { user.any_editor never called or is_latest_kept() }
  claim succeeds or not is_latest_worth_keeping() or is_latest_kept()
  claim before Draft.discard(_) {
    last editor.save_in_temp_folder(kept) returned _ and was_typed(kept)
  }

  claim never uses Stdout except [user.any_editor, Draft.keep]
  claim never uses files except [user.any_editor, io.temp_folder, Draft.keep]

  var text = script_writer.for_editor(opened)
  loop {
    // A refused script is opened again just as it was typed, so that the line's number still holds.
    text = editor.open(text)
    match take judge(text, opened, old_file) {
      :accepted(script) => return Edit { text, script }
      :refused(refusal) => {
        say(refusal.message())
        draft.keep(text)
        if not wants_to_edit_again() { fail editor.NoEdit.refused }
      }
      :emptied(is_blank) => {
        // The work of a refused try is worth more than this, so it stays too.
        if not is_blank { draft.keep_beside_earlier(text) }
        fail editor.NoEdit.emptied
      }
    }
  }
}

fn judge(text: Str, opened: Patch, old_file: List<u8>?) -> Verdict {
  script = accept(text, old_file) catch e {
    return match e {
      Refusal(refusal) => :refused(refusal)
      Blank(_) => :emptied(is_blank: true)
    }
  }

  if script.patch.operations.is_empty() and not opened.operations.is_empty() {
    return :emptied(is_blank: false)
  }

  :accepted(script)
}

// The end of the input means no, so that a run with nobody at the keyboard stops.
fn wants_to_edit_again() -> Bool {
  loop {
    say("edit it again? [Y/n]")
    answer = io.read_stdin_line(system.no_limit) else return false
    match answer.trim().utf8_lossy().lower_ascii() {
      "" | "y" | "yes" => return true
      "n" | "no" => return false
      else => {}
    }
  }
}

// Fails if someone else has changed the patch since the snapshot was taken.
fn save_edit(edited: Edit, patch_path: Path, snapshot: file_changes.Snapshot, edit draft: Draft) {
  // The patch is replaced by what the script says, and only if it's still as it was read.
  claim file_changes.Snapshot.replace_if_unchanged called
  claim if succeeds { file_changes.Snapshot.replace_if_unchanged returned _ }
  claim before file_changes.Snapshot.replace_if_unchanged(replaced, path, bytes) {
    replaced == snapshot
      and path == patch_path
      and bytes == patch_file.file_bytes(edited.script.patch)
  }

  // If that fails, the script is kept. An earlier one stays until this one is saved or kept.
  claim file_changes.Snapshot.replace_if_unchanged returned _ or Draft.keep(_, edited.text) called
  claim before Draft.discard(_) {
    file_changes.Snapshot.replace_if_unchanged returned _
      or last editor.save_in_temp_folder(kept) returned _ and kept == edited.text
  }

  // The user is told that the patch has changed, or else warned that the editor may not have
  // waited.
  claim after file_changes.Snapshot.replace_if_unchanged(_, _, bytes) returned _ {
    if snapshot.bytes == some(bytes) {
      say(no_change_warning) called
    } else {
      say("the patch is saved") called
    }
  }

  claim never uses Stdout except [Draft.keep]
  claim never uses files except [
    file_changes.Snapshot.replace_if_unchanged,
    Draft.keep,
    Draft.discard,
  ]

  // This is done even for the same bytes, since an earlier run may have been stopped before they
  // reached the disk.
  file = patch_file.encode(edited.script.patch)
  snapshot.replace_if_unchanged(patch_path, file) catch e {
    draft.keep(edited.text)
    fail e
  }

  say(if snapshot.bytes == file { no_change_warning } else { "the patch is saved" })
  draft.discard()
}

// Whether this is the patch that was in the snapshot of that file.
spec fn was_opened(patch_path: Path, opened: Patch) -> Bool {
  last file_changes.snapshot(patch_path) returned snapshot
    and last patch_file.decode(file) returned decoded
    and snapshot.bytes == some(file)
    and opened == decoded
}

// Whether this is the text that the editor saved last.
spec fn was_typed(text: Str) -> Bool {
  last user.any_editor returned :saved(typed) and text == typed
}

spec fn is_latest_worth_keeping() -> Bool {
  last user.any_editor returned :saved(typed) and not grammar.is_blank(typed)
}

spec fn is_latest_kept() -> Bool { last Draft.keep(_, kept) returned _ and was_typed(kept) }
