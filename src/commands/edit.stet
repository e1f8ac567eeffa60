// `edit` opens a patch's script in the editor, and saves what comes back.
part of main

// An editor that returns at once looks just like one that was closed with no change.
const no_change_warning =
  "nothing was changed. An editor that's still open has to be told to wait, as with `code --wait`"

fn edit_patch(patch_path: Path, old_path: Path?) {
  // Nothing is read until the inputs have been found not to be one pipe.
  claim before io.read(_) { can_read_both(patch_path, old_path) }
  claim before file_changes.snapshot(_) { can_read_both(patch_path, old_path) }

  // The editor is first given this patch's script, and after that only what it saved last.
  claim before user.any_editor(text, _, _) {
    if user.any_editor called {
      last user.any_editor returned :saved(typed) and text == typed
    } else {
      last file_changes.snapshot(patch_path) returned snapshot
        and last patch_file.decode(file) returned opened
        and snapshot.bytes == some(file)
        and text.bytes == script_writer.script_text(opened) + script_writer.help.bytes
    }
  }

  // What's judged is the text that the editor saved, against the file that --old names.
  claim before accept(text, old_file) {
    last user.any_editor returned :saved(typed)
      and text == typed.bytes
      and is_read_from(old_path, old_file)
  }

  // The patch is only ever replaced by what that text says, once it has been accepted, and only
  // if it's still as it was read.
  claim before file_changes.Snapshot.replace_if_unchanged(snapshot, path, bytes) {
    path == patch_path
      and last file_changes.snapshot(patch_path) returned read_before
      and snapshot == read_before
      and last user.any_editor returned :saved(typed)
      and last accept(text, _) returned accepted
      and text == typed.bytes
      and bytes == patch_file.file_bytes(accepted.patch)
  }

  // Whatever was typed, a patch that had operations is never replaced by one with none.
  claim before file_changes.Snapshot.replace_if_unchanged(snapshot, _, bytes) {
    last patch_file.decode(file) returned opened
      and snapshot.bytes == some(file)
      and last accept returned accepted
      and bytes == patch_file.file_bytes(accepted.patch)
      and (opened.operations.size == 0 or accepted.patch.operations.size > 0)
  }

  // Any other script that's accepted is saved.
  claim after accept returned accepted {
    file_changes.Snapshot.replace_if_unchanged called
      or (accepted.patch.operations.size == 0
        and fails editor.NoEdit(reason)
        and reason is :emptied)
  }

  claim not (accept returned _)
    or file_changes.Snapshot.replace_if_unchanged called
    or (last patch_file.decode returned opened and opened.operations.size > 0)

  claim file_changes.snapshot.calls.size <= 1
  claim if succeeds { file_changes.Snapshot.replace_if_unchanged returned _ }

  // Each refusal is reported here, or else passed on for main to report.
  claim after Script.build failed refusal {
    say(refusal.message()) called or fails Refusal(passed) and passed == refusal
  }

  claim after Script.check_recorded_size failed refusal { say(refusal.message()) called }

  // A refused or canceled edit doesn't touch the patch.
  claim if fails editor.NoEdit(_) { file_changes.Snapshot.replace_if_unchanged never called }

  // Whatever the editor saves is kept, unless it's blank or the patch is then saved. It's kept
  // before the question, where the user may press Ctrl-C, and stays until there's something newer.
  claim after user.any_editor returned :saved(typed) {
    grammar.is_blank(typed)
      or Draft.keep(_, typed) called
      or file_changes.Snapshot.replace_if_unchanged returned _
  }

  claim before wants_to_edit_again() {
    last user.any_editor returned :saved(typed)
      and last Draft.keep(_, kept) returned _
      and kept == typed
  }

  claim before Draft.discard(_) {
    file_changes.Snapshot.replace_if_unchanged returned _
      or last user.any_editor returned :saved(typed)
        and last editor.save_in_temp_folder(kept) returned _
        and kept == typed
  }

  // A change to the patch is always reported. That comes before the script is printed and the new
  // file is summed up, since a closed pipe or Ctrl-C may end the tool there.
  claim has_reported_any_change()
  claim before print_script(_) { has_reported_any_change() }
  claim before outcome(_, _) { has_reported_any_change() }

  // An edit that seems to have worked has either changed the patch, or warned that the editor may
  // not have waited.
  claim after file_changes.Snapshot.replace_if_unchanged(snapshot, _, bytes) returned _ {
    snapshot.bytes != some(bytes) or say(no_change_warning) called
  }

  // The script that's printed is that of the patch that was saved.
  claim before print_script(shown) {
    last file_changes.Snapshot.replace_if_unchanged(_, _, bytes) returned _
      and bytes == patch_file.file_bytes(shown.patch)
  }

  claim if succeeds { print_script.calls.size == 1 and print_script never failed }
  claim never uses Stdout except [print_script, Draft.keep, user.any_editor]
  claim never uses files except [
    io.stat,
    io.is_same_file,
    io.read,
    file_changes.snapshot,
    file_changes.Snapshot.replace_if_unchanged,
    user.any_editor,
    Draft.keep,
    Draft.discard,
  ]

  refuse_same_pipe(patch_path, old_path)
  old_file = read_old_file(old_path)
  snapshot = file_changes.snapshot(patch_path)
  original = snapshot.bytes else fail io.error(patch_path, :missing)
  opened = patch_file.decode(original)
  var text = script_writer.for_editor(opened), draft = Draft.new()
  loop {
    // A refused script is opened again just as it was typed, so that the line's number still holds.
    text = editor.open(text)
    accepted = accept(text, old_file) catch e {
      Refusal(refusal) = e else fail editor.NoEdit.emptied
      say(refusal.message())
      draft.keep(text)
      if wants_to_edit_again() { continue }
      fail editor.NoEdit.refused
    }

    if accepted.patch.operations.is_empty() and not opened.operations.is_empty() {
      // This gets a file of its own, so that it doesn't replace the work of a refused try.
      var emptied = Draft.new()
      emptied.keep(text)
      fail editor.NoEdit.emptied
    }

    edited = patch_file.encode(accepted.patch)

    // This fails if someone else has changed the patch since the editor opened. It's done even for
    // the same bytes, since an earlier run may have been stopped before they reached the disk.
    snapshot.replace_if_unchanged(patch_path, edited) catch e {
      draft.keep(text)
      fail e
    }

    say(if edited == original { no_change_warning } else { "the patch is saved" })
    draft.discard()
    print_script(accepted)
    say(outcome(accepted, old_file))
    return
  }
}

// The end of the input means no, so that a run with nobody at the keyboard stops.
fn wants_to_edit_again() -> Bool {
  loop {
    say("edit it again? [Y/n]")
    answer = io.read_stdin_line(system.no_limit) else return false
    match answer.trim().utf8_lossy().lower_ascii() {
      "" | "y" | "yes" => return true
      "n" | "no" => return false
      else => {}
    }
  }
}

spec fn has_reported_any_change() -> Bool {
  after file_changes.Snapshot.replace_if_unchanged(snapshot, _, bytes) returned _ {
    snapshot.bytes == some(bytes) or say("the patch is saved") called
  }
}
