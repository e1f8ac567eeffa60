// Hands a script to the user's editor, and keeps what they typed if it can't be used.
import file_changes
import io
import user
import ./reports { say }

pub type NoEdit = no_editor | editor_failed | draft_left(Path) | emptied | refused

pub fn NoEdit.message(self) -> Text {
  match self {
    :no_editor => "set VISUAL or EDITOR to your editor, or use show and compile"
    :editor_failed => "the editor failed, so the patch is unchanged"
    :draft_left(draft) => "the editor failed, so the patch is unchanged; {draft_notice(draft)}"
    :emptied => "the script was emptied, so the patch is unchanged"
    :refused => "the script was refused, so the patch is unchanged"
  }
}

// Returns the script as the user saved it.
pub fn open(script: Str) -> Text {
  claim if succeeds {
    last user.any_editor returned :saved(text) and result == text
  }

  // If the editor failed after saving, the failure says where that is.
  claim every user.any_editor returned answer {
    if answer is :draft_left(draft, _) { fails NoEdit(reason) and reason == :draft_left(draft) }
  }

  match user.any_editor(script, io.temp_folder(), ".txt") {
    :saved(text) => text
    :no_editor => fail NoEdit.no_editor
    :failed(_) => fail NoEdit.editor_failed
    :draft_left(draft, _) => fail NoEdit.draft_left(draft)
  }
}

// The file that holds the latest script that couldn't be used, if there's been one.
pub type Draft { path: Path? = none }

pub fn Draft.new() -> Draft { Draft {} }

pub fn Draft.keep(edit self, script: Str) {
  // The script is saved and the user is told where, or else it's printed.
  claim save_in_temp_folder(script) returned _ or Console.print(script) called
  claim after save_in_temp_folder returned path { say(draft_notice(path)) called }

  // Only the earlier draft is removed, and only once this one is safe.
  claim before io.remove(path, _) {
    save_in_temp_folder(script) returned _ and old @path == some(path)
  }

  claim never uses files except [save_in_temp_folder, io.remove]

  path = save_in_temp_folder(script) catch e {
    say("couldn't keep your script ({e}), so it's printed instead")
    Console.print(script)
    return
  }

  @discard()
  say(draft_notice(path))
  @path = path
}

// Like `keep`, but any earlier draft stays where it is, for good.
pub fn Draft.keep_beside_earlier(edit self, script: Str) {
  claim io.remove never called

  @path = none
  @keep(script)
}

pub fn Draft.discard(edit self) {
  claim before io.remove(path, _) { old @path == some(path) }
  claim never uses files except [io.remove]

  path = @path.take() else return
  io.remove(path) catch e { say("couldn't remove an earlier draft: {e}") }
}

fn save_in_temp_folder(script: Str) -> Path {
  // The path is that of the one file that was made, which holds just the script.
  claim if succeeds {
    any file_changes.create_temp(parent) returned made { result == path_in(parent, made.0) }
  }

  claim file_changes.create_temp.calls.size <= 1 and io.File.add.calls.size <= 1
  claim never uses files except [
    file_changes.create_temp,
    io.File.add,
    io.File.sync,
    io.sync_parent,
  ]

  claim if succeeds {
    io.File.add(_, script) returned _ and io.sync_parent(result) returned _
  }

  claim if succeeds {
    after io.File.add returned _ { io.File.sync returned _ }
  }

  folder = io.temp_folder()
  (name, file) = file_changes.create_temp(folder)
  file.add(script)
  file.sync()
  path = path_in(folder, name)
  io.sync_parent(path)  // Otherwise a power loss could take the file's name.
  path
}

// A claim can't write out a path, so it calls this.
fn path_in(folder: Path, name: Str) -> Path { "{folder}/{name}" }

fn draft_notice(draft: Path) -> Text {
  claim result.bytes.ends_with("{draft}".bytes)

  "your script is kept in {draft}"
}
