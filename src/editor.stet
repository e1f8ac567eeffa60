// Hands a script to the user's editor, and keeps what they typed if it can't be used.
import file_changes
import io
import user

// This goes below the operations, so that their line numbers are the ones that `show` gives.
pub const help = """

  # copy START LENGTH   copies bytes from the old file. Write 16 or 0x10.
  # insert 0a ff ...    inserts bytes, given in hex.
  #
  # Text after a # is ignored, and the offsets are worked out again when you save.
  # To cancel, delete everything, including these comments.

  """

pub type NoEdit = no_editor | editor_failed | draft_left(Path) | emptied | refused

pub fn NoEdit.message(self) -> Text {
  match self {
    :no_editor => "set VISUAL or EDITOR to your editor, or use show and compile"
    :editor_failed => "the editor failed, so the patch is unchanged"
    :draft_left(draft) => "the editor failed, so the patch is unchanged; {draft_notice(draft)}"
    :emptied => "the script was emptied, so the patch is unchanged"
    :refused => "the script was refused, so the patch is unchanged"
  }
}

// Returns the script as the user saved it.
pub fn open(script: Str) -> Text {
  match user.any_editor(script, io.temp_folder(), ".txt") {
    // A blank file would be a valid patch, but more likely the user gave up or the editor crashed.
    :saved(text) => if text.is_blank() { fail NoEdit.emptied } else { text }
    :no_editor => fail NoEdit.no_editor
    :failed(_) => fail NoEdit.editor_failed
    :draft_left(draft, _) => fail NoEdit.draft_left(draft)
  }
}

// Saves the script in a new private file, and returns its path.
pub fn keep_draft(script: Str) -> Path {
  folder = io.temp_folder()
  (name, file) = file_changes.create_temp(folder)
  file.add(script)
  file.sync()
  "{folder}/{name}"
}

pub fn draft_notice(draft: Path) -> Text { "your script is kept in {draft}" }
