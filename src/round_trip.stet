// The rules that tie the writers to the readers. Nothing here runs.
import codec
import ./acceptance { accept }
import ./grammar {
  is_blank, Meaning, line_meaning, lines_of, meaning_of, meanings, numbered_meanings,
  patch_meanings,
}
import ./layout { first_lines, heading_line_count, lines_above, lines_for, own_lines }
import ./patch {
  Fingerprint, Operation, Patch, is_tied_to_another, reads_past, reads_past_recorded_size, yields,
}
import ./patch_file
import ./script { Script }
import ./script_reader { entries, read }
import ./script_writer {
  empty_note, for_editor, for_printing, help, printed_text, padding, line_text, lines_text,
  length_of, script_text, spaced_hex, statement_text, total_length, write, heading_lines,
  line_texts, tie_text,
}

part proofs/round_trip, proofs/new_file

// An unedited script is accepted, and has the same tie and operations, on the lines that a refusal
// for the patch file would name.
pub proof fn script_reads_back(patch: Patch) {
  claim read(write(patch)).patch == patch
  claim read(write(patch)).line_numbers == first_lines(patch)

  read_with_notes(write(patch), patch, [])
}

// The same goes for the text that the editor opens, with its help, and the text that's printed.
// Neither is blank, so each is accepted unless the patch itself doesn't suit the old file.
pub proof fn unedited_script_is_accepted(patch: Patch, old_file: List<u8>?) {
  require suits(patch, old_file)
  claim accept(for_editor(patch), old_file) == Script.of(patch)
  claim accept(for_printing(patch), old_file) == Script.of(patch)

  spec edited = for_editor(patch)
  spec printed = for_printing(patch)

  // This is the step that fails if a line of the help stops being a comment.
  prove is_notes(help.bytes)
  accepted_with_notes(edited, patch, help.bytes, old_file)
  if patch.operations.is_empty() {
    accepted_with_notes(printed, patch, empty_note.bytes, old_file)
  } else {
    accepted_with_notes(printed, patch, [], old_file)
  }
}

spec fn suits(patch: Patch, old_file: List<u8>?) -> Bool {
  bytes = old_file else return not reads_past_recorded_size(patch)
  not is_tied_to_another(patch, bytes)
    and every operation in patch.operations { not reads_past(operation, bytes.size) }
}

// A patch file that's turned into a script and back is the same, byte for byte.
pub proof fn patch_comes_back(file: [u8]) {
  claim if patch_file.decode(file) returns patch {
    patch_file.encode(read(write(patch)).patch) == file
  }

  if patch_file.decode(file) returns patch { script_reads_back(patch) }
}

// The patch from an unedited script builds the same new file.
pub proof fn rebuilds_same_file(patch: Patch, old_file: [u8]) {
  claim if patch.build(old_file) returns pieces {
    patch_file.decode(patch_file.encode(read(write(patch)).patch)).build(old_file) == pieces
  }

  script_reads_back(patch)
}

// No insert line that's printed or opened in the editor has more than 16 bytes.
pub proof fn insert_lines_are_short(patch: Patch) {
  claim has_short_inserts(for_printing(patch)) and has_short_inserts(for_editor(patch))

  // The script is followed by the help, the note for an empty patch, or nothing.
  short_with_notes(patch, help.bytes)
  short_with_notes(patch, empty_note.bytes)
  short_with_notes(patch, [])
}

spec fn has_short_inserts(text: [u8]) -> Bool {
  every line in meanings(text) {
    if line is :insert(bytes) { bytes.size <= 16 }
  }
}

// Each copy or insert line's offset is where that line's bytes really land in the new file.
pub proof fn offsets_are_positions(patch: Patch, old_file: [u8], index: Int) {
  spec text = write(patch)
  spec lines = meanings(text)

  require lines.get(index) is some(:copy(_, _) | :insert(_))

  claim if patch.build(old_file) returns pieces {
    spec offset = new_file_of(lines[..index], old_file).size
    lines_of(text)[index].cut('#').1 == some(" offset ".bytes + signed_decimal(offset))
      and appears_at(pieces.flat_map(piece => piece), bytes_from(lines[index], old_file), offset)
  }

  if patch.build(old_file) returns pieces {
    pieces_are_written_lines(patch, pieces, old_file)
    comment_counts_bytes_above(text, patch, old_file, index)
    line_follows_those_above(lines, old_file, index)
  }
}

// The new file is the bytes of each line in turn, however the lines are grouped into operations.
pub proof fn builds_what_lines_say(text: [u8], old_file: [u8]) {
  claim if read(text) returns script and script.patch.build(old_file) returns pieces {
    pieces.flat_map(piece => piece) == new_file_of(meanings(text), old_file)
  }

  if read(text) returns script and script.patch.build(old_file) returns pieces {
    pieces_are_lines(script.patch, pieces, meanings(text), old_file)
  }
}

// Two scripts that differ only in how some inserted bytes are spread over lines, with or without
// blank lines among them, give the same new file. If one is refused, so is the other.
pub proof fn spreading_is_ignored(
  first: [u8],
  second: [u8],
  old_file: List<u8>,
  above: [Meaning],
  one_way: [Meaning],
  other_way: [Meaning],
  below: [Meaning],
) {
  require meanings(first) == above + one_way + below, meanings(second) == above + other_way + below
  require every line in one_way + other_way { line is :insert(_) | :blank }
  require new_file_of(one_way, old_file) == new_file_of(other_way, old_file)
  claim (grammar.refused_line(first, old_file) is none)
    == (grammar.refused_line(second, old_file) is none)
  claim if read(first) returns one
      and read(second) returns other
      and one.patch.build(old_file) returns pieces
      and other.patch.build(old_file) returns other_pieces {
    pieces.flat_map(piece => piece) == other_pieces.flat_map(piece => piece)
  }

  builds_what_lines_say(first, old_file)
  builds_what_lines_say(second, old_file)
}

spec fn new_file_of(lines: [Meaning], old_file: [u8]) -> [u8] {
  lines.flat_map(line => bytes_from(line, old_file))
}

spec fn bytes_from(line: Meaning, old_file: [u8]) -> [u8] {
  match line {
    :copy(start, length) => old_file.slice(start, start + length) else []
    :insert(bytes) => bytes
    else => []
  }
}

// Two scripts that differ only in their comments, where the offsets are, read the same, and
// are refused for the same line.
pub proof fn comments_are_ignored(first: [u8], second: [u8], old_file: List<u8>?) {
  require lines_of(first).size == lines_of(second).size
  require every i, line in lines_of(first) { line.cut('#').0 == lines_of(second)[i].cut('#').0 }
  claim if read(first) returns script { read(second) == script }
  claim grammar.refused_line(first, old_file) == grammar.refused_line(second, old_file)

  // A line's meaning depends only on what comes before its first #.
  prove meanings(first) == meanings(second)

  same_meanings_same_script(first, second)
}

// An editor may save a script with any of the three line endings. It reads the same, and is
// refused for the same line.
pub proof fn line_endings_are_ignored(text: [u8], ending: [u8], saved: [u8], old_file: List<u8>?) {
  require not text.has('\r'), saved == text.replace(['\n'], ending)
  require ending == ['\n'] or ending == ['\r', '\n'] or ending == ['\r']
  claim if read(text) returns script { read(saved) == script }
  claim grammar.refused_line(saved, old_file) == grammar.refused_line(text, old_file)

  same_lines(text, ending)
  same_meanings_same_script(text, saved)
}
