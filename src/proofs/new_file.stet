// Why the new file is the bytes of a script's lines, one after another.
part of round_trip

spec fn file_of_entries(listed: [(Int, Meaning)], old_file: [u8]) -> [u8] {
  listed.flat_map(entry => bytes_from(entry.1, old_file))
}

proof fn entries_give_same_file(lines: [Meaning], old_file: [u8]) {
  claim file_of_entries(numbered_meanings(lines), old_file) == new_file_of(lines, old_file)

  if lines.size > 0 { entries_give_same_file(lines[..lines.size - 1], old_file) }
}

spec fn are_pieces_of(patch: Patch, pieces: [[u8]], old_file: [u8]) -> Bool {
  pieces.size == patch.operations.size
    and every i, operation in patch.operations { yields(operation, old_file, pieces[i]) }
}

proof fn pieces_are_lines(patch: Patch, pieces: [[u8]], lines: [Meaning], old_file: [u8]) {
  require are_pieces_of(patch, pieces, old_file)
  require numbered_meanings(lines).map(entry => entry.1) == patch_meanings(patch)
  claim pieces.flat_map(piece => piece) == new_file_of(lines, old_file)

  spec listed = numbered_meanings(lines)
  spec heading = heading_line_count(patch)
  entries_give_same_file(lines, old_file)
  flat_map_same(pieces, piece => piece, listed[heading..], entry => bytes_from(entry.1, old_file))
  prove file_of_entries(listed, old_file) == file_of_entries(listed[heading..], old_file)
}

proof fn pieces_are_written_lines(patch: Patch, pieces: [[u8]], old_file: [u8]) {
  require are_pieces_of(patch, pieces, old_file)
  claim pieces.flat_map(piece => piece) == new_file_of(meanings(script_text(patch)), old_file)

  spec no_notes: [u8] = []
  script_means_patch(patch, no_notes)
  blanks_are_not_numbered(script_meanings(patch), no_notes.parts('\n').map(line_meaning))
  lines_are_entries(patch, patch.operations.size)
  pieces_are_lines(patch, pieces, meanings(script_text(patch)), old_file)
}

proof fn line_follows_those_above(lines: [Meaning], old_file: [u8], index: Int) {
  require 0 <= index < lines.size
  claim appears_at(
    new_file_of(lines, old_file),
    bytes_from(lines[index], old_file),
    new_file_of(lines[..index], old_file).size,
  )
}

proof fn comment_counts_bytes_above(text: Text, patch: Patch, old_file: [u8], index: Int) {
  require text.bytes == script_text(patch)
  require every operation in patch.operations { not reads_past(operation, old_file.size) }
  require meanings(text).get(index) is some(:copy(_, _) | :insert(_))
  claim lines_of(text)[index].cut('#').1
    == some(" offset ".bytes + signed_decimal(new_file_of(meanings(text)[..index], old_file).size))

  spec lines = lines_for(patch.operations)
  spec at = index - heading_line_count(patch)
  script_splits(patch, [])
  script_means_patch(patch, [])
  notes_mean_nothing([])
  prove 0 <= at < lines.size and meanings(text)[index] == lines[at]
  prove meanings(text)[..index] == heading_meanings(patch) + lines[..at]
  lines_fit(patch.operations, old_file)
  lengths_are_sizes(lines[..at], old_file)
  script_writer.line_has_comment(lines[at], total_length(lines[..at]))
}

spec fn all_fit(lines: [Meaning], old_file: [u8]) -> Bool {
  every line in lines { bytes_from(line, old_file).size == length_of(line) }
}

proof fn lines_fit(operations: [Operation], old_file: [u8]) {
  require every operation in operations { not reads_past(operation, old_file.size) }
  claim all_fit(lines_for(operations), old_file)

  if operations.size > 0 { lines_fit(operations[..operations.size - 1], old_file) }
}

proof fn lengths_are_sizes(lines: [Meaning], old_file: [u8]) {
  require all_fit(lines, old_file)
  claim new_file_of(lines, old_file).size == total_length(lines)

  if lines.size > 0 { lengths_are_sizes(lines[..lines.size - 1], old_file) }
}
