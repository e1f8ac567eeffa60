// What reading one more line adds to a script's entries.
part of script_reader

// An `old` line is misplaced just when there's an entry before it.
proof fn meaning_follows_entries(text: [u8], index: Int) {
  require 0 <= index < lines_of(text).size
  claim meanings(text)[index]
    == if line_meaning(lines_of(text)[index]) is :tie(_, _)
        and numbered_meanings(meanings(text)[..index]).size > 0 {
          Meaning.invalid
        } else {
          line_meaning(lines_of(text)[index])
        }

  spec alone = lines_of(text).map(line_meaning)
  only_blanks_have_no_entries(meanings(text)[..index])
  prove every i in 0..index {
    (meanings(text)[..index][i] is :blank) == (alone[i] is :blank)
  }
}

proof fn only_blanks_have_no_entries(lines: [Meaning]) {
  claim (numbered_meanings(lines).size == 0) == every line in lines { line is :blank }

  if lines.size > 0 { only_blanks_have_no_entries(lines[..lines.size - 1]) }
}

proof fn entry_is_added(before: Patch, after: Patch, line_numbers: [Int], entry: (Int, Meaning)) {
  require line_numbers.size == patch_meanings(before).size
  require patch_meanings(after) == patch_meanings(before) + [entry.1]
  claim entries(after, line_numbers + [entry.0]) == entries(before, line_numbers) + [entry]
}
