// What reading one more line adds to a script's entries.
part of script_reader

// An `old` line is misplaced just when there's an entry before it.
proof fn meaning_follows_entries(text: [u8], index: Int) {
  require 0 <= index < lines_of(text).size
  claim meanings(text)[index]
    == if line_meaning(lines_of(text)[index]) is :tie(_, _)
        and numbered_meanings(meanings(text)[..index]).size > 0 {
          Meaning.invalid
        } else {
          line_meaning(lines_of(text)[index])
        }

  spec alone = lines_of(text).map(line_meaning)
  only_blanks_have_no_entries(meanings(text)[..index])
  prove every i in 0..index {
    (meanings(text)[..index][i] is :blank) == (alone[i] is :blank)
  }
}

proof fn only_blanks_have_no_entries(lines: [Meaning]) {
  claim (numbered_meanings(lines).size == 0) == every line in lines { line is :blank }

  if lines.size > 0 { only_blanks_have_no_entries(lines[..lines.size - 1]) }
}

// `lines` ends with the line that was just read.
proof fn entry_is_added(before: Patch, after: Patch, line_numbers: [LineNumber], lines: [Meaning]) {
  require 0 < lines.size <= Size.max_items() + 1, line_numbers.size == patch_meanings(before).size
  require entries(before, line_numbers) == numbered_meanings(lines[..lines.size - 1])
  require patch_meanings(after) == patch_meanings(before) + [lines[lines.size - 1]]
  require not (lines[lines.size - 1] is :insert(_)
    and lines.get(lines.size - 2) is some(above)
    and above is not :blank
    and before.operations.last() is some(:insert(_)))
  claim entries(after, line_numbers + [lines.size]) == numbered_meanings(lines)
}

proof fn entry_is_extended(
  before: Patch,
  after: Patch,
  line_numbers: [LineNumber],
  lines: [Meaning],
) {
  require lines.size > 1, lines[lines.size - 2] is not :blank
  require line_numbers.size == patch_meanings(before).size
  require entries(before, line_numbers) == numbered_meanings(lines[..lines.size - 1])
  require after.tie == before.tie
  require lines[lines.size - 1] is :insert(more)
    and is_extended(before.operations, more, after.operations)
  claim entries(after, line_numbers) == numbered_meanings(lines)
}

spec fn is_extended(before: [Operation], more: [u8], after: [Operation]) -> Bool {
  after.size == before.size
    and before.last() is some(:insert(bytes))
    and after.last() is some(:insert(joined))
    and joined == bytes + more
    and after[..after.size - 1] == before[..before.size - 1]
}
