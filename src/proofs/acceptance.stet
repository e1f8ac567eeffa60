// What the lines of a script say about its operations, and about whether it's blank.
part of acceptance

// The first operation that reads past the end is on the first line that does.
proof fn first_copy_has_first_line(script: Script, lines: [Meaning], old_size: Int) {
  require script_reader.entries(script.patch, script.line_numbers) == numbered_meanings(lines)
  claim match script.patch.operations.find_where(
    operation => patch.reads_past(operation, old_size)
  ) {
    some(first) => lines.find_where(line => ends_beyond(line, old_size))
      == some(script.line_numbers[heading_line_count(script.patch) + first] - 1)
    none => lines.find_where(line => ends_beyond(line, old_size)) is none
  }

  spec skipped = heading_line_count(script.patch)
  first_entry_has_first_line(lines, old_size)
  prove every i, entry in numbered_meanings(lines) {
    entry.0 == script.line_numbers[i]
      and ends_beyond(entry.1, old_size)
        == (i >= skipped and patch.reads_past(script.patch.operations[i - skipped], old_size))
  }
}

proof fn first_entry_has_first_line(lines: [Meaning], old_size: Int) {
  claim match numbered_meanings(lines).find_where(entry => ends_beyond(entry.1, old_size)) {
    some(first) => lines.find_where(line => ends_beyond(line, old_size))
      == some(numbered_meanings(lines)[first].0 - 1)
    none => lines.find_where(line => ends_beyond(line, old_size)) is none
  }

  if lines.size > 0 {
    first_entry_has_first_line(lines[..lines.size - 1], old_size)
  }
}

// A patch's tie is what its script's only `old` line says.
proof fn tie_has_only_old_line(script: Script, lines: [Meaning]) {
  require script_reader.entries(script.patch, script.line_numbers) == numbered_meanings(lines)
  claim if script.patch.tie is some(tie) {
    lines.get(script.line_numbers[0] - 1) == some(:tie(tie.size, tie.digest))
  }

  claim every i, line in lines {
    if line is :tie(_, _) {
      script.patch.tie is not none and i == script.line_numbers[0] - 1
    }
  }

  entries_are_lines(lines)
}

proof fn entries_are_lines(lines: [Meaning]) {
  claim every entry in numbered_meanings(lines) {
    entry.1 is :insert(_) or lines.get(entry.0 - 1) == some(entry.1)
  }

  claim every i, line in lines {
    line is :blank | :insert(_) or numbered_meanings(lines).has((i + 1, line))
  }

  if lines.size > 0 { entries_are_lines(lines[..lines.size - 1]) }
}

spec fn is_all_space(text: [u8]) -> Bool {
  every c in text { c is ' ' | '\t' | '\n' | '\r' | 0x0c }
}

proof fn no_words_is_blank(text: [u8]) {
  require numbered_meanings(meanings(text)).size == 0, not text.has('#')
  claim is_blank(text)

  spec mark: [u8] = [0xef, 0xbb, 0xbf]
  spec body = if text.starts_with(mark) { text[3..] } else { text }
  no_entries_means_blank_lines(meanings(text))

  blank_lines_are_space(body)
  space_is_blank(body)

  // The byte-order mark that the reader skips is a blank character too.
  prove utf8_chars(mark) == [0xfeff]
}

proof fn no_entries_means_blank_lines(lines: [Meaning]) {
  require numbered_meanings(lines).size == 0
  claim every line in lines { line is :blank }

  if lines.size > 0 { no_entries_means_blank_lines(lines[..lines.size - 1]) }
}

proof fn blank_lines_are_space(text: [u8]) {
  require not text.has('#')
  require every line in grammar.split_lines(text) { grammar.line_meaning(line) is :blank }
  claim is_all_space(text)
  decreases text.size

  spec end = min(text.find_or_end('\n'), text.find_or_end('\r'))
  if end < text.size {
    blank_lines_are_space(text[end + (if text[end..].starts_with("\r\n") { 2 } else { 1 })..])
  }
}

proof fn space_is_blank(text: [u8]) {
  require is_all_space(text)
  claim is_blank(text)

  if text.size > 0 { space_is_blank(text[1..]) }
}
