// Why a written script means the operations that it was written from: by words, lines, then whole.
part of round_trip

spec fn is_word(text: [u8]) -> Bool {
  text.size > 0 and every c in text { c > ' ' }
}

spec fn is_gap(text: [u8]) -> Bool {
  text.size > 0 and every c in text { c == ' ' }
}

proof fn word_then_rest(word: [u8], rest: [u8]) {
  require is_word(word), rest.size > 0, rest[0] == ' '
  claim (word + rest).word_list() == [word] + rest.word_list()
  claim ([' '] + word + rest).word_list() == [word] + rest.word_list()
}

proof fn gap_has_no_words(text: [u8]) {
  require is_gap(text)
  claim text.word_list().size == 0
}

proof fn number_is_word(n: Size) {
  claim is_word(signed_decimal(n)) and grammar.number_of(signed_decimal(n)) == some(n)
}

spec fn hex_word(byte: u8) -> [u8] { codec.hex_of([byte]).bytes }

proof fn hex_splits(bytes: [u8], rest: [u8]) {
  require rest.size > 0, rest[0] == ' '
  claim (bytes.flat_map(spaced_hex) + rest).word_list() == bytes.map(hex_word) + rest.word_list()
  claim (bytes.flat_map(spaced_hex) + rest)[0] == ' '

  if bytes.last() is some(last) {
    codec.hex_digits_match_bytes([last])
    hex_splits(bytes[..bytes.size - 1], spaced_hex(last) + rest)
  }
}

proof fn hex_reads_back(bytes: [u8]) {
  claim every word in bytes.map(hex_word) { codec.is_hex(word) }
  claim bytes.map(hex_word).flat_map(grammar.bytes_of) == bytes

  if bytes.last() is some(last) {
    codec.hex_digits_match_bytes([last])
    hex_reads_back(bytes[..bytes.size - 1])
  }
}

proof fn line_means_operation(operation: Operation, offset: Int) {
  claim line_meaning(line_text(operation, offset)) == meaning_of(operation)

  script_writer.line_has_comment(operation, offset)
  spec end = gap(operation)
  gap_has_no_words(end)
  match operation {
    :copy(start, length) => {
      number_is_word(start)
      number_is_word(length)
      spec after_start = [' '] + signed_decimal(length) + end
      word_then_rest(signed_decimal(length), end)
      word_then_rest(signed_decimal(start), after_start)  // The words come off from right to left.
      word_then_rest("copy".bytes, [' '] + signed_decimal(start) + after_start)
      prove (statement_text(operation) + end).word_list()
        == ["copy".bytes, signed_decimal(start), signed_decimal(length)]
    }
    :insert(bytes) => {
      hex_splits(bytes, end)
      hex_reads_back(bytes)
    }
  }
}

proof fn splits_at_line_feeds(text: [u8]) {
  require not text.has('\r')
  claim grammar.split_lines(text) == text.parts('\n')
  decreases text.size

  spec end = text.find_or_end('\n')
  if end < text.size { splits_at_line_feeds(text[end + 1..]) }
}

proof fn script_means_operations(operations: [Operation]) {
  claim meanings(operations_text(operations)) == operations.map(meaning_of) + [Meaning.blank]

  script_writer.script_has_lines(operations)
  script_writer.script_has_no_cr(operations)
  splits_at_line_feeds(operations_text(operations))
  script_starts_with_letter(operations)
  prove every i in 0..operations.size {
    meanings(operations_text(operations))[i] == meaning_of(operations[i])
  } by {
    line_means_operation(operations[i], total_length(operations[..i]))
  }
}

// So it can't be mistaken for a byte-order mark.
proof fn script_starts_with_letter(operations: [Operation]) {
  claim operations_text(operations).size == 0 or operations_text(operations)[0] is 'c' | 'i'
}

proof fn written_lines_are_numbered(operations: [Operation]) {
  claim numbered_meanings(operations.map(meaning_of) + [Meaning.blank]).size == operations.size
  claim every i in 0..operations.size {
    numbered_meanings(operations.map(meaning_of) + [Meaning.blank])[i]
      == (i + 1, meaning_of(operations[i]))
  }
}

// Whether the lines end with LF, and each is empty or starts with a #.
spec fn is_notes(text: [u8]) -> Bool {
  not text.has('\r') and every i, c in text {
    if i == 0 or text[i - 1] == '\n' { c is '#' | '\n' }
  }
}

proof fn notes_mean_nothing(notes: [u8]) {
  require is_notes(notes)
  claim every line in notes.parts('\n') { line_meaning(line) is :blank }
  decreases notes.size

  spec end = notes.find_or_end('\n')
  if end < notes.size { notes_mean_nothing(notes[end + 1..]) }
}

proof fn blanks_are_not_numbered(lines: [Meaning], blanks: [Meaning]) {
  require every line in blanks { line is :blank }
  claim numbered_meanings(lines + blanks) == numbered_meanings(lines)

  if blanks.size > 0 { blanks_are_not_numbered(lines, blanks[..blanks.size - 1]) }
}

proof fn comment_is_not_blank(text: [u8]) {
  require text.has('#')
  claim not is_blank(text)
}

proof fn notes_change_nothing(operations: [Operation], notes: [u8]) {
  require is_notes(notes)
  claim meanings(operations_text(operations) + notes).size >= operations.size
  claim every i, meaning in meanings(operations_text(operations) + notes) {
    meaning == if i < operations.size { meaning_of(operations[i]) } else { :blank }
  }

  claim numbered_meanings(meanings(operations_text(operations) + notes))
    == numbered_meanings(meanings(operations_text(operations)))

  spec text = operations_text(operations) + notes
  script_writer.lines_then_rest(operations, notes)
  script_starts_with_letter(operations)
  script_writer.script_has_no_cr(operations)
  splits_at_line_feeds(text)
  notes_mean_nothing(notes)
  prove lines_of(text) == script_writer.line_texts(operations) + notes.parts('\n')
  prove every i in 0..operations.size { meanings(text)[i] == meaning_of(operations[i]) } by {
    line_means_operation(operations[i], total_length(operations[..i]))
  }

  spec blanks = notes.parts('\n').map(line_meaning)
  prove meanings(text) == operations.map(meaning_of) + blanks
  blanks_are_not_numbered(operations.map(meaning_of), blanks)
  script_means_operations(operations)
}

proof fn accepted_with_notes(text: Text, patch: Patch, notes: [u8], old_file: List<u8>?) {
  require text.bytes == script_text(patch) + notes, is_notes(notes)
  require patch.operations.size > 0 or notes.has('#')
  require if old_file is some(bytes) {
    not is_tied_to_another(patch, bytes)
      and every operation in patch.operations { not reads_past(operation, bytes.size) }
  } else {
    not reads_past_recorded_size(patch)
  }

  claim accept(text, old_file) == Script.of(patch)

  spec operations = patch.operations
  prove text.bytes.has('#') by {
    if operations.size > 0 { script_has_comment(operations) }
  }

  comment_is_not_blank(text.bytes)
  notes_change_nothing(operations, notes)
  script_means_operations(operations)
  written_lines_are_numbered(operations)
  spec back = read(text)
  prove back.patch.operations.size == operations.size
  prove every i in 0..operations.size {
    entries(back.patch, back.line_numbers)[i] == (i + 1, meaning_of(operations[i]))
      and back.patch.operations[i] == operations[i]
      and back.line_numbers[i] == i + 1
  }
}

proof fn script_has_comment(operations: [Operation]) {
  require operations.size > 0
  claim operations_text(operations).has('#')
}

proof fn same_lines(text: [u8], ending: [u8]) {
  require not text.has('\r'), ending == ['\n'] or ending == ['\r', '\n'] or ending == ['\r']
  claim lines_of(text.replace(['\n'], ending)) == lines_of(text)

  splits_the_same(text, ending)
  if text.starts_with([0xef, 0xbb, 0xbf]) { splits_the_same(text[3..], ending) }
}

proof fn splits_the_same(text: [u8], ending: [u8]) {
  require not text.has('\r'), ending == ['\n'] or ending == ['\r', '\n'] or ending == ['\r']
  claim grammar.split_lines(text.replace(['\n'], ending)) == grammar.split_lines(text)
  decreases text.size

  spec end = text.find_or_end('\n')
  if end < text.size {
    spec rest = text[end + 1..].replace(['\n'], ending)
    replaces_first_line_feed(text, ending, end)
    line_then_rest(text[..end], ending, rest)
    splits_the_same(text[end + 1..], ending)
  }
}

proof fn replaces_first_line_feed(text: [u8], ending: [u8], end: Int) {
  require end == text.find_or_end('\n'), end < text.size
  claim text.replace(['\n'], ending)
    == text[..end] + ending + text[end + 1..].replace(['\n'], ending)

  prove text.find_bytes(['\n']) == some(end)
}

proof fn line_then_rest(line: [u8], ending: [u8], rest: [u8]) {
  require not line.has('\r'), not line.has('\n')
  require ending == ['\n']
    or ending == ['\r', '\n']
    or ending == ['\r'] and not rest.starts_with("\n")
  claim grammar.split_lines(line + ending + rest) == [line] + grammar.split_lines(rest)
}
