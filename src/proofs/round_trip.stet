// Why a written script means the operations that it was written from: by words, lines, then whole.
part of round_trip

spec fn is_word(text: [u8]) -> Bool {
  text.size > 0 and every c in text { c > ' ' }
}

spec fn is_padding(text: [u8]) -> Bool {
  text.size > 0 and every c in text { c == ' ' }
}

proof fn word_then_rest(word: [u8], rest: [u8]) {
  require is_word(word), rest.size > 0, rest[0] == ' '
  claim (word + rest).word_list() == [word] + rest.word_list()
  claim ([' '] + word + rest).word_list() == [word] + rest.word_list()
}

proof fn padding_has_no_words(text: [u8]) {
  require is_padding(text)
  claim text.word_list().size == 0
}

proof fn number_is_word(n: Size) {
  claim is_word(signed_decimal(n)) and grammar.number_of(signed_decimal(n)) == some(n)
}

spec fn hex_word(byte: u8) -> [u8] { codec.hex_of([byte]).bytes }

proof fn hex_splits(bytes: [u8], rest: [u8]) {
  require rest.size > 0, rest[0] == ' '
  claim (bytes.flat_map(spaced_hex) + rest).word_list() == bytes.map(hex_word) + rest.word_list()
  claim (bytes.flat_map(spaced_hex) + rest)[0] == ' '

  if bytes.last() is some(last) {
    codec.hex_digits_match_bytes([last])
    hex_splits(bytes[..bytes.size - 1], spaced_hex(last) + rest)
  }
}

proof fn hex_reads_back(bytes: [u8]) {
  claim every word in bytes.map(hex_word) { codec.is_hex(word) }
  claim bytes.map(hex_word).flat_map(grammar.bytes_of) == bytes

  if bytes.last() is some(last) {
    codec.hex_digits_match_bytes([last])
    hex_reads_back(bytes[..bytes.size - 1])
  }
}

spec fn is_laid_out(line: Meaning) -> Bool {
  match line {
    :blank => true
    :copy(start, length) => 0 <= start <= 1 << 56 and 0 <= length <= 1 << 56
    :insert(bytes) => bytes.size <= 16
    :tie(_, _) | :invalid => false
  }
}

proof fn all_are_laid_out(operations: [Operation]) {
  claim every line in lines_for(operations) { is_laid_out(line) }

  if operations.size > 0 { all_are_laid_out(operations[..operations.size - 1]) }
}

proof fn line_reads_back(line: Meaning, offset: Int) {
  require is_laid_out(line)
  claim line_meaning(line_text(line, offset)) == line

  script_writer.line_has_comment(line, offset)
  spec end = padding(line)
  padding_has_no_words(end)
  match line {
    :copy(start, length) => {
      number_is_word(start)
      number_is_word(length)
      spec after_start = [' '] + signed_decimal(length) + end
      word_then_rest(signed_decimal(length), end)  // The words come off from right to left.
      word_then_rest(signed_decimal(start), after_start)
      word_then_rest("copy".bytes, [' '] + signed_decimal(start) + after_start)
      prove (statement_text(line) + end).word_list()
        == ["copy".bytes, signed_decimal(start), signed_decimal(length)]
    }
    :insert(bytes) => {
      hex_splits(bytes, end)
      hex_reads_back(bytes)
    }
    else => {}
  }
}

proof fn splits_at_line_feeds(text: [u8]) {
  require not text.has('\r')
  claim grammar.split_lines(text) == text.parts('\n')
  decreases text.size

  spec end = text.find_or_end('\n')
  if end < text.size { splits_at_line_feeds(text[end + 1..]) }
}

proof fn line_means_tie(tie: Fingerprint) {
  claim line_meaning(tie_text(tie)) == :tie(tie.size, tie.digest)

  spec hash = codec.hex_of(tie.digest).bytes
  script_writer.tie_is_plain(tie)
  codec.hex_digits_match_bytes(tie.digest)
  number_is_word(tie.size)
  last_word(hash)
  word_then_rest(signed_decimal(tie.size), [' '] + hash)
  word_then_rest("old".bytes, [' '] + signed_decimal(tie.size) + [' '] + hash)
  prove tie_text(tie).word_list() == ["old".bytes, signed_decimal(tie.size), hash]
}

proof fn last_word(word: [u8]) {
  require is_word(word)
  claim ([' '] + word).word_list() == [word]
}

// So it can't be mistaken for a byte-order mark.
proof fn script_starts_with_ascii(lines: [Meaning]) {
  claim lines_text(lines).size == 0 or lines_text(lines)[0] < 0x80
}

spec fn heading_meanings(patch: Patch) -> [Meaning] {
  if patch.tie is some(tie) { [Meaning.tie(tie.size, tie.digest)] } else { [] }
}

spec fn script_meanings(patch: Patch) -> [Meaning] {
  heading_meanings(patch) + lines_for(patch.operations)
}

spec fn first_entries(patch: Patch, count: Int) -> [(Int, Meaning)] {
  require 0 <= count <= patch_meanings(patch).size

  range_list(0, count).map(i => (first_lines(patch)[i], patch_meanings(patch)[i]))
}

proof fn insert_lines_join(above: [Meaning], operation: Operation, count: Int) {
  require above.last() is not some(:insert(_)), 1 <= count <= own_lines(operation).size
  claim if operation is :insert(bytes) {
    numbered_meanings(above + own_lines(operation)[..count])
      == numbered_meanings(above)
        + [(above.size + 1, Meaning.insert(bytes[..min(16 * count, bytes.size)]))]
  }

  if count > 1 { insert_lines_join(above, operation, count - 1) }
}

proof fn own_lines_are_one_entry(above: [Meaning], operation: Operation) {
  require not (above.last() is some(:insert(_)) and operation is :insert(_))
  claim numbered_meanings(above + own_lines(operation))
    == numbered_meanings(above) + [(above.size + 1, meaning_of(operation))]

  if operation is :insert(_) {
    insert_lines_join(above, operation, own_lines(operation).size)
  }
}

proof fn ends_as_last_operation(operations: [Operation]) {
  claim (lines_for(operations).last() is some(:insert(_)))
    == (operations.last() is some(:insert(_)))
  claim (lines_for(operations).size == 0) == (operations.size == 0)
  claim lines_for(operations).last() is not some(:blank)
}

proof fn lines_are_entries(patch: Patch, count: Int) {
  require 0 <= count <= patch.operations.size
  claim numbered_meanings(heading_meanings(patch) + lines_for(patch.operations[..count]))
    == first_entries(patch, heading_line_count(patch) + count)

  if count > 0 {
    spec last = count - 1
    spec earlier = heading_meanings(patch) + lines_for(patch.operations[..last])
    spec above = earlier + layout.gap_above(patch.operations, last)
    lines_are_entries(patch, last)
    ends_as_last_operation(patch.operations[..last])
    blanks_are_not_numbered(earlier, layout.gap_above(patch.operations, last))
    own_lines_are_one_entry(above, patch.operations[last])
    prove heading_meanings(patch) + lines_for(patch.operations[..count])
      == above + own_lines(patch.operations[last])
    prove first_entries(patch, heading_line_count(patch) + count)
      == first_entries(patch, heading_line_count(patch) + last)
        + [(above.size + 1, meaning_of(patch.operations[last]))]
  }
}

// Whether the lines end with LF, and each is empty or starts with a #.
spec fn is_notes(text: [u8]) -> Bool {
  not text.has('\r') and every i, c in text {
    if i == 0 or text[i - 1] == '\n' { c is '#' | '\n' }
  }
}

proof fn notes_mean_nothing(notes: [u8]) {
  require is_notes(notes)
  claim every line in notes.parts('\n') { line_meaning(line) is :blank }
  decreases notes.size

  spec end = notes.find_or_end('\n')
  if end < notes.size { notes_mean_nothing(notes[end + 1..]) }
}

proof fn blanks_are_not_numbered(lines: [Meaning], blanks: [Meaning]) {
  require every line in blanks { line is :blank }
  claim numbered_meanings(lines + blanks) == numbered_meanings(lines)

  if blanks.size > 0 { blanks_are_not_numbered(lines, blanks[..blanks.size - 1]) }
}

proof fn script_splits(patch: Patch, notes: [u8]) {
  require is_notes(notes)
  claim lines_of(script_text(patch) + notes)
    == heading_lines(patch.tie) + line_texts(lines_for(patch.operations)) + notes.parts('\n')

  spec lines = lines_for(patch.operations)
  script_writer.heading_then_rest(patch.tie, lines_text(lines) + notes)
  script_writer.lines_then_rest(lines, notes)
  script_starts_with_ascii(lines)
  script_writer.script_has_no_cr(lines)
  splits_at_line_feeds(script_text(patch) + notes)
}

proof fn lines_mean_patch(patch: Patch) {
  claim (heading_lines(patch.tie) + line_texts(lines_for(patch.operations))).map(line_meaning)
    == script_meanings(patch)

  spec lines = lines_for(patch.operations)
  if patch.tie is some(tie) { line_means_tie(tie) }
  all_are_laid_out(patch.operations)
  prove every i in 0..lines.size { line_meaning(line_texts(lines)[i]) == lines[i] } by {
    line_reads_back(lines[i], total_length(lines[..i]))
  }
}

proof fn tie_is_in_place(patch: Patch, blanks: [Meaning]) {
  require every line in blanks { line is :blank }
  claim grammar.in_context(script_meanings(patch) + blanks) == script_meanings(patch) + blanks

  all_are_laid_out(patch.operations)
}

proof fn script_means_patch(patch: Patch, notes: [u8]) {
  require is_notes(notes)
  claim meanings(script_text(patch) + notes)
    == script_meanings(patch) + notes.parts('\n').map(line_meaning)

  spec blanks = notes.parts('\n').map(line_meaning)
  script_splits(patch, notes)
  lines_mean_patch(patch)
  notes_mean_nothing(notes)
  tie_is_in_place(patch, blanks)
}

proof fn short_with_notes(patch: Patch, notes: [u8]) {
  require is_notes(notes)
  claim has_short_inserts(script_text(patch) + notes)

  script_means_patch(patch, notes)
  notes_mean_nothing(notes)
  all_are_laid_out(patch.operations)
}

proof fn entries_settle_script(back: Script, patch: Patch) {
  require entries(back.patch, back.line_numbers) == numbered_meanings(script_meanings(patch))
  claim back.patch == patch and back.line_numbers == first_lines(patch)

  lines_are_entries(patch, patch.operations.size)
  prove every i in 0..back.line_numbers.size {
    entries(back.patch, back.line_numbers)[i] == (first_lines(patch)[i], patch_meanings(patch)[i])
      and back.line_numbers[i] == first_lines(patch)[i]
      and patch_meanings(back.patch)[i] == patch_meanings(patch)[i]
  }
}

proof fn same_meanings_same_script(first: [u8], second: [u8]) {
  require first.size <= Size.max_items(), second.size <= Size.max_items()
  require meanings(first) == meanings(second)
  claim if read(first) returns script { read(second) == script }

  if read(first) returns script {
    if read(second) returns other { same_entries_same_script(script, other) }
  }
}

proof fn same_entries_same_script(first: Script, second: Script) {
  require entries(first.patch, first.line_numbers) == entries(second.patch, second.line_numbers)
  claim first == second

  prove every i in 0..first.line_numbers.size {
    entries(first.patch, first.line_numbers)[i] == entries(second.patch, second.line_numbers)[i]
      and first.line_numbers[i] == second.line_numbers[i]
      and patch_meanings(first.patch)[i] == patch_meanings(second.patch)[i]
  }
}

proof fn read_with_notes(text: Text, patch: Patch, notes: [u8]) {
  require text.bytes == script_text(patch) + notes, is_notes(notes)
  claim read(text).patch == patch
  claim read(text).line_numbers == first_lines(patch)

  script_means_patch(patch, notes)
  notes_mean_nothing(notes)
  all_are_laid_out(patch.operations)
  blanks_are_not_numbered(script_meanings(patch), notes.parts('\n').map(line_meaning))
  prove not meanings(text).has(:invalid)
  entries_settle_script(read(text), patch)
}

proof fn accepted_with_notes(text: Text, patch: Patch, notes: [u8], old_file: List<u8>?) {
  require text.bytes == script_text(patch) + notes, is_notes(notes)
  require patch.operations.size > 0 or notes.has('#')
  require suits(patch, old_file)
  claim accept(text, old_file) == Script.of(patch)

  prove text.bytes.has('#') by {
    if patch.operations.size > 0 { script_has_comment(patch.operations) }
  }

  read_with_notes(text, patch, notes)
}

proof fn script_has_comment(operations: [Operation]) {
  require operations.size > 0
  claim lines_text(lines_for(operations)).has('#')

  ends_as_last_operation(operations)
}

proof fn same_lines(text: [u8], ending: [u8]) {
  require not text.has('\r'), ending == ['\n'] or ending == ['\r', '\n'] or ending == ['\r']
  claim lines_of(text.replace(['\n'], ending)) == lines_of(text)

  splits_the_same(text, ending)
  if text.starts_with([0xef, 0xbb, 0xbf]) { splits_the_same(text[3..], ending) }
}

proof fn splits_the_same(text: [u8], ending: [u8]) {
  require not text.has('\r'), ending == ['\n'] or ending == ['\r', '\n'] or ending == ['\r']
  claim grammar.split_lines(text.replace(['\n'], ending)) == grammar.split_lines(text)
  decreases text.size

  spec end = text.find_or_end('\n')
  if end < text.size {
    spec rest = text[end + 1..].replace(['\n'], ending)
    replaces_first_line_feed(text, ending, end)
    line_then_rest(text[..end], ending, rest)
    splits_the_same(text[end + 1..], ending)
  }
}

proof fn replaces_first_line_feed(text: [u8], ending: [u8], end: Int) {
  require end == text.find_or_end('\n'), end < text.size
  claim text.replace(['\n'], ending)
    == text[..end] + ending + text[end + 1..].replace(['\n'], ending)

  prove text.find_bytes(['\n']) == some(end)
}

proof fn line_then_rest(line: [u8], ending: [u8], rest: [u8]) {
  require not line.has('\r'), not line.has('\n')
  require ending == ['\n']
    or ending == ['\r', '\n']
    or ending == ['\r'] and not rest.starts_with("\n")
  claim grammar.split_lines(line + ending + rest) == [line] + grammar.split_lines(rest)
}
