// How a written script splits into lines, and a line into its statement and its comment.
part of script_writer

proof fn line_is_added(above: [Meaning], operation: Operation, line: Int) {
  require 0 <= line < own_lines(operation).size
  claim lines_text(above + own_lines(operation)[..line + 1])
    == lines_text(above + own_lines(operation)[..line])
      + line_text(own_lines(operation)[line], total_length(above) + 16 * line)
      + ['\n']

  lines_have_length(operation, line)
}

proof fn lines_have_length(operation: Operation, count: Int) {
  require 0 <= count <= own_lines(operation).size
  claim total_length(own_lines(operation)[..count])
    == if count < own_lines(operation).size { 16 * count } else { operation.length() }

  if count > 0 { lines_have_length(operation, count - 1) }
}

pub proof fn heading_then_rest(tie: Fingerprint?, rest: [u8]) {
  claim (heading_text(tie) + rest).parts('\n') == heading_lines(tie) + rest.parts('\n')
  claim not heading_text(tie).has('\r')

  if tie is some(recorded) { tie_is_plain(recorded) }
}

pub spec fn heading_lines(tie: Fingerprint?) -> [[u8]] {
  if tie is some(recorded) { [tie_text(recorded)] } else { [] }
}

pub proof fn tie_is_plain(tie: Fingerprint) {
  claim every c in tie_text(tie) { c is not '#' | '\n' | '\r' }

  codec.hex_digits_match_bytes(tie.digest)
}

pub proof fn lines_then_rest(lines: [Meaning], rest: [u8]) {
  claim (lines_text(lines) + rest).parts('\n') == line_texts(lines) + rest.parts('\n')

  if lines.last() is some(last) {
    before = lines[..lines.size - 1]
    line = line_text(last, total_length(before))
    line_has_comment(last, total_length(before))
    lines_then_rest(before, line + ['\n'] + rest)
  }
}

pub spec fn line_texts(lines: [Meaning]) -> [[u8]] {
  claim result.size == lines.size
  claim every i in 0..lines.size { result[i] == line_text(lines[i], total_length(lines[..i])) }

  last = lines.last() else return []
  before = lines[..lines.size - 1]
  line_texts(before) + [line_text(last, total_length(before))]
}

pub proof fn line_has_comment(line: Meaning, offset: Int) {
  claim not line_text(line, offset).has('\n') and not line_text(line, offset).has('\r')
  claim line is :blank or line_text(line, offset).cut('#').0 == statement_text(line) + padding(line)
  claim line is :blank
    or line_text(line, offset).cut('#').1 == some(" offset ".bytes + signed_decimal(offset))

  statement_is_plain(line)
}

proof fn statement_is_plain(line: Meaning) {
  claim every c in statement_text(line) { c is not '#' | '\n' | '\r' }
}

pub proof fn script_has_no_cr(lines: [Meaning]) {
  claim not lines_text(lines).has('\r')

  if lines.last() is some(last) { script_has_no_cr(lines[..lines.size - 1]) }
}
