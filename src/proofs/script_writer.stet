// How a written script splits into lines, and a line into its statement and its comment.
part of script_writer

pub proof fn script_has_lines(operations: [Operation]) {
  claim operations_text(operations).parts('\n').size == operations.size + 1
  claim operations_text(operations).parts('\n')[operations.size].size == 0
  claim every i in 0..operations.size {
    operations_text(operations).parts('\n')[i]
      == line_text(operations[i], total_length(operations[..i]))
  }

  lines_then_rest(operations, [])
}

pub proof fn heading_then_rest(tie: Fingerprint?, rest: [u8]) {
  claim (heading_text(tie) + rest).parts('\n') == heading_lines(tie) + rest.parts('\n')
  claim not heading_text(tie).has('\r')

  if tie is some(recorded) { tie_is_plain(recorded) }
}

pub spec fn heading_lines(tie: Fingerprint?) -> [[u8]] {
  if tie is some(recorded) { [tie_text(recorded)] } else { [] }
}

pub proof fn tie_is_plain(tie: Fingerprint) {
  claim every c in tie_text(tie) { c is not '#' | '\n' | '\r' }

  codec.hex_digits_match_bytes(tie.digest)
}

pub proof fn lines_then_rest(operations: [Operation], rest: [u8]) {
  claim (operations_text(operations) + rest).parts('\n')
    == line_texts(operations) + rest.parts('\n')

  if operations.last() is some(last) {
    before = operations[..operations.size - 1]
    line = line_text(last, total_length(before))
    line_has_comment(last, total_length(before))
    lines_then_rest(before, line + ['\n'] + rest)
  }
}

pub spec fn line_texts(operations: [Operation]) -> [[u8]] {
  claim result.size == operations.size
  claim every i in 0..operations.size {
    result[i] == line_text(operations[i], total_length(operations[..i]))
  }

  last = operations.last() else return []
  before = operations[..operations.size - 1]
  line_texts(before) + [line_text(last, total_length(before))]
}

pub proof fn line_has_comment(operation: Operation, offset: Int) {
  claim not line_text(operation, offset).has('\n')
  claim line_text(operation, offset).cut('#').0 == statement_text(operation) + gap(operation)
  claim line_text(operation, offset).cut('#').1 == some(" offset ".bytes + signed_decimal(offset))

  statement_is_plain(operation)
}

proof fn statement_is_plain(operation: Operation) {
  claim every c in statement_text(operation) { c is not '#' | '\n' | '\r' }
}

pub proof fn script_has_no_cr(operations: [Operation]) {
  claim not operations_text(operations).has('\r')

  if operations.last() is some(last) { script_has_no_cr(operations[..operations.size - 1]) }
}
