// Reads a script that a person may have edited. The claims hold it to the rules in grammar.stet.
import codec
import ./grammar { meaning_of, meanings, numbered_meanings }
import ./patch { Operation, Patch }
import ./script { Problem, Refusal, Script }

const line_breaks = ascii_set("\r\n")

pub fn read(text: [u8]) -> Script {
  // The script has what each line means, in order and with that line's number, and nothing else.
  claim if succeeds {
    entries(result.patch.operations, result.line_numbers) == numbered_meanings(meanings(text))
  }

  // It's refused only if a line is invalid, and the refusal names the first.
  claim fails == meanings(text).has(:invalid)
  claim if fails Refusal { line_number, .. } {
    meanings(text).find(:invalid) == some(line_number - 1)
  }

  var operations = List<Operation>(), line_numbers = List<Int>()

  // Some editors add a byte-order mark.
  lines = split_lines(text.strip_prefix("\u{feff}") else text)
  for index, line in lines {
    invariant line_numbers.size == operations.size
    invariant entries(operations, line_numbers) == numbered_meanings(meanings(text)[..index])
    invariant not meanings(text)[..index].has(:invalid)

    found = read_line(line) catch problem { fail Refusal { line_number: index + 1, problem } }
    if found is some(operation) {
      operations.push(operation)
      line_numbers.push(index + 1)
    }
  }

  Script { patch: Patch { operations }, line_numbers }
}

// The library's `lines` doesn't end a line at a bare CR, so a comment would swallow what follows.
fn split_lines(text: [u8]) -> List<[u8]> {
  claim result == grammar.split_lines(text)

  var lines = List<[u8]>(), rest = text
  while rest.find_in(line_breaks) is some(end) {
    invariant lines + grammar.split_lines(rest) == grammar.split_lines(text)

    lines.push(rest[..end])
    rest = rest[end..].strip_prefix("\r\n") else rest[end + 1..]
  }

  lines.push(rest)
  lines
}

// Returns none if the line is blank or has only a comment.
fn read_line(line: [u8]) -> Operation? {
  claim grammar.line_meaning(line)
    == if fails {
      :invalid
    } else if result is some(operation) {
      meaning_of(operation)
    } else {
      :blank
    }

  words = line.cut('#').0.words().list()
  name = try words.first()
  if name == "insert".bytes { return :insert(read_hex(words[1..])) }
  if name != "copy".bytes { fail Problem.unknown_operation }
  [_, start, length] = words else fail Problem.not_start_and_length
  :copy(read_number(start), read_number(length))
}

fn read_number(word: [u8]) -> Size {
  claim grammar.number_of(word) == if succeeds { some(result) } else { none }

  digits = if word.strip_prefix("0x") is some(hex) {
    hex.parse_digits(16)
  } else {
    word.parse_digits(10)
  }

  number = digits else fail Problem.bad_number
  Size.of(number) else fail Problem.bad_number
}

// Each word has to hold whole bytes, so that a dropped digit can't shift the ones after it.
fn read_hex(words: [[u8]]) -> List<u8> {
  claim succeeds == every word in words { codec.is_hex(word) }
  claim if succeeds { result == words.flat_map(grammar.bytes_of) }

  var bytes = List<u8>()
  for word in words { bytes.append(codec.from_hex(word) else fail Problem.bad_hex) }

  bytes
}

pub spec fn entries(operations: [Operation], line_numbers: [Int]) -> [(Int, grammar.Meaning)] {
  require line_numbers.size == operations.size

  range_list(0, operations.size).map(i => (line_numbers[i], meaning_of(operations[i])))
}
