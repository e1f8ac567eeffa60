// Reads a script that a person may have edited. The claims hold it to the rules in grammar.stet.
import codec
import ./grammar {
  Meaning, line_meaning, lines_of, meaning_of, meanings, numbered_meanings, patch_meanings,
}
import ./layout { heading_line_count }
import ./patch { Digest, Fingerprint, Operation, Patch }
import ./script { LineNumber, Problem, Refusal, Script }

part proofs/script_reader

const line_breaks = ascii_set("\r\n")

type Statement = tie(Fingerprint) | operation(Operation)

pub fn read(text: [u8]) -> Script {
  // The script has what each line means, in order and with that line's number, and nothing else.
  // Insert lines with no line between them are one operation, which has the first one's number.
  claim if succeeds {
    entries(result.patch, result.line_numbers) == numbered_meanings(meanings(text))
  }

  // It's refused only if a line is invalid, and the refusal names the first.
  claim fails == meanings(text).has(:invalid)
  claim if fails Refusal { line_number, .. } {
    meanings(text).find(:invalid) == some(line_number - 1)
  }

  var patch = Patch { operations: [] }, line_numbers = List<LineNumber>(), is_after_gap = true

  // Some editors add a byte-order mark.
  lines = split_lines(text.strip_prefix("\u{feff}") else text)
  for index, line in lines {
    invariant line_numbers.size == heading_line_count(patch) + patch.operations.size
    invariant entries(patch, line_numbers) == numbered_meanings(meanings(text)[..index])
    invariant not meanings(text)[..index].has(:invalid)
    invariant is_after_gap == (index == 0 or meanings(text)[index - 1] is :blank)

    proof meaning_follows_entries(text, index)
    spec before = patch
    line_number = index + 1
    found = read_line(line) catch problem { fail Refusal { line_number, problem } }
    is_set_apart = replace(edit is_after_gap, found is none)
    match take found {
      none => continue
      some(:tie(tie)) if line_numbers.is_empty() => patch.tie = tie
      some(:tie(_)) => fail Refusal { line_number, problem: :misplaced_tie }
      some(:operation(operation)) => {
        if not is_set_apart and join_inserts(edit patch.operations, operation) {
          proof entry_is_extended(before, patch, line_numbers, meanings(text)[..index + 1])
          continue
        }

        patch.operations.push(operation)
      }
    }

    proof entry_is_added(before, patch, line_numbers, meanings(text)[..index + 1])
    line_numbers.push(line_number)
  }

  Script { patch, line_numbers }
}

// Adds `next` to the last operation and returns true, if they're both inserts.
fn join_inserts(edit operations: List<Operation>, next: Operation) -> Bool {
  :insert(more) = next else return false
  if edit operations.last() is some(:insert(bytes)) {
    bytes.extend(more)
    return true
  }

  false
}

// The library's `lines` doesn't end a line at a bare CR, so a comment would swallow what follows.
fn split_lines(text: [u8]) -> List<[u8]> {
  claim result == grammar.split_lines(text)

  var lines = List<[u8]>(), rest = text
  while rest.find_in(line_breaks) is some(end) {
    invariant lines + grammar.split_lines(rest) == grammar.split_lines(text)

    lines.push(rest[..end])
    rest = rest[end..].strip_prefix("\r\n") else rest[end + 1..]
  }

  lines.push(rest)
  lines
}

// Returns none if the line is blank or has only a comment.
fn read_line(line: [u8]) -> Statement? {
  claim line_meaning(line)
    == if fails {
      :invalid
    } else {
      match result {
        none => :blank
        some(:tie(tie)) => :tie(tie.size, tie.digest)
        some(:operation(operation)) => meaning_of(operation)
      }
    }

  words = line.cut('#').0.words().list()
  name = try words.first()
  if name == "insert".bytes { return :operation(:insert(read_hex(words[1..]))) }
  if name == "old".bytes {
    return :tie(read_tie(words[1..]) else fail Problem.not_size_and_hash)
  }

  if name != "copy".bytes { fail Problem.unknown_operation }
  [_, start, length] = words else fail Problem.not_start_and_length
  :operation(:copy(read_number(start), read_number(length)))
}

fn read_tie(words: [[u8]]) -> Fingerprint? {
  [size_word, hash] = words else return none
  size = read_number(size_word) catch _ { return none }
  Fingerprint { size, digest: try Digest.of(try codec.from_hex(hash)) }
}

fn read_number(word: [u8]) -> Size {
  claim grammar.number_of(word) == if succeeds { some(result) } else { none }

  digits = if word.strip_prefix("0x") is some(hex) {
    hex.parse_digits(16)
  } else {
    word.parse_digits(10)
  }

  number = digits else fail Problem.bad_number
  Size.of(number) else fail Problem.bad_number
}

// Each word has to hold whole bytes, so that a dropped digit can't shift the ones after it.
fn read_hex(words: [[u8]]) -> List<u8> {
  claim succeeds == every word in words { codec.is_hex(word) }
  claim if succeeds { result == words.flat_map(grammar.bytes_of) }

  var bytes = List<u8>()
  for word in words { bytes.append(codec.from_hex(word) else fail Problem.bad_hex) }

  bytes
}

pub spec fn entries(patch: Patch, line_numbers: [LineNumber]) -> [(Int, Meaning)] {
  require line_numbers.size == patch_meanings(patch).size

  range_list(0, line_numbers.size).map(i => (line_numbers[i], patch_meanings(patch)[i]))
}
