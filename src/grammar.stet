// What a script means. This is only for claims, and shares no code with script_reader.
import codec
import sha256
import ./patch { Operation, Patch }

pub spec type Meaning =
  | blank
  | tie(size: Int, digest: List<u8>)
  | copy(start: Int, length: Int)
  | insert(List<u8>)
  | invalid

// Whether there's nothing to see: only white space, in Unicode's sense, and byte-order marks.
pub spec fn is_blank(text: [u8]) -> Bool {
  is_utf8(text) and every char in utf8_chars(text) { is_blank_char(char) }
}

// The meaning of each line.
pub spec fn meanings(text: [u8]) -> [Meaning] { in_context(lines_of(text).map(line_meaning)) }

// An `old` line is invalid if there's anything but blank lines and comments before it.
pub spec fn in_context(lines: [Meaning]) -> [Meaning] {
  range_list(0, lines.size)
    .map(i => if is_misplaced(lines, i) { Meaning.invalid } else { lines[i] })
}

pub spec fn is_misplaced(lines: [Meaning], index: Int) -> Bool {
  require 0 <= index < lines.size

  lines[index] is :tie(_, _) and any i in 0..index { lines[i] is not :blank }
}

pub spec fn lines_of(text: [u8]) -> [[u8]] {
  split_lines(if text.starts_with([0xef, 0xbb, 0xbf]) { text[3..] } else { text })
}

// A line ends with LF, CR LF or CR.
pub spec fn split_lines(text: [u8]) -> [[u8]] {
  decreases text.size

  end = min(text.find_or_end('\n'), text.find_or_end('\r'))
  if end == text.size { return [text] }
  [text[..end]] + split_lines(text[end + (if text[end..].starts_with("\r\n") { 2 } else { 1 })..])
}

// The meanings that aren't blank, each with its line's number. An insert that's directly under
// another is part of it.
pub spec fn numbered_meanings(lines: [Meaning]) -> [(Int, Meaning)] {
  claim if lines.size > 0 and lines[lines.size - 1] is not :blank {
    result.size > 0
      and (result[result.size - 1].1 is :insert(_)) == (lines[lines.size - 1] is :insert(_))
  }

  last = lines.last() else return []
  before = numbered_meanings(lines[..lines.size - 1])
  if last is :insert(more)
      and lines.get(lines.size - 2) is some(:insert(_))
      and before.last() is some((line_number, :insert(bytes))) {
    return before[..before.size - 1] + [(line_number, Meaning.insert(bytes + more))]
  }

  if last is :blank { before } else { before + [(lines.size, last)] }
}

// The line that a script is refused for, if any. An invalid line comes first, then a wrong old
// file, and then a copy that reads past the end. With no old file, any recorded size stands in.
pub spec fn refused_line(text: [u8], old_file: List<u8>?) -> Int? {
  if meanings(text).find(:invalid) is some(index) { return index + 1 }
  if old_file is some(bytes)
      and meanings(text).find_where(line => names_another(line, bytes)) is some(index) {
    return index + 1
  }

  old_size = (if old_file is some(bytes) {
    some(bytes.size)
  } else {
    recorded_size(meanings(text))
  }) else return none

  index = meanings(text).find_where(meaning => ends_beyond(meaning, old_size)) else return none
  index + 1
}

pub spec fn recorded_size(lines: [Meaning]) -> Int? {
  index = lines.find_where(line => line is :tie(_, _)) else return none
  if lines[index] is :tie(size, _) { size } else { none }
}

pub spec fn names_another(meaning: Meaning, old_file: [u8]) -> Bool {
  meaning is :tie(size, digest) and (size != old_file.size or digest != sha256.sha256_of(old_file))
}

pub spec fn ends_beyond(meaning: Meaning, old_size: Int) -> Bool {
  meaning is :copy(start, length) and start + length > old_size
}

pub spec fn line_meaning(line: [u8]) -> Meaning { words_meaning(line.cut('#').0.word_list()) }

pub spec fn words_meaning(words: [[u8]]) -> Meaning {
  if words.size == 0 {
    :blank
  } else if words[0] == "copy".bytes
      and words.size == 3
      and number_of(words[1]) is some(start)
      and number_of(words[2]) is some(length) {
    :copy(start, length)
  } else if words[0] == "insert".bytes and every word in words[1..] { codec.is_hex(word) } {
    :insert(words[1..].flat_map(bytes_of))
  } else if words[0] == "old".bytes
      and words.size == 3
      and number_of(words[1]) is some(size)
      and words[2].size == 64
      and codec.is_hex(words[2]) {
    :tie(size, bytes_of(words[2]))
  } else {
    :invalid
  }
}

pub spec fn number_of(word: [u8]) -> Int? {
  number = if word.starts_with("0x") { word[2..].parse_digits(16) } else { word.parse_digits(10) }
  if number is some(n) and n <= 1 << 56 { n } else { none }
}

pub spec fn bytes_of(word: [u8]) -> [u8] { codec.hex_decoded(word) else [] }

// What the lines of a patch's script have to mean, leaving out those that are blank.
pub spec fn patch_meanings(patch: Patch) -> [Meaning] {
  tie = patch.tie else return patch.operations.map(meaning_of)
  [Meaning.tie(tie.size, tie.digest)] + patch.operations.map(meaning_of)
}

pub spec fn meaning_of(operation: Operation) -> Meaning {
  match operation {
    :copy(start, length) => :copy(start, length)
    :insert(bytes) => :insert(bytes)
  }
}
