// What a script means. This is only for claims, and shares no code with script_reader.
import codec
import ./patch { Operation }

pub spec type Meaning = blank | copy(start: Int, length: Int) | insert(List<u8>) | invalid

// Whether there's nothing to see: only white space, in Unicode's sense, and byte-order marks.
pub spec fn is_blank(text: [u8]) -> Bool {
  is_utf8(text) and every char in utf8_chars(text) { is_blank_char(char) }
}

// The meaning of each line.
pub spec fn meanings(text: [u8]) -> [Meaning] { lines_of(text).map(line_meaning) }

pub spec fn lines_of(text: [u8]) -> [[u8]] {
  split_lines(if text.starts_with([0xef, 0xbb, 0xbf]) { text[3..] } else { text })
}

// A line ends with LF, CR LF or CR.
pub spec fn split_lines(text: [u8]) -> [[u8]] {
  decreases text.size

  end = min(text.find_or_end('\n'), text.find_or_end('\r'))
  if end == text.size { return [text] }
  [text[..end]] + split_lines(text[end + (if text[end..].starts_with("\r\n") { 2 } else { 1 })..])
}

// The meanings that aren't blank, each with its line's number.
pub spec fn numbered_meanings(lines: [Meaning]) -> [(Int, Meaning)] {
  last = lines.last() else return []
  before = numbered_meanings(lines[..lines.size - 1])
  if last is :blank { before } else { before + [(lines.size, last)] }
}

// The line that a script is refused for, if any. An invalid line comes before a copy that reads
// past the end, and copies aren't checked if there's no old file.
pub spec fn refused_line(text: [u8], old_file: List<u8>?) -> Int? {
  if meanings(text).find(:invalid) is some(index) { return index + 1 }
  bytes = old_file else return none
  index = meanings(text).find_where(meaning => ends_beyond(meaning, bytes.size)) else return none
  index + 1
}

pub spec fn ends_beyond(meaning: Meaning, old_size: Int) -> Bool {
  meaning is :copy(start, length) and start + length > old_size
}

pub spec fn line_meaning(line: [u8]) -> Meaning { words_meaning(line.cut('#').0.word_list()) }

pub spec fn words_meaning(words: [[u8]]) -> Meaning {
  if words.size == 0 {
    :blank
  } else if words[0] == "copy".bytes
      and words.size == 3
      and number_of(words[1]) is some(start)
      and number_of(words[2]) is some(length) {
    :copy(start, length)
  } else if words[0] == "insert".bytes and every word in words[1..] { codec.is_hex(word) } {
    :insert(words[1..].flat_map(bytes_of))
  } else {
    :invalid
  }
}

pub spec fn number_of(word: [u8]) -> Int? {
  number = if word.starts_with("0x") { word[2..].parse_digits(16) } else { word.parse_digits(10) }
  if number is some(n) and n <= 1 << 56 { n } else { none }
}

pub spec fn bytes_of(word: [u8]) -> [u8] { codec.hex_decoded(word) else [] }

pub spec fn meaning_of(operation: Operation) -> Meaning {
  match operation {
    :copy(start, length) => :copy(start, length)
    :insert(bytes) => :insert(bytes)
  }
}
