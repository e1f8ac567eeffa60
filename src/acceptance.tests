fn refusal_of(text: Str, old_file: Str) -> Text? {
  _ = accept(text, copy old_file.bytes) catch Refusal(refusal) { return refusal.message() }
  none
}

test "a copy may end where the old file does, even an empty one" {
  expect refusal_of("copy 0 3\ncopy 3 0", "abc") is none
  expect refusal_of("copy 0 0", "") is none
  expect refusal_of("\n# a note\ncopy 0 1\ncopy {each("2 0", "1 1", "0 2")}\ncopy 9 9", "a")
    == "line 4: the copy reads past the end of the old file, which has 1 byte"
}

test "an empty old file is still checked, and a missing one isn't" {
  expect accept("copy 0 1", some([])) fails Refusal { line_number: 1, problem: :past_end(0) }
  expect accept("copy 0 1", none).patch.operations == [:copy(0, 1)]
}

test "a mistake in the syntax is reported before an earlier copy that reads past the end" {
  expect refusal_of("copy 9 9\npaste", "") == "line 2: expected copy or insert"
  expect refusal_of("copy 9 9\ncopy 1", "")
    == "line 2: a copy takes a start and a length, as in: copy 16 4"
  expect refusal_of("copy 9 9\ncopy 1 x", "")
    == "line 2: a start or a length is a number from 0 to 2^56, such as 16 or 0x10"
  expect refusal_of("copy 9 9\ninsert f", "")
    == "line 2: an insert takes two hex digits for each byte, as in: insert 0a ff"
}

test "what a crashed editor leaves is never an empty patch" {
  expect accept(each("\u{feff}\u{feff}", "\u{b}", "\u{c}\r"), none) fails Blank
  expect accept("\0\0\0\0", none) fails Refusal { line_number: 1, .. }
  expect accept([0xff, 0xfe], none) fails Refusal { line_number: 1, .. }
}

// The digest is from sha256sum.
const abc_line = "old 3 ba7816bf8f01cfea414140de5dae2223b00361a396177a9cb410ff61f20015ad"

test "an invalid line is reported first, then a wrong old file, then a copy past the end" {
  text = "# a note\n{abc_line}\ncopy 0 4\n"
  expect accept(text + "paste", copy "ab".bytes) fails Refusal { line_number: 4, .. }
  expect accept(text, copy "ab".bytes) fails Refusal { line_number: 2, problem: :wrong_old_file(_) }
  expect accept(text, copy "abc".bytes) fails Refusal { line_number: 3, problem: :past_end(3) }
}

test "a wrong old file is described as an old line would have it" {
  expect refusal_of(abc_line, "a".repeat(1000))
    == "line 1: wrong old file: its size is 1000, "
      + "and its SHA-256 is 41edece42d63e8d9bf515a9ba6932e1c20cbc9f5a5d134645adb5db1b9737ea3"
}

test "with no old file, a copy may end at the recorded size, but not pass it" {
  expect accept("{abc_line}\ncopy 0 3\ncopy 3 0", none).line_numbers == [1, 2, 3]
  expect accept(
    "{abc_line}\ninsert ff\n\ncopy {each("4 0", "1 3")}\ncopy 9 9",
    none,
  ) fails Refusal { line_number: 4, problem: :past_end(3) }
}
