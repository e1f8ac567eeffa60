fn problem_in(line: Str) -> Problem? {
  _ = read(line) catch refusal { return refusal.problem }
  none
}

test "blank lines and comments are skipped, but count as lines" {
  expect read("# a note\ncopy 1 2 # offset 99\n\n \t\ninsert 0a#ff\n#copy 3 4")
    == Script { patch: Patch { operations: [:copy(1, 2), :insert([0x0a])] }, line_numbers: [2, 5] }
  expect read("").patch.operations.is_empty()
}

test "spacing, the case of hex digits and the base of a number are free" {
  expect read("\tcopy  0x1F\t010\n insert DEad be  eF\n\ninsert").patch.operations
    == [:copy(31, 10), :insert([0xde, 0xad, 0xbe, 0xef]), :insert([])]
}

test "insert lines with no line between them are one insert, whatever their lengths" {
  lines = ["copy 0 1", "insert", "insert 00 01 # a note", "insert", "  insert 02", "copy 1 1"]
  expect read(lines.join(each("\n", "\r\n", "\r"))) == Script {
    patch: Patch { operations: [:copy(0, 1), :insert([0, 1, 2]), :copy(1, 1)] },
    line_numbers: [1, 2, 6],
  }

  expect read("insert\ninsert").patch.operations == [:insert([])]
}

test "any line keeps two inserts apart, and copies are never joined" {
  expect read("insert 00\n{each("", " \t", "# a note", "#insert 01")}\ninsert 02")
    == Script { patch: Patch { operations: [:insert([0]), :insert([2])] }, line_numbers: [1, 3] }
  expect read("copy 0 1\ncopy 1 1").patch.operations == [:copy(0, 1), :copy(1, 1)]
}

test "each line of an insert holds whole bytes, and is refused by its own number" {
  expect read("insert 00\ninsert 10 1\ninsert 1 12") fails Refusal {
    line_number: 2,
    problem: :bad_hex,
  }
}

test "a script from a Windows editor is read" {
  expect read("\u{feff}copy 1 2\r\ninsert ff\r\n").patch.operations
    == [:copy(1, 2), :insert([0xff])]
}

test "a comment needn't be UTF-8" {
  expect read(concat(["copy 1 2 # caf", [0xe9]])).patch.operations == [:copy(1, 2)]
}

test "the first bad line is named" {
  expect read("copy 0 1\n\n# a note\npaste\ncopy") fails Refusal {
    line_number: 4,
    problem: :unknown_operation,
  }
}

test "each mistake has its own reason" {
  expect problem_in(each("Copy 1 2", "insertff", "0: copy 1 2", "ff")) == :unknown_operation
  expect problem_in(each("copy", "copy 1", "copy 1 2 3", "copy 1 # 2")) == :not_start_and_length
  expect problem_in("copy 0 {each("-1", "+1", "1.5", "ff", "0x", "1,000")}") == :bad_number
  expect problem_in("insert {each("f", "f f", "abc d", "0xff", "gg")}") == :bad_hex
}

test "a number that's too large is refused, and never wraps" {
  expect read("copy 72057594037927936 0").patch.operations == [:copy(1 << 56, 0)]
  expect problem_in("copy {each("72057594037927937", "18446744073709551616")} 0") == :bad_number
  expect problem_in("copy 0 0xffffffffffffffff") == :bad_number
}

const hash = "ab".repeat(32)

test "an old line may follow blanks and comments, and its numbers are as free as a copy's" {
  tie = Fingerprint { size: 15, digest: List.filled(32, u8(0xab)) }
  typed = "old  {each("15", "015", "0xF")}\t{each(hash, "aB".repeat(32))} # offset 9"
  expect read("# a note\n\n{typed}\ncopy 1 2")
    == Script { patch: Patch { tie, operations: [:copy(1, 2)] }, line_numbers: [3, 4] }
  expect read(typed).patch == Patch { tie, operations: [] }
}

test "an old line takes just a size and 64 hex digits" {
  bad_hash =
    each("", hash[1..], hash[2..], "{hash}ab", "0x{hash[2..]}", "ab {hash[2..]}", "{hash} 1")
  expect problem_in("old 15 {bad_hash}") == :not_size_and_hash
  expect problem_in("old {each("", "-1", "f", "72057594037927937")} {hash}") == :not_size_and_hash
}

test "an old line is invalid after another, or after an operation" {
  first = each("old 15 {hash}", "copy 0 0", "insert")
  expect read("{first}\n# a note\nold 15 {hash}\npaste") fails Refusal {
    line_number: 3,
    problem: :misplaced_tie,
  }
}
