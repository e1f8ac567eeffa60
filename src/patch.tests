fn built(operations: [Operation], old_file: Str) -> Text {
  var new_file = List<u8>()
  for piece in Patch { operations: copy operations }.build(old_file) { new_file.extend(piece) }
  new_file.utf8_lossy()
}

test "operations add their bytes in order" {
  expect built([:copy(6, 5), :insert([',', ' ']), :copy(0, 5)], "hello world") == "world, hello"
  expect built([:copy(0, 2), :copy(1, 2)], "abc") == "abbc"
  expect built([], "abc") == ""
}

test "a copy may reach the end of the old file, but not pass it" {
  expect built([:copy(1, 2), :copy(3, 0)], "abc") == "bc"
  expect built([:copy(0, 3), :copy(1, 3), :copy(9, 9)], "abc") fails PastEnd { index: 1 }
  expect built([:copy(4, 0)], "abc") fails PastEnd { index: 0 }
  expect built([:copy(0, 1)], "") fails PastEnd { index: 0 }
  expect built([:copy(1 << 56, 1 << 56)], "abc") fails PastEnd { index: 0 }
}

test "a tied patch builds only from the file with both its size and its hash" {
  tie = Fingerprint.of("abc")
  operations: List<Operation> = [:copy(0, 3)]
  expect Patch { tie, operations }.build("abc") == ["abc".bytes]
  expect Patch { tie, operations }.build(each("abd", "abcd", "ab", "")) fails WrongOldFile
  expect Patch { tie: Fingerprint { ..tie, size: 4 }, operations }.build("abc") fails WrongOldFile
  expect Patch { tie, operations: [] }.build("abd") fails WrongOldFile
}
