fn built(operations: [Operation], old_file: Str) -> Text {
  var new_file = List<u8>()
  for piece in Patch { operations: copy operations }.build(old_file) { new_file.extend(piece) }
  new_file.utf8_lossy()
}

test "operations add their bytes in order" {
  expect built([:copy(6, 5), :insert([',', ' ']), :copy(0, 5)], "hello world") == "world, hello"
  expect built([:copy(0, 2), :copy(1, 2)], "abc") == "abbc"
  expect built([], "abc") == ""
}

test "a copy may reach the end of the old file, but not pass it" {
  expect built([:copy(1, 2), :copy(3, 0)], "abc") == "bc"
  expect built([:copy(0, 3), :copy(1, 3), :copy(9, 9)], "abc") fails PastEnd { index: 1 }
  expect built([:copy(4, 0)], "abc") fails PastEnd { index: 0 }
  expect built([:copy(0, 1)], "") fails PastEnd { index: 0 }
  expect built([:copy(1 << 56, 1 << 56)], "abc") fails PastEnd { index: 0 }
}
