test "each operation has a line, with its offset in a comment" {
  expect write_operations([:copy(16, 300), :insert([0xde, 0x0a, 0]), :insert([]), :copy(0, 1)])
      .lines()
    == [
      "copy 16 300                     # offset 0",
      "insert de 0a 00                 # offset 300",
      "insert                          # offset 303",
      "copy 0 1                        # offset 303",
    ]

  expect write_operations([]) == ""
}

test "a long insert stays on one line" {
  expect write_operations([:insert(List.filled(1000, u8(0xff)))])
    == "insert{" ff".repeat(1000)} # offset 0\n"
}

test "offsets stay exact beyond 64 bits" {
  script = write_operations(List.filled(257, Operation.copy(0, 1 << 56)))
  expect script.ends_with("# offset 18446744073709551616\n")
}
