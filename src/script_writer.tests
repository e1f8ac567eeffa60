fn untied(operations: [Operation]) -> Text { write(Patch { operations: copy operations }) }

test "each operation has a line, with its offset in a comment" {
  expect untied([:copy(16, 300), :insert([0xde, 0x0a, 0]), :insert([]), :copy(0, 1)]).lines() == [
    "copy 16 300                     # offset 0",
    "insert de 0a 00                 # offset 300",
    "# a separate insert",
    "insert                          # offset 303",
    "copy 0 1                        # offset 303",
  ]

  expect untied([]) == ""
}

test "a long insert stays on one line" {
  expect untied([:insert(List.filled(1000, u8(0xff)))]) == "insert{" ff".repeat(1000)} # offset 0\n"
}

test "offsets stay exact beyond 64 bits" {
  script = untied(List.filled(257, Operation.copy(0, 1 << 56)))
  expect script.ends_with("# offset 18446744073709551616\n")
}

test "a tie is the first line, with no comment, and adds nothing to the offsets" {
  tie = Fingerprint { size: 1234, digest: List.filled(32, u8(0xab)) }
  line = "old 1234 {"ab".repeat(32)}\n"
  expect write(Patch { tie, operations: [:copy(1, 2)] })
    == line + "copy 1 2                        # offset 0\n"
  expect for_printing(Patch { tie, operations: [] }) == line + "# no operations\n"
}
