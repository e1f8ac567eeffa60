fn untied(operations: [Operation]) -> Text { write(Patch { operations: copy operations }) }

test "each operation has a line, with its offset in a comment" {
  expect untied([:copy(16, 300), :insert([0xde, 0x0a, 0]), :insert([]), :copy(0, 1)]).lines() == [
    "copy 16 300                     # offset 0",
    "insert de 0a 00                 # offset 300",
    "# a separate insert",
    "insert                          # offset 303",
    "copy 0 1                        # offset 303",
  ]

  expect untied([]) == ""
}

test "a long insert has 16 bytes to a line, counted from its own start" {
  full = "insert{" ff".repeat(16)} # offset"
  expect untied([:copy(0, 3), :insert(List.filled(33, u8(0xff))), :copy(0, 1)]).lines() == [
    "copy 0 3                        # offset 0",
    "{full} 3",
    "{full} 19",
    "insert ff                       # offset 35",
    "copy 0 1                        # offset 36",
  ]

  expect untied([:insert(List.filled(32, u8(0xff)))]) == "{full} 0\n{full} 16\n"
}

// Lays a script out as README.md says, a byte at a time, and starts a new line when one is full.
fn model_lines(operations: [Operation]) -> List<Text> {
  var lines = List<Text>(), offset: i128 = 0
  for i, operation in operations {
    var text = "insert", first = offset
    match operation {
      :copy(start, length) => {
        text = "copy {start} {length}"
        offset += length
      }
      :insert(bytes) => {
        if operations.get(i - 1) is some(:insert(_)) { lines.push("# a separate insert") }
        for byte in bytes {
          if offset - first == 16 {
            lines.push("{text} # offset {first}")
            text = "insert"
            first = offset
          }

          text.add(" {Int(byte).hex(2)}")
          offset += 1
        }
      }
    }

    lines.push("{text.pad_end(31)} # offset {first}")
  }

  lines
}

test "the layout matches a model" (before: List<Operation>, after: List<Operation>) {
  inserted =
    Operation.insert(List.filled_by(each(0, 1, 15, 16, 17, 31, 32, 33, 48, 49), i => u8(i)))
  operations = before + [inserted] + after
  expect untied(operations) == model_lines(operations).join("\n") + "\n"
}

test "offsets stay exact beyond 64 bits" {
  script = untied(List.filled(257, Operation.copy(0, 1 << 56)))
  expect script.ends_with("# offset 18446744073709551616\n")
}

test "a tie is the first line, with no comment, and adds nothing to the offsets" {
  tie = Fingerprint { size: 1234, digest: List.filled(32, u8(0xab)) }
  line = "old 1234 {"ab".repeat(32)}\n"
  expect write(Patch { tie, operations: [:copy(1, 2)] })
    == line + "copy 1 2                        # offset 0\n"
  expect for_printing(Patch { tie, operations: [] }) == line + "# no operations\n"
}
