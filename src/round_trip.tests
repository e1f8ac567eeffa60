test "a generated patch comes back from its script" (operations: List<Operation>) {
  file = patch_file.encode(operations)
  expect patch_file.encode(read(write(patch_file.decode(file))).operations) == file
}

test "every byte value comes back" {
  operations: List<Operation> = [:insert(List.filled_by(256, byte => u8(byte)))]
  expect read(write(operations)).operations == operations
}

test "what the editor opens and what's printed are accepted as they are" (
  operations: List<Operation>,
) {
  text = each(for_editor(operations), for_printing(operations))
  expect accept(text, none).operations == operations
}

table Ending | text: Str {
  lf         | "\n"
  cr_lf      | "\r\n"
  cr         | "\r"
}

test "however each line is ended, no operation is lost or renumbered" (
  lines: List<(Operation, Ending)>,
) {
  operations = lines.map(line => line.0)
  var text = ""
  for i, line in write(operations).lines() { text.add("{line}{lines[i].1.text}") }
  expect read(text) == Script.of(operations)
}
