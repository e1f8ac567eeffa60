test "a generated patch comes back from its script" (operations: List<Operation>) {
  file = patch_file.encode(operations)
  expect patch_file.encode(read(write(patch_file.decode(file))).operations) == file
}

test "every byte value comes back" {
  operations: List<Operation> = [:insert(List.filled_by(256, byte => u8(byte)))]
  expect read(write(operations)).operations == operations
}

test "what the editor opens and what's printed are accepted as they are" (
  operations: List<Operation>,
) {
  text = each(for_editor(operations), for_printing(operations))
  expect accept(text, none).operations == operations
}
