import ./patch { Fingerprint }

test "a generated patch comes back from its script" (patch: Patch) {
  file = patch_file.encode(patch)
  expect patch_file.encode(read(write(patch_file.decode(file))).patch) == file
}

test "every byte value comes back" {
  patch = Patch { operations: [:insert(List.filled_by(256, byte => u8(byte)))] }
  expect read(write(patch)).patch == patch
}

test "what the editor opens and what's printed are accepted as they are" (patch: Patch) {
  text = each(for_editor(patch), for_printing(patch))
  expect accept(text, none).patch == patch
}

table Ending | text: Str {
  lf         | "\n"
  cr_lf      | "\r\n"
  cr         | "\r"
}

test "however each line is ended, no operation is lost or renumbered" (
  tie: Fingerprint?,
  tie_ending: Ending,
  lines: List<(Operation, Ending)>,
) {
  patch = Patch { tie, operations: lines.map(line => line.0) }
  endings = List.filled(patch.heading_size(), tie_ending) + lines.map(line => line.1)
  var text = ""
  for i, line in write(patch).lines() { text.add("{line}{endings[i].text}") }
  expect read(text) == Script.of(patch)
}
