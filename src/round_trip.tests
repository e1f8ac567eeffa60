import random
import ./script { Refusal }

test "a generated patch comes back from its script" (patch: Patch) {
  file = patch_file.encode(patch)
  expect patch_file.encode(read(write(patch_file.decode(file))).patch) == file
}

test "inserts in a row come back apart, and on the lines that a refusal would name" {
  first = Operation.insert(List.filled(each(0, 1, 16, 17, 32), u8(1)))
  second = Operation.insert(List.filled(each(0, 1, 16, 17, 32), u8(2)))
  patch = Patch { operations: [first, second, :copy(0, 1)] }
  expect read(write(patch)) == Script.of(patch)
}

test "however inserted bytes are spread over lines, the new file is the same" (
  lines: List<(List<u8>, Bool)>,
) {
  var text = "copy 0 1\n", inserted = List<u8>()
  for (bytes, has_gap) in lines {
    text.add("insert {codec.hex(bytes)}\n{if has_gap { "\n" } else { "" }}")
    inserted.extend(bytes)
  }

  expect read(text + "copy 1 1").build("<>").flat_map(piece => copy piece)
    == concat(["<", inserted, ">"])
}

test "every byte value comes back" {
  patch = Patch { operations: [:insert(List.filled_by(256, byte => u8(byte)))] }
  expect read(write(patch)).patch == patch
}

test "what the editor opens and what's printed are accepted, if the copies fit any tie" (
  patch: Patch,
) {
  text = each(for_editor(patch), for_printing(patch))
  copies_fit = patch.operations.all(operation => match (operation, patch.tie) {
    (:copy(start, length), some(tie)) => start + length <= tie.size
    else => true
  })

  if copies_fit {
    expect accept(text, none).patch == patch
  } else {
    expect accept(text, none) fails Refusal { problem: :past_end(_), .. }
  }
}

table Ending | text: Str {
  lf         | "\n"
  cr_lf      | "\r\n"
  cr         | "\r"
}

test "however each line is ended, no operation is lost or renumbered" (patch: Patch, seed: u32) {
  var rng = random.new(seed), text = ""
  for line in write(patch).lines() { text.add("{line}{Ending.all[rng.below(3)].text}") }
  expect read(text) == Script.of(patch)
}
