const sample = Patch { operations: [:copy(300, 5), :insert([0xde, 0xad])] }

const tied = Patch { ..sample, tie: Fingerprint { size: 305, digest: List.filled(32, u8(7)) } }

fn with_magic(body: [u8]) -> List<u8> { concat(["HPATCH1\n", body]) }

test "the format, worked by hand" {
  file = with_magic([2, 'C', 0xac, 0x02, 5, 'I', 2, 0xde, 0xad])
  expect encode(sample) == file
  expect decode(file) == sample
  expect decode(with_magic([0])).operations.is_empty()
}

test "a tied patch's format, worked by hand" {
  file = concat(["HPTIED1\n", [0xb1, 0x02], [7; 32], [2, 'C', 0xac, 0x02, 5, 'I', 2, 0xde, 0xad]])
  expect encode(tied) == file
  expect decode(file) == tied
  expect decode(concat(["HPTIED1\n", [0x80, 0x00], [7; 32], [0]])) fails :damaged
}

test "another kind of file is refused" {
  expect decode(each("", "copy 0 5\n", "HPATCH2\n\0")) fails :not_a_patch
}

test "a patch that's cut short anywhere is refused" {
  file = encode(each(sample, tied))
  expect decode(file[..each(magic.size..file.size)]) fails :truncated
}

test "a huge count or length is refused without reserving room for it" {
  huge: List<u8> = [0xff, 0xff, 0xff, 0xff, 0xff, 0xff, 0x7f]
  expect decode(with_magic(huge)) fails :truncated
  expect decode(with_magic([1, 'I'] + huge)) fails :truncated
}

test "an unknown tag, a padded number and trailing bytes are refused" {
  expect decode(with_magic([1, 'X', 0, 0])) fails :damaged
  expect decode(with_magic([1, 'C', 0x80, 0x00, 5])) fails :damaged
  expect decode(with_magic([1, 'C', 0, 5, 0])) fails :damaged
}

test "a start of 2^56 is read, and one that's larger is refused" {
  expect decode(with_magic(concat([[1, 'C'], [0x80; 8], [1, 0]]))).operations == [:copy(1 << 56, 0)]
  expect decode(with_magic(concat([[1, 'C', 0x81], [0x80; 7], [1, 0]]))) fails :damaged
}

test "a changed byte is refused, or reads as the patch that has that encoding" (
  position: u8,
  byte: u8,
) {
  var file = encode(each(sample, tied))
  file[Int(position) % file.size] = byte
  patch = decode(file) catch _ { return }
  expect encode(patch) == file
}
