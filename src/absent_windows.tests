import random

test "each window's hash follows from the one before" (bytes: List<u8>) {
  file = bytes + List.filled_by(each(0, 31, 32), i => u8(255 - i))
  var hashes = List<u64>()
  each_hash(file, hash => hashes.push(hash))
  expect hashes == List.filled_by(max(file.size - 31, 0), at => hash_of(file[at..at + 32]))
}

test "nothing is ruled out before a pass, not even zeros, whose hash is 0" {
  expect not AbsentWindows().has(List.filled(32, u8(each(0..256))))
}

test "a window that's in the old file is never ruled out" (seed: u32) {
  var rng = random.new(seed)
  old_file = List.filled_by(32 + rng.below(100), _ => u8(Int(rng.below(12) == 0)))
  wanted = old_file[rng.below(old_file.size)..] + old_file
  absent = AbsentWindows.find(old_file, wanted)
  for at in 0..=old_file.size - 32 { expect not absent.has(old_file[at..at + 32]) }
}

test "one pass rules out every window that has a changed byte" {
  old_file = List.filled_by(100, i => u8(i))
  var wanted = copy old_file
  wanted[40] = 0xff
  absent = AbsentWindows.find(old_file, wanted)
  for at in 0..=68 { expect absent.has(wanted[at..at + 32]) == (9 <= at <= 40) }
}
