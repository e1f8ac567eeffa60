import ./run_index { RunIndex }
import ./run_scanner

// These are just enough for a run, and no two are the same.
pub const letters = "abcdefghijklmnopqrstuvwxyz012345"

// A test that calls this is run with the index's answer, and again with a scan's.
fn longest_either_way(old_file: [u8], wanted: [u8]) -> Run? {
  each(RunIndex(old_file).longest(wanted), run_scanner.longest(old_file, wanted))
}

test "32 bytes are found anywhere in the old file, but 31 aren't" {
  before = each("", "x", "~~")
  old_file = before + letters + each("", "!")
  after = each("", " ", "~")
  expect longest_either_way(old_file, letters + after) == Run { start: before.size, length: 32 }
  expect longest_either_way(old_file, letters[..31] + after) is none
}

test "nothing is found in an old file that's too short" {
  expect longest_either_way(each("", letters[..31]), letters) is none
}
