// Treats the old file as a large one, whatever its size.
pub fn large_finder(old_file: [u8], passes: Size = max_passes) -> RunFinder {
  RunFinder { ..RunFinder(old_file), is_small: false, passes_left: passes }
}

// These have no window in common.
const rising = List.filled_by(100, i => u8(i))
const falling = rising.reversed()

test "a file of up to 20 MB is indexed at once, and a larger one is scanned" {
  expect RunFinder(List.filled(20_000_000, u8(0))).method_for(falling[..32], 0) == :index
  expect RunFinder(List.filled(20_000_001, u8(0))).method_for(falling[..32], 0) == :scan
}

test "after a miss, only a search within 31 bytes rules out the next ones" {
  var finder = large_finder(rising)
  expect finder.longest(falling, 5) is none
  expect finder.method_for(falling[36..68], 36) == :scan_and_rule_out
  expect finder.method_for(falling[37..69], 37) == :scan
}

test "the last scan has a pass left to rule out with, and the index waits while that helps" {
  var finder = large_finder(rising, 3)
  for offset in 0..=64 { expect finder.longest(falling, offset) is none }
  expect finder.passes_left == 0 and finder.index is none
  expect finder.longest(falling, 65) is none and finder.index is not none
}
