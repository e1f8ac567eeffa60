// Finds runs by an index of the old file. Each search is quick, but making the index takes about
// 29 times the file's size in memory, and as long as thousands of passes over it.
import bitset { BitSet }
import xxh
import ./runs { Run, is_run, min_run, run_at }
import ./suffix_array

// With this many, under 1% of the windows that aren't in the old file get past the filter.
const filter_bits_per_byte = 32

// A search of `suffixes` jumps all over memory, which is too slow to do for each byte of a file
// that has nothing in common with the old one. So `filter` first rules out most searches that would
// fail. It has two bits set for each window of `min_run` bytes in the old file.
pub type RunIndex { pub readonly old_file: [u8], suffixes: List<Size>, filter: BitSet }
  claim every start in @suffixes { start < @old_file.size }

pub fn RunIndex.new(old_file: [u8]) -> RunIndex {
  claim result.old_file == old_file

  var filter = BitSet.new()
  for end in min_run..=old_file.size {
    for bit in filter_bits(old_file[end - min_run..end], old_file) { filter.add(bit) }
  }

  RunIndex { old_file, suffixes: suffix_array.sort_suffixes(old_file), filter }
}

// Returns none if the old file doesn't have the first `min_run` bytes of `wanted`.
pub fn RunIndex.longest(self, wanted: [u8]) -> Run? {
  claim if result is some(run) { run.length >= min_run and is_run(run, @old_file, wanted) }

  window = wanted.slice(0, min_run) else return none
  if not filter_bits(window, @old_file).all(bit => @filter.has(bit)) { return none }

  // The suffix that shares the most with `wanted` is on one side or the other of where it would
  // sort.
  position = @suffixes.partition_point(start => @old_file[start..] < wanted)
  var best = Run { start: 0, length: 0 }
  for start in @suffixes[max(position - 1, 0)..min(position + 1, @suffixes.size)] {
    run = run_at(@old_file, start, wanted)
    if run.length > best.length { best = run }
  }

  if best.length >= min_run { best } else { none }
}

// The two bits are in the same 64-bit word, so that testing both reads memory once.
fn filter_bits(window: [u8], old_file: [u8]) -> [Size; 2] {
  hash = xxh.xxh64(window)
  first = hash % u64(old_file.size * filter_bits_per_byte + 1)
  [Size(first), Size(first ^ (hash >> 58))]
}
