// Rules out many searches in one pass over the old file. A *window* is `min_run` bytes in a row,
// and a search fails just when the old file lacks the first window of what's wanted.
import ./runs { min_run }

// A changed byte is in `min_run` windows, so this many cover it from wherever it's first met.
const windows_per_pass = 2 * min_run

// Two windows that share a slot only cost a search, and with this many slots they seldom do.
const slot_bits = 14

// Each slot has the hash of a window that isn't in the old file, or else a number that belongs in
// another slot, and so matches nothing.
pub type AbsentWindows { slots: List<u64> } where slots.size == 1 << slot_bits

pub fn AbsentWindows.new() -> AbsentWindows {
  AbsentWindows { slots: List.filled_by(1 << slot_bits, slot => ~(u64(slot) << (64 - slot_bits))) }
}

// Looks for each of the first windows of `wanted`.
pub fn AbsentWindows.find(old_file: [u8], wanted: [u8]) -> AbsentWindows {
  var absent = AbsentWindows()
  ahead = wanted.first_items(windows_per_pass + min_run - 1)
  each_hash(ahead, hash => absent.slots[slot_of(hash)] = hash)
  each_hash(old_file, hash => {
    if absent.slots[slot_of(hash)] == hash { absent.slots[slot_of(hash)] = ~hash }
  })

  absent
}

// True means that the old file certainly lacks this window. False means nothing, since it may not
// have been looked for, or may share its slot or its hash with another.
pub fn AbsentWindows.has(self, window: [u8]) -> Bool {
  hash = hash_of(window)
  @slots[slot_of(hash)] == hash
}

fn slot_of(hash: u64) -> Size { Size(hash >> (64 - slot_bits)) }

// The hash is a polynomial in this odd number, so that each window's follows from the one before.
const multiplier: u64 = 0x9e37_79b9_7f4a_7c15
const first_byte_weight = hash_of([1] + List.filled(min_run - 1, u8(0)))

fn hash_of(window: [u8]) -> u64 {
  var hash: u64 = 0
  for byte in window { hash = (hash +% u64(byte)) *% multiplier }
  hash
}

fn each_hash(bytes: [u8], visit: fn(u64)) {
  var hash = hash_of(bytes.slice(0, min_run) else return)
  visit(hash)
  for end in min_run..bytes.size {
    change = u64(bytes[end]) -% u64(bytes[end - min_run]) *% first_byte_weight
    hash = (hash +% change) *% multiplier
    visit(hash)
  }
}
