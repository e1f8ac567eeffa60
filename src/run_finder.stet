// Finds the longest run of the old file that some bytes begin with.
//
// A few changes need only a few searches, so it scans a large file for each. Once that has taken
// too many passes, it makes an index for the rest.
import ./absent_windows { AbsentWindows }
import ./run_index { RunIndex }
import ./run_scanner
import ./runs { Run, is_run, min_run }

// Up to this size an index takes seconds, so passes would save little, and slow down the pairs that
// need it anyway.
const max_size_to_index_at_once = 20_000_000

// Each byte that's changed, added or removed takes up to about five, so this is enough for 20.
pub const max_passes = 128

// No more windows than this can have one of 20 changed bytes in them. Past that, more passes would
// probably be wasted, as they are on files that have nothing in common.
const max_ruled_out = 20 * min_run

// Returns how many passes over this file to try before it's indexed.
pub fn passes_for(old_file: [u8]) -> Int {
  if old_file.size <= max_size_to_index_at_once { 0 } else { max_passes }
}

pub type RunFinder {
  pub readonly old_file: [u8],
  passes_left: Int,
  latest_miss: Size? = none,  // the size of what was wanted when a scan last found nothing
  absent: AbsentWindows,
  ruled_out: Int = 0,  // how many searches `absent` has answered
  pub readonly index: RunIndex? = none,
}
  claim if @index is some(index) { index.old_file == @old_file }

pub fn RunFinder.new(old_file: [u8], passes: Int) -> RunFinder {
  claim result.old_file == old_file

  RunFinder { old_file, passes_left: passes, absent: AbsentWindows() }
}

// Returns none if the old file doesn't have the first `min_run` bytes of `wanted`.
pub fn RunFinder.longest(edit self, wanted: [u8]) -> Run? {
  claim @old_file == old @old_file
  claim if result is some(run) { run.length >= min_run and is_run(run, @old_file, wanted) }

  window = wanted.slice(0, min_run) else return none
  if @index is some(index) { return index.longest(wanted) }
  if @absent.has(window) {
    @ruled_out += 1
    return none
  }

  if @passes_left > 0 and @ruled_out <= max_ruled_out { return @scan(wanted) }

  index = RunIndex(@old_file)
  run = index.longest(wanted)
  @index = index
  run
}

fn RunFinder.scan(edit self, wanted: [u8]) -> Run? {
  require @passes_left > 0
  claim @old_file == old @old_file
  claim if result is some(run) { run.length >= min_run and is_run(run, @old_file, wanted) }

  @passes_left -= 1
  if run_scanner.longest(@old_file, wanted) is some(run) { return run }

  // A lone changed byte gives one miss. A second one nearby means that more are likely to follow,
  // and then a slower pass that rules out the next ones pays for itself.
  if @latest_miss is some(size) and size - wanted.size < min_run {
    @passes_left -= 1
    @absent = AbsentWindows.find(@old_file, wanted)
  }

  @latest_miss = wanted.size
  none
}
