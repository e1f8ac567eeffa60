// Finds the longest run of the old file that the new file has at some offset.
//
// A few changes need only a few searches, and a pass over a large file for each costs far less than
// an index. `method_for` chooses how each search is made.
import ./absent_windows { AbsentWindows }
import ./run_index { RunIndex }
import ./run_scanner
import ./runs { Run, is_run, min_run }

// Up to this size an index takes seconds, so passes would save little, and slow down the pairs that
// need it anyway.
const max_small_size = 20_000_000

// A large file shouldn't need an index for this many bytes that are changed, added or removed.
const few_changes = 20

// Each change takes up to about five passes. A different total can change which of two equally long
// runs is copied, since a scan and the index may not pick the same one.
const spare_passes = 29
const max_passes = few_changes * 5 + spare_passes

// A search that scans may take a second pass, to rule out the searches after it.
const max_passes_per_search = 2

// Each change is in at most `min_run` windows. If more are ruled out, more passes would probably be
// wasted, as they are on files that have nothing in common.
const max_ruled_out = few_changes * min_run

type Method =
  | index              // ask the index, and make it first if there's none
  | ruled_out          // an earlier pass has shown that there's no run
  | scan               // pass over the old file
  | scan_and_rule_out  // the same, and if that finds no run, look for the next windows in one pass

pub type RunFinder {
  pub readonly old_file: [u8],
  is_small: Bool,
  passes_left: Size = max_passes,
  latest_miss: Size? = none,  // the offset in the new file where a scan last found no run
  absent: AbsentWindows,
  ruled_out: Int = 0,  // how many searches `absent` has answered
  pub readonly index: RunIndex? = none,
}
  claim if @index is some(index) { index.old_file == @old_file }

pub fn RunFinder.new(old_file: [u8]) -> RunFinder {
  claim result.old_file == old_file

  RunFinder { old_file, is_small: old_file.size <= max_small_size, absent: AbsentWindows() }
}

// `window` is the `min_run` bytes at `offset` in the new file.
fn RunFinder.method_for(self, window: [u8], offset: Size) -> Method {
  if @index is not none or @is_small { return :index }
  if @absent.has(window) { return :ruled_out }

  // There are more than a few changes.
  if @passes_left < max_passes_per_search or @ruled_out > max_ruled_out { return :index }

  // A lone changed byte gives one miss. A second one nearby means that more are likely to follow,
  // and then a slower pass that rules out the next ones pays for itself.
  if @latest_miss is some(miss) and offset - miss < min_run { :scan_and_rule_out } else { :scan }
}

// Returns none if the old file doesn't have the `min_run` bytes at `offset` in the new file.
pub fn RunFinder.longest(edit self, new_file: [u8], offset: Size) -> Run? {
  require offset <= new_file.size
  claim @old_file == old @old_file
  claim if result is some(run) {
    run.length >= min_run and is_run(run, @old_file, new_file[offset..])
  }

  wanted = new_file[offset..]
  window = wanted.slice(0, min_run) else return none
  match @method_for(window, offset) {
    :index => {
      if @index is some(index) { return index.longest(wanted) }
      index = RunIndex(@old_file)
      run = index.longest(wanted)
      @index = index
      run
    }
    :ruled_out => {
      @ruled_out += 1
      none
    }
    :scan => @scan(wanted, offset)
    :scan_and_rule_out => {
      run = @scan(wanted, offset)
      if run is none { @rule_out(wanted) }
      run
    }
  }
}

fn RunFinder.scan(edit self, wanted: [u8], offset: Size) -> Run? {
  require @passes_left > 0
  claim @old_file == old @old_file and @passes_left == old @passes_left - 1
  claim if result is some(run) { run.length >= min_run and is_run(run, @old_file, wanted) }

  @passes_left -= 1
  run = run_scanner.longest(@old_file, wanted)
  if run is none { @latest_miss = offset }
  run
}

fn RunFinder.rule_out(edit self, wanted: [u8]) {
  require @passes_left > 0

  @passes_left -= 1
  @absent = AbsentWindows.find(@old_file, wanted)
}
