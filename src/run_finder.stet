// Finds the longest run of the old file that some bytes begin with.
import ./run_index { RunIndex }
import ./runs { Run, is_run, min_run }

pub type RunFinder { pub readonly old_file: [u8], index: RunIndex? = none }
  claim if @index is some(index) { index.old_file == @old_file }

pub fn RunFinder.new(old_file: [u8]) -> RunFinder {
  claim result.old_file == old_file

  RunFinder { old_file }
}

// Returns none if the old file doesn't have the first `min_run` bytes of `wanted`.
pub fn RunFinder.longest(edit self, wanted: [u8]) -> Run? {
  claim @old_file == old @old_file
  claim if result is some(run) { run.length >= min_run and is_run(run, @old_file, wanted) }

  if wanted.size < min_run { return none }
  if @index is some(index) { return index.longest(wanted) }

  index = RunIndex(@old_file)
  run = index.longest(wanted)
  @index = index
  run
}
