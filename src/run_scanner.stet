// Finds runs by passing over the whole old file, which takes next to no memory.
import ./runs { Run, is_run, min_run, run_at }

// Returns the first of the longest runs, or none if there's none of `min_run` bytes.
//
// Each step looks further on for a run that's a byte longer than the best so far. So padding, which
// has a run at every start, is crossed in one step, and all the steps together take linear time.
pub fn longest(old_file: [u8], wanted: [u8]) -> Run? {
  claim if result is some(run) { run.length >= min_run and is_run(run, old_file, wanted) }

  var best: Run? = none, from = 0, length = min_run
  while length <= wanted.size {
    skipped = old_file[from..].find_bytes(wanted[..length]) else break
    run = run_at(old_file, from + skipped, wanted)
    best = run
    from = run.start + 1
    length = run.length + 1
  }

  best
}
