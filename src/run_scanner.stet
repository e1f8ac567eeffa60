// Finds runs by passing over the whole old file, which takes next to no memory.
import ./runs { Run, is_run, min_run, run_at }

// Returns the first of the longest runs, or none if there's none of `min_run` bytes.
//
// Each step looks further on for a run that's a byte longer than the best so far. So padding, which
// has a run at every start, is crossed in one step, and all the steps together take linear time.
pub fn longest(old_file: [u8], wanted: [u8]) -> Run? {
  claim if result is some(run) { run.length >= min_run and is_run(run, old_file, wanted) }

  // No run that's long enough is missed, and none is longer than the result.
  claim every start in 0..old_file.size {
    not has_run(old_file, start, if result is some(run) { run.length + 1 } else { min_run }, wanted)
  }

  var best: Run? = none, from = 0, length = min_run
  while length <= wanted.size {
    invariant match best {
      some(run) =>
        length == run.length + 1 and run.length >= min_run and is_run(run, old_file, wanted)
      none => length == min_run
    }

    invariant every start in 0..from { not has_run(old_file, start, length, wanted) }

    prove every start in from..old_file.size {
      has_run(old_file, start, length, wanted)
        == appears_at(old_file[from..], wanted[..length], start - from)
    }

    skipped = old_file[from..].find_bytes(wanted[..length]) else break
    run = run_at(old_file, from + skipped, wanted)
    best = run
    from = run.start + 1
    length = run.length + 1
  }

  best
}

spec fn has_run(old_file: [u8], start: Int, length: Int, wanted: [u8]) -> Bool {
  0 <= length <= wanted.size and appears_at(old_file, wanted[..length], start)
}
