// A run is a range of the old file that some wanted bytes begin with.

// A shorter run isn't searched for.
pub const min_run = 32

pub data Run { start: Size, length: Size }

// Returns as much of the old file from `start` as `wanted` begins with.
pub fn run_at(old_file: [u8], start: Size, wanted: [u8]) -> Run {
  require start <= old_file.size
  claim result.start == start and is_run(result, old_file, wanted)

  Run { start, length: old_file[start..].common_prefix(wanted).size }
}

// Whether the run is inside the old file, and `wanted` begins with its bytes.
pub spec fn is_run(run: Run, old_file: [u8], wanted: [u8]) -> Bool {
  run.start + run.length <= old_file.size
    and wanted.starts_with(old_file[run.start..run.start + run.length])
}
