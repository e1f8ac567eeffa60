// Works out a patch from the old file and the new one, by the three rules in README.md.
import ./patch { Fingerprint, Operation, Patch, describes, reads_past }
import ./run_finder { RunFinder }
import ./runs { Run, is_run, run_at }

const min_run_in_step = 8

pub fn make(old_file: [u8], new_file: [u8]) -> Patch {
  claim result.tie is some(tie) and describes(tie, old_file)
  claim gives(result.operations, old_file, new_file)

  var finder = RunFinder(old_file)
  Patch { tie: Fingerprint.of(old_file), operations: operations_for(edit finder, new_file) }
}

fn operations_for(edit finder: RunFinder, new_file: [u8]) -> List<Operation> {
  claim gives(result, old finder.old_file, new_file)

  spec old_file = finder.old_file

  // The operations so far give the new file up to `done`, and the bytes from there to `offset` are
  // waiting to be inserted. `in_step` is where a copy at `offset` would start if it kept in step.
  var operations = List<Operation>(), done = 0, offset = 0, in_step = 0
  while offset < new_file.size {
    invariant 0 <= done <= offset <= new_file.size and 0 <= in_step <= old_file.size + offset
    invariant gives(operations, old_file, new_file[..done])

    if next_run(edit finder, in_step, new_file, offset) is some(run) {
      if done < offset { operations.push(:insert(copy new_file[done..offset])) }
      operations.push(:copy(run.start, run.length))
      offset += run.length
      done = offset
      in_step = run.start + run.length
    } else {
      offset += 1
      in_step += 1
    }
  }

  if done < offset { operations.push(:insert(copy new_file[done..offset])) }
  operations
}

// Returns what to copy for the new file at `offset`, or none if that byte is to be inserted.
fn next_run(edit finder: RunFinder, in_step: Size, new_file: [u8], offset: Size) -> Run? {
  require offset <= new_file.size
  claim finder.old_file == old finder.old_file
  claim if result is some(run) {
    run.length >= min_run_in_step and is_run(run, finder.old_file, new_file[offset..])
  }

  if in_step < finder.old_file.size {
    run = run_at(finder.old_file, in_step, new_file[offset..])
    if run.length >= min_run_in_step { return run }
  }

  finder.longest(new_file, offset)
}

// A patch that's made from two files is never refused for the old one, and builds exactly the new.
pub proof fn builds_the_new_file(old_file: [u8], new_file: [u8]) {
  claim if make(old_file, new_file) returns made {
    made.build(old_file).flat_map(piece => piece) == new_file
  }

  if make(old_file, new_file) returns made { pieces_join_up(made, old_file, new_file) }
}

proof fn pieces_join_up(made: Patch, old_file: [u8], new_file: [u8]) {
  require made.tie is some(tie) and describes(tie, old_file)
  require old_file.size <= Size.max_items(), gives(made.operations, old_file, new_file)
  claim made.build(old_file).flat_map(piece => piece) == new_file

  joins_the_same(made.operations, made.build(old_file), old_file)
}

proof fn joins_the_same(operations: [Operation], pieces: [[u8]], old_file: [u8]) {
  require pieces == operations.map(operation => piece_of(operation, old_file))
  claim pieces.flat_map(piece => piece)
    == operations.flat_map(operation => piece_of(operation, old_file))

  spec last = operations.size - 1
  if last >= 0 { joins_the_same(operations[..last], pieces[..last], old_file) }
}

spec fn gives(operations: [Operation], old_file: [u8], new_file: [u8]) -> Bool {
  (every operation in operations { not reads_past(operation, old_file.size) })
    and operations.flat_map(operation => piece_of(operation, old_file)) == new_file
}

spec fn piece_of(operation: Operation, old_file: [u8]) -> [u8] {
  match operation {
    :copy(start, length) => old_file.slice(start, start + length) else []
    :insert(bytes) => bytes
  }
}
