// The rules that tie the writers to the readers. Nothing here runs.
import codec
import ./grammar { Meaning, line_meaning, lines_of, meaning_of, meanings, numbered_meanings }
import ./patch { Operation }
import ./patch_file
import ./script_reader { entries, read }
import ./script_writer {
  gap, line_text, script_text, spaced_hex, statement_text, total_length, write,
}

part proofs/round_trip

// An unedited script is accepted, and has the same operations, with operation N on line N.
pub proof fn script_reads_back(operations: List<Operation>) {
  claim read(write(operations)).operations == operations
  claim every i, line_number in read(write(operations)).line_numbers { line_number == i + 1 }

  script_means_operations(operations)
  written_lines_are_numbered(operations)
  spec back = read(write(operations))
  prove every i in 0..operations.size {
    entries(back.operations, back.line_numbers)[i] == (i + 1, meaning_of(operations[i]))
      and back.operations[i] == operations[i]
      and back.line_numbers[i] == i + 1
  }
}

// A patch file that's turned into a script and back is the same, byte for byte.
pub proof fn patch_comes_back(file: [u8]) {
  claim if patch_file.decode(file) returns operations {
    patch_file.encode(read(write(operations)).operations) == file
  }

  if patch_file.decode(file) returns operations { script_reads_back(operations) }
}

// The patch from an unedited script builds the same new file.
pub proof fn rebuilds_same_file(operations: List<Operation>, old_file: [u8]) {
  claim if patch.build(operations, old_file) returns pieces {
    patch.build(patch_file.decode(patch_file.encode(read(write(operations)).operations)), old_file)
      == pieces
  }

  script_reads_back(operations)
}

// Two scripts that differ only in their comments, where the offsets are, read the same.
pub proof fn comments_are_ignored(first: [u8], second: [u8]) {
  require lines_of(first).size == lines_of(second).size
  require every i, line in lines_of(first) { line.cut('#').0 == lines_of(second)[i].cut('#').0 }
  claim if read(first) returns script { read(second) == script }

  // A line's meaning depends only on what comes before its first #.
  prove meanings(first) == meanings(second)
}
