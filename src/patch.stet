// A patch is a list of operations. Each adds some bytes to the end of the new file.
import sha256

pub data Patch { tie: Fingerprint? = none, operations: List<Operation> }

// A file's size and SHA-256. A tied patch has those of the old file that it's for.
pub data Fingerprint { size: Size, digest: Digest }

pub const digest_size = 32
pub type Digest = List<u8> where it.size == digest_size

pub type Operation =
  | copy(start: Size, length: Size)  // a range of the old file
  | insert(List<u8>)                 // literal bytes

// The operation at this index copies from beyond the end of the old file.
pub data PastEnd { index: Size }

// The patch is tied to another old file than the one that it was given.
pub data WrongOldFile { given: Fingerprint }

pub fn Fingerprint.of(file: [u8]) -> Fingerprint {
  claim describes(result, file)

  Fingerprint { size: file.size, digest: copy sha256.sha256(file)[..] }
}

// Returns how many bytes this adds to the new file.
pub fn Operation.length(self) -> Size {
  match self {
    :copy(_, length) => length
    :insert(bytes) => bytes.size
  }
}

pub fn Operation.fits(self, old_size: Size) -> Bool {
  match self {
    :copy(start, length) => start + length <= old_size
    :insert(_) => true
  }
}

// Returns the new file as one piece for each operation. The pieces are borrowed and not joined,
// since a small patch can describe a file that's larger than memory.
pub fn Patch.build(self, old_file: [u8]) -> List<[u8]> {
  claim if succeeds {
    result.size == @operations.size
      and every i, operation in @operations { yields(operation, old_file, result[i]) }
  }

  // A tied patch never builds from another old file, and that's found before any copy is tried.
  claim (fails WrongOldFile) == is_tied_to_another(self, old_file)
  claim if fails WrongOldFile { given } { describes(given, old_file) }

  // Otherwise it fails only for a copy that reads past the end, and names the first.
  claim if fails PastEnd { index } {
    index < @operations.size
      and reads_past(@operations[index], old_file.size)
      and every i in 0..index { not reads_past(@operations[i], old_file.size) }
  }

  if @tie is some(tie) {
    given = Fingerprint.of(old_file)
    if given != tie { fail WrongOldFile { given } }
  }

  var pieces = List<[u8]>()
  for index, operation in @operations {
    if not operation.fits(old_file.size) { fail PastEnd { index } }

    pieces.push(match operation {
      :copy(start, length) => old_file[start..start + length]
      :insert(bytes) => bytes[..]
    })
  }

  pieces
}

pub spec fn describes(fingerprint: Fingerprint, file: [u8]) -> Bool {
  fingerprint.size == file.size and fingerprint.digest == sha256.sha256_of(file)
}

pub spec fn is_tied_to_another(patch: Patch, old_file: [u8]) -> Bool {
  patch.tie is some(tie) and not describes(tie, old_file)
}

pub spec fn reads_past(operation: Operation, old_size: Int) -> Bool {
  operation is :copy(start, length) and start + length > old_size
}

pub spec fn reads_past_recorded_size(patch: Patch) -> Bool {
  patch.tie is some(tie) and any operation in patch.operations { reads_past(operation, tie.size) }
}

// Whether `piece` is exactly what the operation should add to the new file.
pub spec fn yields(operation: Operation, old_file: [u8], piece: [u8]) -> Bool {
  match operation {
    :copy(start, length) =>
      start + length <= old_file.size and piece == old_file[start..start + length]
    :insert(bytes) => piece == bytes
  }
}
