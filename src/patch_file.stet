// The bytes of a patch file, which README.md describes.
//
// Each patch has just one encoding, and `decode` accepts no other. A script holds only the tie
// and the operations, so a file with any other spelling couldn't come back from it unchanged.
import cursor
import leb128
import ./patch { Fingerprint, Operation, Patch, digest_size }

const magic = "HPATCH1\n"
const tied_magic = "HPTIED1\n"
const copy_tag: u8 = 'C'
const insert_tag: u8 = 'I'

pub table Unreadable | message: Str {
  not_a_patch        | "this isn't a patch"
  truncated          | "the patch is cut short"
  damaged            | "the patch is damaged"
}

pub fn encode(patch: Patch) -> List<u8> {
  claim result == file_bytes(patch)

  var out = header(patch.tie)
  put_operations(edit out, patch.operations)
  out
}

pub fn decode(file: [u8]) -> Patch {
  claim if succeeds { file == file_bytes(result) }
  claim every patch: Patch {
    if file == file_bytes(patch) { succeeds and result == patch }
  }

  is_tied = file.starts_with(tied_magic)
  body =
    file.strip_prefix(if is_tied { tied_magic } else { magic }) else fail Unreadable.not_a_patch
  var input = cursor.new(body)
  patch = {
    tie = if is_tied { some(read_tie(edit input)) } else { none }
    Patch { tie, operations: read_operations(edit input) }
  } catch cursor.Error(error) {
    fail if error.kind is :truncated { Unreadable.truncated } else { Unreadable.damaged }
  }

  // This refuses padded numbers, and bytes after the last operation.
  if encode(patch) != file { fail Unreadable.damaged }
  patch
}

fn header(tie: Fingerprint?) -> List<u8> {
  claim result == header_bytes(tie)

  recorded = tie else return copy magic.bytes
  var out = copy tied_magic.bytes
  leb128.put(edit out, u64(recorded.size))
  out.extend(recorded.digest)
  out
}

fn put_operations(edit out: List<u8>, operations: [Operation]) {
  claim out == old out + list_bytes(operations)

  leb128.put(edit out, u64(operations.size))
  for i, operation in operations {
    invariant out
      == old out + leb128.encoding(operations.size) + operations[..i].flat_map(operation_bytes)

    put_operation(edit out, operation)
  }
}

fn put_operation(edit out: List<u8>, operation: Operation) {
  claim out == old out + operation_bytes(operation)

  match operation {
    :copy(start, length) => {
      out.push(copy_tag)
      leb128.put(edit out, u64(start))
      leb128.put(edit out, u64(length))
    }
    :insert(bytes) => {
      out.push(insert_tag)
      cursor.put_length_prefixed(edit out, bytes)
    }
  }
}

fn read_tie(edit input: cursor.Cursor) -> Fingerprint {
  claim every tie: Fingerprint {
    if (old input.rest).starts_with(tie_bytes(tie)) {
      succeeds and result == tie and old input.rest == tie_bytes(tie) + input.rest
    }
  }

  size = input.varint_size()
  Fingerprint { size, digest: copy input.bytes(digest_size) }
}

fn read_operations(edit input: cursor.Cursor) -> List<Operation> {
  claim every operations: List<Operation> {
    if old input.rest == list_bytes(operations) { succeeds and result == operations }
  }

  count = input.varint_size()
  var found = List<Operation>()
  for i in 0..count {
    invariant every operations: List<Operation> {
      if old input.rest == list_bytes(operations) {
        count == operations.size
          and found == operations[..i]
          and input.rest == operations[i..].flat_map(operation_bytes)
      }
    }

    found.push(read_operation(edit input))
  }

  found
}

fn read_operation(edit input: cursor.Cursor) -> Operation {
  claim every operation: Operation {
    if (old input.rest).starts_with(operation_bytes(operation)) {
      succeeds and result == operation and old input.rest == operation_bytes(operation) + input.rest
    }
  }

  tag = input.u8()
  if tag == insert_tag { return :insert(copy input.length_prefixed()) }
  if tag != copy_tag { fail Unreadable.damaged }
  start = input.varint_size()
  :copy(start, input.varint_size())
}

pub spec fn file_bytes(patch: Patch) -> List<u8> {
  header_bytes(patch.tie) + list_bytes(patch.operations)
}

spec fn header_bytes(tie: Fingerprint?) -> List<u8> {
  if tie is some(recorded) { tied_magic.bytes + tie_bytes(recorded) } else { magic.bytes }
}

spec fn tie_bytes(tie: Fingerprint) -> List<u8> { leb128.encoding(tie.size) + tie.digest }

spec fn list_bytes(operations: [Operation]) -> List<u8> {
  leb128.encoding(operations.size) + operations.flat_map(operation_bytes)
}

spec fn operation_bytes(operation: Operation) -> List<u8> {
  match operation {
    :copy(start, length) => [copy_tag] + leb128.encoding(start) + leb128.encoding(length)
    :insert(bytes) => [insert_tag] + leb128.encoding(bytes.size) + bytes
  }
}
