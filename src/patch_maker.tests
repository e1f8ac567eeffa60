import random
import ./run_finder { large_finder }
import ./runs { letters }

fn inserted(text: Str) -> Operation { :insert(copy text.bytes) }

test "8 bytes in step are copied, but 7 aren't" {
  expect make(
    "version=1.0.3;port=80;mode=a;log=off\n",
    "version=2.0.3;por_=80;mod_=a;log=off\n",
  ).operations == [:copy(0, 8), inserted("2"), :copy(9, 8), inserted("_=80;mod_"), :copy(26, 11)]
}

test "32 bytes are copied from anywhere, but 31 aren't, and each copy sets the step" {
  capitals = "ABCDEFGHIJKLMNOPQRSTUVWXYZ6789+"
  old_file = "{capitals}/{letters}-{letters}tail:x:in step."
  expect make(old_file, "!{letters}tail:y:in step.{capitals}?{capitals}/").operations == [
    inserted("!"),
    :copy(65, 37),
    inserted("y"),
    :copy(103, 9),
    inserted("{capitals}?"),
    :copy(0, 32),
  ]
}

test "a run in step comes before a longer one elsewhere" {
  expect make("abcdefgh-{letters}ABCDEFGH", "{letters}ABCDEFGH").operations
    == [:copy(0, 8), :copy(17, 32)]
}

test "either file may be empty" {
  expect make(each("", "abc"), "").operations.is_empty()
  expect make("", letters).operations == [inserted(letters)]
}

fn matching(old_file: [u8], start: Int, wanted: [u8]) -> Int {
  var length = 0
  while length < wanted.size and old_file.get(start + length) == wanted[length] { length += 1 }
  length
}

// Follows README.md's three rules for `diff` a byte at a time. Of equally long runs, it takes the
// one that's in `made`.
fn check_against_rules(made: [Operation], old_file: [u8], new_file: [u8]) {
  var expected = List<Operation>(), offset = 0, step = 0
  while offset < new_file.size {
    wanted = new_file[offset..]
    lengths = List.filled_by(old_file.size, start => matching(old_file, start, wanted))
    var start = offset + step, length = matching(old_file, start, wanted)
    if length < 8 {
      length = lengths.max() else 0
      if length < 32 {
        if edit expected.last() is some(:insert(bytes)) {
          bytes.push(wanted[0])
        } else {
          expected.push(:insert([wanted[0]]))
        }

        offset += 1
        continue
      }

      some(:copy(chosen, _)) = made.get(expected.size) else panic("no copy at offset {offset}")
      expect lengths[chosen] == length
      start = chosen
    }

    expected.push(:copy(start, length))
    step = start - offset
    offset += length
  }

  expect made == expected
}

// Joins fresh bytes, padding and slices of `source`. With two values of byte, near misses are
// common.
fn patchwork(edit rng: random.Rng, source: [u8]) -> List<u8> {
  var file = List<u8>()
  for _ in 0..rng.below(10) {
    length = rng.below(70)
    match rng.below(5) {
      0 => for _ in 0..length % 9 { file.push(u8(rng.below(2) * 0xff)) }
      1 => file.grow_by(length, u8(rng.below(2) * 0xff))
      2 => file.extend(source[min(file.size, source.size)..].first_items(length % 12))
      else => file.extend(source[rng.below(source.size + 1)..].first_items(length))
    }
  }

  file
}

test "files that share runs are compared by the rules" (seed: u32) {
  var rng = random.new(seed)
  source = List.filled_by(80, _ => u8(rng.below(2) * 0xff))
  old_file = patchwork(edit rng, source)
  new_file = patchwork(edit rng, old_file)
  check_against_rules(make(old_file, new_file).operations, old_file, new_file)

  // A large file is scanned, and may be indexed part of the way through.
  for passes in [1 + rng.below(10), 1000] {
    var finder = large_finder(old_file, passes)
    check_against_rules(operations_for(edit finder, new_file), old_file, new_file)
  }
}

// Returns the operations, which have to be the same whether the old file is scanned or indexed.
fn either_way(old_file: [u8], new_file: [u8]) -> List<Operation> {
  var finder = large_finder(old_file, each(0, 1000))
  operations_for(edit finder, new_file)
}

test "one changed byte can begin a run from elsewhere, which goes on into a shared ending" {
  part = letters + "6789"
  expect either_way("header: x{part}|y{part}tail", "header: y{part}|y{part}tail")
    == [:copy(0, 8), :copy(46, 37), :copy(45, 42)]
}

test "a shared ending isn't copied if it's short and out of step" {
  start = "header: {".".repeat(40)}"
  part = "ABCDEFGHIJKLMNOPQRSTUVWXYZ0123456789"
  expect either_way("{start}X{part}end of the file", "{start}{part}end, of the file")
    == [:copy(0, 48), :copy(49, 39), inserted(", of the file")]
}

test "a patch builds the new file from the old" (old_file: List<u8>, added: List<u8>) {
  new_file = added + old_file + added
  made = make(old_file, new_file)
  expect made.build(old_file).flat_map(piece => copy piece) == new_file
  expect made.build(old_file + [0]) fails patch.WrongOldFile
}

// Makes 20 edits, each of one byte. Some are far apart, and some too close for a copy between them.
fn with_few_changes(edit rng: random.Rng, old_file: [u8]) -> List<u8> {
  var new_file = List<u8>(), at = 0
  max_distance = [2, 9, 33, 200][rng.below(4)]
  for _ in 0..20 {
    kept = old_file[at..].first_items(rng.below(max_distance))
    new_file.extend(kept)
    kind = rng.below(3)
    if kind != 0 { new_file.push(u8(rng.below(3))) }
    at += kept.size + Int(kind != 1)
  }

  new_file + old_file[at..]
}

test "20 changed, added or removed bytes never need an index, with any padding" (seed: u32) {
  var rng = random.new(seed)
  rarity = [1, 2, 10, 50, 1000][rng.below(5)]
  old_file = List.filled_by(5000, _ => if rng.below(rarity) == 0 { u8(rng.below(256)) } else { 0 })
  new_file = with_few_changes(edit rng, old_file)
  var finder = large_finder(old_file)
  made = Patch { operations: operations_for(edit finder, new_file) }
  expect made.build(old_file).flat_map(piece => copy piece) == new_file
  expect finder.index is none
}

test "files that have nothing in common are indexed, however many passes are allowed" {
  var rng = random.new(1)
  old_file = List.filled_by(1000, _ => u8(rng.below(256)))
  var finder = large_finder(old_file, 1000)
  expect operations_for(edit finder, old_file.reversed()) == [:insert(old_file.reversed())]
  expect finder.index is not none
}
