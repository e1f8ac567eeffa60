fn plainly_sorted(file: [u8]) -> List<Size> {
  List.filled_by(file.size, start => Size(start)).sorted_by(start => file[start..])
}

test "the suffixes of a word, worked by hand" {
  expect sort_suffixes("banana") == [5, 3, 1, 0, 4, 2]
  expect sort_suffixes("").is_empty()
}

test "every short file of three byte values is sorted" {
  values: [u8; 3] = [0, 1, 0xff]
  for size in 0..=9 {
    for number in 0..3.pow(size) {
      file = List.filled_by(size, i => values[number / 3.pow(i) % 3])
      expect sort_suffixes(file) == plainly_sorted(file)
    }
  }
}

type Repeats = Int where 0 <= it <= 12

test "a file that's full of repeats is sorted" (parts: List<(List<u8>, Repeats)>) {
  var file = List<u8>()
  for (part, repeats) in parts.first_items(8) {
    for _ in 0..repeats { file.extend(part.first_items(8)) }
  }

  expect sort_suffixes(file) == plainly_sorted(file)
}

test "a Fibonacci word is sorted, though its pieces tie at every level" {
  var shorter = "a", word = "ab"
  while word.size < 2000 { (shorter, word) = (word, word + shorter) }
  expect sort_suffixes(word) == plainly_sorted(word)
}
