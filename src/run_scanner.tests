const letters = "abcdefghijklmnopqrstuvwxyz012345"

test "32 bytes are found anywhere in the old file, but 31 aren't" {
  before = each("", "x", "~~")
  old_file = before + letters + each("", "!")
  expect longest(old_file, letters + each("", " ")) == Run { start: before.size, length: 32 }
  expect longest(old_file, letters[..31] + each("", " ")) is none
  expect longest(each("", letters[..31]), letters) is none
}

test "the first of the longest runs is found" {
  expect longest("{letters}a {letters}mm {letters}mm {letters}z", "{letters}mm~")
    == Run { start: 34, length: 34 }
}

test "a longer run is found even if it overlaps a shorter one" {
  expect longest("{"0".repeat(each(41, 50))}1", "{"0".repeat(40)}12")?.length == 41
}
