const letters = "abcdefghijklmnopqrstuvwxyz012345"

test "32 bytes are found anywhere in the old file, but 31 aren't" {
  before = each("", "x", "~~")
  old_file = before + letters + each("", "!")
  index = RunIndex(old_file)
  expect index.longest(letters + each("", " ", "~")) == Run { start: before.size, length: 32 }
  expect index.longest(letters[..31] + each("", " ", "~")) is none
}

test "nothing is found in an old file that's too short" {
  expect RunIndex(each("", letters[..31])).longest(letters) is none
}

test "the longest run is found, whichever side of it the wanted bytes sort on" {
  old_file = "{letters}a {letters}mm {letters}z"
  expect RunIndex(old_file).longest("{letters}mm{each("\0", "~", "")}")
    == Run { start: 34, length: 34 }
}

test "a run in padding is as long as the longest padding, or as what's wanted" {
  old_file = "{"0".repeat(40)}1{"0".repeat(50)}1{"0".repeat(45)}"
  index = RunIndex(old_file)
  expect index.longest("0".repeat(99)) == Run { start: 41, length: 50 }
  expect index.longest("0".repeat(48))?.length == 48
}
