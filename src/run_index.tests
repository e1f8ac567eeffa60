import ./runs { letters }

test "the longest run is found, whichever side of it the wanted bytes sort on" {
  old_file = "{letters}a {letters}mm {letters}z"
  expect RunIndex(old_file).longest("{letters}mm{each("\0", "~", "")}")
    == Run { start: 34, length: 34 }
}

test "a run in padding is as long as the longest padding, or as what's wanted" {
  old_file = "{"0".repeat(40)}1{"0".repeat(50)}1{"0".repeat(45)}"
  index = RunIndex(old_file)
  expect index.longest("0".repeat(99)) == Run { start: 41, length: 50 }
  expect index.longest("0".repeat(48))?.length == 48
}
