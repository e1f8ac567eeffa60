import ./runs { letters }

test "the first of the longest runs is found" {
  expect longest("{letters}a {letters}mm {letters}mm {letters}z", "{letters}mm~")
    == Run { start: 34, length: 34 }
}

test "a longer run is found even if it overlaps a shorter one" {
  expect longest("{"0".repeat(each(41, 50))}1", "{"0".repeat(40)}12")?.length == 41
}
