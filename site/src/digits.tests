expect wrap(9999) == 9999 and wrap(10_002) == 2 and wrap(-1) == 9999
expect show(0) == "0000" and show(70) == "0070" and show(6174) == "6174"
expect read("42") == 42 and read(" 0042 ") == 42

test "only one to four digits are read" {
  expect read(each("", " ", "12345", "00001", "-1", "+1", "1.5", "12a", "1 2")) is none
}

test "every number reads back as it's shown" {
  for number in 0..number_count { expect read(show(number)) == number }
}
