// Players have games under these names, so they must never change.
test "a game is saved under its machine's name, unless that has an earlier secret's game" {
  expect saved_name(:warm_up, 1) == "warm_up-1" and outdated_name(:warm_up, 1) is none
  expect saved_name(:tricky, 81) == "tricky-81" and outdated_name(:tricky, 81) is none
  expect saved_name(:tricky, 82) == "tricky-82-replacement"
  expect outdated_name(:tricky, 82) == "tricky-82"
}

test "the numbers run from 1 to 9999 and round again, but for the one warm-up" {
  expect Level.all.map(level => last_serial(level)) == [1, 9999, 9999, 9999]
  expect [1, 9998, 9999].map(serial => serial_after(:tricky, serial)) == [2, 9999, 1]
  expect [1, 2, 9999].map(serial => serial_before(:tricky, serial)) == [9999, 1, 9998]
}
