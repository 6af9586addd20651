import ./digits { number_count, show }

// Each was worked out by hand, for a turn that began with 1200 and has reached 3907.
table expected(step: Step) -> Number {
  :reverse         => 7093
  :rotate          => 9073
  :swap_halves     => 739
  :sort_down       => 9730
  :sort_up         => 379
  :flip            => 6092
  :nudge           => 4018
  :gaps            => 6974
  :add_reverse     => 1000
  :take_reverse    => 6814
  :add_start       => 5107
  :take_start      => 2707
  :add_digits      => 3926
  :double          => 7814
  :halve           => 1953
  :multiply_halves => 273
}

test "each step does what its words say" {
  step = Step.all[each(0..Step.all.size)]
  expect step.apply(3907, 1200) == expected(step)
}

test "leading zeros take part like any other digit" {
  expect Step.reverse.apply(12, 0) == 2100
  expect Step.rotate.apply(12, 0) == 120
  expect Step.sort_down.apply(1, 0) == 1000
  expect Step.nudge.apply(9, 0) == 1110
}

test "overflow wraps, in both directions" {
  expect Step.double.apply(5001, 0) == 2
  expect Step.add_digits.apply(9999, 0) == 35
  expect Step.add_start.apply(9000, 1234) == 234
  expect Step.take_start.apply(0, 1) == 9999
}

test "the sorts agree with sorting the written digits" {
  for number in 0..number_count {
    written = show(number).bytes.sorted()
    expect show(Step.sort_up.apply(number, 0)).bytes == written
    expect show(Step.sort_down.apply(number, 0)).bytes == written.reversed()
  }
}
