import ./digits { number_count, show }

// Each was worked out by hand, for a turn that began with 1200 and has reached 3907.
table expected(step: Step) -> Number {
  :reverse         => 7093
  :rotate          => 9073
  :swap_halves     => 739
  :sort_down       => 9730
  :sort_up         => 379
  :flip            => 6092
  :nudge           => 4018
  :gaps            => 6974
  :add_reverse     => 1000
  :take_reverse    => 6814
  :add_start       => 5107
  :take_start      => 2707
  :add_digits      => 3926
  :double          => 7814
  :halve           => 1953
  :multiply_halves => 273
}

test "each step does what its words say" {
  step = Step.all[each(0..Step.all.size)]
  expect step.apply(3907, 1200) == expected(step)
}

// The words are the player's only account of a step, and `keeps_its_word` was written from these.
test "each step is named and explained as it always has been" {
  expect Step.all.map(step => "{step.title}: {step.meaning}") == [
    "Reverse: Read the digits backward.",
    "Rotate: Move the first digit to the end.",
    "Swap halves: Swap the first two digits with the last two.",
    "Sort down: Order the digits, largest first.",
    "Sort up: Order the digits, smallest first.",
    "Take from 9999: Take each digit from 9.",
    "Nudge digits: Add 1 to each digit. A 9 becomes a 0.",
    "Digit gaps: Write each digit's distance from the next, and the last's from the first.",
    "Add reverse: Add the number's own reverse.",
    "Subtract reverse: Subtract the number's own reverse.",
    "Add start: Add the number that this turn began with.",
    "Subtract start: Subtract the number that this turn began with.",
    "Add digit sum: Add the sum of the four digits.",
    "Double: Multiply by 2.",
    "Halve: Divide by 2, and drop any remainder.",
    "Multiply halves: Multiply the left pair by the right pair.",
  ]
}

test "leading zeros take part like any other digit" {
  expect Step.reverse.apply(12, 0) == 2100
  expect Step.rotate.apply(12, 0) == 120
  expect Step.sort_down.apply(1, 0) == 1000
  expect Step.nudge.apply(9, 0) == 1110
}

test "overflow wraps, in both directions" {
  expect Step.double.apply(5001, 0) == 2
  expect Step.add_digits.apply(9999, 0) == 35
  expect Step.add_start.apply(9000, 1234) == 234
  expect Step.take_start.apply(0, 1) == 9999
}

// Each step as it would be done on paper, to the written number.
fn on_paper(step: Step, number: Int, start: Int) -> Int {
  digits = number.zero_pad(4).bytes.map(byte => Int(byte - '0'))
  answer = match step {
    :reverse => value_of(digits.reversed())
    :rotate => value_of(digits[1..] + digits[..1])
    :swap_halves => value_of(digits[2..] + digits[..2])
    :sort_down => value_of(digits.sorted().reversed())
    :sort_up => value_of(digits.sorted())
    :flip => value_of(digits.map(digit => 9 - digit))
    :nudge => value_of(digits.map(digit => if digit == 9 { 0 } else { digit + 1 }))
    :gaps => value_of([0, 1, 2, 3].map(i => (digits[i] - digits[(i + 1) % 4]).abs()))
    :add_reverse => number + value_of(digits.reversed())
    :take_reverse => number - value_of(digits.reversed())
    :add_start => number + start
    :take_start => number - start
    :add_digits => number + digits.sum()
    :double => number * 2
    :halve => number / 2
    :multiply_halves => value_of(digits[..2]) * value_of(digits[2..])
  }

  (answer + 10_000) % 10_000
}

fn value_of(digits: [Int]) -> Int {
  var value = 0
  for digit in digits { value = 10 * value + digit }
  value
}

test "each step agrees with working on paper, for every number" {
  step = Step.all[each(0..Step.all.size)]
  for number in 0..number_count {
    start = number * 7919 % 10_000
    expect step.apply(number, start) == on_paper(step, number, start)
  }
}

test "the sorts agree with sorting the written digits" {
  for number in 0..number_count {
    written = show(number).bytes.sorted()
    expect show(Step.sort_up.apply(number, 0)).bytes == written
    expect show(Step.sort_down.apply(number, 0)).bytes == written.reversed()
  }
}
