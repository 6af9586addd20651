test "Kaprekar's recipe sorts both ways and subtracts" {
  expect turn(kaprekar, 3524) == 5432 - 2345
  expect turn(kaprekar, 2111) == 999
  expect turn(kaprekar, 999) == 9990 - 999
  expect turn(kaprekar, 6174) == 6174
}

test "steps run in order, and each can see the number that the turn began with" {
  expect turn([:double, :reverse], 1234) == 8642
  expect turn([:reverse, :halve], 1234) == 2160
  expect turn([:halve, :reverse], 1234) == 7160
  expect turn([:rotate, :double, :add_start], 1234) == 2 * 2341 + 1234
  expect turn([], 1234) == 1234
}

test "recipes are compared by what they do" {
  expect are_same(kaprekar, [:sort_up, :reverse, :take_reverse])
  expect are_same([:double], [:add_start])
  expect not are_same(kaprekar, [:take_reverse, :sort_down])

  // These agree on every number below 5000.
  expect not are_same([:double, :halve], [])
}

test "a recipe collapses only if its first turn sends everything to one place" {
  expect collapses([:take_start])
  expect collapses([:flip, :add_start, :halve])
  expect not collapses(kaprekar)

  // Everything ends at 0000, but not at once.
  expect not collapses([:halve])
}

test "a recipe's parts leave out any of its steps, and keep the rest in order" {
  expect parts([:halve, :flip, :gaps]) == [
    [],
    [:halve],
    [:flip],
    [:halve, :flip],
    [:gaps],
    [:halve, :gaps],
    [:flip, :gaps],
    [:halve, :flip, :gaps],
  ]
}
