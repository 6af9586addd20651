import ./recipe { kaprekar }

test "Kaprekar's recipe takes 3524 to 6174 in three turns" {
  expect journey(kaprekar, 3524).trail == [3524, 3087, 8352, 6174]
  expect fate_of(kaprekar, 3524) == Fate { cycle: [6174], turns: 3 }
  expect fate_of(kaprekar, 7777) == Fate { cycle: [0], turns: 1 }
}

test "a number that's in a loop takes no turns" {
  expect fate_of(kaprekar, 6174) == Fate { cycle: [6174], turns: 0 }
}

test "a loop reads the same wherever it's entered" {
  start = each(1234, 2341, 3412, 4123)
  expect fate_of([:rotate], start) == Fate { cycle: [1234, 2341, 3412, 4123], turns: 0 }
}

test "a long loop is followed all the way round" {
  // Doubling takes four turns to reach a multiple of 16, and 2 has order 500 modulo 625.
  fate = fate_of([:double], 1)
  expect fate.turns == 4 and fate.cycle.size == 500 and fate.cycle[..3] == [16, 32, 64]
}

test "a fate agrees with turning the handle ten thousand times" (
  recipe: List<Step>,
  start: Number,
) {
  var far = start
  for _ in 0..10_000 { far = turn(recipe, far) }

  var members = Set<Number>()
  while not members.has(far) {
    members.add(far)
    far = turn(recipe, far)
  }

  var number = start, turns = 0
  while not members.has(number) {
    number = turn(recipe, number)
    turns += 1
  }

  fate = fate_of(recipe, start)
  expect fate.turns == turns and fate.cycle.size == members.size
  expect fate.cycle.all(member => members.has(member))
}
