import ./machine { invent }
import ./recipe { kaprekar }

fn warm_up() -> Machine { invent(:warm_up, 1) }

fn fed_with(numbers: [Number]) -> Game {
  var game = Game()
  for number in numbers { game.feed(number) }
  game
}

test "a number costs one coin, once" {
  game = fed_with([3524, 7777, 3524])
  expect game.spent() == 2
  expect game.clues(warm_up()).map(clue => (clue.number, clue.fate.turns)) == [(3524, 3), (7777, 1)]
}

test "there are three peeks, at ten coins each" {
  var game = fed_with([3524, 1, 2, 3])
  clues = game.clues(warm_up())
  for clue in clues {
    game.peek(clue)
    game.peek(clue)
  }

  expect game.clues(warm_up()).map(clue => clue.peeked) == [3087, 999, 1998, none]
  expect game.spent() == 34 and game.peeks_left() == 0
}

test "a peek isn't spent on a turn that the loop already shows" {
  var game = fed_with([6174, 8352])
  clues = game.clues(warm_up())
  for clue in clues { game.peek(clue) }
  expect game.peeks_left() == 3
}

test "a recipe that's written differently but does the same wins" {
  var game = Game()
  expect game.revealed(warm_up()) is none
  game.guess(warm_up(), [:sort_up, :reverse, :take_reverse])
  expect game.is_solved() and game.spent() == 0 and game.revealed(warm_up()) == kaprekar
}

test "a recipe that only settles as the secret does, by other turns, doesn't win" {
  machine = Machine.of([:sort_up, :gaps], Step.all) else panic("it was discarded")
  var game = Game()
  game.guess(machine, [:sort_down, :gaps])
  expect not game.is_solved()
}

test "a wrong guess costs five coins, however often and however it's written" {
  var game = Game()
  game.guess(warm_up(), [:double])
  game.guess(warm_up(), [:double])
  game.guess(warm_up(), [:add_start])
  expect not game.is_solved() and game.spent() == 5
}

test "a guess that collapses is discarded for free" {
  var game = Game()
  game.guess(warm_up(), [:take_start])
  expect game == Game()
}

test "nothing changes a solved game" {
  var game = fed_with([3524])
  game.guess(warm_up(), kaprekar)
  solved = copy game
  game.feed(1)
  game.peek(solved.clues(warm_up())[0])
  game.look(warm_up(), Spot { number: 3524, place: 1 })
  game.guess(warm_up(), [:double])
  game.give_up()
  expect game == solved
}

test "stars follow par, and giving up forfeits them" {
  var game = fed_with([1, 2, 3, 4, 5, 6])
  expect [6, 5, 3, 2].map(par => game.stars(par)) == [3, 2, 2, 1]

  game.give_up()
  expect game.revealed(warm_up()) == kaprekar and not game.is_solved()
  game.guess(warm_up(), kaprekar)
  expect game.is_solved() and game.stars(6) == 0
}

test "no clue ever rules out the secret itself" (numbers: List<Number>) {
  machine = Machine.of([:take_reverse, :rotate], Step.all) else panic("it was discarded")
  var game = fed_with(numbers)
  unpeeked = game.clues(machine)
  for clue in unpeeked { game.peek(clue) }
  for clue in game.clues(machine) { expect clue.compare(machine.secret()) == :fits }
}

test "a shorter recipe that isn't a part of the secret is a fair find" {
  machine = invent(:tricky, 358)
  expect machine.secret() == [:reverse, :add_start, :take_reverse]
  var game = Game()
  game.guess(machine, [:add_reverse, :take_reverse])
  expect game.is_solved()
}

test "a look costs twenty coins and a peek, once, and changes no clue" {
  machine = invent(:tricky, 1)
  var game = fed_with([1234, 8810])
  clues = game.clues(machine)
  for (number, place) in [(8810, 2), (1234, 1), (8810, 2)] {
    game.look(machine, Spot { number, place })
  }

  expect game.looks(machine).map(look => look.value) == [4054, 617]
  expect game.spent() == 42 and game.peeks_left() == 1 and game.clues(machine) == clues
}

test "a look is between two steps, at a number that was fed or is in a loop that was found" {
  game = fed_with([3524])
  places = [-1, 0, 1, 2, 3].filter(place => game.can_look(warm_up(), Spot { number: 3524, place }))
  expect places == [1]

  // 3087 is on the way to 6174, and 0000 is a loop that hasn't been found.
  numbers = [-1, 0, 3087, 3524, 6174, 10_000]
  expect numbers.filter(number => game.can_look(warm_up(), Spot { number, place: 1 }))
    == [3524, 6174]
}

test "peeks and looks share the three, in any order" {
  var game = fed_with([3524, 1, 2, 3])
  clues = game.clues(warm_up())
  for clue in clues {
    if each(false, true) {
      game.peek(clue)
    } else {
      game.look(warm_up(), Spot { number: clue.number, place: 1 })
    }
  }

  expect (game.peeked.map(number => Int(number)) + game.looked.map(spot => spot.number)).sorted()
    == [1, 2, 3524]
  expect game.peeks_left() == 0
}

test "giving up ends the sale of looks, and keeps those that were bought" {
  var game = fed_with([3524])
  game.look(warm_up(), Spot { number: 3524, place: 1 })
  game.give_up()
  game.look(warm_up(), Spot { number: 6174, place: 1 })
  expect game.checked(warm_up()).looks(warm_up()) == [Look { number: 3524, place: 1, value: 5432 }]
}
