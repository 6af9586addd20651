import ./recipe { kaprekar }

fn clue(recipe: [Step], number: Number, peeked: Number? = none) -> Clue {
  Clue { number, fate: fate_of(recipe, number), peeked }
}

test "a first turn is known only from a peek or from the loop" {
  expect clue(kaprekar, 3524).first_turn() is none
  expect clue(kaprekar, 3524, peeked: 3087).first_turn() == 3087
  expect clue(kaprekar, 8352).first_turn() == 6174
  expect clue([:rotate], 4123).first_turn() == 1234

  // This joins a loop of two in one turn, but nothing says at which of them.
  entering = Clue { number: 5, fate: Fate { cycle: [12, 21], turns: 1 }, peeked: none }
  expect entering.first_turn() is none
}

test "a recipe fits if it gives the same loop, the same count and the same peek" {
  expect clue(kaprekar, 3524, peeked: 3087).compare([:sort_up, :reverse, :take_reverse]) == :fits
  expect clue(kaprekar, 3524, peeked: 3088).compare(kaprekar) == :other_turn(3087)
  expect Clue { ..clue(kaprekar, 3524), number: 3087 }.compare(kaprekar) == :other_count(2)

  // This has the same four numbers, but runs round them backward.
  expect clue([:rotate], 1234).compare([:rotate, :swap_halves]) == :other_loop
}

test "each loop is listed once, in the order found" {
  expect loops_found([]).is_empty()
  clues = [clue(kaprekar, 3524), clue(kaprekar, 7777), clue(kaprekar, 1)]
  expect loops_found(clues) == [[6174], [0]]
}

test "a known turn is always the true one" (recipe: List<Step>, fed: Number, other: Number) {
  clues = [clue(recipe, fed)]
  for number in [fed, other, clues[0].fate.cycle[0]] {
    if known_turn(clues, number) is some(next) { expect next == turn(recipe, number) }
  }

  expect known_turn(clues, clues[0].fate.cycle[0]) is not none
}

test "the known turns are those of the loops and the notebook's first turns" {
  expect known_turns([]).is_empty()
  clues = [
    clue(kaprekar, 8352),
    clue(kaprekar, 1),
    clue(kaprekar, 3524, peeked: 3087),
    clue(kaprekar, 7777),
    clue(kaprekar, 6174),
  ]

  expect known_turns(clues).map(known => (known.number, known.next))
    == [(0, 0), (3524, 3087), (6174, 6174), (7777, 0), (8352, 6174)]
}
