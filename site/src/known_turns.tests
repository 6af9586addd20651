import ./clue { clue_of }
import ./recipe { kaprekar }

test "a known turn is always the true one" (recipe: List<Step>, fed: Number, other: Number) {
  clues = [clue_of(recipe, fed)]
  for number in [fed, other, clues[0].fate.cycle[0]] {
    if known_turn(clues, number) is some(next) { expect next == turn(recipe, number) }
  }

  expect known_turn(clues, clues[0].fate.cycle[0]) is not none
}

test "the known turns are those of the loops and the notebook's first turns" {
  expect known_turns([]).is_empty()
  clues = [
    clue_of(kaprekar, 8352),
    clue_of(kaprekar, 1),
    clue_of(kaprekar, 3524, peeked: 3087),
    clue_of(kaprekar, 7777),
    clue_of(kaprekar, 6174),
  ]

  expect known_turns(clues).map(known => (known.number, known.next))
    == [(0, 0), (3524, 3087), (6174, 6174), (7777, 0), (8352, 6174)]
}
