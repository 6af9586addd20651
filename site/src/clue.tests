import ./recipe { kaprekar }

pub fn clue_of(recipe: [Step], number: Number, peeked: Number? = none) -> Clue {
  Clue { number, fate: fate_of(recipe, number), peeked }
}

test "a first turn is known only from a peek or from the loop" {
  expect clue_of(kaprekar, 3524).first_turn() is none
  expect clue_of(kaprekar, 3524, peeked: 3087).first_turn() == 3087
  expect clue_of(kaprekar, 8352).first_turn() == 6174
  expect clue_of([:rotate], 4123).first_turn() == 1234

  // This joins a loop of two in one turn, but nothing says at which of them.
  entering = Clue { number: 5, fate: Fate { cycle: [12, 21], turns: 1 }, peeked: none }
  expect entering.first_turn() is none
}

test "a recipe fits if it gives the same loop, the same count and the same peek" {
  expect clue_of(kaprekar, 3524, peeked: 3087).compare([:sort_up, :reverse, :take_reverse]) == :fits
  expect clue_of(kaprekar, 3524, peeked: 3088).compare(kaprekar) == :other_turn(3087)
  expect Clue { ..clue_of(kaprekar, 3524), number: 3087 }.compare(kaprekar) == :other_count(2)

  // This has the same four numbers, but runs round them backward.
  expect clue_of([:rotate], 1234).compare([:rotate, :swap_halves]) == :other_loop
}

test "each loop is listed once, in the order found" {
  expect loops_found([]).is_empty()
  clues = [clue_of(kaprekar, 3524), clue_of(kaprekar, 7777), clue_of(kaprekar, 1)]
  expect loops_found(clues) == [[6174], [0]]
}
