part of game

// A recipe that would win is never marked wrong, whatever the game has looked at.
pub proof fn winner_is_never_marked_wrong(game: Game, machine: Machine, recipe: Recipe) {
  require agree(recipe, machine.secret())

  spec clues = game.clues(machine)
  claim every clue in clues { clue.compare(recipe) == :fits }
  claim every known in known_turns(clues) { known.is_right_in(recipe) }
  claim count_right(known_turns(clues), recipe) == known_turns(clues).size
  claim not collapses(recipe) and not game.checked(machine).has_ruled_out(recipe)

  prove every clue in clues { is_true_of(clue, recipe) } by {
    shares_clue(clue, recipe, machine.secret())
  }
}

proof fn shares_clue(clue: Clue, recipe: [Step], secret: [Step]) {
  require agree(recipe, secret), is_true_of(clue, secret)

  claim is_true_of(clue, recipe)

  prove every taken in 0..=clue.fate.turns {
    after(recipe, clue.number, taken) == after(secret, clue.number, taken)
  }
}
