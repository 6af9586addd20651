part of game

// A recipe that would win is never marked wrong, whatever the game has looked at.
pub proof fn winner_is_never_marked_wrong(game: Game, machine: Machine, recipe: Recipe) {
  require agree(recipe, machine.secret())

  spec clues = game.clues(machine)
  claim every clue in clues { clue.compare(recipe) == :fits }
  claim every known in known_turns(clues) { known.is_right_in(recipe) }
  claim count_right(known_turns(clues), recipe) == known_turns(clues).size
  claim not collapses(recipe) and not game.checked(machine).has_ruled_out(recipe)

  prove every clue in clues { is_true_of(clue, recipe) }
}
