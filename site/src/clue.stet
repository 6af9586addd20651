// What a player knows about one number, and whether a recipe of theirs accounts for it.
import ./digits { Number }
import ./fate { Fate, fate_of }
import ./recipe { turn }
import ./steps { Step }

// `peeked` is the result of the number's first turn, if the player has paid to see it.
pub data Clue { key number: Number, fate: Fate, peeked: Number? }

// The number's first turn, if it was peeked at or can be read off the loop.
pub fn Clue.first_turn(self) -> Number? {
  if @peeked is some(next) { return next }
  if @fate.turns == 1 and @fate.cycle.size == 1 { return @fate.cycle[0] }
  turn_within(@fate.cycle, @number)
}

// What follows a number in a loop, or none if it isn't in that loop.
pub fn turn_within(cycle: [Number], number: Number) -> Number? {
  at = try cycle.find(number)
  cycle[(at + 1) % cycle.size]
}

// How a recipe compares with a clue. Where it differs, the case holds what the recipe gives.
pub type Fit = fits | other_loop | other_count(Size) | other_turn(Number)

pub fn Clue.compare(self, recipe: [Step]) -> Fit {
  fate = fate_of(recipe, @number)
  next = turn(recipe, @number)
  if fate.cycle != @fate.cycle { return :other_loop }
  if fate.turns != @fate.turns { return :other_count(fate.turns) }
  if @peeked is some(seen) and seen != next { return :other_turn(next) }
  :fits
}

// The loops that these clues have led to, in the order they were found.
pub fn loops_found(clues: [Clue]) -> List<List<Number>> {
  var found = List<List<Number>>()
  for clue in clues {
    if not found.has(clue.fate.cycle) { found.push(clue.fate.cycle) }
  }

  found
}

// What one turn of the machine is known to do to a number, which needn't have been fed itself.
pub fn known_turn(clues: [Clue], number: Number) -> Number? {
  for clue in clues {
    if turn_within(clue.fate.cycle, number) is some(next) { return next }
    if clue.number == number and clue.first_turn() is some(next) { return next }
  }

  none
}
