// The notebook's clues: what each says of its number, and whether a recipe accounts for it.
import ./digits { Number }
import ./fate { Fate, fate_of, has_one_fate, is_fate, is_loop }
import ./recipe { turn, turned }
import ./steps { Step }

// `peeked` is the result of the number's first turn, if the player has paid to see it.
pub data Clue { key number: Number, fate: Fate, peeked: Number? }

// Whether a machine with this recipe could have given the clue.
pub spec fn is_true_of(clue: Clue, recipe: [Step]) -> Bool {
  is_fate(recipe, clue.number, clue.fate.cycle, clue.fate.turns)
    and (clue.peeked is none or clue.peeked == turned(recipe, clue.number))
}

// A number that's in its loop turns into the next one there. One that takes a single turn to reach
// a loop of one must turn into that.
pub spec fn shows_first_turn(clue: Clue) -> Bool {
  clue.peeked is not none
    or clue.fate.cycle.has(clue.number)
    or (clue.fate.turns == 1 and clue.fate.cycle.size == 1)
}

// The number's first turn, if it was peeked at or can be read off the loop.
pub fn Clue.first_turn(self) -> Number? {
  claim (result is not none) == shows_first_turn(self)
  claim every recipe: List<Step> {
    if is_true_of(self, recipe) and result is some(next) { next == turned(recipe, @number) }
  }

  if @peeked is some(next) { return next }
  if @fate.turns == 1 and @fate.cycle.size == 1 { return @fate.cycle[0] }
  turn_within(@fate.cycle, @number)
}

// What follows a number in a loop, or none if it isn't in that loop.
pub fn turn_within(cycle: [Number], number: Number) -> Number? {
  claim (result is not none) == cycle.has(number)
  claim every recipe: List<Step> {
    if is_loop(recipe, cycle) and result is some(next) { next == turned(recipe, number) }
  }

  at = try cycle.find(number)
  cycle[(at + 1) % cycle.size]
}

// How a recipe compares with a clue. Where it differs, the case holds what the recipe gives.
pub type Fit = fits | other_loop | other_count(Size) | other_turn(Number)

pub fn Clue.compare(self, recipe: [Step]) -> Fit {
  claim (result == :fits) == is_true_of(self, recipe)
  claim (result == :other_loop) == (fate_of(recipe, @number).cycle != @fate.cycle)
  claim if result is :other_count(turns) {
    turns != @fate.turns and is_fate(recipe, @number, @fate.cycle, turns)
  }

  claim if result is :other_turn(next) {
    next == turned(recipe, @number) and @peeked is some(seen) and seen != next
  }

  fate = fate_of(recipe, @number)
  prove if is_true_of(self, recipe) { fate == @fate } by {
    has_one_fate(recipe, @number, fate, @fate)
  }

  next = turn(recipe, @number)
  if fate.cycle != @fate.cycle { return :other_loop }
  if fate.turns != @fate.turns { return :other_count(fate.turns) }
  if @peeked is some(seen) and seen != next { return :other_turn(next) }
  :fits
}

// The loops that these clues have led to, in the order they were found.
pub fn loops_found(clues: [Clue]) -> List<List<Number>> {
  claim every clue in clues { result.count(cycle => cycle == clue.fate.cycle) == 1 }
  claim every cycle in result {
    any clue in clues { clue.fate.cycle == cycle }
  }

  var found = List<List<Number>>()
  for clue in clues {
    if not found.has(clue.fate.cycle) { found.push(clue.fate.cycle) }
  }

  found
}

// Whether a number was fed, or is in a loop that's been found.
pub fn is_in_notebook(clues: [Clue], number: Number) -> Bool {
  clues.any(clue => clue.number == number or clue.fate.cycle.has(number))
}
