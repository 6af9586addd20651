// What a number has become partway through its first turn, and whether a recipe goes the same way.
import json { Json }
import ./digits { Number }
import ./recipe { turn, turned }
import ./steps { Step }

// Where a player asks to look: at `number`, after the step at `place`, which counts from 1. Both
// are plain Ints, so that a saved one that's out of range can be dropped without losing its game.
pub data Spot { number: Int, place: Int }
pub Spot is Json

// What they see there.
pub data Look { number: Number, place: Size, value: Number }

// How a recipe compares with a look. None of these is a mistake, since another route can win.
pub type Likeness = same | different(Number) | too_short

pub fn Look.compare(self, recipe: [Step]) -> Likeness {
  claim (result == :too_short) == (recipe.size < @place)
  claim if result == :same { turned(recipe[..@place], @number) == @value }
  claim if result is :different(value) {
    value == turned(recipe[..@place], @number) and value != @value
  }

  if recipe.size < @place { return :too_short }
  value = turn(recipe[..@place], @number)
  if value == @value { :same } else { :different(value) }
}
