// What a number has become partway through its first turn.
import json { Json }
import ./digits { Number }

// Where a player asks to look: at `number`, after the step at `place`, which counts from 1. Both
// are plain Ints, so that a saved one that's out of range can be dropped without losing its game.
pub data Spot { number: Int, place: Int }
pub Spot is Json

// What they see there.
pub data Look { number: Number, place: Size, value: Number }
