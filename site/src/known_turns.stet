// The turns of the machine that a player's clues show, and which of them a recipe gets right.
import fields
import ./clue { Clue, is_true_of, shows_first_turn, turn_within }
import ./digits { Number, number_count }
import ./recipe { turn, turned }
import ./steps { Step }

// What one turn of the machine is known to do to a number, which needn't have been fed itself.
pub fn known_turn(clues: [Clue], number: Number) -> Number? {
  claim (result is not none) == any clue in clues { shows_turn_of(clue, number) }

  claim every recipe: List<Step> {
    if clues.all(clue => is_true_of(clue, recipe)) and result is some(next) {
      next == turned(recipe, number)
    }
  }

  for clue in clues {
    if turn_within(clue.fate.cycle, number) is some(next) { return next }
    if clue.number == number and clue.first_turn() is some(next) { return next }
  }

  none
}

spec fn shows_turn_of(clue: Clue, number: Number) -> Bool {
  clue.fate.cycle.has(number) or (clue.number == number and shows_first_turn(clue))
}

// The machine turns `number` into `next`.
pub data KnownTurn { number: Number, next: Number }
pub KnownTurn is fields.Fields

// All that `known_turn` would give, without going through the clues for each of the numbers.
pub fn known_turns(clues: [Clue]) -> List<KnownTurn> {
  claim every i in 1..result.size { result[i - 1].number < result[i].number }
  claim every number in 0..10_000 {
    result.any(known => known.number == number) == (known_turn(clues, number) is not none)
  }

  claim every recipe: List<Step> {
    if clues.all(clue => is_true_of(clue, recipe)) {
      every known in result { known.next == turned(recipe, known.number) }
    }
  }

  var nexts = List<Number?>.filled(number_count, none)
  for done, clue in clues {
    invariant follow_from(nexts, clues)
    invariant every number in 0..10_000 {
      (nexts[number] is not none) == any earlier in clues[..done] { shows_turn_of(earlier, number) }
    }

    spec before = nexts
    for at, member in clue.fate.cycle {
      invariant follow_from(nexts, clues)
      invariant every number in 0..10_000 {
        (nexts[number] is not none)
          == (before[number] is not none or clue.fate.cycle[..at].has(number))
      }

      nexts[member] = turn_within(clue.fate.cycle, member)
    }

    if clue.first_turn() is some(next) { nexts[clue.number] = next }
  }

  var turns = List<KnownTurn>()
  for number in 0..number_count {
    invariant every other in 0..10_000 {
      turns.any(known => known.number == other) == (other < number and nexts[other] is not none)
    }

    if nexts[number] is some(next) { turns.push(KnownTurn { number, next }) }
  }

  turns
}

// Any recipe that fits the clues has these turns, which are indexed by number.
spec fn follow_from(nexts: [Number?], clues: [Clue]) -> Bool {
  nexts.size == 10_000 and every recipe: List<Step> {
    if clues.all(clue => is_true_of(clue, recipe)) {
      every number in 0..10_000 {
        nexts[number] is none or nexts[number] == turned(recipe, number)
      }
    }
  }
}

pub fn KnownTurn.is_right_in(self, recipe: [Step]) -> Bool {
  claim result == (turned(recipe, @number) == @next)

  turn(recipe, @number) == @next
}

pub fn count_right(turns: [KnownTurn], recipe: [Step]) -> Int {
  claim result == turns.count(known => turned(recipe, known.number) == known.next)

  turns.count(known => known.is_right_in(recipe))
}
