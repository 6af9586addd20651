// What the machine says about a wrong guess, so that a player whose clues all fit isn't left stuck.
import ./digits { Number, number_count }
import ./fate { fate_of }
import ./recipe { turn, turned }
import ./steps { Step }

// `agreeing` counts the numbers that one turn gets right, and `lead` is one that it gets wrong.
// If `needs_peek`, the guess settles every number just as the secret does, so feeding can't help.
pub data Miss { agreeing: Int, lead: Number, needs_peek: Bool }

// Returns none if the guess is right.
pub fn examine(secret: [Step], guess: [Step]) -> Miss? {
  claim (result is none)
    == every number in 0..10_000 { turned(guess, number) == turned(secret, number) }
  claim if result is some(miss) { turned(guess, miss.lead) != turned(secret, miss.lead) }

  var wrong = List<Number>()
  for number in 0..number_count {
    if turn(guess, number) != turn(secret, number) { wrong.push(number) }
  }

  if wrong.is_empty() { return none }
  agreeing = number_count - wrong.size

  // If any number's fate differs, then so does that of a number whose first turn is wrong, so only
  // those are tried. The search starts partway along, since 0000 and its neighbors teach little.
  from = wrong.size * 618 / 1000
  for offset in 0..wrong.size {
    lead = wrong[(from + offset) % wrong.size]
    if fate_of(guess, lead) != fate_of(secret, lead) {
      return Miss { agreeing, lead, needs_peek: false }
    }
  }

  Miss { agreeing, lead: wrong[from], needs_peek: true }
}
