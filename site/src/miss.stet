// What the machine says about a wrong guess, so that a player whose clues all fit isn't left stuck.
import ./clue { Clue, shows_first_turn }
import ./digits { Number, number_count }
import ./fate { Fate, fate_follows_turn, fate_of, has_one_fate, is_fate }
import ./recipe { turn, turned }
import ./steps { Step }

part proofs/miss

// `agreeing` counts the numbers that one turn gets right, and `lead` is one that it gets wrong.
// If `needs_peek`, the guess settles every number just as the secret does, so feeding can't help.
pub data Miss { agreeing: Int, lead: Number, needs_peek: Bool }

pub spec fn is_true_report(secret: [Step], guess: [Step], miss: Miss) -> Bool {
  miss.agreeing == range_list(0, 10_000).count(number => agree_at(secret, guess, number))
    and turned(guess, miss.lead) != turned(secret, miss.lead)
    and if miss.needs_peek {
      every number in 0..10_000 { fate_of(guess, number) == fate_of(secret, number) }
    } else {
      fate_of(guess, miss.lead) != fate_of(secret, miss.lead)
    }
}

spec fn agree_at(secret: [Step], guess: [Step], number: Int) -> Bool {
  0 <= number < 10_000 and turned(guess, number) == turned(secret, number)
}

// Returns none if the guess is right.
pub fn examine(secret: [Step], guess: [Step]) -> Miss? {
  claim (result is none)
    == every number in 0..10_000 { turned(guess, number) == turned(secret, number) }
  claim if result is some(miss) { is_true_report(secret, guess, miss) }

  // Nobody is told to peek at a number whose first turn the notebook fills in, which offers no
  // peek.
  claim if result is some(miss) and miss.needs_peek {
    not shows_first_turn(Clue { number: miss.lead, fate: fate_of(secret, miss.lead), peeked: none })
  }

  var wrong = List<Number>()
  for number in 0..number_count {
    invariant wrong.size + range_list(0, number).count(done => agree_at(secret, guess, done))
      == number
    invariant every done in 0..number { agree_at(secret, guess, done) or wrong.has(done) }

    if turn(guess, number) != turn(secret, number) { wrong.push(number) }
  }

  if wrong.is_empty() { return none }
  agreeing = number_count - wrong.size

  // If any number's fate differs, then so does that of a number whose first turn is wrong, so only
  // those are tried. The search starts partway along, since 0000 and its neighbors teach little.
  from = wrong.size * 618 / 1000
  for offset in 0..wrong.size {
    invariant every i in 0..wrong.size {
      if from <= i < from + offset or i < from + offset - wrong.size {
        fate_of(guess, wrong[i]) == fate_of(secret, wrong[i])
      }
    }

    lead = wrong[(from + offset) % wrong.size]
    if fate_of(guess, lead) != fate_of(secret, lead) {
      return Miss { agreeing, lead, needs_peek: false }
    }
  }

  proof wrong_turns_suffice(secret, guess)
  Miss { agreeing, lead: wrong[from], needs_peek: true }
}
