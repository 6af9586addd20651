import ./recipe { kaprekar }

expect examine(kaprekar, [:sort_up, :reverse, :take_reverse]) is none

test "a miss counts what's right, and names a number whose fate differs" {
  // Doubling and then halving leaves a number alone only if it's below 5000.
  miss = examine([], [:double, :halve]) else panic("the guess was taken as right")
  expect miss.agreeing == 5000 and miss.lead >= 5000 and not miss.needs_peek
  expect fate_of([], miss.lead) != fate_of([:double, :halve], miss.lead)
}

test "a guess that settles everything as the secret does can only be told apart by a peek" {
  secret: List<Step> = [:sort_up, :gaps]
  guess: List<Step> = [:sort_down, :gaps]
  miss = examine(secret, guess) else panic("the guess was taken as right")
  expect miss.needs_peek
  for number in 0..number_count { expect fate_of(secret, number) == fate_of(guess, number) }
}

test "a report agrees with trying every number" {
  (secret, guess): (List<Step>, List<Step>) = each(
    (kaprekar, [:take_reverse]),
    (kaprekar, [:sort_up, :take_reverse]),
    ([:gaps, :nudge], [:rotate, :gaps, :nudge]),
    ([:gaps, :nudge], [:gaps, :nudge, :rotate]),
    ([:sort_down, :halve], [:halve, :sort_down]),
  )

  miss = examine(secret, guess) else panic("the guess was taken as right")
  numbers = List<Number>.filled_by(10_000, number => number)
  parting = numbers.filter(number => fate_of(secret, number) != fate_of(guess, number))
  expect miss.agreeing == numbers.count(number => turn(secret, number) == turn(guess, number))
  expect miss.needs_peek == parting.is_empty()
  expect miss.needs_peek or parting.has(miss.lead)
}
