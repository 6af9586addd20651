import ./recipe { kaprekar }

expect examine(kaprekar, [:sort_up, :reverse, :take_reverse]) is none

test "a miss counts what's right, and names a number whose fate differs" {
  // Doubling and then halving leaves a number alone only if it's below 5000.
  miss = examine([], [:double, :halve]) else panic("the guess was taken as right")
  expect miss.agreeing == 5000 and miss.lead >= 5000 and not miss.needs_peek
  expect fate_of([], miss.lead) != fate_of([:double, :halve], miss.lead)
}

test "a guess that settles everything as the secret does can only be told apart by a peek" {
  secret: List<Step> = [:sort_up, :gaps]
  guess: List<Step> = [:sort_down, :gaps]
  miss = examine(secret, guess) else panic("the guess was taken as right")
  expect miss.needs_peek
  for number in 0..number_count { expect fate_of(secret, number) == fate_of(guess, number) }
}
