// The steps that recipes are made of.
import json { Json }
import ./digits { Digits, Number, join, split, wrap }

pub table Step    | title: Str         | meaning: Str {
  reverse         | "Reverse"          | "Read the digits backward."
  rotate          | "Rotate"           | "Move the first digit to the end."
  swap_halves     | "Swap halves"      | "Swap the first two digits with the last two."
  sort_down       | "Sort down"        | "Order the digits, largest first."
  sort_up         | "Sort up"          | "Order the digits, smallest first."
  flip            | "Take from 9999"   | "Take each digit from 9."
  nudge           | "Nudge digits"     | "Add 1 to each digit. A 9 becomes a 0."
  gaps            | "Digit gaps"       | "Write each digit's distance from the next, and the last's from the first."
  add_reverse     | "Add reverse"      | "Add the number's own reverse."
  take_reverse    | "Subtract reverse" | "Subtract the number's own reverse."
  add_start       | "Add start"        | "Add the number that this turn began with."
  take_start      | "Subtract start"   | "Subtract the number that this turn began with."
  add_digits      | "Add digit sum"    | "Add the sum of the four digits."
  double          | "Double"           | "Multiply by 2."
  halve           | "Halve"            | "Divide by 2, and drop any remainder."
  multiply_halves | "Multiply halves"  | "Multiply the left pair by the right pair."
}

pub Step is Json

// `start` is the number that the turn began with, before any of its steps.
pub fn Step.apply(self, number: Number, start: Number) -> Number {
  claim keeps_its_word(self, number, start, result)

  (a, b, c, d) = split(number)
  backward = join((d, c, b, a))
  match self {
    :reverse => backward
    :rotate => join((b, c, d, a))
    :swap_halves => join((c, d, a, b))
    :sort_down => join(reversed(ascending((a, b, c, d))))
    :sort_up => join(ascending((a, b, c, d)))
    :flip => 9999 - number
    :nudge => join(((a + 1) % 10, (b + 1) % 10, (c + 1) % 10, (d + 1) % 10))
    :gaps => join(((a - b).abs(), (b - c).abs(), (c - d).abs(), (d - a).abs()))
    :add_reverse => wrap(number + backward)
    :take_reverse => wrap(number - backward)
    :add_start => wrap(number + start)
    :take_start => wrap(number - start)
    :add_digits => wrap(number + a + b + c + d)
    :double => wrap(2 * number)
    :halve => number / 2
    :multiply_halves => number / 100 * (number % 100)
  }
}

// Each step's `meaning`, said again a digit at a time. It shares no helper with the code.
spec fn keeps_its_word(step: Step, number: Int, start: Int, answer: Int) -> Bool {
  (a, b, c, d) = written(number)
  (w, x, y, z) = written(answer)
  backward = 1000 * d + 100 * c + 10 * b + a
  has_same_digits = every digit in 0..=9 {
    [w, x, y, z].count(other => other == digit) == [a, b, c, d].count(other => other == digit)
  }

  match step {
    :reverse => (w, x, y, z) == (d, c, b, a)
    :rotate => (w, x, y, z) == (b, c, d, a)
    :swap_halves => (w, x, y, z) == (c, d, a, b)
    :sort_down => has_same_digits and w >= x >= y >= z
    :sort_up => has_same_digits and w <= x <= y <= z
    :flip => (w, x, y, z) == (9 - a, 9 - b, 9 - c, 9 - d)
    :nudge => (w, x, y, z) == (nudged(a), nudged(b), nudged(c), nudged(d))
    :gaps => (w, x, y, z) == (distance(a, b), distance(b, c), distance(c, d), distance(d, a))
    :add_reverse => ends_alike(answer, number + backward)
    :take_reverse => ends_alike(answer, number - backward)
    :add_start => ends_alike(answer, number + start)
    :take_start => ends_alike(answer, number - start)
    :add_digits => ends_alike(answer, number + a + b + c + d)
    :double => ends_alike(answer, number + number)
    :halve => number == 2 * answer or number == 2 * answer + 1
    :multiply_halves => answer == (10 * a + b) * (10 * c + d)
  }
}

spec fn written(number: Int) -> (Int, Int, Int, Int) {
  (number / 1000, number / 100 % 10, number / 10 % 10, number % 10)
}

spec fn nudged(digit: Int) -> Int {
  if digit == 9 { 0 } else { digit + 1 }
}

spec fn distance(one: Int, other: Int) -> Int { max(one, other) - min(one, other) }

spec fn ends_alike(one: Int, other: Int) -> Bool { (one - other) % 10_000 == 0 }

fn reversed(digits: Digits) -> Digits { (digits.3, digits.2, digits.1, digits.0) }

// This runs many thousands of times for each machine, so it sorts without making a list.
fn ascending(digits: Digits) -> Digits {
  claim result.0 <= result.1 <= result.2 <= result.3
  claim every digit in 0..=9 { occurrences(result, digit) == occurrences(digits, digit) }

  (a, b, c, d) = digits
  (low_left, high_left) = (min(a, b), max(a, b))
  (low_right, high_right) = (min(c, d), max(c, d))
  (inner_low, inner_high) = (max(low_left, low_right), min(high_left, high_right))
  (
    min(low_left, low_right),
    min(inner_low, inner_high),
    max(inner_low, inner_high),
    max(high_left, high_right),
  )
}

spec fn occurrences(digits: Digits, digit: Int) -> Int {
  [digits.0, digits.1, digits.2, digits.3].count(other => other == digit)
}
