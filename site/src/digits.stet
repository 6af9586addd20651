// Four-digit numbers. Every value in the toy has one of these types, so none can grow a fifth
// digit.

pub const number_count = 10_000

pub type Number = Int where 0 <= it < number_count
pub type Digit = Int where 0 <= it <= 9
pub type Digits = (Digit, Digit, Digit, Digit)

// Keeps the last four digits, as an odometer does, so 10002 is 0002 and -1 is 9999.
pub fn wrap(value: Int) -> Number {
  claim (value - result) % 10_000 == 0

  value.floor_mod(number_count)
}

pub fn split(number: Number) -> Digits {
  claim join(result) == number

  (number / 1000, number / 100 % 10, number / 10 % 10, number % 10)
}

pub fn join(digits: Digits) -> Number {
  (a, b, c, d) = digits
  1000 * a + 100 * b + 10 * c + d
}

// How a number is always written, with its leading zeros.
pub fn show(number: Number) -> Text {
  claim result.size == 4
  claim every place, worth in [1000, 100, 10, 1] { Int(result[place]) == '0' + number / worth % 10 }

  (a, b, c, d) = split(number)
  "{a}{b}{c}{d}"
}

// Reads what someone typed. The leading zeros may be left out.
pub fn read(typed: Str) -> Number? {
  text = typed.trim()
  if text.size > 4 { return none }
  Number.of(try text.parse_digits(10))
}
