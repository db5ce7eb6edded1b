// How a script checks a result that's too long for the model: by its remainder modulo a prime.
import zeckendorf { Number }

pub const prime = 2_147_483_647

// A script has no `expect`, so it panics.
pub fn check(holds: Bool, operation: Str) {
  if not holds { panic("{operation} gave a wrong result") }
}

// What a text of digits is worth, modulo the prime. Each digit may be from 0 to 9.
pub fn remainder_of_digits(digits: Str) -> Int {
  require digits.bytes.all(digit => digit.is_digit())

  var total = 0, weight = 1, next = 2
  for digit in reverse digits.bytes {
    total = (total + Int(digit - '0') * weight) % prime
    (weight, next) = (next, (weight + next) % prime)
  }

  total
}

pub fn remainder(number: Number) -> Int { remainder_of_digits(number.digits()) }

expect remainder_of_digits("0200") == 6
expect remainder(Number.from_u64(u64(5 * prime + 100))) == 100
