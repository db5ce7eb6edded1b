// Numbers for the tests, the scripts and the benchmarks to work on.
import big { Nat }
import random
import zeckendorf { Number }
import ./model

pub fn written(digits: Str) -> Number { Number.parse_digits(digits) else panic("not a number") }

// These two convert by the model, and not by the package.
pub fn number_of(value: Nat) -> Number { written(model.digits_of(value)) }
pub fn value_of(number: Number) -> Nat { model.value_of(number.digits()) }

// A carry soon dies in random digits, and goes far only in a pattern that repeats.
pub const patterns: List<Text> = ["0", "10", "100", "1000", "10100", "100000"]

// Returns the number that's written as just `size` digits of a pattern. The last repeat may be cut
// short.
pub fn repeating(pattern: Str, size: Size) -> Number {
  require not pattern.is_empty()

  written("0" + pattern.repeat(size.ceil_div(pattern.size))[..size])
}

// Returns a number of up to max_digits digits, made of stretches of patterns and of random digits.
pub fn drawn(edit rng: random.Rng, max_digits: Size) -> Number {
  size = rng.between(0, max_digits)
  var digits = "0"
  while digits.size <= size {
    repeats = rng.between(1, 1 + size / 2)
    if rng.chance(0.3) {
      for _ in 0..repeats {
        digits.add(if rng.chance(0.4) { "10" } else { "0" })
      }
    } else {
      digits.add(patterns[rng.below(patterns.size)].repeat(repeats))
    }
  }

  written(digits.first_bytes(size + 1))
}

// Returns a random number that has just `size` digits. Any such number is about as likely as
// another, since a free place has a one with a chance of 1 / phi^2. bench/load.stet's checksums
// depend on these draws.
pub fn full_length(edit rng: random.Rng, size: Size) -> Number {
  var digits = "10"
  while digits.size < size {
    digits.add(if rng.chance(0.382) { "10" } else { "0" })
  }

  written("0" + digits[..size])
}
