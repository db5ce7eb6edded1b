import big { Nat }
import random
import zeckendorf { Number }
import ./samples { drawn, number_of, value_of }

fn check_u64(value: u64) {
  number = Number.from_u64(value)
  expect number == number_of(Nat.from_u64(value))
  expect number.to_u64() == value
}

test "any u64 converts both ways" (value: u64) { check_u64(value) }

test "so do those beside each power of two, and each Fibonacci number" {
  for width in 0..64 {
    check_u64(u64(1) << width)
    check_u64(u64.max_value() >> width)
  }

  for index in 1..=93 {
    value = value_of(Number.fibonacci(index)).to_u64() else panic("F(93) fits")
    for near in [value - 1, value, value + 1] { check_u64(near) }
  }
}

test "a number that's too large for a u64 isn't cut down to one" (seed: u64) {
  var rng = random.new(seed)
  number = drawn(edit rng, 200)
  expect number.to_u64() == value_of(number).to_u64()
  expect number_of(Nat.from_u64(1).shl(64)).to_u64() is none
}
