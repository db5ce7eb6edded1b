import random
import zeckendorf { Number }
import ../support/model
import ../support/samples { drawn, number_of, value_of, written }

fn check_multiples(number: Number) {
  n = value_of(number)
  expected = model.times_phi(n)
  expect number.mul_phi() == number_of(expected)
  expect number.mul_phi_squared() == number_of(expected.add(n))
  expect value_of(number.div_phi()).add(n) == expected
}

test "the first multiples are the Wythoff sequences" {
  numbers = List.filled_by(11, n => Number.from_u64(u64(n)))
  expect "{numbers.map(n => n.mul_phi())}" == "[0, 1, 3, 4, 6, 8, 9, 11, 12, 14, 16]"
  expect "{numbers.map(n => n.mul_phi_squared())}" == "[0, 2, 5, 7, 10, 13, 15, 18, 20, 23, 26]"
  expect "{numbers.map(n => n.div_phi())}" == "[0, 0, 1, 1, 2, 3, 3, 4, 4, 5, 6]"
}

test "long numbers' multiples match a square root" (seed: u64) {
  var rng = random.new(seed)
  for max_digits in [20, 130, 900] { check_multiples(drawn(edit rng, max_digits)) }
}

// These multiples come closest to whole numbers, so any rounding would show.
test "multiples are exact at and beside each Fibonacci number" {
  one = Number.from_u64(1)
  for index in 1..300 {
    number = Number.fibonacci(index)
    for near in [number.abs_diff(one), number, number.add(one)] { check_multiples(near) }
  }
}

test "a shift appends a zero or drops the last digit" (seed: u64) {
  var rng = random.new(seed)
  number = drawn(edit rng, 200)
  digits = "0" + number.digits()
  expect number.shift_up() == written(digits + "0")
  expect number.shift_down() == written(digits[..digits.size - 1])
}
