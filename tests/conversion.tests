import big { Nat }
import random
import zeckendorf { Number }
import ../support/samples { drawn, full_length, number_of, patterns, repeating, value_of, written }

fn check_u64(value: u64) {
  number = Number.from_u64(value)
  expect number == number_of(Nat.from_u64(value))
  expect number.to_u64() == value
}

test "any u64 converts both ways" (value: u64) { check_u64(value) }

test "a u64 beside a power of two or a Fibonacci number converts both ways" {
  for width in 0..64 {
    check_u64(u64(1) << width)
    check_u64(u64.max_value() >> width)
  }

  for index in 1..=93 {
    value = value_of(Number.fibonacci(index)).to_u64() else panic("F(93) fits")
    for near in [value - 1, value, value + 1] { check_u64(near) }
  }
}

test "a number that's too large for a u64 isn't cut down to one" (seed: u64) {
  var rng = random.new(seed)
  number = drawn(edit rng, 200)
  expect number.to_u64() == value_of(number).to_u64()
  expect number_of(Nat.from_u64(1).shl(64)).to_u64() is none
}

fn check_big(number: Number) {
  value = value_of(number)
  expect number.to_big() == value
  expect Number.from_big(value) == number
  expect "{number}" == value.decimal()
  expect Number.parse_decimal(value.decimal()) == number
}

test "long numbers convert both ways" (seed: u64) {
  var rng = random.new(seed)
  for max_digits in [100, 300, 3000] { check_big(drawn(edit rng, max_digits)) }
}

test "the smallest and the largest number of each length convert both ways, as do patterns" {
  for size in 1..600 {
    check_big(Number.fibonacci(size))
    for pattern in patterns { check_big(repeating(pattern, size)) }
  }
}

// A long number is converted by halves, down to pieces of these many digits.
test "numbers convert both ways on both sides of each length at which they're split again" {
  var rng = random.new(1)
  piece = each(922, 919, 1_152, 1_408)
  for count in [1, 2, 3, 4, 17] {
    for size in [count * piece - 20, count * piece + 20] {
      check_big(full_length(edit rng, size))
      check_big(written("10".repeat(size / 2)))
    }
  }
}

// Signed digits have to borrow through all of these numbers' zeros.
test "numbers at and beside each power of two or ten convert both ways" {
  one = Nat.from_u64(1)
  radix = Nat.from_u64(each(2, 10))
  for exponent in 0..900 by 31 {
    power = radix.pow(exponent)
    for value in [power.checked_sub(one) else one, power, power.add(one)] {
      check_big(number_of(value))
    }
  }
}

test "there's room for the largest binary number of each length" {
  for bits in 0..500 {
    value = Nat.from_limbs([u64.max_value(); 8]).low_bits(bits)
    expect Number.from_big(value) == number_of(value)
  }
}

test "a number is printed and read in decimal" {
  expect "{Number.fibonacci(100)}" == "354224848179261915075" and "{Number.zero()}" == "0"
  expect Number.parse_decimal("354224848179261915075") == Number.fibonacci(100)
  expect Number.parse_decimal(each("", "-1", "+1", "1.0", "12 ", "0x1")) is none
}

test "decimal text is read and printed on both sides of the largest u64" {
  for (text, small) in [
    ("18446744073709551615", some(u64.max_value())),
    ("18446744073709551616", none),
  ] {
    number = Number.parse_decimal(text) else panic("these are decimal digits")
    expect number.digit_count() == 92 and "{number}" == text and number.to_u64() == small
  }
}

test "decimal text has no limit on its length" {
  text = "1234567890".repeat(600)
  expect Number.parse_decimal(text).map(number => "{number}") == text
}

test "decimal text may begin with zeros" {
  zeros = "0".repeat(each(1, 18, 19, 20, 40, 400))
  expect Number.parse_decimal(zeros) == Number.zero()
  expect Number.parse_decimal(zeros + "354224848179261915075") == Number.fibonacci(100)
}

test "a stray symbol is refused at every place in decimal text" {
  stray = each("/", ":", "_", "+", "é")
  for size in [10, 70] {
    for at in 0..=size {
      expect Number.parse_decimal("7".repeat(at) + stray + "7".repeat(size - at)) is none
    }
  }
}
