import big { Nat }
import random
import zeckendorf { Number }
import ../support/samples { drawn, number_of, value_of, written }

test "digits read back as they were written" (seed: u64) {
  var rng = random.new(seed)
  number = drawn(edit rng, 300)
  expect written(number.digits()) == number
  expect Number.from_words(number.words) == number
}

test "the text has each digit in its place" (seed: u64) {
  var rng = random.new(seed)
  number = drawn(edit rng, 300)
  digits = number.digits()
  expect digits.size == max(number.digit_count(), 1)
  for at, symbol in digits.bytes {
    expect symbol == if number.has_digit(digits.size - 1 - at) { '1' } else { '0' }
  }
}

test "zeros at the top don't count" {
  expect written("0".repeat(200) + "101").digits() == "101"
  expect written("000") == Number.zero() and Number.zero().digits() == "0"
  expect Number.from_words([5, 0, 0]) == written("101")
}

test "an empty list of words is zero, and so is a list of zeros" {
  expect Number.from_words([]) == Number.zero() and Number.from_words([0, 0]) == Number.zero()
}

test "words are read with the lowest first" {
  number = Number.from_words([1 << 63, 2])
  expect number == Number.fibonacci(65).add(Number.fibonacci(67))
  expect number?.to_u64() == 62_113_250_390_418 and number?.digits() == "101" + "0".repeat(63)
}

test "text that isn't in Zeckendorf form is refused" {
  expect Number.parse_digits(each("", "11", "10110", "102", " 1", "-1", "1_0", "é")) is none
}

test "a stray symbol is refused at every place" {
  stray = each("2", "/", "q", "\0")
  for at in 0..150 {
    expect Number.parse_digits("0".repeat(at) + stray + "0".repeat(149 - at)) is none
  }
}

test "neighboring ones are refused at every place, even across two words" {
  for zeros in 0..200 { expect Number.parse_digits("11" + "0".repeat(zeros)) is none }
  expect Number.from_words([1 << 63, 1]) is none
}

test "a number tells where its ones are" {
  number = written("1001" + "0".repeat(126))
  expect number.words == [0, 1 << 62, 2]
  expect number.digit_count() == 130 and number.trailing_zeros() == 126 and not number.is_zero()
  for place in 0..300 { expect number.has_digit(place) == (place is 126 | 129) }

  zero = Number.zero()
  expect zero.digit_count() == 0 and zero.trailing_zeros() is none and zero.is_zero()
}

test "the Fibonacci numbers begin 0, 1, 1, 2" {
  var current = Nat.zero(), next = Nat.from_u64(1)
  for index in 0..200 {
    expect Number.fibonacci(index) == number_of(current)
    (current, next) = (next, current.add(next))
  }
}

test "numbers compare as their values do" (seed: u64) {
  var rng = random.new(seed)
  a = drawn(edit rng, 200)
  b = drawn(edit rng, 200)
  expect a.compare(b) == value_of(a).compare(value_of(b))
  expect a.compare(a) == 0
}

test "the lowest digit decides between numbers that are otherwise alike" {
  top = "10".repeat(100)
  expect written(top + "0").compare(written(top + "1")) == -1
  expect written(top + "1").compare(written(top + "0")) == 1
}

test "numbers can be keys" {
  expect Set.of([written("101"), written("00101"), written("100")]).size == 2
}
