import random
import zeckendorf { Number }
import ../support/model
import ../support/samples { number_of }

fn check(text: Str) {
  expect Number.parse_loose_digits(text) == number_of(model.value_of(text))
}

test "loose digits are repaired" {
  expect Number.parse_loose_digits("11")?.digits() == "100"
  expect Number.parse_loose_digits("0200")?.digits() == "1001"
  expect Number.parse_loose_digits("999")?.digits() == "10101010"
  expect Number.parse_loose_digits("000") == Number.zero()
}

test "parse_digits and from_words refuse loose digits" {
  expect Number.parse_digits(each("11", "0200")) is none
  expect Number.from_words([0b11]) is none
}

test "text that isn't digits is refused" {
  expect Number.parse_loose_digits(each("", "1 1", "-1", "+1", "1a", "1\n", "é", "٣")) is none
}

test "a stray symbol is refused at every place" {
  stray = each("/", ":", "\0")
  for at in 0..150 {
    expect Number.parse_loose_digits("9".repeat(at) + stray + "0".repeat(149 - at)) is none
  }
}

test "loose digits match ordinary integers" (seed: u64) {
  var rng = random.new(seed), text = "0".repeat(rng.below(70))
  largest = rng.between(1, 9)
  for _ in 0..rng.between(1, 600) { text.add_int(rng.between(0, largest)) }
  check(text)
}

test "loose digits whose carries run from end to end match ordinary integers" {
  pattern = each("1", "2", "9", "20", "12", "90")
  for size in 1..200 { check(pattern.repeat(size)[..size]) }
}
