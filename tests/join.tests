import random
import zeckendorf { Number }
import ../support/model
import ../support/samples { drawn, full_length, number_of, written }

fn number(value: u64) -> Number { Number.from_u64(value) }

fn check(first: Number, second: Number) {
  expect first.join(second) == number_of(model.joined(first.digits(), second.digits()))
}

test "the first number's digits are followed by the second's" {
  joined = number(100).join(number(4))
  expect joined.digits() == "1000010100101" and joined == number(428)
}

test "the order of a join matters" {
  expect number(3).join(number(2)) == written("10010") and written("10010") == number(10)
  expect number(2).join(number(3)) == written("10100") and written("10100") == number(11)
  expect number(2).join(number(1)) == written("101") and written("101") == number(4)
}

test "joining with zero gives the other number" {
  other = each(number(12), Number.zero(), written("10".repeat(100) + "1"))
  expect Number.zero().join(other) == other and other.join(Number.zero()) == other
}

test "three numbers join in either grouping, if no ones meet" {
  (a, b, c) = (number(2), number(3), number(6))
  expect a.join(b).join(c).digits() == "101001001"
  expect a.join(b).join(c) == number(82) and a.join(b.join(c)) == number(82)
}

test "a join can fill a word, or cross into the next" {
  whole = Number.fibonacci(65)
  expect whole.join(whole) == Number.fibonacci(129).add(whole)
  expect whole.join(whole).digit_count() == 128

  crossing = Number.fibonacci(62).join(number(12))
  expect crossing == Number.fibonacci(67).add(number(12))
  expect crossing == number(44_945_570_212_865) and crossing.digit_count() == 66
}

test "ones that meet in a join are carried" {
  expect number(1).join(number(1)).digits() == "100"
  expect written("101").join(written("10")).digits() == "100000"
  expect written("1001").join(written("101")).digits() == "1010001"
}

test "the carry from a join can run to the top" {
  for pairs in 0..100 {
    expect written("10".repeat(pairs) + "1").join(number(1)) == Number.fibonacci(2 * pairs + 4)
  }
}

test "a carry makes a join longer, so the grouping can matter" {
  one = number(1)
  expect one.join(one).join(one).digits() == "1001"
  expect one.join(one.join(one)).digits() == "10000"
}

test "all small joins match ordinary integers" {
  for first in 0..40 {
    for second in 0..40 { check(number(u64(first)), number(u64(second))) }
  }
}

test "two numbers can meet at any place in a word" {
  first = written(each("1", "10", "10".repeat(32), "10".repeat(32) + "1", "100".repeat(43) + "1"))
  var rng = random.new(1)
  for size in 1..200 { check(first, full_length(edit rng, size)) }
}

test "long joins match ordinary integers" (seed: u64) {
  var rng = random.new(seed)
  first = drawn(edit rng, 700)
  check(first, drawn(edit rng, 700))
}
