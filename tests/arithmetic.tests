import random
import zeckendorf { Number }
import ../support/samples { drawn, full_length, number_of, patterns, repeating, value_of, written }

fn check_pair(a: Number, b: Number) {
  check_sums(a, b)
  check_product(a, b)
}

fn check_sums(a: Number, b: Number) {
  (x, y) = (value_of(a), value_of(b))
  expect a.add(b) == number_of(x.add(y))
  expect a.add(b).checked_sub(b) == a
  expect a.checked_sub(b) == x.checked_sub(y).map(number_of)
  expect some(a.abs_diff(b)) == (x.checked_sub(y) else y.checked_sub(x)).map(number_of)
}

fn check_product(a: Number, b: Number) {
  expect a.mul(b) == number_of(value_of(a).mul(value_of(b)))
}

test "all small numbers match ordinary arithmetic" {
  for x in u64(0)..150 {
    for y in u64(0)..150 {
      (a, b) = (Number.from_u64(x), Number.from_u64(y))
      expect a.add(b).to_u64() == x + y
      expect a.checked_sub(b) == x.checked_sub(y).map(Number.from_u64)
      expect a.mul(b).to_u64() == x * y
    }
  }
}

test "long numbers match ordinary arithmetic" (seed: u64) {
  var rng = random.new(seed)
  for max_digits in [70, 200, 900] {
    check_pair(drawn(edit rng, max_digits), drawn(edit rng, max_digits))
  }
}

test "carries travel both ways through every pattern, at every offset" {
  for first in patterns {
    for second in patterns {
      for first_size in 127..=130 {
        for second_size in 123..=129 {
          check_pair(repeating(first, first_size), repeating(second, second_size))
        }
      }
    }
  }
}

test "all short digits match ordinary arithmetic where two words meet" {
  numbers = List.filled_by(55, n => written(Number.from_u64(u64(n)).digits() + "0".repeat(61)))
  for a in numbers {
    for b in numbers { check_pair(a, b) }
  }
}

// Short numbers have a way of their own, which takes five bytes or seven.
test "sums and differences are right on both sides of each limit on a short number" {
  var rng = random.new(each(1, 2, 3))
  sizes = [1, 39, 40, 41, 44, 53, 54, 55, 56, 57, 60, 63, 64, 65, 119, 120, 121, 128]
  for first_size in sizes {
    for second_size in sizes {
      check_sums(full_length(edit rng, first_size), full_length(edit rng, second_size))
      check_sums(repeating("10", first_size), full_length(edit rng, second_size))
    }
  }
}

// A long sum is done in blocks of eight words, and the top block may be only partly there.
test "a carry or a borrow can start anywhere in a long number" {
  size = each(64 * 8, 64 * 9)
  number = repeating(each("10", "1000"), size)
  for index in 2..size by 7 {
    check_pair(number, Number.fibonacci(index))
    check_pair(Number.fibonacci(size), Number.fibonacci(index))
  }
}

test "carries cross from block to block, in numbers of every length" {
  var rng = random.new(1)
  for words in 1..=26 {
    for pattern in patterns {
      a = repeating(pattern, 64 * words)
      b = drawn(edit rng, 64 * words)
      check_sums(a, b)
      check_sums(a.add(b), b)
    }
  }
}

test "one carry can cross a whole number, in either direction" {
  full = written("10".repeat(500))
  expect full.add(written("1")).digits() == "1" + "0".repeat(1000)
  expect full.add(written("1" + "0".repeat(999))).digits() == "10".repeat(500) + "1"
}

test "one borrow can cross a whole number" {
  for zeros in 0..260 {
    rest = written("1" + "0".repeat(zeros)).checked_sub(written("1"))
    expect rest == repeating("10", zeros)
  }
}

test "a factor of any length works, on either side" {
  for size in 0..140 {
    factor = repeating("10100", size)
    for other in [written("100".repeat(15)), written("100".repeat(100))] {
      check_pair(factor, other)
      check_pair(other, factor)
    }
  }
}

test "a small factor works, up to the largest that has its own way" (seed: u64) {
  var rng = random.new(seed)
  number = drawn(edit rng, 1200)
  for factor in [rng.between(0, 20), rng.between(0, 1 << 15), 1 << 15, (1 << 15) + 1] {
    check_product(number, Number.from_u64(u64(factor)))
  }
}

test "there's room for a small factor's product, however close to a word's end it comes" {
  factor = Number.from_u64(each(3, 7, 255, (1 << 15) - 1))
  for size in 480..580 { check_product(factor, repeating("10", size)) }
}

test "long factors work, whether or not they're alike in length" {
  var rng = random.new(1)
  size = each(1_020, 2_050, 5_000)
  for other_size in [23, 64, 500, size] {
    check_product(full_length(edit rng, size), full_length(edit rng, other_size))
    for pattern in patterns {
      check_product(repeating(pattern, size), repeating("10", other_size))
    }
  }
}

test "a product is right on both sides of the largest u64" {
  (below, above) = (Number.from_u64(4_294_967_295), Number.from_u64(4_294_967_297))
  expect "{below.mul(above)}" == "18446744073709551615"

  middle = Number.from_u64(4_294_967_296)
  expect "{middle.mul(middle)}" == "18446744073709551616"
}

test "Cassini's identity holds for long numbers" {
  square = Number.fibonacci(20_000).mul(Number.fibonacci(20_000))
  product = Number.fibonacci(19_999).mul(Number.fibonacci(20_001))
  expect product.checked_sub(square) == Number.from_u64(1)
}
