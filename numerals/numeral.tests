import big { Integer }
import random

fn digit_list(digits: [Row]) -> List<Int> {
  digits.flat_map(eight => eight.map(digit => digit.to_int() else panic("it's a whole number")))
}

// Adds up what each digit is worth, in ordinary integers.
fn value_of(digits: [Row], base: Base) -> Integer {
  radix = base.radix.to_int() else panic("it's a whole number")
  var total = Integer.from_int(0), worth = Integer.from_int(1), below = Integer.from_int(2)
  for i, digit in digit_list(digits) {
    total = total.add(worth.mul_int(digit))
    next = if base is :lucas and i > 0 {
      worth.mul_int(radix).sub(below)
    } else {
      worth.mul_int(radix)
    }

    if i > 0 { below = worth }
    worth = next
  }

  total
}

fn drawn(edit rng: random.Rng, size: Size, largest: Int) -> List<Row> {
  var digits = List.filled(size, row.zero)
  for edit eight in digits {
    for edit digit in eight { digit = F64(rng.between(-largest, largest)) }
  }

  digits
}

fn check_product(a: [Row], b: [Row], base: Base) {
  expect value_of(product(a, b, base), base) == value_of(a, base).mul(value_of(b, base))
}

test "carrying keeps the value, and leaves small digits" (seed: u64, base: Base) {
  var rng = random.new(seed)
  var digits = drawn(edit rng, rng.below(6), 1 << rng.between(0, 52))
  value = value_of(digits, base)
  carry(edit digits, base)
  expect value_of(digits, base) == value and digits.last() != row.zero
  expect digit_list(digits).all(digit => F64(digit.abs()) <= base.radix / 2.0 + 101.0)
}

test "a product is exact" (seed: u64, base: Base) {
  var rng = random.new(seed)
  check_product(drawn(edit rng, rng.below(20), 1000), drawn(edit rng, rng.below(20), 1000), base)
}

test "a product that just fills a transform is exact, at each size" {
  var rng = random.new(1)
  base = each(Base.all)
  for size in [12, 16, 32, 64, 128, 256, 512] {
    check_product(drawn(edit rng, size - 6, 1000), drawn(edit rng, 6, 1000), base)
    check_product(drawn(edit rng, size / 2, 1000), drawn(edit rng, size / 2, 1000), base)
  }
}

// Large digits stand in for a great length. Equal ones give the largest coefficients.
test "a product is exact on either side of the limit on a transform's error" {
  var rng = random.new(1)
  base = each(Base.all)
  for bits in 15..30 {
    same = List.filled(24, [F64((1 << bits) - 1); 8])
    check_product(same, same, base)
    check_product(drawn(edit rng, 30, 1 << bits), same, base)
  }
}

// Each of these puts all of its weight on one of a transform's values, or on very few.
const hard_signs: List<[F64; 4]> = [
  [1.0, 1.0, 1.0, 1.0],
  [1.0, -1.0, 1.0, -1.0],
  [1.0, 1.0, -1.0, -1.0],
]

fn repeating(signs: [F64; 4], size: Size, digit: Int) -> List<Row> {
  var eight = row.zero
  for k in 0..8 { eight[k] = signs[k % 4] * F64(digit) }
  List.filled(size, eight)
}

// Returns the largest digit that two numerals of this size can be full of, without being split.
fn largest_unsplit(size: Size, base: Base) -> Int {
  var digit = 0
  for bit in reverse 0..30 {
    length = F64(digit + (1 << bit)) * F64(8 * size).sqrt()
    if is_exact(length, length, 2 * size, base) { digit += 1 << bit }
  }

  digit
}

test "at the limit, a transform's error is still far below what's allowed" {
  var rng = random.new(1)
  base = each(Base.all)
  for size in [4, 16, 100, 1_024] {
    digit = largest_unsplit(size, base)
    var numerals = hard_signs.map(signs => repeating(signs, size, digit))
    numerals.push(drawn(edit rng, size, digit))
    for a in numerals {
      for b in numerals {
        expect transformed_product(a, b, base).error < max_error / 8.0
      }
    }
  }
}

// This stands in for a slip in is_exact, by going on far past the limit.
test "beyond the limit, a transform that rounds wrongly shows it by its error" {
  var rng = random.new(1), wrong = 0
  base = each(Base.all)
  for bits in 18..27 {
    for signs in hard_signs {
      a = repeating(signs, 24, (1 << bits) - 1)
      for b in [a, drawn(edit rng, 24, 1 << bits)] {
        estimate = transformed_product(a, b, base)
        if value_of(estimate.digits, base) != value_of(a, base).mul(value_of(b, base)) {
          expect estimate.error >= max_error
          wrong += 1
        }
      }
    }
  }

  expect wrong > 0
}
