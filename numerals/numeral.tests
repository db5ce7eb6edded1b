import big { Integer }
import random

fn digit_list(digits: [Row]) -> List<Int> {
  digits.flat_map(eight => eight.map(digit => digit.to_int() else panic("it's a whole number")))
}

// Adds up what each digit is worth, in ordinary integers.
fn value_of(digits: [Row], base: Base) -> Integer {
  radix = base.radix.to_int() else panic("it's a whole number")
  var total = Integer.from_int(0), worth = Integer.from_int(1), below = Integer.from_int(2)
  for i, digit in digit_list(digits) {
    total = total.add(worth.mul_int(digit))
    next = if base is :lucas and i > 0 {
      worth.mul_int(radix).sub(below)
    } else {
      worth.mul_int(radix)
    }

    if i > 0 { below = worth }
    worth = next
  }

  total
}

fn drawn(edit rng: random.Rng, size: Size, largest: Int) -> List<Row> {
  var digits = List.filled(size, row.zero)
  for edit eight in digits {
    for edit digit in eight { digit = F64(rng.between(-largest, largest)) }
  }

  digits
}

fn check_product(a: [Row], b: [Row], base: Base) {
  expect value_of(product(a, b, base), base) == value_of(a, base).mul(value_of(b, base))
}

test "carrying keeps the value, and leaves small digits" (seed: u64, base: Base) {
  var rng = random.new(seed)
  var digits = drawn(edit rng, rng.below(6), 1 << rng.between(0, 52))
  value = value_of(digits, base)
  carry(edit digits, base)
  expect value_of(digits, base) == value and digits.last() != row.zero
  expect digit_list(digits).all(digit => F64(digit.abs()) <= base.radix / 2.0 + 101.0)
}

test "a product is exact" (seed: u64, base: Base) {
  var rng = random.new(seed)
  check_product(drawn(edit rng, rng.below(20), 1000), drawn(edit rng, rng.below(20), 1000), base)
}

test "so is one that just fills a transform, at each size" {
  var rng = random.new(1)
  base = each(Base.all)
  for size in [12, 16, 32, 64, 128, 256, 512] {
    check_product(drawn(edit rng, size - 6, 1000), drawn(edit rng, 6, 1000), base)
    check_product(drawn(edit rng, size / 2, 1000), drawn(edit rng, size / 2, 1000), base)
  }
}

// Large digits stand in for a great length. Equal ones give the largest coefficients.
test "so is one on either side of the limit on a transform's error" {
  var rng = random.new(1)
  base = each(Base.all)
  for bits in 15..30 {
    same = List.filled(24, [F64((1 << bits) - 1); 8])
    check_product(same, same, base)
    check_product(drawn(edit rng, 30, 1 << bits), same, base)
  }
}
