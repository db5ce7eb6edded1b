// Checks products and conversions of numbers that are too long for the tests' model, by their
// remainders modulo a prime. The scripts in test/ and slow/ call these.
import big { Nat }
import zeckendorf { Number }
import ../numerals/lucas
import ./checks { check, prime, remainder }

pub fn check_product(a: Number, b: Number) {
  check(remainder(a.mul(b)) == remainder(a) * remainder(b) % prime, "mul")
}

// A number whose Lucas digits are all as large as carrying leaves them, and have these signs in
// turn.
fn hardest(even: F64, odd: F64, size: Size) -> Number {
  (a, b) = (1_103.0 * even, 1_103.0 * odd)
  Number.from_words(lucas.to_words(List.filled(size / 128, [a, b, a, b, a, b, a, b])))
    else panic("not a number")
}

fn check_binary(limb: u64, size: Size) {
  value = Nat.from_limbs(List.filled(size, limb))
  var expected = 0
  for _ in 0..size { expected = Int(((i128(expected) << 64) + limb) % prime) }
  number = Number.from_big(value)
  check(remainder(number) == expected, "from_big")
  check(number.to_big() == value, "to_big")
}

fn check_decimal(pattern: Str, size: Size) {
  text = pattern.repeat(size / pattern.size)
  var expected = 0
  for digit in text.bytes { expected = (10 * expected + Int(digit - '0')) % prime }
  number = Number.parse_decimal(text) else panic("not a number")
  check(remainder(number) == expected, "parse_decimal")
  check("{number}" == text, "text")
}

// These digits give a transform its largest rounding errors.
pub fn check_hardest_products(size: Size) {
  (steady, alternating) = (hardest(1.0, 1.0, size), hardest(-1.0, 1.0, size))
  check_product(steady, steady)
  check_product(alternating, steady)
}

// A binary or decimal digit is largest, once it's carried, if it was half of the radix.
pub fn check_hardest_conversions(limbs: Size) {
  for limb in [0x7fff_7fff_7fff_7fff, 0x7fff_8001_7fff_8001, u64.max_value()] {
    check_binary(limb, limbs)
  }

  for pattern in ["4999", "49995001", "9"] { check_decimal(pattern, 20 * limbs) }
}
