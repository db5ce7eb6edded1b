// Multiples of the golden ratio, phi, and how a string's last digits say which way they round.
//
// A proof has no real numbers, so a + b phi is written as the pair (a, b).
import ./strings { is_spaced, value, worth }

// Whether a + b phi > 0. Multiplying by phi gives b + (a + b) phi, and soon both have one sign.
pub spec fn is_positive(a: Int, b: Int) -> Bool {
  decreases disagreement(a, b)

  if disagreement(a, b) == 0 { a + b > 0 } else { is_positive(b, a + b) }
}

spec fn disagreement(a: Int, b: Int) -> Int {
  if a < 0 < b { b - a } else if b < 0 < a { a - b } else { 0 }
}

pub proof fn phi_keeps_sign(a: Int, b: Int) { claim is_positive(a, b) == is_positive(b, a + b) }

// Phi is irrational.
pub proof fn has_a_sign(a: Int, b: Int) {
  decreases disagreement(a, b)
  claim is_positive(-a, -b) == not (is_positive(a, b) or (a == 0 and b == 0))

  if disagreement(a, b) > 0 { has_a_sign(b, a + b) }
}

pub proof fn sum_is_positive(a: Int, b: Int, c: Int, d: Int) {
  decreases disagreement(a, b) + disagreement(c, d)
  claim if is_positive(a, b) and is_positive(c, d) { is_positive(a + c, b + d) }

  if disagreement(a, b) + disagreement(c, d) > 0 { sum_is_positive(b, a + b, d, c + d) }
}

// Whether m <= n phi < m + 1.
pub spec fn is_floor(n: Int, m: Int) -> Bool { not is_positive(m, -n) and is_positive(m + 1, -n) }

// A ratio m / n is above phi just if m^2 > mn + n^2.
pub proof fn sign_by_squares(m: Int, n: Int) {
  require m >= 0, n >= 0
  decreases m + n
  claim is_positive(m, -n) == (m * m > m * n + n * n)
  claim is_positive(-m, n) == (m * m < m * n + n * n)

  // Multiplying by phi turns m - n phi into -(n - (m - n) phi), and m^2 - mn - n^2 changes sign
  // too.
  phi_keeps_sign(m, -n)
  if 0 < n <= m { sign_by_squares(n, m - n) }
}

// Whether the lowest one has an even number of zeros below it. That's false for zero.
pub spec fn ends_evenly(n: Int) -> Bool { n > 0 and (n % 2 == 1 or not ends_evenly(n / 2)) }

// Call value - lowered phi a string's error. It's between -1 and phi - 1, it's below phi - 2 just
// if the last digit is a one, and it's negative just if the string ends evenly.
pub proof fn error_is_small(n: Int) {
  require n >= 0, is_spaced(n)
  decreases n

  spec digits = worth(n)
  claim is_positive(digits.value + 1, -digits.lowered)
  claim is_positive(-digits.value - 1, digits.lowered + 1)
  claim is_positive(digits.value + 2, -digits.lowered - 1) == (n % 2 == 0)
  claim is_positive(-digits.value, digits.lowered) == ends_evenly(n)

  if n > 0 {
    error_is_small(n / 2)
    above = worth(n / 2)

    // Appending a digit d turns an error e into -(e + d) / phi, so each bound is multiplied by phi.
    phi_keeps_sign(digits.value + 1, -digits.lowered)
    sum_is_positive(above.value + 1, -above.lowered, 1, 0)
    sum_is_positive(-above.value - 1, above.lowered + 1, 1, 0)
    has_a_sign(above.value + 2, -above.lowered - 1)
    has_a_sign(above.value, -above.lowered)
  }
}

// Moving the digits up multiplies by phi, and rounds up just if they end evenly.
pub proof fn shift_multiplies_by_phi(n: Int) {
  require n >= 0, is_spaced(n)
  claim is_floor(value(n), value(2 * n) - if ends_evenly(n) { 1 } else { 0 })

  error_is_small(2 * n)
  has_a_sign(value(2 * n) - 1, -value(n))
  sum_is_positive(-value(2 * n) - 1, value(n) + 1, 2, -1)
}

// The string for one less. Its lowest one is replaced by every second digit below that.
pub spec fn previous(n: Int) -> Int {
  require n > 0
  claim 0 <= result < n

  if n % 2 == 1 {
    n - 1
  } else {
    2 * previous(n / 2) + if ends_evenly(n / 2) { 1 } else { 0 }
  }
}

pub proof fn previous_is_one_less(n: Int) {
  require n > 0, is_spaced(n)
  decreases n
  claim is_spaced(previous(n)), value(previous(n)) == value(n) - 1
  claim worth(previous(n)).lowered == worth(n).lowered - if ends_evenly(n) { 1 } else { 0 }
  claim (previous(n) % 2 == 0) == ends_evenly(n)

  if n % 2 == 0 { previous_is_one_less(n / 2) }
}

// The string for a number times phi^power, rounded down, where the power is -1, 1 or 2.
pub spec fn multiple(n: Int, power: Int) -> Int {
  moved = if power < 0 { n / 2 } else if power == 1 { 2 * n } else { 4 * n }
  if ends_evenly(n) and moved > 0 and (power > 0 or n % 2 == 0) { previous(moved) } else { moved }
}

// Since phi^2 = phi + 1 and 1 / phi = phi - 1, each multiple is this much more than that by phi.
pub spec fn excess(n: Int, power: Int) -> Int {
  if power < 0 { -n } else if power == 2 { n } else { 0 }
}

pub proof fn multiple_is_exact(n: Int, power: Int) {
  require n >= 0, is_spaced(n), power is -1 | 1 | 2

  spec times_phi = value(multiple(n, power)) - excess(value(n), power)
  claim is_spaced(multiple(n, power)), is_floor(value(n), times_phi), times_phi >= 0

  shift_multiplies_by_phi(n)

  // Rounding down takes one from the digits that have been moved.
  if n > 0 {
    previous_is_one_less(2 * n)
    previous_is_one_less(4 * n)
  }
}

// A string's ending is that of its low digits, unless they're all zeros.
pub proof fn ending_of_joined(high: Int, low: Int, places: Int) {
  require high >= 0, places >= 0, 0 < low < 1 << places
  decreases places
  claim strings.joined(high, low, places) > 0
  claim ends_evenly(strings.joined(high, low, places)) == ends_evenly(low)
  claim previous(strings.joined(high, low, places)) == strings.joined(high, previous(low), places)

  if low % 2 == 0 { ending_of_joined(high, low / 2, places - 1) }
}

// Every second digit of a word, starting with the highest if the string above it ends evenly.
pub spec fn filler(is_even: Bool) -> u64 {
  if is_even { 0xaaaa_aaaa_aaaa_aaaa } else { 0x5555_5555_5555_5555 }
}

pub proof fn ending_of_zeros(high: Int, places: Int) {
  require high > 0, 0 <= places <= 64
  decreases places

  spec (n, low) = (strings.joined(high, 0, places), Int(filler(ends_evenly(high))) >> (64 - places))
  claim n > 0, ends_evenly(n) == (ends_evenly(high) == (places % 2 == 0))
  claim previous(n) == strings.joined(previous(high), low, places)

  if places > 0 {
    ending_of_zeros(high, places - 1)
    filler_alternates(ends_evenly(high), 64 - places)
  }
}

proof fn filler_alternates(is_even: Bool, place: Int) {
  require 0 <= place < 64
  claim (Int(filler(is_even)) >> place) / 2 == Int(filler(is_even)) >> (place + 1)
  claim ((Int(filler(is_even)) >> place) % 2 == 1) == (is_even == (place % 2 == 1))
}

pub proof fn ending_of_word(word: u64) {
  require word > 0
  decreases word

  spec lowest_one = word & (0 -% word)
  claim lowest_one == u64(1) << word.trailing_zeros()
  claim ends_evenly(word) == (word.trailing_zeros() % 2 == 0)
  claim previous(word) == (word ^ lowest_one) | (filler(ends_evenly(word)) & (lowest_one - 1))

  if word % 2 == 0 {
    ending_of_word(word >> 1)
    prove word.trailing_zeros() == (word >> 1).trailing_zeros() + 1 by bits
  }
}
