// What a string of Fibonacci digits is worth, for use in proofs.
//
// A string of any length is taken as the Int that has those digits in binary. So `2 * n + 1`
// appends a one to n, and `n / 2` drops its last digit. Nothing in this folder is compiled.
import ../digits/word { fibonacci }

// What some digits are worth at the end of a number, and what they'd be worth one place lower.
// Those two fix their worth in any place, so most facts about values are linear in them.
pub spec data Worth { value: Int, lowered: Int }

pub spec fn Worth.plus(self, other: Worth) -> Worth {
  Worth { value: @value + other.value, lowered: @lowered + other.lowered }
}

// What the same digits are worth this many places higher.
pub spec fn Worth.up(self, places: Int) -> Worth {
  require 1 <= places <= 64

  Worth {
    value: fibonacci[places + 1] * @value + fibonacci[places] * @lowered,
    lowered: fibonacci[places] * @value + fibonacci[places - 1] * @lowered,
  }
}

pub spec fn worth(n: Int) -> Worth {
  claim 0 <= result.lowered <= result.value <= 2 * result.lowered
  claim (result.lowered > 0) == (n > 0)

  if n <= 0 { return Worth { value: 0, lowered: 0 } }
  above = worth(n / 2)
  Worth { value: above.value + above.lowered + n % 2, lowered: above.value + n % 2 }
}

pub spec fn value(n: Int) -> Int { worth(n).value }

// Whether no two ones are neighbors.
pub spec fn is_spaced(n: Int) -> Bool { n <= 0 or (n % 4 != 3 and is_spaced(n / 2)) }

// The string that has `places` more digits, which are those of `low`.
pub spec fn joined(high: Int, low: Int, places: Int) -> Int {
  require places >= 0

  high * (1 << places) + low
}

pub proof fn worth_of_joined(high: Int, low: Int, places: Int) {
  require high >= 0, 1 <= places <= 64, 0 <= low < 1 << places
  decreases places
  claim worth(joined(high, low, places)) == worth(high).up(places).plus(worth(low))

  if places > 1 {
    worth_of_joined(high, low / 2, places - 1)
    one_place_higher(worth(high), places - 1)
  }
}

pub proof fn last_digit_of_joined(high: Int, low: Int, places: Int) {
  require high >= 0, places >= 1, low >= 0
  claim joined(high, low, places) >= 0
  claim joined(high, low, places) / 2 == joined(high, low / 2, places - 1)
  claim joined(high, low, places) % 2 == low % 2
  claim 1 << places == 2 * (1 << (places - 1))
}

// The same, for a string whose low digits are those of a word, from one of its bits up.
pub proof fn next_bit(high: Int, word: u64, bit: Int) {
  require high >= 0, 0 <= bit < 64

  spec digits = joined(high, Int(word) >> bit, 64 - bit)
  claim digits >= 0, digits / 2 == joined(high, Int(word) >> (bit + 1), 63 - bit)
  claim digits % 2 == (word >> bit) & 1

  prove (Int(word) >> bit) / 2 == Int(word) >> (bit + 1)
}

proof fn one_place_higher(digits: Worth, places: Int) {
  require 1 <= places < 64
  claim digits.up(places + 1).value == digits.up(places).value + digits.up(places).lowered
  claim digits.up(places + 1).lowered == digits.up(places).value

  prove every i in 2..94 { fibonacci[i] == fibonacci[i - 1] + fibonacci[i - 2] }
}

pub proof fn spacing_of_joined(high: Int, low: Int, places: Int) {
  require high >= 0, places >= 1, 0 <= low < 1 << places
  decreases places
  claim is_spaced(joined(high, low, places))
    == (is_spaced(high) and is_spaced(low) and (high % 2 == 0 or low < 1 << (places - 1)))

  if places > 1 { spacing_of_joined(high, low / 2, places - 1) }
}

pub proof fn spacing_of_word(word: u64) {
  decreases word
  claim is_spaced(word) == (word & (word >> 1) == 0)

  if word > 0 { spacing_of_word(word >> 1) }
}

// Strings with no neighboring ones are in the same order as their values, so no two have one value.
pub proof fn order_is_kept(a: Int, b: Int) {
  require a >= 0, b >= 0, is_spaced(a), is_spaced(b)
  claim (value(a) < value(b)) == (a < b), (value(a) == value(b)) == (a == b)

  if a < b { smaller_is_worth_less(a, b) }
  if b < a { smaller_is_worth_less(b, a) }
}

proof fn smaller_is_worth_less(a: Int, b: Int) {
  require 0 <= a < b, is_spaced(a), is_spaced(b)
  decreases b
  claim value(a) < value(b), worth(a).lowered + 1 - a % 2 <= worth(b).lowered

  if a / 2 < b / 2 { smaller_is_worth_less(a / 2, b / 2) }
}

// The string is the Zeckendorf form of this number.
pub spec fn is_number(n: Int, total: Int) -> Bool { is_spaced(n) and value(n) == total }

pub proof fn spacing_of_part(word: u64, bits: Int) {
  require is_spaced(word), 0 <= bits < 64

  spec (top, byte) = (word >> bits, u64(u8.wrap(word >> bits)))
  claim is_spaced(top), is_spaced(byte)

  spacing_of_word(word)
  spacing_of_word(top)
  spacing_of_word(byte)
}

// F(0) is 0, and F(1) is 1.
pub spec fn nth_fibonacci(index: Int) -> Int {
  claim result >= 0, (result > 0) == (index > 0)

  if index <= 1 { max(index, 0) } else { nth_fibonacci(index - 1) + nth_fibonacci(index - 2) }
}

pub proof fn single_one(place: Int) {
  require place >= 0
  decreases place
  claim is_number(1 << place, nth_fibonacci(place + 2))
  claim worth(1 << place).lowered == nth_fibonacci(place + 1)

  if place > 0 { single_one(place - 1) }
}

// This says less than worth_of_joined, but for any number of places.
pub proof fn parts_add_up(high: Int, low: Int, places: Int) {
  require high >= 0, places >= 0, 0 <= low < 1 << places
  decreases places
  claim worth(joined(high, low, places)) == worth(joined(high, 0, places)).plus(worth(low))

  if places > 0 { parts_add_up(high, low / 2, places - 1) }
}

// A string and its opposite add up to a row of ones, which is worth F(places + 3) - 2.
pub proof fn worth_of_flipped(n: Int, places: Int) {
  require places >= 0, 0 <= n < 1 << places
  decreases places

  spec both = worth(n).plus(worth((1 << places) - 1 - n))
  claim both.value == value(2 * (1 << places)) - 2, both.lowered == value(1 << places) - 1

  if places > 0 { worth_of_flipped(n / 2, places - 1) }
}

pub proof fn byte_is_appended(word: u64, bits: Int) {
  require 0 <= bits <= 56
  claim word >> bits == 256 * (Int(word) >> (bits + 8)) + u8.wrap(word >> bits)
  claim bits == 56 or Int(word) >> (bits + 8) == word >> (bits + 8)
}
