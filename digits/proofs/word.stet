// Why the tables give a word's value, and a u64's digits.
part of word

// What the lowest `count` bytes of a word are worth.
spec fn weight_of_bytes(digits: u64, count: Int, lowest: Int) -> Int {
  require 0 <= count <= 8

  low = strings.worth(digits % (1 << (8 * count)))
  if lowest == 1 { low.lowered } else { low.value }
}

proof fn byte_is_weighed(digits: u64, byte: Int, lowest: Int) {
  require 0 <= byte < 8, lowest is 1 | 2

  spec (entry, n) = (byte_values[u8.wrap(digits >> (8 * byte))], lowest + 8 * byte)
  claim weight_of_bytes(digits, byte + 1, lowest)
    == weight_of_bytes(digits, byte, lowest) + fibonacci[n - 1] * entry.0 + fibonacci[n] * entry.1
  claim digits >> (8 * byte) != 0 or digits % (1 << (8 * byte)) == digits

  prove every i in 0..256 {
    byte_values[i].1 == strings.worth(i).lowered
      and byte_values[i].0 + byte_values[i].1 == strings.value(i)
  }

  (next, low) = (u8.wrap(digits >> (8 * byte)), digits % (1 << (8 * byte)))
  prove digits % (1 << (8 * byte + 8)) == strings.joined(next, low, 8 * byte)
  if byte > 0 { strings.worth_of_joined(next, low, 8 * byte) }
}

// Digits from `place` up have been chosen for a number, and what's left of it fits below them.
spec fn is_chosen(number: Int, digits: Int, place: Int, left: Int) -> Bool {
  opaque

  require place >= 0

  one = strings.worth(1 << place)
  digits >= 0
    and strings.is_spaced(digits)
    and strings.value(strings.joined(digits, 0, place)) + left == number
    and 0 <= left < if digits % 2 == 1 { one.lowered } else { one.value }
}

proof fn places_are_worth(place: Int) {
  require 0 <= place < 92
  claim strings.worth(1 << place)
    == strings.Worth { value: fibonacci[place + 2], lowered: fibonacci[place + 1] }

  prove every i in 0..92 {
    strings.value(1 << i) == fibonacci[i + 2] and strings.worth(1 << i).lowered == fibonacci[i + 1]
  }
}

proof fn none_are_chosen(number: Int, place: Int) {
  require 0 <= place < 92, 0 <= number < fibonacci[place + 2]
  claim is_chosen(number, 0, place, number)

  places_are_worth(place)
}

proof fn rest_fits(number: Int, digits: Int, place: Int, left: Int) {
  require 0 <= place < 92, is_chosen(number, digits, place, left)
  claim 0 <= left < fibonacci[place + 2], digits >= 0
  claim place > 0 or strings.is_number(digits, number)

  places_are_worth(place)
}

// The digits that are chosen for what was left go below those that were chosen before.
proof fn more_are_chosen(
  number: Int,
  top: Int,
  left: Int,
  next: Int,
  count: Int,
  place: Int,
  rest: Int,
) {
  require count >= 1, place >= 0
  require is_chosen(number, top, place + count, left), is_chosen(left, next, place, rest)
  claim 0 <= next < 1 << count, is_chosen(number, strings.joined(top, next, count), place, rest)

  unfold is_chosen(number, top, place + count, left)
  unfold is_chosen(left, next, place, rest)
  (moved, room) = (strings.joined(next, 0, place), count - top % 2)
  strings.last_digit_of_joined(top, next, count)
  if place > 0 { strings.spacing_of_joined(next, 0, place) }
  strings.single_one(place + room)
  strings.order_is_kept(moved, 1 << (place + room))
  shift_of_sum(room, place)
  scaling_keeps_order(next, 1 << room, 1 << place)
  strings.parts_add_up(top, moved, place + count)
  multiply_both_sides(1 << (place + count), (1 << count) * (1 << place), top)
}

// Each of the highest ten digits is a one if it fits.
proof fn one_is_chosen(number: u64, high: u64, left: u64, place: Int) {
  require 82 <= place < 92, has_top_digits(number, high, left, place + 1)

  spec fits = left >= fibonacci[place + 2]
  spec rest = if fits { left - fibonacci[place + 2] } else { left }
  claim has_top_digits(number, high | (u64(fits) << (place - 64)), rest, place)

  (top, digit) = (high >> (place - 63), if fits { 1 } else { 0 })
  places_are_worth(place)
  strings.last_digit_of_joined(1, 0, place + 1)
  prove is_chosen(left, digit, place, rest)
  more_are_chosen(number, top, left, digit, 1, place, rest)
  prove (high | (u64(fits) << (place - 64))) >> (place - 64) == 2 * top + digit by bits
}

spec fn has_top_digits(number: u64, high: u64, left: Int, place: Int) -> Bool {
  require 64 <= place <= 92

  is_chosen(number, high >> (place - 64), place, left)
    and high & ((u64(1) << (place - 64)) - 1) == 0
}

spec fn lowered_of(n: Int) -> Int { ((n + 1) * inverse_phi) >> 32 }

// An entry is an earlier one with one more digit, and is worth what that makes it.
spec fn extends_an_entry(n: Int) -> Bool {
  require 0 < n < 6765

  (digits, last) = (short_digits[n], short_digits[n] % 2)
  above = lowered_of(n) - last
  0 <= above < n
    and digits / 2 == short_digits[above]
    and n == above + lowered_of(above) + last
    and digits % 4 != 0b11
    and digits < 1 << 18
    and lowered_of(n + 1) == lowered_of(n) + 1 - last
}

proof fn entries_extend() {
  claim every n in 1..6765 { extends_an_entry(n) }
}

proof fn short_digits_are_right(n: Int) {
  require 0 <= n < 6765
  decreases n

  spec digits = short_digits[n]
  claim digits < 1 << 18, strings.is_number(digits, n), is_chosen(n, digits, 0, 0)
  claim strings.worth(digits).lowered == lowered_of(n)
  claim lowered_of(n + 1) == lowered_of(n) + 1 - digits % 2

  if n > 0 {
    entries_extend()
    short_digits_are_right(lowered_of(n) - digits % 2)
  }
}

// What the digits of n are worth from this place up.
spec fn raised(n: Int, place: Int) -> Int {
  require 1 <= place <= 64

  fibonacci[place + 1] * n + fibonacci[place] * lowered_of(n)
}

spec fn guess_for(left: Int, place: Int) -> Int {
  require 1 <= place <= 64

  lucas = fibonacci[place - 1] + fibonacci[place + 1]
  (left + lucas / 3) / max(lucas, 1)
}

proof fn guess_is_close(left: Int, place: Int) {
  require place is 18 | 36 | 50 | 64, 0 <= left < fibonacci[place + 20]

  spec guess = guess_for(left, place)
  spec n = if raised(guess, place) > left { guess - 1 } else { guess }
  claim 0 <= n < 6765,
    raised(guess, place) <= fibonacci[place + 20],
    raised(n, place) <= left < raised(n + 1, place)
}

proof fn chunk_is_chosen(left: Int, place: Int, n: Int) {
  require place is 18 | 36 | 50 | 64, 0 <= n < 6765, raised(n, place) <= left < raised(n + 1, place)
  claim is_chosen(left, short_digits[n], place, left - raised(n, place))
  claim raised(n + 1, place) - raised(n, place)
    == fibonacci[place + 2] - fibonacci[place] * (short_digits[n] & 1)

  short_digits_are_right(n)
  places_are_worth(place)
  strings.worth_of_joined(short_digits[n], 0, place)
}

proof fn last_chunk_is_joined(number: Int, upper: u64, left: Int) {
  require is_chosen(number, upper, 18, left), upper < 1 << 18, 0 <= left < 6765

  spec digits = (upper << 18) | u64(short_digits[left])
  claim is_chosen(number, digits, 0, 0), strings.is_number(digits, number)

  short_digits_are_right(left)
  more_are_chosen(number, upper, left, short_digits[left], 18, 0, 0)
  prove digits == strings.joined(upper, short_digits[left], 18)
}

proof fn chunks_are_joined(
  number: Int,
  high: u64,
  upper: u64,
  middle: u64,
  last: u64,
  below_64: Int,
  below_50: Int,
  below_36: Int,
) {
  require is_chosen(number, high, 64, below_64), is_chosen(below_64, upper, 50, below_50)
  require is_chosen(below_50, middle, 36, below_36), is_chosen(below_36, last, 0, 0)

  spec low = (upper <<% 50) | (middle <<% 36) | last
  claim upper < 1 << 14, middle < 1 << 14, strings.is_number(strings.joined(high, low, 64), number)

  from_50 = strings.joined(high, upper, 14)
  from_36 = strings.joined(from_50, middle, 14)
  more_are_chosen(number, high, below_64, upper, 14, 50, below_50)
  more_are_chosen(number, from_50, below_50, middle, 14, 36, below_36)
  more_are_chosen(number, from_36, below_36, last, 36, 0, 0)
}
