// Why a pass down and a pass up make a sum, whatever the width of their steps.
import ./strings { Worth, is_spaced, joined, value, worth }

// How some digits end. A carry into either kind that's under a 11 would run up into that 11, which
// is a clash. So digits with no clash have a 00 between any two 11s.
pub spec type Ending = zero | one | under_11 | zero_under_11 | clash

spec fn followed(before: Ending, is_one: Bool) -> Ending {
  match before {
    :zero => if is_one { :one } else { :zero }
    :one | :zero_under_11 => if is_one { :under_11 } else { :zero }
    :under_11 => if is_one { :clash } else { :zero_under_11 }
    :clash => :clash
  }
}

pub spec fn ending(n: Int) -> Ending {
  claim if result is :zero | :zero_under_11 { n <= 0 or n % 2 == 0 }
  claim if result is :one { n % 4 == 1 }
  claim if result is :under_11 { n % 2 == 1 }

  if n <= 0 { :zero } else { followed(ending(n / 2), n % 2 == 1) }
}

// The ending after the last `count` of these digits have been appended.
pub spec fn ending_after(before: Ending, digits: Int, count: Int) -> Ending {
  decreases count

  if count <= 0 { return before }
  followed(ending_after(before, digits / 2, count - 1), digits % 2 == 1)
}

proof fn ending_of_joined(high: Int, low: Int, places: Int) {
  require high >= 0, places >= 0, 0 <= low < 1 << places
  decreases places
  claim ending(joined(high, low, places)) == ending_after(ending(high), low, places)

  if places > 0 { ending_of_joined(high, low / 2, places - 1) }
}

pub proof fn clash_stays(high: Int, low: Int, places: Int) {
  require high >= 0, places >= 0, 0 <= low < 1 << places
  decreases places
  claim if ending(high) is :clash { ending(joined(high, low, places)) is :clash }

  if places > 0 { clash_stays(high, low / 2, places - 1) }
}

pub proof fn ending_of_spaced(n: Int) {
  require n >= 0, is_spaced(n)
  decreases n
  claim ending(n) == if n % 2 == 1 { Ending.one } else { Ending.zero }

  if n > 0 { ending_of_spaced(n / 2) }
}

// What the pass up makes of a string, given whether a carry comes into its last place.
pub spec fn settled(n: Int, has_carry: Bool) -> Int {
  decreases n
  claim result >= 0

  if n <= 0 {
    return if has_carry { 1 } else { 0 }
  }

  2 * settled(n / 2, carries_on(n % 4, has_carry)) + settled_digit(n % 4, has_carry)
}

// Each of these is given a digit and the one above it.
spec fn carries_on(two_digits: Int, has_carry: Bool) -> Bool {
  two_digits == 0b11 or (two_digits != 0 and has_carry)
}

spec fn settled_digit(two_digits: Int, has_carry: Bool) -> Int {
  is_one = if has_carry { two_digits is 0b00 | 0b11 } else { two_digits == 0b01 }
  if is_one { 1 } else { 0 }
}

// A carry that comes to a one is the digit below it, and one that comes to a zero fills that place.
pub proof fn settling_keeps_value(n: Int, has_carry: Bool) {
  require n >= 0, ending(n) is not :clash, not has_carry or ending(n) is :zero | :one
  decreases n

  spec carried = if has_carry { Worth { value: 1, lowered: 1 - n % 2 } } else { worth(0) }
  claim worth(settled(n, has_carry)) == worth(n).plus(carried)
  claim is_spaced(settled(n, has_carry))
  claim settled(n, has_carry) % 2 == settled_digit(n % 4, has_carry)

  if n > 0 { settling_keeps_value(n / 2, carries_on(n % 4, has_carry)) }
}

// The pass up, for one word: the binary sum in which its carries travel, and the digits it leaves.
pub spec fn carried(word: u64, above: u64, carry: u64) -> Int {
  (word | below_a_one(word, above)) + (word & below_a_one(word, above)) + carry
}

pub spec fn settled_word(word: u64, above: u64, carry: u64) -> u64 {
  filled = word | below_a_one(word, above)
  (filled +% (word & below_a_one(word, above)) +% carry) & (word | ~filled)
}

pub spec fn carry_out(word: u64, above: u64, carry: u64) -> u64 {
  if carried(word, above, carry) >= 1 << 64 { 1 } else { 0 }
}

pub spec fn below_a_one(word: u64, above: u64) -> u64 { (word >> 1) | (above <<% 63) }

pub proof fn word_is_settled(high: Int, word: u64, above: u64, carry: u64) {
  require high >= 0, high % 2 == above % 2, carry <= 1
  claim settled((high << 64) + word, carry == 1)
    == (settled(high, carry_out(word, above, carry) == 1) << 64) + settled_word(word, above, carry)

  bits_are_settled(high, word, above, carry, 0)
}

spec fn has_carry_at(word: u64, above: u64, carry: u64, bit: Int) -> Bool {
  require 0 <= bit <= 64

  if bit == 64 { return carry_out(word, above, carry) == 1 }
  other = below_a_one(word, above)
  (((word +% other +% carry) ^ word ^ other) >> bit) & 1 == 1
}

proof fn bits_are_settled(high: Int, word: u64, above: u64, carry: u64, bit: Int) {
  require high >= 0, high % 2 == above % 2, carry <= 1, 0 <= bit <= 64
  decreases 64 - bit

  spec settled_high = settled(high, carry_out(word, above, carry) == 1)
  spec out = settled_word(word, above, carry)
  claim settled(joined(high, Int(word) >> bit, 64 - bit), has_carry_at(word, above, carry, bit))
    == joined(settled_high, Int(out) >> bit, 64 - bit)

  if bit < 64 {
    bits_are_settled(high, word, above, carry, bit + 1)
    bit_is_settled(word, above, carry, bit)
    strings.next_bit(high, word, bit)
    strings.next_bit(settled_high, out, bit)
    if bit < 63 { strings.next_bit(high, word, bit + 1) }
    prove joined(high, Int(word) >> bit, 64 - bit) % 4 == two_digits_at(word, above, bit)
  }
}

spec fn two_digits_at(word: u64, above: u64, bit: Int) -> Int {
  require 0 <= bit < 64

  ((word >> bit) & 1) + 2 * if bit == 63 { above & 1 } else { (word >> (bit + 1)) & 1 }
}

proof fn bit_is_settled(word: u64, above: u64, carry: u64, bit: Int) {
  require carry <= 1, 0 <= bit < 64

  spec (digits, has_carry) =
    (two_digits_at(word, above, bit), has_carry_at(word, above, carry, bit))
  claim has_carry_at(word, above, carry, bit + 1) == carries_on(digits, has_carry) by bits
  claim (settled_word(word, above, carry) >> bit) & 1 == settled_digit(digits, has_carry) by bits
}

// The pass down holds back six digits. They're four below the finished ones, and two beyond the
// last place that has been added.
pub spec fn is_held(digits: Int) -> Bool {
  digits is 0b000000 | 0b000001 | 0b000010 | 0b000100 | 0b001000 | 0b001001 | 0b010000 | 0b010001
    | 0b010010 | 0b010100 | 0b100000 | 0b100001 | 0b100010 | 0b100100 | 0b101000 | 0b101001
}

spec fn held_worth(digits: Int) -> Worth {
  raised = worth(digits)
  Worth { value: raised.value - raised.lowered, lowered: 2 * raised.lowered - raised.value }
}

// Whether these held digits are so small that nothing still to be added can lead to a clash.
pub spec fn fits(before: Ending, held: Int) -> Bool {
  match before {
    :zero => true
    :one | :zero_under_11 => held < 0b100000
    :under_11 => held < 0b001000
    :clash => false
  }
}

// The pass down has added the strings a and b, and has these digits to show for it.
pub spec fn is_partial_sum(a: Int, b: Int, finished: Int, held: Int) -> Bool {
  opaque
  a >= 0
    and b >= 0
    and finished >= 0
    and is_held(held)
    and fits(ending(finished), held)
    and worth(a).plus(worth(b)) == worth(finished).up(4).plus(held_worth(held))
}

// All that has to be true of one entry in a table. It finishes `count` digits, with a carry up
// above them, and leaves `next` held.
pub spec fn is_step(held: Int, added: Worth, digits: Int, count: Int, next: Int) -> Bool {
  require count is 2 | 8

  is_held(next)
    and 0 <= digits < 2 << count
    and held_worth(held).up(count).plus(added) == worth(digits).up(4).plus(held_worth(next))
    and cannot_clash(held, digits, count, next)
}

// A carry up may only come where the finished digits end in a free zero.
spec fn cannot_clash(held: Int, digits: Int, count: Int, next: Int) -> Bool {
  require 0 <= count <= 8

  if digits >= 1 << count {
    low = digits - (1 << count)
    return not fits(:one, held)
      and fits(ending_after(:one, low, count), next)
      and fits(ending_after(:under_11, low, count), next)
  }

  fits(ending_after(:zero, digits, count), next)
    and (not fits(:one, held) or fits(ending_after(:one, digits, count), next))
    and (not fits(:one, held) or fits(ending_after(:zero_under_11, digits, count), next))
    and (not fits(:under_11, held) or fits(ending_after(:under_11, digits, count), next))
}

proof fn digits_are_appended(finished: Int, held: Int, digits: Int, count: Int, next: Int) {
  require finished >= 0, count is 2 | 4 | 8, 0 <= digits < 2 << count
  require fits(ending(finished), held), cannot_clash(held, digits, count, next)
  claim fits(ending(joined(finished, digits, count)), next)
  claim worth(joined(finished, digits, count)) == worth(finished).up(count).plus(worth(digits))
  claim digits < 1 << count or finished % 2 == 0

  if digits < 1 << count {
    ending_of_joined(finished, digits, count)
    strings.worth_of_joined(finished, digits, count)
  } else {
    low = digits - (1 << count)
    prove finished % 2 == 0 and ending(finished + 1) is :one | :under_11
    strings.worth_of_joined(finished + 1, low, count)
    strings.worth_of_joined(1, low, count)
  }
}

// Two more strings of `count` digits are added. A carry up finds a free place, so an OR can make
// it.
pub proof fn step_is_right(
  a: Int,
  b: Int,
  finished: Int,
  held: Int,
  x: Int,
  y: Int,
  digits: Int,
  count: Int,
  next: Int,
) {
  require count is 2 | 8, 0 <= x < 1 << count, 0 <= y < 1 << count
  require is_partial_sum(a, b, finished, held)
  require is_step(held, worth(x).plus(worth(y)), digits, count, next)
  claim is_partial_sum(
    joined(a, x, count),
    joined(b, y, count),
    joined(finished, digits, count),
    next,
  )
  claim digits < 1 << count or finished % 2 == 0

  digits_are_appended(finished, held, digits, count, next)
  strings.worth_of_joined(a, x, count)
  strings.worth_of_joined(b, y, count)
}

// The same for the last four digits, which take in the held ones and `extra`, and leave none held.
pub spec fn is_last_step(held: Int, extra: Int, digits: Int) -> Bool {
  0 <= digits < 32
    and value(digits) == held_worth(held).value + extra
    and cannot_clash(held, digits, 4, 0)
}

// What's left for the pass up: digits that have this value, and no clash.
pub spec fn is_ready(digits: Int, total: Int) -> Bool {
  digits >= 0 and value(digits) == total and ending(digits) is not :clash
}

pub proof fn last_step_is_right(a: Int, b: Int, finished: Int, held: Int, extra: Int, digits: Int) {
  require is_partial_sum(a, b, finished, held), is_last_step(held, extra, digits)
  claim is_ready(16 * finished + digits, value(a) + value(b) + extra)
  claim digits < 16 or finished % 2 == 0

  digits_are_appended(finished, held, digits, 4, 0)
}

// A pass may start partway down, below digits to which nothing is added.
pub proof fn start_is_right(a: Int) {
  require a >= 0, is_spaced(a)
  claim is_partial_sum(a, 0, a / 16, 4 * (a % 16)), a % 16 <= 0b1010

  strings.spacing_of_joined(a / 16, a % 16, 4)
  strings.worth_of_joined(a / 16, a % 16, 4)
  ending_of_spaced(a / 16)
}

// Digits with no neighboring ones can go on top of a string without making a clash.
pub proof fn spaced_top_is_harmless(high: Int, low: Int, places: Int) {
  require high >= 0, is_spaced(high), places >= 1, 0 <= low < 1 << places
  require high % 2 == 0 or low < 1 << (places - 1)
  decreases places
  claim ending(joined(high, low, places)) == ending(low)

  if places > 1 {
    spaced_top_is_harmless(high, low / 2, places - 1)
  } else {
    ending_of_spaced(high)
  }
}

// The pass up makes a number of what the pass down left.
pub proof fn is_settled(digits: Int, total: Int) {
  require is_ready(digits, total)
  claim strings.is_number(settled(digits, false), total), digits % 8 != 0b111

  settling_keeps_value(digits, false)
}

// Four digits, with a carry above them, go into the free places at the end of a word.
pub proof fn spill_is_added(word: u64, spill: u64) {
  require word % 16 == 0, spill < 32, spill < 16 or word % 32 == 0
  claim word | spill == word + spill by bits
}
