// The route through a sum for short numbers, which works in registers and makes no list.
// carry.stet describes the two passes.
import ../proofs/passes
import ../proofs/strings
import ../proofs/totals { can_subtract, complement_subtracts }
import ./ascent { carry_through }
import ./window { Pending }

part proofs/short

must only panic explicitly

// A number is *short* if it isn't zero and its digits are below this, so it has at most 54.
pub const limit: u64 = 1 << 54

// This route adds up to seven bytes, which leaves a word room for the carries. That's enough for a
// short number that has been moved up two places, as those in a winning move are.
pub const operand_limit: u64 = limit << 2

// Like carry.sum, for a first number of two words and a second of one.
pub inline fn sum(high: u64, low: u64, second: u64) -> (u64, u64) {
  spec first = strings.joined(high, low, 64)
  require high < operand_limit, second < operand_limit
  proved require strings.is_spaced(first)
  claim strings.is_number(
    strings.joined(result.0, result.1, 64),
    strings.value(first) + strings.value(second),
  )
  claim window.step.calls.size <= 7, carry_through.calls.size <= 2
  claim never panics

  proof strings.spacing_of_joined(high, low, 64)
  finished = if second < 1 << 40 {
    add_bytes(low, second, 5, 0)
  } else {
    add_bytes(low, second, 7, 0)
  }

  proof sum_is_right(high, low, finished, strings.value(second))
  (new_low, carry) = carry_through(finished, high, 0)
  (carry_through(high, 0, carry).0, new_low)
}

// Like carry.difference, for numbers of one word.
pub inline fn difference(larger: u64, smaller: u64, bonus: Int = 0) -> u64 {
  require larger < operand_limit, smaller < operand_limit, 0 <= bonus <= 1
  proved require can_subtract(larger, smaller, bonus)
  claim strings.is_number(result, strings.value(larger) - strings.value(smaller) + bonus)
  claim window.step.calls.size <= 7, carry_through.calls.size <= 1
  claim never panics

  if larger | smaller < 1 << 40 { return subtract_bytes(larger, smaller, 5, bonus) }
  subtract_bytes(larger, smaller, 7, bonus)
}

inline fn subtract_bytes(larger: u64, smaller: u64, count: Int, bonus: Int) -> u64 {
  proved require count is 5 | 7, 0 <= bonus <= 1, larger | smaller < 1 << (8 * count)
  proved require can_subtract(larger, smaller, bonus)
  claim strings.is_number(result, strings.value(larger) - strings.value(smaller) + bonus)
  claim never panics

  ones = (u64(1) << (8 * count)) - 1
  prove larger & ones == larger and (smaller ^ ones) >> (8 * count) == 0 by bits
  finished = add_bytes(larger & ones, smaller ^ ones, count, 2 + bonus)
  proof difference_is_right(larger, smaller, bonus, 8 * count, finished)
  (total, _) = carry_through(finished, 0, 0)
  total & ones
}

// The first pass, for a second number of `count` bytes. The steps above those would change nothing.
inline fn add_bytes(first: u64, second: u64, count: Int, extra: Int) -> u64 {
  require 1 <= count <= 7, 0 <= extra <= 3
  proved require strings.is_spaced(first), second >> (8 * count) == 0
  claim passes.is_ready(result, strings.value(first) + strings.value(second) + extra)
  claim result >> 63 == first >> 63
  claim never panics

  proof first_byte_is_next(first, second, 8 * count)
  var pending = window.holding(u8((first >> (8 * count)) & 15)), digits = first >> (8 * count + 4)
  var a = first.rotate_right(8 * count), b = second.rotate_right(8 * count)
  for i in 0..count {
    invariant has_bits_left(first, second, digits, pending, 8 * (count - i))
    invariant a == first.rotate_right(8 * (count - i)), b == second.rotate_right(8 * (count - i))

    proof byte_is_added(first, second, digits, pending, 8 * (count - i - 1))
    (a, b) = (a.rotate_left(8), b.rotate_left(8))
    step = window.step(pending, u8.wrap(a), u8.wrap(b))
    digits = (digits <<% 8) | u64(step.digits)
    pending = step.pending
  }

  proof window.finish_is_right(first, second, digits, pending, extra)
  proof free_place_is_filled(digits, window.finish(pending, extra), 4, 59)
  (digits <<% 4) | window.finish(pending, extra)
}
