// The steps that tie a short sum to the argument in proofs/passes.stet.
part of short

// What add_bytes knows when this many bits of each number are left to add.
spec fn has_bits_left(first: u64, second: u64, digits: u64, pending: Pending, bits: Int) -> Bool {
  require 0 <= bits <= 56

  passes.is_partial_sum(first >> bits, second >> bits, digits, window.held(pending))
    and digits >> (59 - bits) == first >> 63
}

proof fn first_byte_is_next(first: u64, second: u64, bits: Int) {
  require strings.is_spaced(first), 0 <= bits <= 56, second >> bits == 0

  spec held = u8((first >> bits) & 15)
  claim held <= 0b1010
    and has_bits_left(first, second, first >> (bits + 4), window.holding(held), bits)

  strings.spacing_of_part(first, bits)
  window.holding_is_right(first >> bits)
}

proof fn byte_is_added(first: u64, second: u64, digits: u64, pending: Pending, bits: Int) {
  require strings.is_spaced(first), 0 <= bits <= 48
  require has_bits_left(first, second, digits, pending, bits + 8)

  spec (x, y) = (u8.wrap(first >> bits), u8.wrap(second >> bits))
  spec step = window.step(pending, x, y)
  claim has_bits_left(first, second, (digits <<% 8) | u64(step.digits), step.pending, bits)
  claim comes_round(first, bits), comes_round(second, bits)

  strings.spacing_of_part(first, bits)
  window.step_is_right(first >> (bits + 8), second >> (bits + 8), digits, pending, x, y)
  byte_comes_round(first, bits)
  strings.byte_is_appended(first, bits)
  strings.byte_is_appended(second, bits)
  free_place_is_filled(digits, u64(step.digits), 8, 51 - bits)
}

// Rotating a word by one more byte brings the next byte down to its end.
spec fn comes_round(word: u64, bits: Int) -> Bool {
  require 0 <= bits <= 48

  word.rotate_right(bits + 8).rotate_left(8) == word.rotate_right(bits)
    and u8.wrap(word.rotate_right(bits)) == u8.wrap(word >> bits)
}

proof fn byte_comes_round(word: u64, bits: Int) {
  require 0 <= bits <= 48
  claim comes_round(word, bits)
}

// The digits that are appended can't change the top one of those that were there.
proof fn free_place_is_filled(digits: u64, next: u64, count: Int, top: Int) {
  require count is 4 | 8, 1 <= top < 64 - count, digits >> top <= 1
  require next < 2 << count, next < 1 << count or digits % 2 == 0
  claim (digits <<% count) | next == (if count == 4 { 16 } else { 256 }) * digits + next by bits
  claim ((digits <<% count) | next) >> (top + count) == digits >> top by bits
}

proof fn sum_is_right(high: u64, low: u64, finished: u64, added: Int) {
  require strings.is_spaced(strings.joined(high, low, 64)), high < operand_limit
  require passes.is_ready(finished, strings.value(low) + added), finished >> 63 == low >> 63

  spec carry = passes.carry_out(finished, high, 0)
  spec sum =
    strings.joined(passes.settled_word(high, 0, carry), passes.settled_word(finished, high, 0), 64)
  claim strings.is_number(sum, strings.value(strings.joined(high, low, 64)) + added)
  claim finished % 8 != 0b111

  strings.spacing_of_joined(high, low, 64)
  passes.spaced_top_is_harmless(high, finished, 64)
  strings.worth_of_joined(high, low, 64)
  strings.worth_of_joined(high, finished, 64)
  passes.is_settled(
    strings.joined(high, finished, 64),
    strings.value(strings.joined(high, low, 64)) + added,
  )
  passes.word_is_settled(high, finished, high, 0)
  passes.word_is_settled(0, high, 0, carry)
}

proof fn difference_is_right(larger: u64, smaller: u64, bonus: Int, places: Int, finished: u64) {
  require places is 40 | 56, larger < 1 << places, smaller < 1 << places, bonus >= 0
  require can_subtract(larger, smaller, bonus), finished < 1 << 63

  spec ones = (u64(1) << places) - 1

  require passes.is_ready(
    finished,
    strings.value(larger) + strings.value(smaller ^ ones) + 2 + bonus,
  )

  spec total = passes.settled_word(finished, 0, 0)
  claim total >> places == 0b10
  claim strings.is_number(total & ones, strings.value(larger) - strings.value(smaller) + bonus)

  prove smaller ^ ones == (1 << places) - 1 - smaller by bits
  passes.is_settled(finished, strings.value(larger) + strings.value(smaller ^ ones) + 2 + bonus)
  passes.word_is_settled(0, finished, 0, 0)
  complement_subtracts(larger, smaller, bonus, places, passes.settled(finished, false))
}
