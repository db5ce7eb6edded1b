// Rounds a golden-ratio multiple down.
//
// Moving a number's digits up multiplies it by about phi. If it ends in an even number of zeros,
// that comes out a little too high, and one has to be taken away. So 3 is 100, which moves up to
// 1000, or 5, and 3 phi = 4.85 rounds down to 101.
import ../proofs/golden
import ./word { ends_evenly, even_places }
import ./words

must only panic explicitly

// Does what Number.mul_phi does, for digits that have room to move up.
pub inline fn times_phi(digits: u64) -> u64 {
  proved require digits < 1 << 62
  claim result == golden.multiple(digits, 1)

  proof if digits > 0 { golden.ending_of_word(digits << 1) }

  // Taking one from the raised digits turns their end from 1000 to 0101, which flips these bits.
  lowest_one = digits & (0 -% digits)
  flips = (lowest_one << 1) | (even_places & (digits ^ (digits -% 1)))
  (digits << 1) ^ (flips & (0 -% u64(ends_evenly(digits))))
}

// Takes one from a number that has no neighboring ones, and isn't zero.
pub fn decrement(edit digits: [u64]) {
  proved require words.string(digits) > 0
  claim words.string(digits) == golden.previous(words.string(old digits))
  claim never panics

  proof if digits.all(word => word == 0) { words.zeros_from(digits, 0) }

  // The lowest one is replaced by every second digit below it, as in 100000 -> 010101.
  index = digits.find_where(word => word != 0) else never
  place = digits[index].trailing_zeros()
  lowest_one = u64(1) << place
  pattern: u64 = if place % 2 == 0 { 0xaaaa_aaaa_aaaa_aaaa } else { 0x5555_5555_5555_5555 }
  proof golden.ending_of_word(digits[index])
  digits[index] = (digits[index] ^ lowest_one) | (pattern & (lowest_one - 1))
  digits[..index].fill(pattern)
  proof words.previous_of_words(old digits, digits, index, 0)
}
