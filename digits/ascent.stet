// A sum's second pass, which goes from the bottom up and settles the 11s that the first pass left.
// One binary addition settles all of those in a word.
import ../proofs/passes
import ./block { Block }
import ./words

part proofs/ascent

must only panic explicitly

// A carry that starts at a 11 goes on for as long as every second digit is a one, as in
// 00101011 -> 01000000. With the zeros between those ones filled in, a binary carry does the same.
// Returns the new word, and the carry out of it.
pub inline fn carry_through(word: u64, word_above: u64, carry: u64) -> (u64, u64) {
  claim result.0 == passes.settled_word(word, word_above, carry)
  claim if carry <= 1 and word % 8 != 0b111 {
    result.1 == passes.carry_out(word, word_above, carry)
  } by bits

  below_a_one = (word >> 1) | (word_above <<% 63)
  filled = word | below_a_one
  carried = filled +% (word & below_a_one) +% carry
  (carried & (word | ~filled), u64(carried < filled))
}

// Applies 011 -> 100 until no ones are neighbors. No carry may reach another 11.
pub fn carry_up(edit digits: [u64]) {
  proved require passes.ending(words.string(digits)) is not :clash,
    digits.last() is some(top) and top < 32
  claim words.string(digits) == passes.settled(words.string(old digits), false)
  claim carry_through.calls.size <= digits.size
  claim never panics

  var carry: u64 = 0
  for i in 0..digits.size {
    // The words below this one are settled, and the rest are as they were.
    invariant every j in 0..digits.size {
      digits[j] == if j < i { settled_at(old digits, j) } else { (old digits)[j] }
    }

    invariant carry == carry_into(old digits, i)

    proof no_word_clashes(old digits, i)
    (digits[i], carry) = carry_through(digits[i], words.at(digits, i + 1), carry)
  }

  // The top word is too small for a carry to leave it.
  prove carry == 0
  proof words_are_settled(old digits, digits, 0)
}

// What the second pass brings up from the block below: the digits that each of its words hands to
// the next, and the carry out of the last.
pub type Ascent { spills: Block, carry: u64 }

// `ending` is the lowest four digits, with any carry above them, which the first pass finishes
// last.
pub inline fn Ascent.new(ending: u64) -> Ascent {
  claim result.rising() == Rising { spill: ending, carry: 0 }

  Ascent { spills: [ending; 8], carry: 0 }
}

// Moves the first pass's digits to their places, and does what carry_through does to all the words.
pub inline fn Ascent.settle(edit self, finished: Block) -> Block {
  spec from = (old self).rising()
  proved require from.carry <= 1
  claim @rising() == from.after_words(finished, 8), @carry <= 1
  claim every k in 0..8 {
    result[k] == from.after_words(finished, k).settled(finished[k])
  }

  claim never panics

  digits = @move_up(finished)
  proof carries_rise(from, finished, digits, @spills, 8)
  carry_through_block(digits, @spills, edit @carry)
}

// Finished digits belong four places higher, so each word spills its top ones into the next.
inline fn Ascent.move_up(edit self, finished: Block) -> Block {
  claim is_moved_up((old self).rising(), finished, result, @spills), @carry == old @carry

  var kept: Block = [0; 8], spills: Block = [0; 8]
  for k in 0..8 {
    // Adding 1 to an aligned 11 makes the 100 that it stands for.
    elevens = finished[k] & (finished[k] >> 1) & 0x5555_5555_5555_5555
    low_64 = finished[k] +% elevens
    kept[k] = low_64 <<% 4
    spills[k] = (low_64 >> 60) | ((elevens >> 58) & 0b1_0000)
  }

  from_below = block.words_below(spills, @spills)
  @spills = spills

  var digits: Block = [0; 8]
  for k in 0..8 { digits[k] = kept[k] | from_below[k] }
  digits
}

// Does what carry_through does, to eight words side by side. `above` ends in the digit that's above
// each. `carry` comes into the first word, and is left as the carry out of the last.
inline fn carry_through_block(digits: Block, above: Block, edit carry: u64) -> Block {
  proved require carry <= 1
  claim carry == carry_at(digits, above, old carry, 8)
  claim every k in 0..8 {
    result[k] == passes.settled_word(digits[k], above[k], carry_at(digits, above, old carry, k))
  }

  claim never panics

  var filled: Block = [0; 8], carried: Block = [0; 8]
  for k in 0..8 {
    below_a_one = (digits[k] >> 1) | (above[k] <<% 63)
    filled[k] = digits[k] | below_a_one
    carried[k] = filled[k] +% (digits[k] & below_a_one)
  }

  carries = carries_between(filled, carried, carry)
  proof carries_cross_words(digits, above, filled, carried, carries, 8)
  carry = carries >> 8

  var settled: Block = [0; 8]
  for k in 0..8 {
    with_carry = if (carries >> k) & 1 == 1 { carried[k] +% 1 } else { carried[k] }
    settled[k] = with_carry & (digits[k] | ~filled[k])
  }

  settled
}

// Returns the carry into word k as bit k, for k up to 8. A word starts a carry if its own addition
// overflowed, and passes one on if it came to all ones. With a bit for each word, one more addition
// takes the carries from word to word.
inline fn carries_between(filled: Block, carried: Block, carry: u64) -> u64 {
  proved require carry <= 1
  claim result & 1 == carry, result < 512 by bits
  claim every k in 0..8 { has_carry_out(filled[k], carried[k], result, k) } by bits
  claim never panics

  var starts: u64 = 0, passing: u64 = 0
  for k in 0..8 { starts |= u64(carried[k] < filled[k]) << k }
  for k in 0..8 { passing |= u64(carried[k] == u64.max_value()) << k }
  (passing + 2 * starts + carry) ^ passing
}
