// Addition and subtraction, in two passes over the words.
//
// The first goes from the top down, by the tables in window.stet. It settles every carry to the
// right, and every carry to the left that stays in its window. What's left is only zeros and ones,
// with a 11 wherever a carry met digits that were already finished. Each 11 ends a stretch such as
// 0011, 001011 or 00101011, so the carry from one can't reach another.
//
// The second goes from the bottom up, and settles all of a word's 11s by one binary addition.
import ./window { Pending }
import ./words

// Both numbers have no neighboring ones, and nor does the sum. It may have zeros at the top.
pub fn sum(longer: [u64], shorter: [u64]) -> List<u64> {
  claim passes_are_few(longer.size)

  add(longer, shorter, flip: 0, extra: 0)
}

// Like sum, for a first number that's at least as large as the second.
pub fn difference(larger: [u64], smaller: [u64]) -> List<u64> {
  claim passes_are_few(larger.size)

  // This works as two's complement does. A row of n ones is worth F(n + 3) - 2, so flipping the
  // smaller number's digits and adding 2 gives F(n + 3) minus that number.
  var total = add(larger, smaller, flip: u64.max_value(), extra: 2)

  // That F(n + 3) ends up alone in the top word.
  if total.pop() != 0b10 { panic("a larger number was taken from a smaller one") }
  total
}

// There's at most a pass and a half down the words, plus one word, and then one pass up.
spec fn passes_are_few(size: Int) -> Bool {
  add_word.calls.size <= size + size / 2 + 1 and carry_up.calls.size == 1
}

// Adds one to a number that has no neighboring ones. The result has to fit in the same words.
pub fn increment(edit digits: [u64]) {
  require digits.size > 0

  // The last two digits are worth 2 and 1, as they are in binary.
  digits[0] += 1
  carry_up(edit digits)
}

// Takes one from a number that has no neighboring ones, and isn't zero.
pub fn decrement(edit digits: [u64]) {
  // The lowest one is replaced by every second digit below it, as in 100000 -> 010101.
  index = digits.find_where(word => word != 0) else panic("there's nothing to take one from")
  place = digits[index].trailing_zeros()
  lowest_one = u64(1) << place
  pattern: u64 = if place % 2 == 0 { 0xaaaa_aaaa_aaaa_aaaa } else { 0x5555_5555_5555_5555 }
  digits[index] = (digits[index] ^ lowest_one) | (pattern & (lowest_one - 1))
  digits[..index].fill(pattern)
}

// Adds the first number, the second with each word's `flip` bits flipped, and `extra`. The result
// has one more word than the first.
fn add(first: [u64], second: [u64], flip: u64, extra: Int) -> List<u64> {
  require second.size <= first.size, 0 <= extra <= 2

  var total = List.filled(first.size + 1, u64(0))
  pending = carry_down(edit total, first, i => words.at(second, i) ^ flip)
  total[0] |= window.finish(pending, extra)
  carry_up(edit total)
  total
}

// Below this size, making a guess in carry_down takes more time than it saves.
const min_words_to_split = 8

// The first pass. Each table lookup has to wait for the one before, so the words above the middle
// one and those below it are done side by side.
//
// The low half starts from a guess at what will be passed to it, made from the middle word alone.
// That's right unless a carry runs down through the whole of that word. If it's wrong, the low half
// is done once more.
inline fn carry_down(edit total: [u64], first: [u64], second: fn(Int) -> u64) -> Pending {
  require total.size == first.size + 1

  var pending: Pending = 0, words_left = first.size
  if first.size >= min_words_to_split {
    middle = first.size / 2
    var guess: Pending = 0, discarded = [u64(0); 2]
    add_word(edit discarded, 0, edit guess, first[middle], second(middle))

    var low_pending: Pending = guess
    for low in reverse 0..middle {
      invariant add_word.calls.size == 1 + (middle - low) + max(first.size - middle - 1 - low, 0)

      high = middle + 1 + low
      if high < first.size {
        add_word(edit total, high, edit pending, first[high], second(high))
      }

      add_word(edit total, low, edit low_pending, first[low], second(low))
    }

    from_low_half = total[middle]
    add_word(edit total, middle, edit pending, first[middle], second(middle))
    if pending == guess {
      total[middle] |= from_low_half
      return low_pending
    }

    words_left = middle
  }

  for i in reverse 0..words_left {
    invariant add_word.calls.size + i <= first.size + first.size / 2 + 1

    add_word(edit total, i, edit pending, first[i], second(i))
  }

  pending
}

// Finished digits are four places behind the ones that are being added. So this completes
// total[index + 1], and leaves the end of total[index] to the next call.
inline fn add_word(edit total: [u64], index: Size, edit pending: Pending, first: u64, second: u64) {
  require index + 1 < total.size

  var step = window.step(pending, u8(first >> 56), u8(second >> 56))
  total[index + 1] |= u64(step.digits) >> 4
  var digits = u64(step.digits)
  for byte in reverse 0..7 {
    step = window.step(step.pending, u8.wrap(first >> (8 * byte)), u8.wrap(second >> (8 * byte)))
    digits = (digits <<% 8) | u64(step.digits)
  }

  total[index] = digits <<% 4
  pending = step.pending
}

// Applies 011 -> 100 until no ones are neighbors. No carry may reach another 11.
fn carry_up(edit digits: [u64]) {
  var carry: u64 = 0
  for i in 0..digits.size {
    (digits[i], carry) = carry_through(digits[i], words.at(digits, i + 1), carry)
  }

  if carry != 0 { panic("there's no room for a carry") }
}

// A carry that starts at a 11 goes on for as long as every second digit is a one, as in
// 00101011 -> 01000000. With the zeros between those ones filled in, a binary carry does the same.
// Returns the new word, and the carry out of it.
inline fn carry_through(word: u64, word_above: u64, carry: u64) -> (u64, u64) {
  below_a_one = (word >> 1) | (word_above <<% 63)
  filled = word | below_a_one
  carried = filled +% (word & below_a_one) +% carry
  (carried & (word | ~filled), u64(carried < filled))
}
