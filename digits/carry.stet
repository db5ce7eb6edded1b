// Addition and subtraction, in two passes over the words.
//
// The first goes from the top down, by tables. It settles every carry to the right, and every carry
// to the left that stays in its window. What's left is only zeros and ones, with a 11 wherever a
// carry met digits that were already finished. Each 11 ends a stretch such as 0011, 001011 or
// 00101011, so the carry from one can't reach another.
//
// The second, in ascent.stet, goes from the bottom up and settles those 11s.
//
// Three routes make those same passes, and each is the fastest at some lengths. This module picks
// between by_words.stet and by_blocks.stet. The third is short.stet, which takes no lists, so
// callers pick that one themselves.
import ../proofs/strings
import ../proofs/totals { addend, can_subtract, complement_subtracts, is_total }
import ./ascent { Ascent, carry_through }
import ./by_blocks
import ./by_words
import ./lanes { Descent }
import ./window
import ./words

part proofs/carry

must only panic explicitly

// Both numbers have no neighboring ones, and nor does the sum. It may have zeros at the top.
pub fn sum(longer: [u64], shorter: [u64]) -> List<u64> {
  proved require shorter.size <= longer.size, strings.is_spaced(words.string(longer))
  claim strings.is_number(words.string(result), words.value(longer) + words.value(shorter))
  claim passes_are_few(longer.size)
  claim never panics

  proof nothing_is_flipped(shorter, longer.size)
  add(longer, shorter, flip: 0, extra: 0)
}

// Like sum, for a first number that's at least as large as the second. It adds `bonus` as well.
// Only wythoff.stet gives one: the count to take from both piles may be one more than a difference,
// and adding that here saves it a second sum.
pub fn difference(larger: [u64], smaller: [u64], bonus: Int = 0) -> List<u64> {
  require 0 <= bonus <= 1
  proved require smaller.size <= larger.size
  proved require can_subtract(words.string(larger), words.string(smaller), bonus)
  claim strings.is_number(words.string(result), words.value(larger) - words.value(smaller) + bonus)
  claim passes_are_few(larger.size)
  claim never panics

  // This works as two's complement does. A row of n ones is worth F(n + 3) - 2, so flipping the
  // smaller number's digits and adding 2 gives F(n + 3) minus that number.
  var total = add(larger, smaller, flip: u64.max_value(), extra: 2 + bonus)
  proof difference_is_right(larger, smaller, bonus, total)

  // That F(n + 3) ends up alone in the top word.
  _ = total.pop()
  total
}

// Like sum, for strings of one length that may have a 11 where two chunks meet.
pub fn sum_of_chunks(first: [u64], second: [u64]) -> List<u64> {
  require first.size == second.size
  proved require every word in first { lanes.has_no_aligned_11(word) }

  var total = List.filled(first.size + 1, u64(0))
  by_blocks.add(edit total, first, second, flip: 0, extra: 0)
  total
}

// Below this size, a word at a time is faster than a block at a time.
const min_words_for_blocks = 3

// Adds the first number, the second with each word's `flip` bits flipped, and `extra`. The result
// has one more word than the first.
fn add(first: [u64], second: [u64], flip: u64, extra: Int) -> List<u64> {
  require second.size <= first.size, 0 <= extra <= 3
  proved require strings.is_spaced(words.string(first))
  claim is_total(result, first, second, flip, extra)
  claim passes_are_few(first.size)
  claim never panics

  proof words_are_spaced(first)
  var total = List.filled(first.size + 1, u64(0))
  if first.size >= min_words_for_blocks {
    by_blocks.add(edit total, first, second, flip, extra)
  } else {
    by_words.add(edit total, first, second, flip, extra)
  }

  total
}

// There's one pass down and one pass up, for this many words. This counts the steps that every
// route is made of: a byte or a block on the way down, and a word or a block on the way up.
pub spec fn passes_are_few(size: Int) -> Bool {
  window.step.calls.size + 64 * Descent.add.calls.size <= 8 * (size + 7)
    and carry_through.calls.size + 8 * Ascent.settle.calls.size <= size + 8
}
