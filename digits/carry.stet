// Addition and subtraction, in two passes over the words.
//
// The first goes from the top down, by the tables in window.stet, or for a long number those in
// lanes.stet. It settles every carry to the right, and every carry to the left that stays in its
// window. What's left is only zeros and ones, with a 11 wherever a carry met digits that were
// already finished. Each 11 ends a stretch such as 0011, 001011 or 00101011, so the carry from one
// can't reach another.
//
// The second goes from the bottom up, and settles all of a word's 11s by one binary addition.
import ../proofs/passes
import ../proofs/strings
import ../proofs/totals { addend, can_subtract, complement_subtracts, is_total }
import ./ascent { Ascent, Rising, carry_through, elevens_in, spill_from }
import ./block { Block }
import ./by_words
import ./lanes { Descent }
import ./window
import ./words

part proofs/carry_long

must only panic explicitly

// Both numbers have no neighboring ones, and nor does the sum. It may have zeros at the top.
pub fn sum(longer: [u64], shorter: [u64]) -> List<u64> {
  proved require shorter.size <= longer.size, strings.is_spaced(words.string(longer))
  claim strings.is_number(words.string(result), words.value(longer) + words.value(shorter))
  claim passes_are_few(longer.size)
  claim never panics

  proof nothing_is_flipped(shorter, longer.size)
  add(longer, shorter, flip: 0, extra: 0)
}

// Like sum, for a first number that's at least as large as the second. It adds `bonus` as well.
pub fn difference(larger: [u64], smaller: [u64], bonus: Int = 0) -> List<u64> {
  require 0 <= bonus <= 1
  proved require smaller.size <= larger.size
  proved require can_subtract(words.string(larger), words.string(smaller), bonus)
  claim strings.is_number(words.string(result), words.value(larger) - words.value(smaller) + bonus)
  claim passes_are_few(larger.size)
  claim never panics

  // This works as two's complement does. A row of n ones is worth F(n + 3) - 2, so flipping the
  // smaller number's digits and adding 2 gives F(n + 3) minus that number.
  var total = add(larger, smaller, flip: u64.max_value(), extra: 2 + bonus)
  proof difference_is_right(larger, smaller, bonus, total)

  // That F(n + 3) ends up alone in the top word.
  _ = total.pop()
  total
}

// Like sum, for strings of one length that may have a 11 where two chunks meet.
pub fn sum_of_chunks(first: [u64], second: [u64]) -> List<u64> {
  require first.size == second.size
  proved require every word in first { lanes.has_no_aligned_11(word) }

  var total = List.filled(first.size + 1, u64(0))
  add_by_blocks(edit total, first, second, flip: 0, extra: 0)
  total
}

// There's one pass down and one pass up, for this many words. This counts the steps that every
// route is made of: a byte or a block on the way down, and a word or a block on the way up.
pub spec fn passes_are_few(size: Int) -> Bool {
  window.step.calls.size + 64 * Descent.add.calls.size <= 8 * (size + 7)
    and carry_through.calls.size + 8 * Ascent.settle.calls.size <= size + 8
}

// Below this size, a word at a time is faster than a block at a time.
const min_words_for_blocks = 3

// Adds the first number, the second with each word's `flip` bits flipped, and `extra`. The result
// has one more word than the first.
fn add(first: [u64], second: [u64], flip: u64, extra: Int) -> List<u64> {
  require second.size <= first.size, 0 <= extra <= 3
  proved require strings.is_spaced(words.string(first))
  claim is_total(result, first, second, flip, extra)
  claim passes_are_few(first.size)
  claim never panics

  proof words_are_spaced(first)
  var total = List.filled(first.size + 1, u64(0))
  if first.size >= min_words_for_blocks {
    add_by_blocks(edit total, first, second, flip, extra)
  } else {
    by_words.add(edit total, first, second, flip, extra)
  }

  total
}

simd fn add_by_blocks(edit total: [u64], first: [u64], second: [u64], flip: u64, extra: Int) {
  require total.size == first.size + 1, 0 <= extra <= 3
  proved require second.size <= first.size, every word in first { lanes.has_no_aligned_11(word) }
  claim is_total(total, first, second, flip, extra)
  claim 8 * Descent.add.calls.size <= first.size + 7, 8 * Ascent.settle.calls.size <= first.size + 8
  claim never panics

  spec sum = addition(first, second, flip, extra)

  // The top block is only partly there, so it's kept aside between the passes.
  top_start = first.size / 8 * 8
  var descent = Descent.new(), top: Block = [0; 8]
  if top_start < first.size {
    var added = block.load_padded(second, top_start)
    for k in 0..8 {
      invariant every j in 0..8 {
        added[j] == words.word_at(if j < k { sum.second } else { second }, top_start + j)
      }

      added[k] ^= if top_start + k < first.size { flip } else { 0 }
    }

    eight = block.load_padded(first, top_start)
    top = descent.add(eight, added)
    proof block_is_added(sum, top_start, eight, added, top, descent)
  }

  prove every k in 0..8 { top[k] == sum.finished(top_start + k) } by {
    lanes.word_is_finished(first, sum.second, top_start + k)
  }

  for start in reverse 0..top_start by 8 {
    spec done = (start + 7) / 8 * 8

    invariant descent.is_valid(), descent.state() == lanes.state_at(first, sum.second, 8 * done)
    invariant every i in done..top_start { total[i] == sum.finished(i) }

    var added = block.load_padded(second, start)
    for k in 0..8 { added[k] ^= flip }
    finished = descent.add(block.load(first, start), added)
    proof block_is_added(sum, start, block.load(first, start), added, finished, descent)
    block.store(edit total, start, finished)
  }

  var pass = Ascent.new(window.finish(descent.pending(), extra))
  for start in 0..top_start by 8 {
    invariant pass.rising() == sum.rising(start), pass.rising().carry <= 1
    invariant every i in 0..top_start {
      total[i] == if i < start { sum.word(i) } else { sum.finished(i) }
    }

    proof block_is_settled(sum, start, block.load(total, start), 8)
    block.store(edit total, start, pass.settle(block.load(total, start)))
  }

  proof block_is_settled(sum, top_start, top, 8)
  top = pass.settle(top)
  for i in top_start..total.size { total[i] = top[i - top_start] }
  proof blocks_are_added(first, second, flip, extra, total)
}
